// What visitors look for. Each round keeps its own copy, so an edit only applies to later ones.
import calls { Edit }
import server/backend { Staff, User }
import ./access
import ./criteria { Criterion, ItemHint, ItemTitle }
import ./state { State }

// The id lets a form tell whose edit belongs to which item when two people change the list at once.
pub data Item { key id: Int, title: ItemTitle, hint: ItemHint }

pub type Items = List<Item>
  where 1 <= it.size <= 10, "Keep the checklist short, with 1 to 10 items.",
    Set.of(it.map(item => item.id)).size == it.size, "Each item needs an id of its own."

pub data Checklist { items: Items }

pub fn items_of(saved: [Criterion]) -> List<Item> {
  saved.map(criterion => Item { id: criterion.id, title: criterion.title, hint: criterion.hint })
}

export query current(user: User, db: State) -> Checklist {
  Checklist { items: items_of(access.next_checklist(db, access.viewer(db, user))) }
}

export mutation update(_: Staff, edit db: State, change: Edit<Checklist>) -> Checklist {
  edited = change.over(Checklist { items: items_of(db.checklist) })
  if edited.items.find_where(item => item.title.is_blank()) is some(i) {
    fail calls.invalid("Enter a title.", field: "items[{i}].title")
  }

  // An item's fixes outlast it, and still go by its name.
  removed = db.checklist.filter(saved => edited.items.all(it => it.id != saved.id))
  for done, item in removed {
    invariant every i in 0..done { db.removed_items.row(removed[i].id) == removed[i].title }
    invariant every id: Int {
      db.removed_items.row(id) == (old db).removed_items.row(id) or removed.any(it => it.id == id)
    }

    db.removed_items.put(item.id, item.title)
  }

  db.checklist =
    edited.items.map(item => Criterion { id: item.id, title: item.title, hint: item.hint })
  edited
}
