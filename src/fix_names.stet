// What a fix is called. It goes by its item on the checklist, which can be renamed or removed.
import server/store
import ./access { Viewer }
import ./criteria { Criterion, ItemTitle }
import ./state { ConfirmedFix, ConfirmedKey, Round, State }

// An unconfirmed fix has its item's latest name.
pub fn while_unconfirmed(db: State, viewer: Viewer, item_id: Int) -> Text {
  latest_saved(db, viewer, item_id) else unsaved(access.rounds(db, viewer).all(), item_id)
}

// A round's sheets and reports call it what that round's checklist does.
pub fn in_round(db: State, viewer: Viewer, round_id: Str, round: Round, item_id: Int) -> Text {
  saved(db, viewer, round.checklist, item_id)
    else unsaved(access.rounds(db, viewer).all().through(round_id), item_id)
}

// A confirmed fix keeps the name that `latest_saved` gave as its round closed.
pub fn once_confirmed(
  db: State,
  viewer: Viewer,
  key: ConfirmedKey,
  confirmed: ConfirmedFix,
) -> Text {
  (round_id, _, item_id) = key
  confirmed.item_title else unsaved(access.rounds(db, viewer).all().through(round_id), item_id)
}

pub fn latest_saved(db: State, viewer: Viewer, item_id: Int) -> ItemTitle? {
  saved(db, viewer, access.next_checklist(db, viewer), item_id)
}

// What the checklist calls an item, or else the name that it was removed under.
fn saved(db: State, viewer: Viewer, checklist: [Criterion], item_id: Int) -> ItemTitle? {
  if title_on(checklist, item_id) is some(title) { return title }
  access.removed_title(db, viewer, item_id)
}

fn title_on(checklist: [Criterion], item_id: Int) -> ItemTitle? {
  checklist.first_where(item => item.id == item_id)?.title
}

// ## Only for older data
// A name is always saved now. Earlier releases saved none when they removed an item or confirmed a
// fix, and showed the one from the latest round until then that had the item.

fn unsaved(take rounds: store.Iter<Text, Round, store.InMemory>, item_id: Int) -> Text {
  for row in rounds.reversed() {
    if row.read(round => title_on(round.checklist, item_id)) is some(title) { return title }
  }

  panic("a fix's item is on the checklist of the round that raised it")
}
