// The checklist, which a coordinator can edit and everyone else can read.
import drafts
import editing { Draft }
import icons { Icon }
import extra/sortable { Sortable }
import widgets/toasts
import ../../src/account
import ../../src/checklist { Checklist, Item }
import ./layout { Field, Shell }

view ChecklistScreen() at "/checklist" in Shell {
  live me = await Server.account.me()
  live current = await Server.checklist.current()

  <title>"Checklist"</title>
  <header>
    <hgroup>
      <h1>"Checklist"</h1>
      <p>"Visitors mark each item from 1 to 5. Changes apply from the next round that opens."</p>
    </hgroup>
  </header>
  if @me.is_coordinator {
    <ChecklistEditor saved={@current}/>
  } else {
    <ol class="list">
      for item in @current.items {
        <li><div>{item.title}<small>{item.hint}</small></div></li>
      }
    </ol>
  }
}

view ChecklistEditor(saved: Checklist) {
  var draft = Draft.of(saved)
  live ids = @draft.items.map(item => item.id.value() else 0)

  <form
    class="checklist-editor"
    edits={edit @draft}
    key={1}
    on.submit={
      await Server.checklist.update(form)
      toasts.show("The checklist has been saved.", kind: :success)
    }
  >
    <drafts.Autosave name="checklist"/>
    <Sortable
      items={@ids}
      id={id => id}
      name={id => "item {(@ids.find(id) else 0) + 1}"}
      label="Items"
      by_handle_only
      on.move={@draft.items.insert(value.to.index, @draft.items.remove(value.from.index))}
    >
      view row(id) {
        i = @ids.find(id) else return
        <ItemFields
          item={edit @draft.items[i]}
          number={i + 1}
          on.remove={_ = @draft.items.remove(i)}
        />
      }
    </Sortable>
    <footer>
      <button type="button" on.click={@draft.items.add().id.set(Random.below(1 << 50))}>
        <Icon name={icons.plus}/>"Add an item"
      </button>
      <button class="primary">"Save checklist"</button>
    </footer>
  </form>
}

view ItemFields(edit item: Draft<Item>, number: Int, on.remove) {
  <div class="item-fields">
    <Field label="Item {number}" value={edit @item.title} required/>
    <div>
      <label>
        "What to look for"
        <textarea
          rows="1"
          aria-label="What to look for in item {number}"
          value={edit @item.hint}
        ></textarea>
      </label>
    </div>
    <button
      type="button"
      class="ghost icon"
      aria-label="Remove item {number}"
      on.click={on.remove()}
    >
      <Icon name={icons.trash}/>
    </button>
  </div>
}
