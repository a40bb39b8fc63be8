// The dialog that asks for an entry's tag, name and kind.
import extra/term_ui as ui
import ./inventory { Entry, EntryId, Inventory, Kind }
import ./look
import ./scanner

// A new room has no location.
pub type Target = new(location: EntryId?) | existing(EntryId)

pub data Form {
  title: Text,
  entry: Entry,
  target: Target,
  // The tag has been refused and not edited since, so the next scan replaces it.
  is_tag_refused: Bool = false,
}

const item_kinds: List<Kind> = [:asset, :case, :cart]

pub fn Form.for_new_room() -> Form {
  Form { title: "New room", entry: Entry { kind: :room, tag: "" }, target: :new(none) }
}

pub fn Form.for_new_item(inventory: Inventory, location: EntryId) -> Form {
  title = "New item {look.preposition(inventory.at(location))} {inventory.at(location).label()}"
  Form { title, entry: Entry { kind: :asset, tag: "" }, target: :new(location) }
}

pub fn Form.for_existing(inventory: Inventory, id: EntryId) -> Form {
  Form { title: "Edit {inventory.at(id).label()}", entry: inventory.at(id), target: :existing(id) }
}

// Returns true when the form is submitted. Enter goes on to the next field until the last, since a
// scanner ends each tag with it.
pub fn Form.show(edit self) -> Bool {
  var is_submitted = false
  field("Tag", () => @tag_input())
  field("Name", () => if ui.text_input("name", edit @entry.name) {
    if @entry.kind.is_place { is_submitted = true } else { ui.focus("kind") }
  })

  if not @entry.kind.is_place {
    field("Kind", () => kind_tabs(edit @entry.kind))
    if ui.is_pressed(:enter) { is_submitted = true }
  }

  is_submitted
}

fn Form.tag_input(edit self) {
  is_replaced = @is_tag_refused and ui.has_focus("tag")
  ui.intercept_keys(event => {
    if is_replaced and scanner.has_text(event) { (@entry.tag, @is_tag_refused) = ("", false) }

    false
  })

  before = copy @entry.tag
  if ui.text_input("tag", edit @entry.tag) { ui.focus("name") }
  if @entry.tag != before { @is_tag_refused = false }
}

pub fn Form.focus_refused_tag(self) {
  if @is_tag_refused { ui.focus("tag") }
}

fn field(title: Str, control: fn()) {
  ui.row(() => {
    ui.label(title, style: look.muted, width: :fixed(6))
    control()
  })
}

fn kind_tabs(edit kind: Kind) {
  var tab: Size = item_kinds.find(kind) else panic("a place's kind can't be chosen")
  ui.tabs("kind", item_kinds.map(each => each.name), edit tab)
  kind = item_kinds[tab]
}
