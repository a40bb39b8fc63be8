// The dialog that asks for an entry's tag, name and kind.
import extra/term_ui as ui
import ./inventory { Entry, EntryId, Inventory, Kind }
import ./look
import ./scan_input { ScanInput }

// A new room has no location.
pub type Target = new(location: EntryId?) | existing(EntryId)

pub type Form {
  pub readonly title: Text,
  pub readonly target: Target,
  tag: ScanInput = ScanInput.new(),
  name: Text = "",
  kind: Kind,
}

const item_kinds: List<Kind> = [:asset, :case, :cart]

pub fn Form.for_new_room() -> Form { Form { title: "New room", target: :new(none), kind: :room } }

pub fn Form.for_new_item(inventory: Inventory, location: EntryId) -> Form {
  title = "New item {look.preposition(inventory.at(location))} {inventory.at(location).label()}"
  Form { title, target: :new(location), kind: :asset }
}

pub fn Form.for_existing(inventory: Inventory, id: EntryId) -> Form {
  entry = inventory.at(id)
  Form {
    title: "Edit {entry.label()}",
    target: :existing(id),
    tag: ScanInput.open(entry.tag),
    name: entry.name,
    kind: entry.kind,
  }
}

pub fn Form.entry(self) -> Entry { Entry { kind: @kind, tag: @tag.text, name: @name } }

// Returns true when the form is submitted. Enter goes on to the next field until the last, since a
// scanner ends each tag with it.
pub fn Form.show(edit self) -> Bool {
  var is_submitted = false
  field("Tag", () => if @tag.show_in_form("tag") { ui.focus("name") })
  field("Name", () => if ui.text_input("name", edit @name) {
    if @kind.is_place { is_submitted = true } else { ui.focus("kind") }
  })

  if not @kind.is_place {
    field("Kind", () => kind_tabs(edit @kind))
    if ui.is_pressed(:enter) { is_submitted = true }
  }

  is_submitted
}

// Goes back to the tag, for the next scan to replace.
pub fn Form.ask_for_another_tag(edit self) {
  @tag = ScanInput.ended(@tag.text)
  ui.focus("tag")
}

fn field(title: Str, control: fn()) {
  ui.row(() => {
    ui.label(title, style: look.muted, width: :fixed(6))
    control()
  })
}

fn kind_tabs(edit kind: Kind) {
  var tab: Size = item_kinds.find(kind) else panic("a place's kind can't be chosen")
  ui.tabs("kind", item_kinds.map(each => each.name), edit tab)
  kind = item_kinds[tab]
}
