// The main screen, and what each key does there.
import extra/term_ui as ui
import ./app { App }
import ./audit_screen { AuditScreen }
import ./form { Form }
import ./inventory { EntryId }
import ./look
import ./outline { Row }
import ./picker { Picker }

// Deeper rows show their depth as a number, so that their tags stay on the screen.
const max_indent = 12

// How often to look for changes that others have saved.
const refresh_interval = 2s

const dialog_width: ui.Length = :percent(90)
const picker_height: ui.Length = :percent(60)

// This runs again after every key or timer, so change the state only inside a handler.
pub fn show(edit app: App) {
  // Only typing or Esc dismisses a notice. Any other key may be the end of a scanner's suffix,
  // which arrives before anyone could read it.
  ui.intercept_keys(event => {
    if event is :key(:char(_) | :escape, :plain) | :paste(_) { app.notice = none }
    false
  })

  if app.mode is not :auditing(_) { tree_panel(edit app) }
  match app.mode {
    :browsing => browsing_keys(edit app)
    :filling_in(form) => form_dialog(edit app, form)
    :confirming_removal(id) => removal_dialog(edit app, id)
    :finding(picker) => find_dialog(edit app, picker)
    :moving(item, picker) => move_dialog(edit app, item, picker)
    :checking_out(item, name) => check_out_dialog(edit app, item, name)
    :auditing(screen) => show_audit(edit app, screen)
  }
}

fn tree_panel(edit app: App) {
  ui.panel("Asset custody", height: :fill, () => {
    if app.tree.selected() is none {
      return ui.text("There are no rooms yet. Press r to add one.")
    }

    tree_list(edit app)
    ui.separator()
    selection_line(app)
  })

  if app.file_problem is some(problem) { ui.text(problem, style: look.bad) }
  notice_line(app)
}

fn browsing_keys(edit app: App) {
  look.help([
    ("/", "find"),
    ("m", "move"),
    ("M", "move its container"),
    ("o", "check out"),
    ("i", "check in"),
    ("a", "audit"),
    ("n", "new item"),
    ("r", "new room"),
    ("e", "edit"),
    ("d", "delete"),
    ("←→", "fold"),
    ("-+", "fold all"),
    ("q", "quit"),
  ])
  if ui.is_pressed(:char('/')) { app.begin_find() }
  if ui.is_pressed(:char('m')) { app.begin_move() }
  if ui.is_pressed(:char('M')) { app.begin_container_move() }
  if ui.is_pressed(:char('o')) { app.begin_check_out() }
  if ui.is_pressed(:char('i')) { app.begin_check_in() }
  if ui.is_pressed(:char('a')) { app.begin_audit() }
  if ui.is_pressed(:char('n')) { app.begin_new_item() }
  if ui.is_pressed(:char('r')) { app.begin_new_room() }
  if ui.is_pressed(:char('e')) { app.begin_edit() }
  if ui.is_pressed(:char('d')) { app.begin_removal() }
  if ui.is_pressed(:char('q')) { ui.quit() }
  fold_keys(edit app)
  if ui.every("refresh", refresh_interval) { app.catch_up() }
}

fn show_audit(edit app: App, take screen: AuditScreen) {
  is_ended = screen.show()
  if is_ended { app.return_to_tree() } else { app.mode = :auditing(screen) }
}

// Draws a dialog that Esc closes.
fn dialog(edit app: App, name: Str, title: Str, height: ui.Length = :fit, children: fn(edit App)) {
  ui.dialog(name, title, width: dialog_width, height: height, () => {
    children(edit app)
    if ui.is_pressed(:escape) { app.return_to_tree() }
  })
}

fn find_dialog(edit app: App, take picker: Picker) {
  look.help([("↑↓", "choose"), ("Enter", "go to it"), ("Esc", "cancel")])
  dialog(edit app, "find", "Find", height: picker_height, (edit state) => {
    chosen = picker.show(state.inventory.value)
    state.mode = :finding(picker)
    if chosen is some(id) { state.go_to(id) }
  })
}

fn move_dialog(edit app: App, item: EntryId, take picker: Picker) {
  look.help([("↑↓", "choose"), ("Enter", "move it there"), ("Esc", "cancel")])
  verb = if app.inventory.borrower_of(item) is none { "Move" } else { "Check in" }
  title = "{verb} {app.inventory.at(item).label()} to"
  dialog(edit app, "move", title, height: picker_height, (edit state) => {
    chosen = picker.show(state.inventory.value)
    state.mode = :moving(item, picker)
    if chosen is some(destination) { state.move(item, destination) }
  })
}

fn check_out_dialog(edit app: App, item: EntryId, take name: Text) {
  look.help([("↑↓", "people who have something"), ("Enter", "check out"), ("Esc", "cancel")])
  inventory = app.inventory
  people = app.tree.rows
    .filter(row => row.depth == 0 and inventory.at(row.id).kind is :person)
    .map(row => copy inventory.at(row.id).tag)
  dialog(edit app, "check out", "Check out {inventory.at(item).label()} to", (edit state) => {
    is_entered = ui.text_input("person", edit name, placeholder: "A person's name", history: people)
    state.mode = :checking_out(item, name)
    if is_entered { state.check_out(item, name) }
  })
}

fn form_dialog(edit app: App, take form: Form) {
  look.help([("Enter", "next, then save"), ("Tab", "next"), ("←→", "kind"), ("Esc", "cancel")])
  dialog(edit app, "form", copy form.title, (edit state) => {
    is_submitted = form.show()
    state.mode = :filling_in(form)
    if is_submitted { state.submit(form) }
  })
}

fn removal_dialog(edit app: App, id: EntryId) {
  look.help([("y", "delete"), ("Esc", "keep")])
  dialog(edit app, "removal", "Delete", (edit state) => {
    ui.text("Delete {state.inventory.at(id).label()} from the inventory for good?")
    if ui.is_pressed(:char('y')) { state.remove(id) }
  })
}

fn notice_line(app: App) {
  match app.notice {
    some(:done(message)) => ui.text(message, style: look.good)
    some(:problem(message)) => ui.text(message, style: look.bad)
    none => ui.label("")
  }
}

fn fold_keys(edit app: App) {
  if ui.is_pressed(:left) { app.tree.fold(app.inventory.value) }
  if ui.is_pressed(:right) { app.tree.unfold(app.inventory.value) }
  if ui.is_pressed(:char('-')) { app.tree.fold_all(app.inventory.value) }
  if ui.is_pressed(:char('+')) { app.tree.unfold_all(app.inventory.value) }
}

fn tree_list(edit app: App) {
  rows = app.tree.rows
  app.tree.cursor = ui.list("tree", rows.size, app.tree.cursor, at => tree_row(app, rows[at]))
}

fn tree_row(app: App, row: Row) {
  entry = app.inventory.at(row.id)
  held = app.inventory.contents_of(row.id).size
  indent = "  ".repeat(min(row.depth, max_indent))
  depth = if row.depth > max_indent { "[{row.depth}] " } else { "" }
  marker = if held == 0 { "  " } else if app.tree.is_folded(row.id) { "▸ " } else { "▾ " }
  count = if held == 0 { "" } else { "holds {held} · " }
  ui.row(gap: 1, () => {
    look.entry_label(entry, prefix: "{indent}{depth}{marker}")
    ui.label("{count}{entry.kind.name}", style: look.muted)
  })
}

fn selection_line(app: App) {
  id = app.tree.selected() else return
  entry = app.inventory.at(id)
  if entry.kind.is_place { return ui.label(entry.label()) }
  origin = app.inventory.origin_of(id).map(from => ", from {app.inventory.at(from).label()}")
  ui.label("{entry.tag} is {look.whereabouts(app.inventory.value, id)}{origin else ""}")
}
