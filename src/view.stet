// The main screen, and what each key does there.
import extra/term_ui as ui
import ./app { App }
import ./audit_screen { AuditScreen }
import ./command { Command }
import ./form { Form }
import ./history_screen { HistoryScreen }
import ./inventory { EntryId }
import ./look
import ./outline { Row }
import ./picker { Picker }
import ./scan_input { ScanInput }
import ./scanner
import ./store { Store }

// Deeper rows show their depth as a number, so that their tags stay on the screen.
const max_indent = 12

// How often to look for changes that others have saved.
const refresh_interval = 2s

const dialog_width: ui.Length = :percent(90)
const picker_height: ui.Length = :percent(60)

// This runs again after every key or timer, so change the state only inside a handler.
pub fn show(edit app: App) {
  // Only typing, Esc or a command dismisses a notice. Any other key may be the end of a scanner's
  // suffix, which arrives before anyone could read it.
  ui.intercept_keys(event => {
    if scanner.has_text(event) or event is :key(:escape, :plain) { app.notice = none }
    false
  })

  if app.mode is not :auditing(_) | :reading_history(_) { tree_panel(edit app) }
  match app.mode {
    :browsing => browsing_keys(edit app)
    :filling_in(form) => form_dialog(edit app, form)
    :confirming_removal(id) => removal_dialog(edit app, id)
    :finding(picker) => find_dialog(edit app, picker)
    :moving(item, picker) => move_dialog(edit app, item, picker)
    :checking_out(item, name) => check_out_dialog(edit app, item, name)
    :auditing(screen) => show_audit(edit app, screen)
    :reading_history(screen) => show_history(edit app, screen)
  }
}

fn tree_panel(edit app: App) {
  ui.panel("Asset custody", height: :fill, () => {
    if app.tree.selected() is none {
      return ui.text("There are no rooms yet. Press {Command.new_room.key_name()} to add one.")
    }

    tree_list(edit app)
    ui.separator()
    selection_line(app)
  })

  messages(app)
  write_again_key(edit app)
}

// Draws any warning about the file, and then what came of the last command.
fn messages(app: App) {
  if app.file_problem is some(problem) { ui.text(problem.warning(), style: look.bad) }
  match app.notice {
    some(:done(message)) => ui.text(message, style: look.good)
    some(:problem(message)) => ui.text(message, style: look.bad)
    none => ui.label("")
  }
}

// The warning shows behind a dialog too, so its key has to work there.
fn write_again_key(edit app: App) {
  problem = app.file_problem else return
  if not problem.offers_writing_again() { return }
  ui.intercept_keys(event => {
    is_asked = event is :key(:char('s'), :ctrl)
    if is_asked { app.write_again() }
    is_asked
  })
}

fn browsing_keys(edit app: App) {
  var keys: List<(Text, Str)> = [("Type or /", "find")]
  for command in Command.all { keys.push((command.key_name(), command.help)) }
  keys.push(("←→", "fold"))
  look.help(keys.map(((key, action)) => (key[..], action)))

  for command in Command.all {
    if ui.is_pressed(:char(command.letter), mods: :ctrl) { run(edit app, command) }
  }

  if ui.is_pressed(:left) { app.tree.fold(app.inventory.value) }
  if ui.is_pressed(:right) { app.tree.unfold(app.inventory.value) }
  if ui.is_pressed(:char('/')) { app.begin_find("") }
  ui.on_event(event => {
    app.begin_find(scanner.text_of(event) else return false)
    true
  })

  if ui.every("refresh", refresh_interval) { _ = app.reload() }
}

fn run(edit app: App, command: Command) {
  app.notice = none
  match command {
    :move => app.begin_move()
    :move_container => app.begin_container_move()
    :check_out => app.begin_check_out()
    :check_in => app.begin_check_in()
    :audit => app.begin_audit()
    :history => app.begin_history()
    :new_item => app.begin_new_item()
    :new_room => app.begin_new_room()
    :edit_entry => app.begin_edit()
    :delete => app.begin_removal()
    :fold_all => app.tree.fold_all(app.inventory.value)
    :unfold_all => app.tree.unfold_all(app.inventory.value)
    :quit => ui.quit()
  }
}

fn show_audit(edit app: App, take screen: AuditScreen) {
  command = screen.show()
  if ui.is_pressed(:char('x'), mods: :ctrl) {
    app.notice = none
    screen.undo()
  }

  // This is the tree's key for a move, which neither a scanner nor the input uses.
  if ui.is_pressed(:char('t'), mods: :ctrl) {
    app.notice = none
    screen.ask_to_bring()
  }

  app.mode = :auditing(screen)
  match command {
    some(:bring(_)) => app.bring(screen)
    some(:end) => app.return_to_tree()
    none => {}
  }

  if app.notice is not none or app.file_problem is not none { messages(app) }
  write_again_key(edit app)
  screen.show_prompt()
}

fn show_history(edit app: App, take screen: HistoryScreen) {
  // Nothing that's scanned here changes the inventory.
  claim never uses Store.save

  is_asked = screen.show(app.zone.value)
  if is_asked {
    app.look_up_history(screen.input.text)
  } else {
    app.mode = :reading_history(screen)
  }

  messages(app)
  write_again_key(edit app)
  look.help([("Enter", "show its history"), ("↑↓", "scroll"), ("Esc", "close")])
  if ui.is_pressed(:escape) { app.return_to_tree() }
}

// Draws a dialog that Esc closes.
fn dialog(edit app: App, name: Str, title: Str, height: ui.Length = :fit, children: fn(edit App)) {
  ui.dialog(name, title, width: dialog_width, height: height, () => {
    children(edit app)
    if ui.is_pressed(:escape) { app.return_to_tree() }
  })
}

fn find_dialog(edit app: App, take picker: Picker) {
  look.help([("↑↓", "choose"), ("Enter", "go to it"), ("Esc", "cancel")])
  dialog(edit app, "find", "Find", height: picker_height, (edit state) => {
    is_entered = picker.show(state.inventory.value)
    state.mode = :finding(picker)
    if is_entered { state.finish_find(picker) }
  })
}

fn move_dialog(edit app: App, item: EntryId, take picker: Picker) {
  look.help([("↑↓", "choose"), ("Enter", "move it there"), ("Esc", "cancel")])
  verb = if app.inventory.borrower_of(item) is none { "Move" } else { "Check in" }
  title = "{verb} {app.inventory.at(item).label()} to"
  dialog(edit app, "move", title, height: picker_height, (edit state) => {
    is_entered = picker.show(state.inventory.value)
    state.mode = :moving(item, picker)
    if is_entered { state.move(item, picker) }
  })
}

fn check_out_dialog(edit app: App, item: EntryId, take name: ScanInput) {
  look.help([("↑↓", "people who have something"), ("Enter", "check out"), ("Esc", "cancel")])
  inventory = app.inventory
  people = app.tree.rows
    .filter(row => row.depth == 0 and inventory.at(row.id).kind is :person)
    .map(row => copy inventory.at(row.id).tag)
  dialog(edit app, "check out", "Check out {inventory.at(item).label()} to", (edit state) => {
    effect = name.show("A person's name", offered: people)
    state.mode = :checking_out(item, name)
    if effect is :entered { state.check_out(item, name.text) }
  })
}

fn form_dialog(edit app: App, take form: Form) {
  look.help([("Enter", "next, then save"), ("Tab", "next"), ("←→", "kind"), ("Esc", "cancel")])
  dialog(edit app, "form", copy form.title, (edit state) => {
    is_submitted = form.show()
    state.mode = :filling_in(form)
    if is_submitted and not state.submit(form) {
      form.ask_for_another_tag()
      state.mode = :filling_in(form)
    }
  })
}

fn removal_dialog(edit app: App, id: EntryId) {
  look.help([("Ctrl-D", "delete"), ("Esc", "keep")])
  dialog(edit app, "removal", "Delete", (edit state) => {
    ui.text("Delete {state.inventory.at(id).label()} from the inventory for good?")
    if ui.is_pressed(:char('d'), mods: :ctrl) { state.remove(id) }
  })
}

fn tree_list(edit app: App) {
  rows = app.tree.rows
  app.tree.cursor = ui.list("tree", rows.size, app.tree.cursor, at => tree_row(app, rows[at]))
}

fn tree_row(app: App, row: Row) {
  entry = app.inventory.at(row.id)
  held = app.inventory.contents_of(row.id).size
  indent = "  ".repeat(min(row.depth, max_indent))
  depth = if row.depth > max_indent { "[{row.depth}] " } else { "" }
  marker = if held == 0 { "  " } else if app.tree.is_folded(row.id) { "▸ " } else { "▾ " }
  count = if held == 0 { "" } else { "holds {held} · " }
  ui.row(gap: 1, () => {
    look.entry_label(entry, prefix: "{indent}{depth}{marker}")
    ui.label("{count}{entry.kind.name}", style: look.muted)
  })
}

fn selection_line(app: App) {
  id = app.tree.selected() else return
  entry = app.inventory.at(id)
  if entry.kind.is_place { return ui.label(entry.label()) }
  origin = app.inventory.origin_of(id).map(from => ", from {app.inventory.at(from).label()}")
  ui.label("{entry.tag} is {look.whereabouts(app.inventory.value, id)}{origin else ""}")
}
