// The main screen, and what each key does there.
import extra/term_ui as ui
import ./app { App }
import ./look
import ./outline { Row }

// Deeper rows show their depth as a number, so that their tags stay on the screen.
const max_indent = 12

// This runs again after every key or timer, so change the state only inside a handler.
pub fn show(edit app: App) {
  ui.panel("Asset custody", height: :fill, () => {
    if app.tree.selected() is none { return ui.text("There are no rooms yet.") }
    tree_list(edit app)
    ui.separator()
    selection_line(app)
  })

  fold_keys(edit app)
  if ui.is_pressed(:char('q')) { ui.quit() }
  look.help([("←→", "fold"), ("-+", "fold all"), ("q", "quit")])
}

fn fold_keys(edit app: App) {
  if ui.is_pressed(:left) { app.tree.fold(app.inventory.value) }
  if ui.is_pressed(:right) { app.tree.unfold(app.inventory.value) }
  if ui.is_pressed(:char('-')) { app.tree.fold_all(app.inventory.value) }
  if ui.is_pressed(:char('+')) { app.tree.unfold_all(app.inventory.value) }
}

fn tree_list(edit app: App) {
  rows = app.tree.rows
  app.tree.cursor = ui.list("tree", rows.size, app.tree.cursor, at => tree_row(app, rows[at]))
}

fn tree_row(app: App, row: Row) {
  entry = app.inventory.at(row.id)
  held = app.inventory.contents_of(row.id).size
  indent = "  ".repeat(min(row.depth, max_indent))
  depth = if row.depth > max_indent { "[{row.depth}] " } else { "" }
  marker = if held == 0 { "  " } else if app.tree.is_folded(row.id) { "▸ " } else { "▾ " }
  count = if held == 0 { "" } else { "holds {held} · " }
  ui.row(gap: 1, () => {
    look.entry_label(entry, prefix: "{indent}{depth}{marker}")
    ui.label("{count}{entry.kind.name}", style: look.muted)
  })
}

fn selection_line(app: App) {
  id = app.tree.selected() else return
  entry = app.inventory.at(id)
  ui.label(
    if entry.kind.is_place {
      entry.label()
    } else {
      "{entry.tag} is in {look.whereabouts(app.inventory.value, id)}"
    }
  )
}
