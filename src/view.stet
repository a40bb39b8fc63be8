// The main screen, and what each key does there.
import extra/term_ui as ui
import extra/tui { Run, Style }
import ./app { App }
import ./inventory { Kind }
import ./outline { Row }

// Deeper rows show their depth as a number, so that their tags stay on the screen.
const max_indent = 12

const muted = Style { dim: true }

table tag_style(kind: Kind) -> Style {
  :room          => Style { color: :cyan, bold: true }
  :cart or :case => Style { color: :yellow }
  :asset         => Style { color: :green }
}

// This runs again after every key or timer, so change the state only inside a handler.
pub fn show(edit app: App) {
  ui.panel("Asset custody", height: :fill, () => tree(edit app))
  if ui.is_pressed(:char('q'), help: "quit") { ui.quit() }
  ui.key_help()
}

fn tree(edit app: App) {
  if app.rows.is_empty() { return ui.text("There are no rooms yet.") }
  app.cursor = ui.list("tree", app.rows.size, app.cursor, at => tree_row(app, app.rows[at]))
}

fn tree_row(app: App, row: Row) {
  entry = app.inventory.at(row.id)
  indent = "  ".repeat(min(row.depth, max_indent))
  depth = if row.depth > max_indent { "[{row.depth}] " } else { "" }
  ui.row(gap: 1, () => {
    runs: List<Run> = [
      Run { text: "{indent}{depth}", style: muted },
      Run { text: entry.tag, style: tag_style(entry.kind) },
      Run { text: " {entry.name}" },
    ]
    ui.styled_text(runs, wraps: false, width: :fill)
    ui.label(entry.kind.name, style: muted)
  })
}
