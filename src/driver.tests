// Runs the view with no terminal, for tests.
import extra/term_ui as ui
import extra/tui
import ./app { App }
import ./inventory { Inventory }
import ./view

pub const up = "\x1b[A"
pub const down = "\x1b[B"
pub const right = "\x1b[C"
pub const left = "\x1b[D"

pub data Driver { app: App, session: ui.Session }

pub fn Driver.new(take inventory: Inventory) -> Driver {
  Driver { app: App.new(inventory), session: ui.Session.new((80, 24)) }
}

pub fn Driver.render(edit self) -> tui.Frame {
  @session.render((edit provider) => with ui.View = edit provider { view.show(edit @app) })
}

// Types the keys, and returns what's then on the screen.
pub fn Driver.press(edit self, keys: Str) -> Text {
  @session.send_keys(keys)
  @render().text()
}

pub fn Driver.selected_tag(self) -> Text {
  @app.inventory.at(@app.tree.selected() else panic("nothing is selected")).tag
}
