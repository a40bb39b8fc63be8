// Runs the view with no terminal, for tests.
import io
import zone
import extra/term_ui as ui
import extra/tui
import ../app { App }
import ../file_format
import ../inventory { Inventory }
import ../keyboard { Keys }
import ../record { Login }
import ../view
import ./disk { file_text }
import ./key { escape }
import ./samples
import ./screens { history_lines }

pub data Driver { app: App, session: ui.Session, file_at_start: Text? }

// Starts another copy of the program on the file, five hours behind UTC.
pub fn Driver.open(login: Login = "sam") -> Driver {
  Driver {
    app: App.open("assets.json", login, zone.parse_posix("EST5")),
    session: ui.Session.new((80, 24)),
    file_at_start: file_text(),
  }
}

// Starts the program on a file that holds this inventory.
pub fn Driver.new(inventory: Inventory) -> Driver {
  io.save("assets.json", file_format.encode(inventory, []))
  Driver.open()
}

// Starts the program on examples/school.json.
pub fn Driver.at_example_school() -> Driver {
  io.save("assets.json", samples.example_file)
  Driver.open()
}

// Starts the program on `samples.stocked_file`, and selects the entry that has this tag.
pub fn Driver.at_stocked_school(tag: Str) -> Driver {
  io.save("assets.json", samples.stocked_file)
  var driver = Driver.open()
  _ = driver.press("/{tag}\r")
  driver
}

// True if the file is byte for byte as it was when this copy started.
pub fn Driver.is_file_untouched(self) -> Bool { file_text() == @file_at_start }

// Returns the file that this copy would write.
pub fn Driver.held(self) -> Text {
  file_format.encode(@app.inventory.value, @app.history.records)
}

pub fn Driver.render(edit self) -> tui.Frame {
  @session.render((edit provider) => with ui.View = edit provider { view.show(edit @app) })
}

// Types the keys, and returns what's then on the screen.
pub fn Driver.press(edit self, keys: Str) -> Text {
  var keyboard = Keys.new()
  keyboard.push(keys)
  keyboard.flush()
  @session.send_keys(keyboard.take_ready(Size.largest()).utf8_lossy())
  @render().text()
}

// Lets time pass, and returns what's then on the screen.
pub fn Driver.wait(edit self, time: Duration) -> Text {
  @session.advance(time)
  @render().text()
}

pub fn Driver.selected_tag(self) -> Text {
  @app.inventory.at(@app.tree.selected() else panic("nothing is selected")).tag
}

pub fn Driver.history_of(edit self, tag: Str) -> List<Text> {
  screen = @press("{tag}\r{key.history}")
  expect screen.contains("History of {tag}") and @press(escape).contains("Asset custody")
  history_lines(screen)
}
