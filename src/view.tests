// A Session runs the view with no terminal.
import ./samples { school }

fn screen_after(keys: Str) -> tui.Frame {
  var app = App.new(school()), session = ui.Session.new((60, 14))
  session.send_keys(keys)
  session.render((edit provider) => with ui.View = edit provider { show(edit app) })
}

test "the tree shows each thing under what it's in" {
  text = screen_after("").text()
  expect text.contains("│101 Science lab") and text.contains("│      A-1 ThinkPad")
}

test "Down moves the selection" {
  expect ui.highlighted_text(screen_after("\x1b[B")).contains("CT-1 Laptop cart")
}
