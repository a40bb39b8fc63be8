// Esc with a scan close behind it. These run the real program, since it's how that reads the
// terminal's bytes that matters.
import tasks
import extra/tui
import server/scenarios { HostProcess, read_file, start_command, write_file }
import ./driver { escape }
import ./key
import ./main
import ./samples { school_file }

fn start_at_school() -> HostProcess {
  write_file("assets.json", school_file)
  start_command("assets.json", has_terminal: true)
}

fn send(process: HostProcess, keys: Str, pause: Duration) {
  process.type_text(keys)
  if pause > 0s { _ = tasks.sleep(pause) }
}

// Types the keys, and returns the screen once that has settled.
fn press(process: HostProcess, keys: Str) -> Text {
  send(process, keys, 1500ms)
  var pane = tui.Pane.new(80, 24, 0)
  _ = pane.push(process.terminal_output().bytes)
  pane.frame(0).text()
}

test "Esc cancels a check-out, and the scan behind it selects its item" with scenarios {
  gap = each(0s, 20ms)
  scenarios.run(main.main, autostart: false, () => {
    program = start_at_school()
    _ = press(program, "A-3\r{key.check_out}")
    send(program, escape, gap)
    expect press(program, "A-4\r").contains("A-4 is in 102")
    expect read_file("assets.json") == school_file
  })
}

test "Esc withdraws an audit's question, and the scan behind it counts" with scenarios {
  scenarios.run(main.main, autostart: false, () => {
    program = start_at_school()
    expect press(program, "102\r{key.audit}A-3\r{key.bring}").contains("Bring 1 item")
    screen = press(program, "{escape}A-4\r")
    expect not screen.contains("Bring 1 item") and screen.contains("Found A-4")
    expect screen.contains("Found 1 of 1 · 0 missing · 1 unexpected")
  })
}
