// Esc with a scan close behind it. These run the real program, since it's how that reads the
// terminal's bytes that matters.
import tasks
import server/scenarios { HostProcess, read_file, start_command, write_file }
import ./helpers/key { TagEnd, escape, pasted }
import ./helpers/samples { example_file }
import ./helpers/screens { screen_of }
import ./main

fn start_at_example_school() -> HostProcess {
  write_file("assets.json", example_file)
  start_command("assets.json", has_terminal: true)
}

fn send(process: HostProcess, keys: Str, pause: Duration) {
  process.type_text(keys)
  if pause > 0s { _ = tasks.sleep(pause) }
}

// Types the keys, and returns the screen once that has settled.
fn press(process: HostProcess, keys: Str) -> Text {
  send(process, keys, 1500ms)
  screen_of(process)
}

test "Esc cancels a check-out, and the scan behind it selects its item" with scenarios {
  gap = each(0s, 20ms)
  scenarios.run(main.main, autostart: false, () => {
    program = start_at_example_school()
    _ = press(program, "A-3\r{key.check_out}")
    send(program, escape, gap)
    expect press(program, "A-4\r").contains("A-4 is in 102")
    expect read_file("assets.json") == example_file
  })
}

test "Esc withdraws an audit's question, and the scan behind it counts" with scenarios {
  scenarios.run(main.main, autostart: false, () => {
    program = start_at_example_school()
    expect press(program, "102\r{key.audit}A-3\r{key.bring}").contains("Bring 1 item")
    screen = press(program, "{escape}A-4\r")
    expect not screen.contains("Bring 1 item") and screen.contains("Found A-4")
    expect screen.contains("Found 1 of 1 · 0 missing · 1 unexpected")
  })
}

table Screen | keys: Text {
  tree       | ""
  find       | "/A"
  move       | key.move
  check_out  | key.check_out
  check_in   | "A-5\r{key.check_in}"
  form       | key.edit_entry
  removal    | key.delete
  history    | key.history
  new_audit  | key.audit
  audit      | "{key.audit}A-1\r"
  bringing   | "{key.audit}A-4\r{key.bring}"
}

// After Esc, most of these begin something that a terminal could send, but none ends as a key does.
const beginnings: List<Text> = [
  "A", "4", "é", "O", "O-", "OT", "Oé", "O1", "O1A", "O101u", "P", "P1", "P>", "[", "[X", "[1",
  "[Inv", "[12]", "]1", "]C1", "_G", "^", "X",
]

table Rest | text: Str {
  nothing  | ""
  number   | "-4"
  word     | "é x"
}

// The times before the scan and between its characters.
table Haste    | gap: Duration | pace: Duration {
  all_at_once  | 0s            | 0s
  close_behind | 20ms          | 0s
  key_by_key   | 20ms          | 10ms
  slow_keys    | 0s            | 60ms
}

// Checks that Esc and a scan have the same effect as when there's a pause between them.
fn expect_both_count(screen: Screen, scan: Str, haste: Haste) {
  scenarios.run(main.main, autostart: false, () => {
    (hurried, patient) = (start_at_example_school(), start_at_example_school())
    for program in [hurried, patient] { _ = press(program, "A-3\r{screen.keys}") }
    _ = press(patient, escape)
    send(hurried, escape, haste.gap)
    for character in scan.chars { send(hurried, "{character}", haste.pace) }
    expect press(hurried, "") == press(patient, scan) and read_file("assets.json") == example_file
  })
}

test "Esc and the whole of the next scan count, however soon it comes" (
  screen: Screen,
  beginning: u8,
  rest: Rest,
  end: TagEnd?,
  is_pasted: Bool,
  haste: Haste,
) with scenarios {
  set_time_limit(120s)
  scan = beginnings[beginning % beginnings.size] + rest.text + (end?.text else "")
  if is_pasted {
    expect_both_count(screen, pasted(scan), Haste.close_behind)
  } else {
    expect_both_count(screen, scan, haste)
  }
}

test "they count on every screen" with scenarios {
  set_time_limit(120s)
  expect_both_count(each(Screen.all), "A-4\r", :all_at_once)
}

test "they count however the tag begins" with scenarios {
  set_time_limit(120s)
  expect_both_count(:check_out, "{each(beginnings)}-4\r", each(Haste.all_at_once, Haste.key_by_key))
}

test "Esc by itself doesn't wait for another key" with scenarios {
  scenarios.run(main.main, autostart: false, () => {
    program = start_at_example_school()
    expect press(program, "A-3\r{key.check_out}").contains("Check out A-3")
    send(program, escape, 100ms)
    expect not screen_of(program).contains("Check out A-3")
  })
}

test "a key that's sent as Esc and more is still that key, even in pieces" with scenarios {
  (keys, expected) = each(
    ("\x1b[A\r", "Checked out A-3 to Ann Lee."),
    ("\x1bOA\r", "Checked out A-3 to Ann Lee."),
    ("o\x1b[1;5DB\r", "Checked out A-3 to Bo."),
    ("o\x1b[HB\x1bOM", "Checked out A-3 to Bo."),
    ("B\x1bOP\x1b[15~\x1b[29~\x1b[E\x1b[<64;9;9Mo\r", "Checked out A-3 to Bo."),
    (pasted("Zoë") + "\r", "Checked out A-3 to Zoë."),
  )

  pace = each(0s, 10ms)
  scenarios.run(main.main, autostart: false, () => {
    program = start_at_example_school()
    _ = press(program, "A-3\r{key.check_out}")
    for character in keys.chars { send(program, "{character}", pace) }
    expect press(program, "").contains(expected)
  })
}

test "Alt with Backspace or a letter is Esc and then that key" with scenarios {
  scenarios.run(main.main, autostart: false, () => {
    program = start_at_example_school()
    tree = press(program, "A-3\r")
    expect press(program, "{key.check_out}Bob").contains("Check out A-3")
    expect press(program, "{escape}\x7f") == tree
    expect press(program, "{key.check_out}Bob").contains("Check out A-3")
    screen = press(program, "{escape}b")
    expect screen.contains("Find") and screen.contains("│ b  ") and not screen.contains("Check out")
    expect read_file("assets.json") == example_file
  })
}
