// Types into the built program, PROGRAM, on a terminal of its own, and watches what it draws.
import exec
import settings
import tasks
import extra/tui

// A draft build checks idmap's whole table at each addition, so it loads a large file slowly.
const patience = 120s

// Returns what a terminal sends for Ctrl and this capital letter.
pub fn ctrl(letter: u8) -> Text { "{Char(letter & 0x1f)}" }

// `screen` is a terminal emulator, on which the program's output is played.
pub type Typist { child: exec.Child, screen: tui.Pane }

// Starts the program on assets.json.
pub fn Typist.start() -> Typist {
  program = settings.program("PROGRAM") else panic("PROGRAM isn't set")
  options = exec.Start {
    input: :terminal,
    output: :terminal,
    rows: 24,
    columns: 80,
    input_permit: exec.any_input(),
  }

  :started(child) = exec.start("{program} assets.json", options) else panic("it didn't start")
  Typist { child, screen: tui.Pane.new(80, 24, 0) }
}

// Types the keys, waits for the screen to show `expected`, and prints how long that took.
pub fn Typist.press(edit self, keys: Str, expected: Str) { _ = @time(keys, expected) }

// The same, but it also returns the time.
pub fn Typist.time(edit self, keys: Str, expected: Str) -> Duration {
  terminal = Exec.stream(@child, :input) else panic("it has no terminal")
  start = Clock.monotonic()
  terminal.add(keys.bytes)
  while not @screen.frame(0).text().contains(expected) {
    output = tasks.limit_waits(patience, () => terminal.next()) catch _ { none }
    _ = @screen.push(output else panic("it didn't show {expected}, but {@screen.frame(0).text()}"))
  }

  taken = Clock.monotonic() - start
  Console.print("{taken.ms()} ms until it showed {expected}")
  taken
}

pub fn Typist.quit(take self) {
  terminal = Exec.stream(@child, :input) else panic("it has no terminal")
  terminal.add(ctrl('Q').bytes)

  // Read to the end, since it can't end while the terminal's buffer is full.
  while tasks.limit_waits(patience, () => terminal.next()) is not none {}
  if not exec.wait_for_end(take @child) is :exited(0) { panic("it didn't end cleanly") }
}
