// These tests run the real main on a fake terminal. Time is simulated, so waiting takes no time.
import sockets { FakeSignals }
import system { FakeDisk, FakeEnv, FakeLog, FakeStdin, FakeStdout }
import unix { FakeTerminal }
import ./helpers/key
import ./helpers/samples { school, stocked_file }

with Env = FakeEnv { vars: Map(), arguments: ["assets.json"] },
  Fs, Disk, FileInfo, FileControl = FakeDisk.new(),
  Log = FakeLog.new(),
  Signals = FakeSignals.new(),
  Stdin = FakeStdin { input: [], stays_open: true },
  Stdout, Console = FakeStdout.new(),
  Terminal = FakeTerminal.new()

test "Ctrl-Q quits, and the terminal is put back" {
  // If the key were lost, the program would rightly keep running.
  run_as_written()
  Stdin.after(2s, key.quit)
  expect main() == 0 and Terminal.mode is :normal
  expect Stdout.out.contains("no rooms yet")
}

test "Ctrl-C isn't a success" {
  run_as_written()
  Stdin.after(1s, "\x03")
  expect main() == 130
}

test "the terminal is put back after SIGTERM" {
  run_as_written()  // If the signal were lost, the program would rightly keep running.
  Signals.after(1s, :term)
  _ = main()
  expect Terminal.mode is :normal and Signals.exit_signal == :term
}

test "it says so if there's no terminal" {
  Terminal.attached = false
  expect main() == 1 and Log.lines.any(line => line.contains("can't use the terminal"))
}

test "it shows what the file holds" {
  run_as_written()
  Fs.files["assets.json"] = file_format.encode(school(), []).into_bytes()
  Stdin.after(1s, key.quit)
  expect main() == 0 and Stdout.out.contains("ThinkPad")
}

test "a file that isn't an inventory is left alone" {
  run_as_written()
  Fs.files["assets.json"] = copy "shopping list".bytes
  expect main() == 1 and Fs.files["assets.json"] == "shopping list"
  expect Log.lines.any(line => line.contains("isn't a valid inventory"))
}

test "a folder can't be read as an inventory" {
  run_as_written()
  io.make_folders("assets.json")
  expect main() == 1
  expect Log.lines is [line] and line.starts_with("custody: can't read the inventory:")
}

test "a blank tag is refused with its entry's number" {
  run_as_written()
  damaged = stocked_file.replace("MON-7", " ")
  Fs.files["assets.json"] = copy damaged.bytes
  expect main() == 1 and Fs.files["assets.json"] == damaged
  expect Log.lines.any(line => line.contains("entry 10: a tag can't be blank"))
}

test "a change is recorded under the login name, or as unknown" {
  run_as_written()
  (user, logname, expected) = each(
    (some("ann"), some("bo"), "ann"),
    (some(""), some("bo"), "bo"),
    (none, some("bo"), "bo"),
    (none, none, "unknown"),
  )

  if user is some(name) { Env.vars["USER"] = name }
  if logname is some(name) { Env.vars["LOGNAME"] = name }
  Stdin.after(1s, "{key.new_room}101\r\r{key.quit}")
  expect main() == 0 and Fs.files["assets.json"].contains("\"by\":\"{expected}\"")
}

test "a history gives local times, or says that they're in UTC" {
  run_as_written()
  (setting, expected) = each(("EST5", "04:00"), ("nowhere", "09:00 UTC"))
  Env.vars["TZ"] = setting
  Stdin.after(1s, "{key.new_room}101\r\r{key.history}")
  Stdin.after(2s, "\x03")
  expect main() == 130 and Stdout.out.contains("2027-03-01 {expected}  ")
}
