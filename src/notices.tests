// How long a message about a command stays on the screen.
import system { FakeDisk }
import ./helpers/driver { Driver }
import ./helpers/key { escape }
import ./helpers/samples { school }

with Fs, Disk, FileInfo, FileControl = FakeDisk.new()

test "a move that wasn't saved says so, when the scanner ends its tag with CR LF" {
  var ann = Driver.new(school()), bo = Driver.open()
  _ = bo.press("/a-3\r{key.move}")
  _ = ann.press("/a-4\r{key.move}101\r")
  expect bo.press("102\r\n").contains("Not saved")
}

// What may follow an Enter before anyone has looked at the screen: the rest of a scanner's suffix,
// or a key that only looks around.
table Trailing | keys: Str {
  line_feed    | "\n"
  tab          | "\t"
  up           | "\x1b[A"
  down         | "\x1b[B"
  left         | "\x1b[D"
  right        | "\x1b[C"
  page_down    | "\x1b[6~"
  function_key | "\x1bOP"
  control_key  | "\x04"
}

table Failure   | keys: Str                 | notice: Str {
  overtaken     | "{key.move}102\r"         | "someone else had just changed"
  inside_itself | "{key.move}a-3\r"         | "it would be inside itself"
  blank_name    | "{key.check_out}\r"       | "name can't be blank"
  tag_in_use    | "{key.new_item}101\r\r\r" | "already in use"
  not_on_loan   | key.check_in              | "isn't checked out"
}

test "why a change wasn't made stays on the screen until the user types again" (
  failure: Failure,
  trailing: List<Trailing>,
) {
  set_time_limit(120s)
  var ann = Driver.new(school()), bo = Driver.open()
  _ = bo.press("/a-3\r")
  _ = ann.press("/a-4\r{key.move}101\r")
  expect bo.press(failure.keys).contains(failure.notice)
  for next in trailing { expect bo.press(next.keys).contains(failure.notice) }
  expect not bo.press(each("/", escape)).contains(failure.notice)
}
