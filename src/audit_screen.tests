// Scanning in an audit, and what its screen lists. bringing.tests has bringing items to the room.
import system { FakeDisk }
import ./helpers/disk { saved_shape }
import ./helpers/driver { Driver }
import ./helpers/key { Printable, down, escape, pasted, printed }
import ./helpers/samples { put, school, school_shape }
import ./helpers/screens { has_row, report_rows, sections }

with Fs, Disk, FileInfo, FileControl = FakeDisk.new()

test "an audit lists what's unexpected and what's missing, and changes nothing" {
  var driver = Driver.new(school())
  screen = driver.press("/a-1\r{key.audit}CT-1\rcs-1\tA-1\rA-4\rZ-9\r")
  expect screen.contains("Audit of 101 Science lab") and screen.contains("Z-9 isn't expected here.")
  expect screen.contains("Found 3 of 5 · 2 missing · 2 unexpected")
  expect report_rows(screen) == [
    "Unexpected:",
    "A-4 Projector in 102 Library",
    "Z-9 not in the inventory",
    "Missing:",
    "A-2 Charger in 101 Science lab › CT-1 › CS-1",
    "A-3 Microscope in 101 Science lab",
  ]
  expect saved_shape() == school_shape
}

test "a pasted list is a scan for each line" {
  var driver = Driver.new(school())
  list = ["CT-1", "CS-1", "", "A-1", "A-2", "A-3"].join(each("\n", "\r", "\r\n"))
  screen = driver.press(key.audit + pasted(list))
  expect report_rows(screen) == ["Unexpected: none", "Missing: none"]
}

test "Ctrl-X undoes a scan" {
  var driver = Driver.new(school())
  expect driver.press("{key.audit}A-3\rtypo\r{key.undo_scan}")
    .contains("Found 1 of 5 · 4 missing · 0 unexpected")
}

test "Esc asks before it drops any scans" {
  var driver = Driver.new(school())
  expect not driver.press("{key.audit}{escape}").contains("Audit of")
  expect driver.press("{key.audit}A-3\r{key.confirm}").contains("Found 1 of 5")
  expect driver.press(escape).contains("End the audit?")
  _ = driver.press(escape)
  expect driver.press("A-1\r").contains("Found 2 of 5")
  _ = driver.press(escape)
  expect not driver.press(key.confirm).contains("Audit of")
  expect driver.press(key.audit).contains("Found 0 of 5")
}

test "a long report scrolls" {
  var inventory = school()
  for number in 1..=40 { put(edit inventory, :asset, "B-{number}", "", "101") }
  var driver = Driver.new(inventory)
  expect not driver.press(key.audit).contains("B-40")
  expect driver.press(down.repeat(40)).contains("B-40")
}

test "an audit starts from a colleague's latest change" {
  var ann = Driver.new(school()), bo = Driver.open()
  _ = ann.press("/ct-1\r{key.move}102\r")
  expect bo.press(key.audit).contains("Found 0 of 1")
}

test "an audit goes by the inventory as it was when it began" {
  var ann = Driver.new(school()), bo = Driver.open()
  _ = bo.press("{key.audit}A-3\r")
  _ = ann.press("/ct-1\r{key.move}102\r")
  bo.session.advance(5s)
  expect bo.press("CT-1\r").contains("Found 2 of 5 · 3 missing · 0 unexpected")
}

test "what's checked out has no room to audit" {
  var driver = Driver.new(school())
  expect driver.press("/a-1\r{key.check_out}Ann\r{key.audit}").contains("Select a room")
}

test "a tag that's scanned after a stray Esc doesn't end the audit" {
  var driver = Driver.new(school())
  _ = driver.press("/a-3\r{key.audit}A-1\r{escape}")
  screen = driver.press("yoga-1\r")
  expect saved_shape() == school_shape
    and screen.contains("Found 1 of 5 · 4 missing · 1 unexpected")
}

test "whatever is scanned or pasted after a stray Esc counts as it would have" (
  tag: List<Printable>,
) {
  set_time_limit(120s)
  text = printed(tag)
  keys = each("{text}\r", "{text}\t", pasted(text) + "\r", pasted("{text}\nA-2"))
  var asked = Driver.new(school()), undisturbed = Driver.open()
  expect asked.press("/a-3\r{key.audit}A-1\r{escape}").contains("End the audit?")
  _ = undisturbed.press("/a-3\r{key.audit}A-1\r")
  expect asked.press(keys) == undisturbed.press(keys) and saved_shape() == school_shape
}

test "a pasted list may have tabs between its tags, as a scanner's does" {
  var driver = Driver.new(school())
  screen = driver.press(key.audit + pasted("CT-1\tCS-1\tA-1\tA-2\tA-3\t") + "\r")
  expect report_rows(screen) == ["Unexpected: none", "Missing: none"]
}

test "a scanner may end each tag with a line feed" {
  var driver = Driver.new(school())
  expect driver.press("{key.audit}A-1\nA-2\n").contains("Found 2 of 5")
}

test "an earlier refusal doesn't stop an audit from starting" {
  var driver = Driver.new(school())
  expect driver.press(key.move).contains("101 is a room.")
  expect driver.press(key.audit).contains("Audit of 101")
}

test "a pasted list goes on from what's typed, and a single pasted tag waits to be ended" {
  var driver = Driver.at_example_school()
  _ = driver.press("{key.audit}A-")
  listed = driver.press(pasted("1\nA-2"))
  expect listed.contains("Found 2 of 5") and has_row(listed, "Scan or type a tag, or paste a list")
  single = driver.press(pasted("A-3"))
  expect single.contains("Found 2 of 5") and sections(single)[0] == ["A-3"]
  expect driver.press("\t").contains("Found 3 of 5")
}

test "a repeat and the room's own tag are answered, and aren't what Ctrl-X forgets" {
  var driver = Driver.at_example_school()
  _ = driver.press("{key.audit}A-1\r")
  expect driver.press("a-1\r").contains("A-1 ThinkPad has already been scanned.")
  expect driver.press("101\r").contains("That's this room's own tag.")
  screen = driver.press(key.undo_scan)
  expect screen.contains("Forgot the scan of A-1.") and screen.contains("Found 0 of 5")
}
