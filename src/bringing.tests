// Bringing an audit's unexpected items into its room. These include the cases of the ticket that
// asked for it.
import clock { FakeClock }
import io
import system { FakeDisk }
import ./driver { Driver, TagEnd, ctrl_d, escape, pasted, saved, saved_shape }
import ./key
import ./samples { id_of, school_file }

with Clock = FakeClock { frozen: true }, Fs, Disk, FileInfo, FileControl = FakeDisk.new()

fn Driver.audit(edit self, room: Str, tags: [Str]) {
  expect @press("{room}\r{key.audit}{tags.join("\r")}\r").contains("Audit of {room}")
}

fn Driver.bring(edit self) -> Text {
  expect is_asking(@press(key.bring))
  @press(ctrl_d)
}

fn Driver.end_audit(edit self) -> Text {
  if @press(escape).contains("End the audit?") { _ = @press(ctrl_d) }
  expect @app.mode is :browsing
  @press("")
}

fn is_asking(screen: Str) -> Bool { screen.lines().any(line => line.starts_with("Bring ")) }

fn has_row(screen: Str, row: Str) -> Bool {
  screen.lines().any(line => line.replace("│", " ").words().list().join(" ") == row)
}

fn is_file_untouched() -> Bool { io.read_text("assets.json") == school_file }

test "unexpected items are brought, and recorded as moves in the order scanned" {
  var driver = Driver.at_school()
  driver.audit("102", ["A-4", "A-3", "A-2"])
  expect driver.press("").replace("\u{a0}", " ").contains("Ctrl-T bring here")
  expect driver.press(key.bring).contains("Bring 2 items to 102 Library?") and is_file_untouched()
  screen = driver.press(ctrl_d)
  expect screen.contains("Brought 2 items to 102 Library. 0 unexpected tags are left.")
  expect screen.contains("Found 3 of 3") and not screen.contains("isn't expected")

  driver = Driver.open()
  expect saved_shape() == "101 .CT-1 ..CS-1 ...A-1 102 .A-2 .A-3 .A-4 Ann Lee .A-5"
  expect driver.history_of("102") == [
    "A-2 came from 101 Science lab › CT-1 › CS-1 to 102 Library",
    "A-3 came from 101 Science lab to 102 Library",
  ]
}

test "unknown tags, rooms and loans are left alone, and stay listed" {
  var driver = Driver.at_school()
  _ = driver.press("CS-1\r{key.check_out}Bo\r")
  driver.audit("102", ["A-5", "A-1", "ZZ-9", "101"])
  refused = driver.press(key.bring)
  expect refused.contains("There's nothing to bring.") and not is_asking(refused)
  expect driver.press(ctrl_d) == refused

  _ = driver.press("A-3\r")
  screen = driver.bring()
  expect screen.contains("Brought 1 item to 102 Library. 4 unexpected tags are left.")
  expect screen.contains("Found 1 of 2 · 1 missing · 4 unexpected")
  for row in [
    "A-5 Camera with Ann Lee",
    "A-1 ThinkPad with Bo › CS-1",
    "ZZ-9 not in the inventory",
    "101 Science lab",
    "A-4 Projector in 102 Library",
  ] {
    expect has_row(screen, row)
  }

  expect saved_shape() == "101 .CT-1 102 .A-3 .A-4 Ann Lee .A-5 Bo .CS-1 ..A-1 ..A-2"
}

test "Esc withdraws the question, and so does a scan, which counts" {
  var driver = Driver.at_school()
  driver.audit("102", ["A-3"])
  before = driver.press("")
  expect is_asking(driver.press(key.bring)) and driver.press(escape) == before
  expect is_asking(driver.press(key.bring))
  scan = "A-4{each(TagEnd.all).text}"
  screen = driver.press(each(scan, pasted(scan)))
  expect not is_asking(screen) and screen.contains("Found 1 of 1 · 0 missing · 1 unexpected")
  expect driver.press(ctrl_d) == screen
  _ = driver.end_audit()
  expect is_file_untouched()
}

test "Ctrl-D answers only the question that's showing" {
  var driver = Driver.at_school()
  driver.audit("102", ["A-3", "A-2"])
  _ = driver.press(key.bring)
  expect driver.press(key.undo_scan).contains("Forgot the scan of A-2.")
  expect driver.press(ctrl_d).contains("1 unexpected") and is_file_untouched()
  expect driver.press(escape).contains("End the audit?")
  expect driver.bring().contains("Brought 1 item") and driver.app.mode is :auditing(_)
}

test "undoing a scan moves nothing back" {
  var driver = Driver.at_school()
  driver.audit("101", ["A-4"])
  expect driver.bring().contains("Found 1 of 6")
  screen = driver.press(key.undo_scan)
  expect screen.contains("Found 0 of 6") and has_row(screen, "A-4 Projector in 101 Science lab")
  expect not screen.contains("Brought")
  expect has_row(driver.end_audit(), "▾ 101 Science lab holds 3 · room")
  expect driver.selected_tag() == "101"
  expect driver.history_of("A-4") == ["A-4 moved from 102 Library to 101 Science lab"]
}

test "a container comes whole, and what's in it and wasn't scanned is then missing" {
  var driver = Driver.at_school()
  driver.audit("102", each(["A-1", "A-3", "CT-1"], ["A-3", "CT-1", "A-1"]))
  screen = driver.bring()
  expect screen.contains("Brought 3 items") and screen.contains("Found 3 of 6 · 3 missing")
  expect saved_shape() == "101 102 .CT-1 ..CS-1 ...A-1 ...A-2 .A-3 .A-4 Ann Lee .A-5"
  _ = driver.end_audit()
  expect driver.history_of("102") == [
    "CT-1 and 3 items came from 101 Science lab to 102 Library",
    "A-3 came from 101 Science lab to 102 Library",
  ]
  expect driver.history_of("A-1")
    == ["A-1 moved with CT-1 from 101 Science lab › CT-1 › CS-1 to 102 Library › CT-1 › CS-1"]
}

test "a loan keeps its origin when that's brought" {
  var driver = Driver.at_school()
  _ = driver.press("A-1\r{key.check_out}Bo\r")
  driver.audit("102", ["CS-1", "A-1"])
  expect driver.bring().contains("Brought 1 item to 102 Library. 1 unexpected tag is left.")
  inventory = saved()
  expect inventory.origin_of(id_of(inventory, "A-1")) == id_of(inventory, "CS-1")
}

test "what came of bringing stays until the user types, and a half-typed tag is kept" {
  var driver = Driver.at_school()
  driver.audit("102", ["A-3"])
  _ = driver.press("A-")
  _ = driver.bring()
  expect driver.press(ctrl_d).contains("Brought 1 item")
  screen = driver.press("4\r")
  expect screen.contains("Found 2 of 2") and not screen.contains("Brought")
}
