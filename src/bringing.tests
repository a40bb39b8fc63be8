// Bringing an audit's unexpected items into its room.
import clock { FakeClock }
import io
import system { FakeDisk }
import ./helpers/disk { changes_made, edit_by_hand, saved, saved_shape }
import ./helpers/driver { Driver }
import ./helpers/key { TagEnd, escape, pasted }
import ./helpers/samples { example_file, id_of }
import ./helpers/screens { has_row }

with Clock = FakeClock { frozen: true }, Fs, Disk, FileInfo, FileControl = FakeDisk.new()

fn Driver.audit(edit self, room: Str, tags: [Str]) {
  expect @press("{room}\r{key.audit}{tags.join("\r")}\r").contains("Audit of {room}")
}

fn Driver.bring(edit self) -> Text {
  expect is_asking(@press(key.bring))
  @press(key.confirm)
}

fn Driver.end_audit(edit self) -> Text {
  if @press(escape).contains("End the audit?") { _ = @press(key.confirm) }
  expect @app.mode is :browsing
  @press("")
}

fn is_asking(screen: Str) -> Bool { screen.lines().any(line => line.starts_with("Bring ")) }

test "unexpected items are brought, and recorded as moves in the order scanned" {
  var driver = Driver.at_example_school()
  driver.audit("102", ["A-4", "A-3", "A-2"])
  expect driver.press("").replace("\u{a0}", " ").contains("Ctrl-T bring here")
  expect driver.press(key.bring).contains("Bring 2 items to 102 Library?")
    and driver.is_file_untouched()
  screen = driver.press(key.confirm)
  expect screen.contains("Brought 2 items to 102 Library. 0 unexpected tags are left.")
  expect screen.contains("Found 3 of 3") and not screen.contains("isn't expected")

  driver = Driver.open()
  expect saved_shape() == "101 .CT-1 ..CS-1 ...A-1 102 .A-2 .A-3 .A-4 Ann Lee .A-5"
  expect driver.history_of("102") == [
    "A-2 came from 101 Science lab › CT-1 › CS-1 to 102 Library",
    "A-3 came from 101 Science lab to 102 Library",
  ]
}

test "unknown tags, rooms and loans are left alone, and stay listed" {
  var driver = Driver.at_example_school()
  _ = driver.press("CS-1\r{key.check_out}Bo\r")
  driver.audit("102", ["A-5", "A-1", "ZZ-9", "101"])
  refused = driver.press(key.bring)
  expect refused.contains("There's nothing to bring.") and not is_asking(refused)
  expect driver.press(key.confirm) == refused

  _ = driver.press("A-3\r")
  screen = driver.bring()
  expect screen.contains("Brought 1 item to 102 Library. 4 unexpected tags are left.")
  expect screen.contains("Found 1 of 2 · 1 missing · 4 unexpected")
  for row in [
    "A-5 Camera with Ann Lee",
    "A-1 ThinkPad with Bo › CS-1",
    "ZZ-9 not in the inventory",
    "101 Science lab",
    "A-4 Projector in 102 Library",
  ] {
    expect has_row(screen, row)
  }

  expect saved_shape() == "101 .CT-1 102 .A-3 .A-4 Ann Lee .A-5 Bo .CS-1 ..A-1 ..A-2"
}

test "Esc withdraws the question, and so does a scan, which counts" {
  var driver = Driver.at_example_school()
  driver.audit("102", ["A-3"])
  before = driver.press("")
  expect is_asking(driver.press(key.bring)) and driver.press(escape) == before
  expect is_asking(driver.press(key.bring))
  scan = "A-4{each(TagEnd.all).text}"
  screen = driver.press(each(scan, pasted(scan)))
  expect not is_asking(screen) and screen.contains("Found 1 of 1 · 0 missing · 1 unexpected")
  expect driver.press(key.confirm) == screen
  _ = driver.end_audit()
  expect driver.is_file_untouched()
}

test "Ctrl-D answers only the question that's showing" {
  var driver = Driver.at_example_school()
  driver.audit("102", ["A-3", "A-2"])
  _ = driver.press(key.bring)
  expect driver.press(key.undo_scan).contains("Forgot the scan of A-2.")
  expect driver.press(key.confirm).contains("1 unexpected") and driver.is_file_untouched()
  expect driver.press(escape).contains("End the audit?")
  expect driver.bring().contains("Brought 1 item") and driver.app.mode is :auditing(_)
}

test "undoing a scan moves nothing back" {
  var driver = Driver.at_example_school()
  driver.audit("101", ["A-4"])
  expect driver.bring().contains("Found 1 of 6")
  screen = driver.press(key.undo_scan)
  expect screen.contains("Found 0 of 6") and has_row(screen, "A-4 Projector in 101 Science lab")
  expect not screen.contains("Brought")
  expect has_row(driver.end_audit(), "▾ 101 Science lab holds 3 · room")
  expect driver.selected_tag() == "101"
  expect driver.history_of("A-4") == ["A-4 moved from 102 Library to 101 Science lab"]
}

test "a container comes whole, and what's in it and wasn't scanned is then missing" {
  var driver = Driver.at_example_school()
  driver.audit("102", each(["A-1", "A-3", "CT-1"], ["A-3", "CT-1", "A-1"]))
  screen = driver.bring()
  expect screen.contains("Brought 3 items") and screen.contains("Found 3 of 6 · 3 missing")
  expect saved_shape() == "101 102 .CT-1 ..CS-1 ...A-1 ...A-2 .A-3 .A-4 Ann Lee .A-5"
  _ = driver.end_audit()
  expect driver.history_of("102") == [
    "CT-1 and 3 items came from 101 Science lab to 102 Library",
    "A-3 came from 101 Science lab to 102 Library",
  ]
  expect driver.history_of("A-1")
    == ["A-1 moved with CT-1 from 101 Science lab › CT-1 › CS-1 to 102 Library › CT-1 › CS-1"]
}

test "a loan keeps its origin when that's brought" {
  var driver = Driver.at_example_school()
  _ = driver.press("A-1\r{key.check_out}Bo\r")
  driver.audit("102", ["CS-1", "A-1"])
  expect driver.bring().contains("Brought 1 item to 102 Library. 1 unexpected tag is left.")
  inventory = saved()
  expect inventory.origin_of(id_of(inventory, "A-1")) == id_of(inventory, "CS-1")
}

test "what came of bringing stays until the user types, and a half-typed tag is kept" {
  var driver = Driver.at_example_school()
  driver.audit("102", ["A-3"])
  _ = driver.press("A-")
  _ = driver.bring()
  expect driver.press(key.confirm).contains("Brought 1 item")
  screen = driver.press("4\r")
  expect screen.contains("Found 2 of 2") and not screen.contains("Brought")
}

test "after a colleague's save, the lists are worked out again from their inventory" {
  var first = Driver.at_example_school(), second = Driver.open()
  first.audit("102", ["A-3", "A-2"])
  _ = second.press("A-3\r{key.check_out}Bo\r")
  theirs = io.read("assets.json")
  screen = first.bring()
  expect screen.contains("Not saved, as someone else") and io.read("assets.json") == theirs
  expect screen.contains("2 unexpected") and has_row(screen, "A-3 Microscope with Bo")
  expect first.press(key.confirm) == screen

  expect first.press(key.bring).contains("Bring 1 item to 102 Library?")
  _ = first.press(key.confirm)
  expect saved_shape() == "101 .CT-1 ..CS-1 ...A-1 102 .A-2 .A-4 Ann Lee .A-5 Bo .A-3"
}

test "scans follow their tags into a colleague's inventory" {
  var driver = Driver.at_example_school()
  driver.audit("102", ["A-3", "B-1", "A-2"])
  edit_by_hand(`"A-3"`, `"B-1"`)
  edit_by_hand(`"Charger","in":"CS-1"`, `"Charger","in":"102"`)
  screen = driver.bring()
  expect screen.contains("Found 1 of 2 · 1 missing · 2 unexpected")
  expect has_row(screen, "A-3 not in the inventory")
    and has_row(screen, "B-1 Microscope in 101 Science lab")
  expect driver.press(key.undo_scan).contains("Forgot the scan of A-2.")
}

test "the audit ends if a colleague has left no room with its tag" {
  var first = Driver.at_example_school(), second = Driver.open()
  first.audit("102", ["A-3"])
  expect second.press("102\r{key.edit_entry}{key.clear_field}L-1\r\r")
    .contains("Changed L-1 Library.")
  if each(false, true) {
    expect second.press("{key.new_item}102\r\r\r").contains("Added 102.")
  }

  theirs = io.read("assets.json")
  screen = first.bring()
  expect screen.contains("Not saved")
    and screen.contains("The audit has ended, as no room has the tag 102 now.")
  expect screen.contains("Asset custody") and not screen.contains("Ctrl-X\u{a0}undo")
  expect io.read("assets.json") == theirs
  expect first.press("A-3\r").contains("A-3 is in 101")
}

test "the audit goes on in another room that has been given its tag" {
  var driver = Driver.at_example_school()
  driver.audit("102", ["A-3"])
  edit_by_hand(`"102"`, `"L-1"`)
  edit_by_hand("\n]", `,{"kind":"room","tag":"102","name":"Gym"}]`)
  expect driver.bring().contains("Not saved")
  expect driver.press(key.bring).contains("Bring 1 item to 102 Gym?")
}

table Trouble | reason: Str {
  gone        | "The file is gone"
  damaged     | "until the file is mended"
  full        | "Not saved: "
}

test "if it can't be saved, nothing moves, the screen says why, and it can be tried again" {
  var driver = Driver.at_example_school()
  driver.audit("102", ["A-3"])
  trouble = each(Trouble.all)
  match trouble {
    :gone => io.rename("assets.json", "renamed.json")
    :damaged => io.save("assets.json", "oops")
    :full => Fs.free_bytes = 0
  }

  screen = driver.bring()
  expect screen.contains("Not saved") and screen.contains(trouble.reason)
  expect screen.contains("1 unexpected") and has_row(screen, "A-3 Microscope in 101 Science lab")
  match trouble {
    :gone => io.rename_new("renamed.json", "assets.json")
    :damaged => edit_by_hand("oops", example_file)
    :full => Fs.free_bytes = 1 << 20
  }

  expect driver.is_file_untouched()
  done = driver.bring()
  expect done.contains("Brought 1 item") and not done.contains(trouble.reason)
  _ = driver.end_audit()
  expect driver.history_of("A-3") == ["A-3 moved from 101 Science lab to 102 Library"]
}

test "Ctrl-S in an audit keeps its scans, whether or not the file has come back" {
  var driver = Driver.at_example_school()
  driver.audit("102", ["A-3"])
  io.remove("assets.json")
  expect driver.bring().contains("Press Ctrl-S") and not io.exists("assets.json")
  is_back = each(false, true)
  if is_back {
    io.save("assets.json", example_file.replace("Library", "Gym"))
  }

  expect driver.press(key.write_again).contains(if is_back { "Not written" } else { "Wrote" })
  expect driver.bring().contains("Brought 1 item to 102 {if is_back { "Gym" } else { "Library" }}.")
  expect saved_shape() == "101 .CT-1 ..CS-1 ...A-1 ...A-2 102 .A-3 .A-4 Ann Lee .A-5"
}

test "a power cut leaves every move and its record, or none of them" {
  var driver = Driver.at_example_school()
  driver.audit("102", ["A-3", "A-2"])
  Disk.power_loss_after = each(0..12)
  is_done = driver.bring().contains("Brought")
  Disk.restart(each(0..10))
  if driver.is_file_untouched() {
    expect not is_done
  } else {
    expect saved_shape() == "101 .CT-1 ..CS-1 ...A-1 102 .A-2 .A-3 .A-4 Ann Lee .A-5"
    expect changes_made() == 2
  }
}
