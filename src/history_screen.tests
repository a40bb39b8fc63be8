// What a history shows, at 80 columns.
import clock { FakeClock }
import io
import system { FakeDisk }
import ./helpers/disk { edit_by_hand }
import ./helpers/driver { Driver }
import ./helpers/key { down, escape, right, up }
import ./helpers/samples { put }
import ./helpers/screens { history_lines }

with Clock = FakeClock { frozen: true }, Fs, Disk, FileInfo, FileControl = FakeDisk.new()

const empty: List<Text> = ["Nothing is recorded."]

fn Driver.move(edit self, item: Str, destination: Str) {
  _ = @press("{item}\r{key.move}{destination}\r")
}

fn after_a_loan() -> Driver {
  var driver = Driver.at_example_school()
  driver.move("CT-1", "102")
  driver.move("A-2", "101")
  _ = driver.press("CS-1\r{key.check_out}Bo\r{key.check_out}Cy\r{key.check_in}\r")
  Driver.open("kit")
}

test "an item's history has the moves of the containers that it was in at the time" {
  var driver = after_a_loan()
  expect driver.history_of("A-1") == [
    "A-1 checked in with CS-1 from Cy › CS-1 to 102 Library › CT-1 › CS-1",
    "A-1 passed on with CS-1 from Bo › CS-1 to Cy › CS-1",
    "A-1 checked out with CS-1 from 102 Library › CT-1 › CS-1 to Bo › CS-1",
    "A-1 moved with CT-1 from 101 Science lab › CT-1 › CS-1 to 102 Library › CT-1 › CS-1",
  ]

  expect driver.history_of("A-2") == [
    "A-2 moved from 102 Library › CT-1 › CS-1 to 101 Science lab",
    "A-2 moved with CT-1 from 101 Science lab › CT-1 › CS-1 to 102 Library › CT-1 › CS-1",
  ]

  expect driver.history_of("CT-1") == ["CT-1 moved from 101 Science lab to 102 Library"]
  expect driver.history_of("A-3") == empty

  driver.move("A-4", "CT-1")
  expect driver.history_of("A-4")
    == ["2027-03-01 04:00  kit  A-4 moved from 102 Library to 102 Library › CT-1"]
}

test "a room's history has what entered or left it, and no move within it" {
  var driver = after_a_loan()
  library: List<Text> = [
    "CS-1 and 1 item came from Cy to 102 Library › CT-1",
    "CS-1 and 1 item left for Bo from 102 Library › CT-1",
    "A-2 left for 101 Science lab from 102 Library › CT-1 › CS-1",
    "CT-1 and 3 items came from 101 Science lab to 102 Library",
  ]
  expect driver.history_of("102") == library
  driver.move("A-4", "CT-1")
  expect driver.history_of("102") == library
}

test "a room's history has its own changes, and what was added to it or deleted" {
  var driver = Driver.at_example_school()
  _ = driver.press("{key.new_room}103\rGym\r{key.new_item}B-1\rBall\r\r{key.edit_entry}0\r\r\r")
  _ = driver.press("{key.delete}{key.confirm}103\r{key.edit_entry}\r hall\r")
  expect driver.history_of("103") == [
    `103 edited name from "Gym" to "Gym hall"`,
    "B-10 Ball deleted from 103 Gym",
    "B-1 Ball added to 103 Gym",
    "103 Gym added",
  ]
}

test "a command that's refused or changes nothing is in no history" {
  var driver = Driver.at_example_school()
  _ = driver.press("CT-1\r{key.move}CS-1\r")
  _ = driver.press(escape)
  driver.move("A-3", "101")
  _ = driver.press("A-5\r{key.check_out}ann lee\rA-4\r{key.edit_entry}\r\r\r{key.audit}")
  _ = driver.press(escape)
  for tag in ["101", "102", "CT-1", "CS-1", "A-1", "A-2", "A-3", "A-4", "A-5"] {
    expect driver.history_of(tag) == empty
  }

  screen = driver.press(up + key.history)
  expect screen.contains("History of Ann Lee") and history_lines(screen) == empty
}

test "a person's history has what was put into or taken out of a container that they had" {
  var driver = Driver.at_example_school()
  driver.move("A-4", "A-5")
  came = "A-4 came from 102 Library to Ann Lee › A-5"
  screen = driver.press(up + up + key.history)
  expect screen.contains("History of Ann Lee") and history_lines(screen) == [came]

  _ = driver.press(escape)
  driver.move("A-4", "101")
  expect history_lines(driver.press("A-5\r{up}{key.history}"))
    == ["A-4 left for 101 Science lab from Ann Lee › A-5", came]
}

test "lines are in the order saved, whatever the clock said" {
  var driver = Driver.at_example_school()
  driver.move("A-3", "102")
  Clock.ms -= 3_600_000
  driver.move("A-3", "CS-1")
  expect driver.history_of("A-3") == [
    "2027-03-01 03:00  sam  A-3 moved from 102 Library to 101 Science lab › CT-1 › CS-1",
    "A-3 moved from 101 Science lab to 102 Library",
  ]
}

test "an addition gives its place, and an edit the old and new values" {
  var driver = Driver.at_example_school()
  _ = driver.press("CS-1\r{key.new_item}B-1\r\r\r{key.edit_entry}0\rBag\r{right}\r")
  expect driver.history_of("B-10") == [
    `B-1 edited tag from B-1 to B-10, name from "" to "Bag", kind from asset to case`,
    "B-1 added to 101 Science lab › CT-1 › CS-1",
  ]
}

test "a change that's overtaken isn't in the history, and the colleague's is" {
  var first = Driver.at_example_school(), second = Driver.open()
  _ = first.press("A-3\r{key.move}")
  _ = second.press("A-4\r{key.check_out}Bo\r")
  expect first.press("102\r").contains("Not saved")
  loan: List<Text> = ["A-4 checked out from 102 Library to Bo"]
  expect first.history_of("A-3") == empty and first.history_of("A-4") == loan
  expect second.history_of("A-3") == empty and second.history_of("A-4") == loan

  io.rename("assets.json", "renamed.json")
  expect first.press(key.history).contains("The file is gone")
  _ = first.press(escape)
  _ = first.press(key.write_again)
  var restarted = Driver.open()
  expect restarted.history_of("A-4") == loan
}

test "a history opens with a colleague's latest records, unless they've deleted the selection" {
  var first = Driver.at_example_school(), second = Driver.open()
  second.move("A-3", "102")
  expect first.history_of("A-3").size == 1 and first.history_of("A-3") != empty
  _ = second.press("{key.delete}{key.confirm}")
  expect first.press(key.history).contains("A-3 is no longer listed")
    and first.app.mode is :browsing
}

test "a history scrolls" {
  var driver = Driver.at_example_school()
  driver.move("A-3", "CS-1")
  for _ in 0..10 {
    driver.move("A-3", "102")
    driver.move("A-3", "101")
  }

  oldest = "to 101 Science lab › CT-1 › CS-1"
  top = driver.press(key.history)
  expect not top.contains(oldest) and driver.press(down.repeat(42)).contains(oldest)
  expect driver.press(up.repeat(42)) == top
  expect driver.press("\x1b[6~".repeat(3)).contains(oldest)
}

test "a place that's longer than the screen can be read in full" {
  var stock = samples.school()
  long_tag = "L".repeat(100)
  put(edit stock, :case, "C0", "", "102")
  for depth in 1..=400 { put(edit stock, :case, "C{depth}", "", "C{depth - 1}") }
  put(edit stock, :case, long_tag, "", "C400")
  var driver = Driver.new(stock)
  driver.move("A-3", long_tag)
  var seen = driver.press(key.history)
  for _ in 0..4 { seen += driver.press("\x1b[6~") }
  for depth in 0..=400 {
    expect seen.contains(" C{depth} ") or seen.contains(" C{depth}│")
  }

  expect driver.press("").bytes.count(byte => byte == 'L') == 100
}

test "looking at a file that has no history doesn't write it" {
  var driver = Driver.at_example_school()
  expect history_lines(driver.press("A-1\r{key.history}")) == empty
  unknown = driver.press("ZZ-9\r")
  expect unknown.contains("ZZ-9 isn't known.") and history_lines(unknown).is_empty()
  known = driver.press("a-4\r")
  expect known.contains("History of A-4 Projector") and history_lines(known) == empty
  expect not known.contains("ZZ-9")
  _ = driver.press(escape)
  _ = driver.press(key.quit)
  expect driver.session.has_quit() and driver.is_file_untouched()
}

test "a borrower is found by name, even with nothing, unless that is or was a tag" {
  var driver = after_a_loan()
  expect not driver.press("").contains("Bo")
  screen = driver.press("{key.history}bo\r")
  expect screen.contains("History of Bo")
    and history_lines(screen) == [
      "CS-1 and 1 item left for Cy from Bo",
      "CS-1 and 1 item came from 102 Library › CT-1 to Bo",
    ]
  expect driver.press(" ann LEE\r").contains("History of Ann Lee")

  _ = driver.press(escape)
  expect driver.press("{key.new_room}BO\rOffice\r{key.history}bo\r")
    .contains("History of BO Office")
  _ = driver.press(escape)
  expect driver.press("{key.delete}{key.confirm}{key.history}bo\r").contains("History of BO Office")
}

test "a history follows its entry through a change of tag, and outlasts it" {
  var driver = Driver.at_example_school()
  driver.move("A-3", "102")
  _ = driver.press("102\r{key.edit_entry}{key.clear_field}L-1\r{key.clear_field}Media centre\r")
  _ = driver.press("A-3\r{key.edit_entry}0\r\r\r")
  driver.move("A-30", "101")
  microscope: List<Text> = [
    "A-30 moved from L-1 Media centre to 101 Science lab",
    "A-3 edited tag from A-3 to A-30",
    "A-3 moved from 101 Science lab to 102 Library",
  ]
  expect driver.history_of("A-30") == microscope
  by_old_tag = driver.press("{key.history}A-3\r")
  expect history_lines(by_old_tag) == microscope and by_old_tag.contains("Its tag is now A-30.")

  _ = driver.press(escape)
  reused = driver.press("101\r{key.new_item}A-3\rScales\r\r{key.history}A-3\r")
  expect history_lines(reused) == ["A-3 Scales added to 101 Science lab"]
    and not reused.contains("last")

  _ = driver.press(escape)
  deleted = driver.press("A-30\r{key.delete}{key.confirm}{key.history}a-30\r")
  expect history_lines(deleted) == ["A-30 Microscope deleted from 101 Science lab"] + microscope
  expect deleted.contains("This was the last to have the tag a-30. It has been deleted.")
}

test "what was deleted can be looked up when there's nothing to select" {
  var driver = Driver.open()
  screen = driver.press("{key.new_room}101\r\r{key.delete}{key.confirm}{key.history}101\r")
  expect history_lines(screen) == ["101 deleted", "101 added"]
}

test "a scan shows a colleague's latest records, from the newest line" {
  var first = Driver.at_example_school(), second = Driver.open()
  for _ in 0..10 {
    first.move("A-3", "102")
    first.move("A-3", "101")
  }

  _ = first.press(key.history + down.repeat(10))
  _ = second.wait(2s)
  second.move("A-3", "CT-1")
  expect first.press("A-3\r").contains("to 101 Science lab › CT-1")
}

const gap: Text = "A later change wasn't recorded."

test "a move by hand is reported as not recorded, where it happened" {
  var driver = Driver.at_example_school()
  driver.move("A-3", "102")
  edit_by_hand(`"Microscope","in":"102"`, `"Microscope","in":"CS-1"`)
  driver = Driver.open()
  expect driver.press("A-3\r").contains("A-3 is in 101 Science lab › CT-1 › CS-1")
  first: Text = "A-3 moved from 101 Science lab to 102 Library"
  expect driver.history_of("A-3") == [gap, first]

  driver.move("A-3", "101")
  if each(false, true) { driver = Driver.open() }
  expect driver.history_of("A-3")
    == ["A-3 moved from 101 Science lab › CT-1 › CS-1 to 101 Science lab", gap, first]
}

test "a hand edit doesn't change who went along, before it or after" {
  var driver = Driver.at_example_school()
  driver.move("CS-1", "102")
  edit_by_hand(`"ThinkPad","in":"CS-1"`, `"ThinkPad","in":"101"`)
  edit_by_hand(`"Microscope","in":"101"`, `"Microscope","in":"A-2"`)
  _ = driver.wait(2s)
  driver.move("CS-1", "CT-1")
  expect driver.history_of("A-1")
    == [gap, "A-1 moved with CS-1 from 101 Science lab › CT-1 › CS-1 to 102 Library › CS-1"]
  expect driver.history_of("A-3")
    == ["A-3 moved with CS-1 from 102 Library › CS-1 › A-2 to 101 Science lab › CT-1 › CS-1 › A-2"]
}

test "a container that's moved by hand leaves a gap for what's in it" {
  var driver = Driver.at_example_school()
  driver.move("A-3", "CS-1")
  edit_by_hand(`"Laptop cart","in":"101"`, `"Laptop cart","in":"102"`)
  expect driver.history_of("A-3")
    == [gap, "A-3 moved from 101 Science lab to 101 Science lab › CT-1 › CS-1"]
  expect driver.history_of("A-1") == empty
}

test "a name that's changed by hand leaves no gap, and old lines as they were" {
  var driver = Driver.at_example_school()
  _ = driver.press("A-3\r{key.check_out}Bo\r")
  edit_by_hand(`"with":"Bo"`, `"with":"BO"`)
  edit_by_hand(`"Science lab"},`, `"Lab"},`)
  _ = driver.wait(2s)
  _ = driver.press("{key.check_in}\r")
  expect driver.history_of("A-3")
    == ["A-3 checked in from BO to 101 Lab", "A-3 checked out from 101 Science lab to Bo"]
}

test "an entry that's removed by hand keeps its history, and isn't said to have been deleted" {
  var driver = Driver.at_example_school()
  driver.move("A-3", "102")
  edit_by_hand(`"tag":"A-3","name":"Microscope","in"`, `"tag":"A-6","name":"Scales","in"`)
  screen = driver.press("101\r{key.history}A-3\r")
  expect history_lines(screen) == [gap, "A-3 moved from 101 Science lab to 102 Library"]
  expect screen.contains("It's no longer listed.") and history_lines(driver.press("A-6\r")) == empty
}

test "a room that's turned into an item by hand is a new entry" {
  var driver = Driver.at_example_school()
  driver.move("A-3", "102")
  edit_by_hand(`"room","tag":"102","name":"Library"},`, `"cart","tag":"102","in":"101"},`)
  _ = driver.wait(2s)
  driver.move("102", "CT-1")
  driver = Driver.open()
  expect driver.history_of("102") == ["102 moved from 101 Science lab to 101 Science lab › CT-1"]
  expect driver.history_of("A-3") == [
    "A-3 moved with 102 from 101 Science lab › 102 to 101 Science lab › CT-1 › 102",
    gap,
    "A-3 moved from 101 Science lab to 102 Library",
  ]
}
