// What happens when the file is replaced by one that lacks a record that a running copy holds.
import io
import system { FakeDisk }
import ./driver { Driver, edit_by_hand, escape, saved_records, saved_shape }
import ./key
import ./samples { shape }

with Fs, Disk, FileInfo, FileControl = FakeDisk.new()

const warning = "it lacks records"

const after_both_moves = "101 .CT-1 ..CS-1 ...A-1 ...A-2 .A-4 102 .A-3 Ann Lee .A-5"

// Makes two moves, and puts the file back as it was after the first.
fn with_older_file() -> Driver {
  var driver = Driver.at_school()
  _ = driver.press("A-3\r{key.move}102\r")
  older = io.read("assets.json")
  _ = driver.press("A-4\r{key.move}101\r")
  io.save("assets.json", older)
  driver
}

test "an older file doesn't wipe out saved work, and can be moved away and written again" {
  var driver = with_older_file()
  older = io.read("assets.json")
  screen = driver.wait(2s)
  expect screen.contains("A-4 is in 101")
  for words in [warning, "Restart", "move it away", "Ctrl-S"] { expect screen.contains(words) }
  expect driver.history_of("A-4") is [line] and line.contains("A-4 moved from 102 Library to 101")

  expect driver.press("A-1\r{key.move}102\r").contains("Not saved")
  expect io.read("assets.json") == older and shape(driver.app.inventory.value) == after_both_moves

  _ = driver.press(escape)
  io.rename("assets.json", "renamed.json")
  expect driver.wait(2s).contains("The file is gone")
  expect not driver.press(key.write_again).contains("Ctrl-S") and saved_shape() == after_both_moves
  expect saved_records().count(each => each is :made(_)) == 2
}

test "a new copy's file doesn't replace a vanished inventory, until a restart" {
  var first = Driver.at_school()
  _ = first.press("A-3\r{key.move}102\r")
  school = shape(first.app.inventory.value)
  io.remove("assets.json")
  var second = Driver.open()
  expect second.press("{key.new_room}9\r\r").contains("Added 9.")
  expect first.wait(2s).contains(warning) and shape(first.app.inventory.value) == school

  first = Driver.open()
  _ = first.press("")
  expect not first.wait(2s).contains(warning) and shape(first.app.inventory.value) == "9"
}

test "a hand edit that keeps the records is loaded with no warning" {
  var driver = Driver.at_school()
  _ = driver.press("A-3\r{key.move}102\r")
  edit_by_hand(`"Projector","in":"102"`, `"Projector","in":"101"`)
  expect not driver.wait(2s).contains(warning)
  expect shape(driver.app.inventory.value) == after_both_moves
}
