// Adding, editing and deleting entries.
import system { FakeDisk }
import ./helpers/disk { saved, saved_shape }
import ./helpers/driver { Driver }
import ./helpers/key { down, escape, right }
import ./helpers/samples { id_of, school, school_shape }

with Fs, Disk, FileInfo, FileControl = FakeDisk.new()

test "an inventory is built up from nothing" {
  var driver = Driver.open()
  expect driver.press(key.new_item).contains("Add a room first.")
  expect driver.press("{key.new_room}101\rLab\r").contains("Added 101 Lab.")
  expect driver.press(key.new_item).contains("New item in 101 Lab")
  _ = driver.press("CS-1\rBlue case\r{right}\r")

  // The second asset goes beside the first.
  _ = driver.press("{key.new_item}A-1\rLaptop\r\r{key.new_item}A-2\r\r\r")
  expect saved_shape() == "101 .CS-1 ..A-1 ..A-2"
  expect saved().at(id_of(saved(), "CS-1")).kind is :case
}

test "a form that's refused stays open, until Esc" {
  var driver = Driver.new(school())
  screen = driver.press("{key.new_room}a-1\rAnnex\r")
  expect screen.contains("the tag a-1 is already in use") and screen.contains("Annex")
  expect not driver.press(escape).contains("Annex") and saved_shape() == school_shape
}

test "a container that's given a new tag keeps its contents" {
  var driver = Driver.new(school())
  expect driver.press("{down}{key.edit_entry}{key.clear_field}a-4\r\r\r")
    .contains("the tag a-4 is already in use")
  _ = driver.press(escape)
  expect driver.press("{key.edit_entry}{key.clear_field}CT-9\r B\r\r")
    .contains("Changed CT-9 Laptop cart B.")
  expect saved_shape() == school_shape.replace("CT-1", "CT-9")
  expect driver.app.inventory.find("CT-1") is none
}

test "a name can be changed without changing the tag" {
  var driver = Driver.new(school())
  expect driver.press("{key.edit_entry}\r{key.clear_field}Physics\r")
    .contains("Changed 101 Physics.")
}

test "only what's empty can be deleted, and only after Ctrl-D" {
  var driver = Driver.new(school())
  expect driver.press("{key.delete}{key.confirm}").contains("Science lab")
    and saved_shape() == school_shape
  expect driver.press(key.delete).contains("Can't delete 101: it isn't empty.")
  expect driver.press("{down.repeat(7)}{key.delete}").contains("Delete A-4 Projector")
  _ = driver.press(escape)
  expect saved_shape() == school_shape
  expect driver.press("{key.delete}{key.confirm}").contains("Deleted A-4 Projector.")
    and driver.selected_tag() == "102"
  _ = driver.press("{key.delete}{key.confirm}")
  expect saved_shape() == "101 .CT-1 ..CS-1 ...A-1 ...A-2 .A-3"
}

test "the last room can be deleted" {
  var driver = Driver.open()
  expect driver.press("{key.new_room}1\r\r{key.delete}{key.confirm}").contains("no rooms yet")
    and saved_shape() == ""
}
