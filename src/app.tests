// What each key does to the inventory, typed into the real view and read back from the file.
import system { FakeDisk }
import ./helpers/disk { saved, saved_shape }
import ./helpers/driver { Driver }
import ./helpers/key { down, escape, left, right, up }
import ./helpers/samples { id_of, school, school_shape }

with Fs, Disk, FileInfo, FileControl = FakeDisk.new()

test "an inventory is built up from nothing" {
  var driver = Driver.open()
  expect driver.press(key.new_item).contains("Add a room first.")
  expect driver.press("{key.new_room}101\rLab\r").contains("Added 101 Lab.")
  expect driver.press(key.new_item).contains("New item in 101 Lab")
  _ = driver.press("CS-1\rBlue case\r{right}\r")

  // The second asset goes beside the first.
  _ = driver.press("{key.new_item}A-1\rLaptop\r\r{key.new_item}A-2\r\r\r")
  expect saved_shape() == "101 .CS-1 ..A-1 ..A-2"
  expect saved().at(id_of(saved(), "CS-1")).kind is :case
}

test "a form that's refused stays open, until Esc" {
  var driver = Driver.new(school())
  screen = driver.press("{key.new_room}a-1\rAnnex\r")
  expect screen.contains("the tag a-1 is already in use") and screen.contains("Annex")
  expect not driver.press(escape).contains("Annex") and saved_shape() == school_shape
}

test "a container that's given a new tag keeps its contents" {
  var driver = Driver.new(school())
  expect driver.press("{down}{key.edit_entry}{key.clear_field}a-4\r\r\r")
    .contains("the tag a-4 is already in use")
  _ = driver.press(escape)
  expect driver.press("{key.edit_entry}{key.clear_field}CT-9\r B\r\r")
    .contains("Changed CT-9 Laptop cart B.")
  expect saved_shape() == school_shape.replace("CT-1", "CT-9")
  expect driver.app.inventory.find("CT-1") is none
}

test "a name can be changed without changing the tag" {
  var driver = Driver.new(school())
  expect driver.press("{key.edit_entry}\r{key.clear_field}Physics\r")
    .contains("Changed 101 Physics.")
}

test "only what's empty can be deleted, and only after Ctrl-D" {
  var driver = Driver.new(school())
  expect driver.press("{key.delete}{key.confirm}").contains("Science lab")
    and saved_shape() == school_shape
  expect driver.press(key.delete).contains("Can't delete 101: it isn't empty.")
  expect driver.press("{down.repeat(7)}{key.delete}").contains("Delete A-4 Projector")
  _ = driver.press(escape)
  expect saved_shape() == school_shape
  expect driver.press("{key.delete}{key.confirm}").contains("Deleted A-4 Projector.")
    and driver.selected_tag() == "102"
  _ = driver.press("{key.delete}{key.confirm}")
  expect saved_shape() == "101 .CT-1 ..CS-1 ...A-1 ...A-2 .A-3"
}

test "the last room can be deleted" {
  var driver = Driver.open()
  expect driver.press("{key.new_room}1\r\r{key.delete}{key.confirm}").contains("no rooms yet")
    and saved_shape() == ""
}

test "part of a tag or a name finds an item, even in a folded room" {
  var driver = Driver.new(school())
  screen = driver.press("{key.fold_all}/{each("thnk", "THINK", "a1 pad")}")
  expect screen.contains("101 Science lab › CT-1 › CS-1") and not screen.contains("Projector")
  expect driver.press("\r").contains("A-1 is in 101") and driver.selected_tag() == "A-1"
}

test "a whole tag is the first match" {
  var inventory = school()
  samples.put(edit inventory, :asset, "X", "A-1", "102")
  samples.put(edit inventory, :asset, "A-10", "", "102")
  var driver = Driver.new(inventory)
  _ = driver.press("/a-1\r")
  expect driver.selected_tag() == "A-1"
}

test "Down chooses among the matches, and Enter does nothing without one" {
  var driver = Driver.new(school())
  _ = driver.press("/{down}{down}\r")
  expect driver.selected_tag() == "CS-1"
  expect driver.press("/zzz\r").contains("Nothing matches.")
  _ = driver.press(escape)
  expect driver.selected_tag() == "CS-1"
}

test "Ctrl-T moves the selection, with everything in it" {
  var driver = Driver.new(school())
  screen = driver.press("/ct-1\r{key.move}libr{down}\r")
  expect screen.contains("Moved CT-1 and the 3 items in it to 102 Library.")
  expect saved_shape() == "101 .A-3 102 .CT-1 ..CS-1 ...A-1 ...A-2 .A-4"
  expect driver.selected_tag() == "CT-1"
}

test "Ctrl-P moves the container that the selection is in" {
  var driver = Driver.new(school())
  expect driver.press("/a-1\r{key.move_container}").contains("Move CS-1 Blue case to")
  _ = driver.press("102\r")
  expect saved_shape() == "101 .CT-1 .A-3 102 .CS-1 ..A-1 ..A-2 .A-4"
}

test "a move into the item itself is refused, with the reason" {
  var driver = Driver.new(school())
  destination = each("CT-1", "CS-1", "A-2")
  screen = driver.press("/ct-1\r{key.move}{destination}\r")
  expect screen.contains("Can't move CT-1 into {destination}: it would be inside itself.")
  expect saved_shape() == school_shape
}

test "a room doesn't move, and isn't a container" {
  var driver = Driver.new(school())
  expect driver.press(each(key.move, key.move_container)).contains("101 is a room. Select an item.")
  expect driver.press("/a-3\r{key.move_container}").contains("A-3 isn't in a container.")
}

test "Ctrl-O checks an item out, and Ctrl-G puts it back where it came from" {
  var driver = Driver.new(school())
  screen = driver.press("/cs-1\r{key.check_out}Ann Lee\r")
  expect screen.contains("Checked out CS-1 and the 2 items in it to Ann Lee.")
  expect screen.contains("CS-1 is with Ann Lee, from CT-1 Laptop cart")
  expect saved_shape() == "101 .CT-1 .A-3 102 .A-4 Ann Lee .CS-1 ..A-1 ..A-2"

  var next_day = Driver.open()
  expect next_day.press("/cs-1\r{key.check_in}").contains("Check in CS-1 Blue case to")
  expect not next_day.press("\r").contains("Ann") and saved_shape() == school_shape
}

test "an item can be checked in somewhere else" {
  var driver = Driver.new(school())
  _ = driver.press("/a-3\r{key.check_out}Ann\r{key.check_in}library{down}\r")
  expect saved_shape() == "101 .CT-1 ..CS-1 ...A-1 ...A-2 102 .A-3 .A-4"
}

test "Up offers someone who already has something" {
  var driver = Driver.new(school())
  _ = driver.press("/a-3\r{key.check_out}Ann\r/a-4\r{key.check_out}{up}\r")
  expect saved_shape().ends_with("102 Ann .A-3 .A-4")
}

test "a check-out needs a name, and a check-in needs a check-out" {
  var driver = Driver.new(school())
  expect driver.press("/cs-1\r{key.check_in}").contains("CS-1 isn't checked out.")
  expect driver.press("{key.check_out}\r").contains("name can't be blank")
    and saved_shape() == school_shape
  expect driver.press("Ann\r{down}{key.check_in}")
    .contains("A-1 is out inside a container. Check that in, or press Ctrl-T")
  expect driver.press("/ann\r{key.edit_entry}").contains("To correct a name")
}

test "keys that need a selection do nothing in an empty inventory" {
  var driver = Driver.open()
  before = driver.press("")
  expect driver.press(
    "{key.move}{key.move_container}{key.check_out}{key.check_in}{key.audit}{key.edit_entry}{key.delete}{key.fold_all}{key.unfold_all}{left}{right}"
  ) == before
  expect driver.press("/x\r").contains("Nothing matches.")
}

test "doing what the hint says corrects a borrower's name, whatever was wrong with it" {
  var driver = Driver.new(school())
  wrong = each("Anne Lee", "Ann  Lee", "ann lee", "ANN LEE")
  tags: List<Text> = ["a-3", "a-4"]
  for tag in tags { _ = driver.press("/{tag}\r{key.check_out}{wrong}\r") }

  expect driver.press("/lee\r{key.edit_entry}").contains("check all their items in, and then out")
  for tag in tags { _ = driver.press("/{tag}\r{key.check_in}\r") }
  for tag in tags { _ = driver.press("/{tag}\r{key.check_out}Ann Lee\r") }
  expect saved_shape().ends_with("102 Ann Lee .A-3 .A-4")
}

test "a person can be found, but isn't an item and can't be deleted" {
  var driver = Driver.at_example_school()
  expect driver.press("ann\r").contains("ann isn't a tag. Selected Ann Lee.")
  expect driver.press(each(key.move, key.check_out, key.check_in))
    .contains("Ann Lee is a person. Select an item.")
  expect driver.press(key.delete).contains("Can't delete Ann Lee: it isn't empty.")
  expect driver.is_file_untouched()
}

test "an item that's added to a person has no origin, so its check-in asks for a destination" {
  var driver = Driver.at_example_school()
  expect driver.press("ann\r{key.new_item}").contains("New item with Ann Lee")
  expect driver.press("B-1\r\r\r{key.check_in}\r")
    .contains("Nothing was chosen. Scan or type a destination, or press ↓ to choose one.")
  expect driver.press("zzz\r").contains("zzz isn't a tag. Scan or type a destination.")
  expect driver.press("102\r").contains("B-1 is in 102")
  expect saved_shape().ends_with("102 .A-4 .B-1 Ann Lee .A-5")
}
