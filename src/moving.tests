// Moving an item or its container. picker.tests has how the destination is chosen.
import system { FakeDisk }
import ./helpers/disk { saved_shape }
import ./helpers/driver { Driver }
import ./helpers/key { down }
import ./helpers/samples { school, school_shape }

with Fs, Disk, FileInfo, FileControl = FakeDisk.new()

test "Ctrl-T moves the selection, with everything in it" {
  var driver = Driver.new(school())
  screen = driver.press("/ct-1\r{key.move}libr{down}\r")
  expect screen.contains("Moved CT-1 and the 3 items in it to 102 Library.")
  expect saved_shape() == "101 .A-3 102 .CT-1 ..CS-1 ...A-1 ...A-2 .A-4"
  expect driver.selected_tag() == "CT-1"
}

test "Ctrl-P moves the container that the selection is in" {
  var driver = Driver.new(school())
  expect driver.press("/a-1\r{key.move_container}").contains("Move CS-1 Blue case to")
  _ = driver.press("102\r")
  expect saved_shape() == "101 .CT-1 .A-3 102 .CS-1 ..A-1 ..A-2 .A-4"
}

test "a move into the item itself is refused, with the reason" {
  var driver = Driver.new(school())
  destination = each("CT-1", "CS-1", "A-2")
  screen = driver.press("/ct-1\r{key.move}{destination}\r")
  expect screen.contains("Can't move CT-1 into {destination}: it would be inside itself.")
  expect saved_shape() == school_shape
}

test "a room doesn't move, and isn't a container" {
  var driver = Driver.new(school())
  expect driver.press(each(key.move, key.move_container)).contains("101 is a room. Select an item.")
  expect driver.press("/a-3\r{key.move_container}").contains("A-3 isn't in a container.")
}
