// Finding an entry by part of its tag or name.
import system { FakeDisk }
import ./helpers/driver { Driver }
import ./helpers/key { down, escape }
import ./helpers/samples { school }

with Fs, Disk, FileInfo, FileControl = FakeDisk.new()

test "part of a tag or a name finds an item, even in a folded room" {
  var driver = Driver.new(school())
  screen = driver.press("{key.fold_all}/{each("thnk", "THINK", "a1 pad")}")
  expect screen.contains("101 Science lab › CT-1 › CS-1") and not screen.contains("Projector")
  expect driver.press("\r").contains("A-1 is in 101") and driver.selected_tag() == "A-1"
}

test "a whole tag is the first match" {
  var inventory = school()
  samples.put(edit inventory, :asset, "X", "A-1", "102")
  samples.put(edit inventory, :asset, "A-10", "", "102")
  var driver = Driver.new(inventory)
  _ = driver.press("/a-1\r")
  expect driver.selected_tag() == "A-1"
}

test "Down chooses among the matches, and Enter does nothing without one" {
  var driver = Driver.new(school())
  _ = driver.press("/{down}{down}\r")
  expect driver.selected_tag() == "CS-1"
  expect driver.press("/zzz\r").contains("Nothing matches.")
  _ = driver.press(escape)
  expect driver.selected_tag() == "CS-1"
}

test "Find says so when it takes a partial match" {
  var driver = Driver.at_stocked_school("A-3")
  expect driver.press("CS-2\r").contains("CS-2 isn't a tag. Selected CS-20 Red case.")
  expect driver.selected_tag() == "CS-20"
  expect not driver.press(each("CS-20\r", " cs-20 \r", "/\r")).contains("isn't a tag")
}
