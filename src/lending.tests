// Checking items out to people, and in again.
import io
import system { FakeDisk }
import ./helpers/disk { saved_location, saved_shape }
import ./helpers/driver { Driver }
import ./helpers/key { down, escape, up }
import ./helpers/samples { school, school_shape }

with Fs, Disk, FileInfo, FileControl = FakeDisk.new()

test "Ctrl-O checks an item out, and Ctrl-G puts it back where it came from" {
  var driver = Driver.new(school())
  screen = driver.press("/cs-1\r{key.check_out}Ann Lee\r")
  expect screen.contains("Checked out CS-1 and the 2 items in it to Ann Lee.")
  expect screen.contains("CS-1 is with Ann Lee, from CT-1 Laptop cart")
  expect saved_shape() == "101 .CT-1 .A-3 102 .A-4 Ann Lee .CS-1 ..A-1 ..A-2"

  var next_day = Driver.open()
  expect next_day.press("/cs-1\r{key.check_in}").contains("Check in CS-1 Blue case to")
  expect not next_day.press("\r").contains("Ann") and saved_shape() == school_shape
}

test "an item can be checked in somewhere else" {
  var driver = Driver.new(school())
  _ = driver.press("/a-3\r{key.check_out}Ann\r{key.check_in}library{down}\r")
  expect saved_shape() == "101 .CT-1 ..CS-1 ...A-1 ...A-2 102 .A-3 .A-4"
}

test "Up offers someone who already has something" {
  var driver = Driver.new(school())
  _ = driver.press("/a-3\r{key.check_out}Ann\r/a-4\r{key.check_out}{up}\r")
  expect saved_shape().ends_with("102 Ann .A-3 .A-4")
}

test "a check-out needs a name, and a check-in needs a check-out" {
  var driver = Driver.new(school())
  expect driver.press("/cs-1\r{key.check_in}").contains("CS-1 isn't checked out.")
  expect driver.press("{key.check_out}\r").contains("name can't be blank")
    and saved_shape() == school_shape
  expect driver.press("Ann\r{down}{key.check_in}")
    .contains("A-1 is out inside a container. Check that in, or press Ctrl-T")
  expect driver.press("/ann\r{key.edit_entry}").contains("To correct a name")
}

test "doing what the hint says corrects a borrower's name, whatever was wrong with it" {
  var driver = Driver.new(school())
  wrong = each("Anne Lee", "Ann  Lee", "ann lee", "ANN LEE")
  tags: List<Text> = ["a-3", "a-4"]
  for tag in tags { _ = driver.press("/{tag}\r{key.check_out}{wrong}\r") }

  expect driver.press("/lee\r{key.edit_entry}").contains("check all their items in, and then out")
  for tag in tags { _ = driver.press("/{tag}\r{key.check_in}\r") }
  for tag in tags { _ = driver.press("/{tag}\r{key.check_out}Ann Lee\r") }
  expect saved_shape().ends_with("102 Ann Lee .A-3 .A-4")
}

test "a person can be found, but isn't an item and can't be deleted" {
  var driver = Driver.at_example_school()
  expect driver.press("ann\r").contains("ann isn't a tag. Selected Ann Lee.")
  expect driver.press(each(key.move, key.check_out, key.check_in))
    .contains("Ann Lee is a person. Select an item.")
  expect driver.press(key.delete).contains("Can't delete Ann Lee: it isn't empty.")
  expect driver.is_file_untouched()
}

test "an item that's added to a person has no origin, so its check-in asks for a destination" {
  var driver = Driver.at_example_school()
  expect driver.press("ann\r{key.new_item}").contains("New item with Ann Lee")
  expect driver.press("B-1\r\r\r{key.check_in}\r")
    .contains("Nothing was chosen. Scan or type a destination, or press ↓ to choose one.")
  expect driver.press("zzz\r").contains("zzz isn't a tag. Scan or type a destination.")
  expect driver.press("102\r").contains("B-1 is in 102")
  expect saved_shape().ends_with("102 .A-4 .B-1 Ann Lee .A-5")
}

test "a check-in asks for a destination if the origin has been deleted" {
  var driver = Driver.at_stocked_school("A-3")
  _ = driver.press("{key.move}CS-20\r{key.check_out}Bo\rCS-20\r{key.delete}{key.confirm}")
  screen = driver.press("A-3\r{key.check_in}\r")
  expect saved_location("A-3") == "Bo" and screen.contains("Scan or type a destination")
  _ = driver.press(escape)
  _ = driver.press("A-5\r{key.check_in}\r")
  expect saved_location("A-5") == "102"
}

// Lends the laptop to Cy and one of the containers that it was in to Bo, and begins to check it in.
fn with_lent_origin(container: Str) -> Driver {
  var driver = Driver.at_example_school()
  _ = driver.press("A-1\r{key.check_out}Cy\r{container}\r{key.check_out}Bo\rA-1\r{key.check_in}")
  driver
}

test "a check-in doesn't choose an origin that's with a person, and says who has it" {
  var driver = with_lent_origin(each("CS-1", "CT-1"))
  before = io.read("assets.json")
  screen = driver.press(each("\r", "x\x7f\r"))
  expect saved_location("A-1") == "Cy" and io.read("assets.json") == before
  expect screen.contains("A-1 came from CS-1, which is with Bo. Scan or type a destination")

  _ = driver.press("101\r")
  expect saved_location("A-1") == "101"
  expect driver.history_of("A-1")[0].contains("A-1 checked in from Cy to 101 Science lab")
  _ = driver.press("A-5\r{key.check_in}\r")
  expect saved_location("A-5") == "102"
}

test "the user may still give that origin's tag, or choose its row" {
  var driver = with_lent_origin("CT-1")
  expect driver.press(each("CS-1\r", "\rCS-1\r", "{down}\r"))
    .contains("A-1 is with Bo › CT-1 › CS-1")
}
