// How a destination, or something to find, is chosen.
import system { FakeDisk }
import ./driver { Driver, down, escape, is_file_untouched, saved }
import ./key
import ./samples

with Fs, Disk, FileInfo, FileControl = FakeDisk.new()

// Returns the tag or the name of what the file says an item is directly in.
fn saved_location(tag: Str) -> Text {
  stored = saved()
  stored.at(stored.location_of(samples.id_of(stored, tag)) else panic("it's a room")).tag
}

test "a destination that isn't listed moves nothing, and Down chooses a match" {
  var driver = Driver.at("A-3")
  screen = driver.press("{key.move}CS-2\r\n")
  expect is_file_untouched()
  expect screen.contains("│ CS-20 Red case") and screen.contains("CS-2 isn't a tag")
  _ = driver.press(escape)
  _ = driver.press("{key.move}libr{down}\r")
  expect saved_location("A-3") == "102"
}

test "a check-in asks for a destination if the origin has been deleted" {
  var driver = Driver.at("A-3")
  _ = driver.press("{key.move}CS-20\r{key.check_out}Bo\rCS-20\r{key.delete}{key.confirm}")
  screen = driver.press("A-3\r{key.check_in}\r")
  expect saved_location("A-3") == "Bo" and screen.contains("Scan or type a destination")
  _ = driver.press(escape)
  _ = driver.press("A-5\r{key.check_in}\r")
  expect saved_location("A-5") == "102"
}

test "Find says so when it takes a partial match" {
  var driver = Driver.at("A-3")
  expect driver.press("CS-2\r").contains("CS-2 isn't a tag. Selected CS-20 Red case.")
  expect driver.selected_tag() == "CS-20"
  expect not driver.press(each("CS-20\r", " cs-20 \r", "/\r")).contains("isn't a tag")
}
