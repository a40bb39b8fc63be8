// What a scan does on the tree, where the user may not be looking.
import system { FakeDisk }
import ./driver { Driver, ctrl_d, is_file_untouched, saved }
import ./key

with Fs, Disk, FileInfo, FileControl = FakeDisk.new()

test "a scan on the tree only looks its tag up" {
  var driver = Driver.at("A-2")
  _ = driver.press("MON-7\r\n")
  expect is_file_untouched() and driver.selected_tag() == "MON-7"

  for tag in ["dymo-3", "qr-5", "+H123"] { _ = driver.press("{tag}\r") }
  expect is_file_untouched() and not driver.session.has_quit()
}

test "a scan doesn't confirm a deletion" {
  var driver = Driver.at("A-2")
  expect driver.press("{key.delete}yoga-1\r").contains("Delete A-2 Charger") and is_file_untouched()
  _ = driver.press(ctrl_d)
  expect saved().find("A-2") is none
}
