// What happens when the file goes away while the program has it open.
import io
import system { FakeDisk }
import ./driver { Driver, escape, saved_shape }
import ./key
import ./samples { shape }

with Fs, Disk, FileInfo, FileControl = FakeDisk.new()

const warning = "The file is gone"

test "a change in a stale copy doesn't write a vanished file again" {
  var first = Driver.at("A-3"), second = Driver.at("A-4")
  _ = first.press(key.move)
  _ = second.press("{key.check_out}Bo\r")
  io.rename("assets.json", "renamed.json")
  screen = first.press("102\r")
  expect not io.exists("assets.json") and screen.contains("Not saved")
  expect second.wait(2s).contains(warning) and second.press("").contains("Ctrl-S")

  _ = second.press(key.write_again)
  expect saved_shape()
    == "101 .CT-1 ..CS-1 ...A-1 ...A-2 .A-3 102 .CS-20 .MON-7 Ann Lee .A-5 Bo .A-4"
  expect not first.press(escape).contains(warning) and not second.press("").contains(warning)
  expect shape(first.app.inventory.value) == saved_shape()
  expect shape(second.app.inventory.value) == saved_shape()
}
