// What happens when the file goes away while the program has it open.
import file_details
import io
import system { FakeDisk }
import ./file_format
import ./helpers/changes { Change }
import ./helpers/disk { file_text, saved_shape }
import ./helpers/driver { Driver }
import ./helpers/key { escape }
import ./helpers/samples { shape }

with Fs, Disk, FileInfo, FileControl = FakeDisk.new()

const warning = "The file is gone"

test "a change in a stale copy doesn't write a vanished file again" {
  var first = Driver.at_stocked_school("A-3"), second = Driver.at_stocked_school("A-4")
  _ = first.press(key.move)
  _ = second.press("{key.check_out}Bo\r")
  io.rename("assets.json", "renamed.json")
  screen = first.press("102\r")
  expect not io.exists("assets.json") and screen.contains("Not saved")
  expect second.wait(2s).contains(warning) and second.press("").contains("Ctrl-S")

  _ = second.press(key.write_again)
  expect saved_shape()
    == "101 .CT-1 ..CS-1 ...A-1 ...A-2 .A-3 102 .CS-20 .MON-7 Ann Lee .A-5 Bo .A-4"
  expect not first.press(escape).contains(warning) and not second.press("").contains(warning)
  expect shape(first.app.inventory.value) == saved_shape()
  expect shape(second.app.inventory.value) == saved_shape()
}

test "every change is refused until the file is back" {
  var driver = Driver.at_stocked_school("101")
  io.rename("assets.json", "renamed.json")
  change = each(Change.all)
  screen = driver.press(change.keys)
  expect screen.contains("Not saved") and screen.contains(warning) and not io.exists("assets.json")
  expect shape(driver.app.inventory.value)
    == shape(file_format.decode(samples.stocked_file).inventory)

  io.rename("renamed.json", "assets.json")
  _ = driver.press(escape)
  expect not driver.press(change.keys).contains(warning)
    and not driver.is_file_untouched()
    and file_text() is not none
}

test "a copy that began with no file misses it once it has read or written one" {
  var driver = Driver.open()
  expect not driver.press(key.write_again).contains(warning)
    and not driver.wait(2s).contains(warning)
  expect not io.exists("assets.json")
  match each(none, some(samples.stocked_file), some("oops")) {
    some(theirs) => io.save("assets.json", theirs)
    none => expect driver.press(Change.new_room.keys).contains("Added")
  }

  _ = driver.wait(2s)
  io.remove("assets.json")
  expect driver.wait(2s).contains(warning)
  expect driver.press("{key.new_room}104\r\r").contains("Not saved")
    and not io.exists("assets.json")
}

type Step = change(Change) | escape | wait | write_again | vanish | come_back(is_damaged: Bool)

// Each says whether it's the second copy that acts.
type Steps = List<(Bool, Step)> where it.size <= 10

test "a vanished file is only written when that's asked for, and never over another" (
  steps: Steps,
) {
  set_time_limit(120s)
  var copies: List<Driver> = [Driver.at_stocked_school("101"), Driver.at_stocked_school("101")]
  io.remove("assets.json")
  for (is_second, step) in steps {
    edit driver = copies[Int(is_second)]
    before = file_text()
    is_warned = driver.press("").contains("Ctrl-S")
    match step {
      :change(change) => {
        _ = driver.press(escape)
        _ = driver.press(change.keys)
        if before is none { expect file_text() is none }
      }
      :escape | :wait => {
        _ = if step is :wait { driver.wait(2s) } else { driver.press(escape) }
        expect file_text() == before
      }
      :write_again => {
        shown = driver.held()
        screen = driver.press(key.write_again)
        expect file_text() == if before is none and is_warned { some(shown) } else { before }
        expect not screen.contains(warning)
      }
      :vanish => io.remove("assets.json")
      :come_back(is_damaged) =>
        io.save("assets.json", if is_damaged { "oops" } else { samples.stocked_file })
    }
  }
}

test "the key leaves a file that has come back, and shows what it holds" {
  var driver = Driver.at_stocked_school("A-3")
  io.remove("assets.json")
  expect driver.wait(2s).contains("may lack colleagues' latest changes")
  theirs = samples.stocked_file.replace("Library", "Gym")
  io.save("assets.json", theirs)
  screen = driver.press(key.write_again)
  expect file_text() == theirs and screen.contains("Not written") and screen.contains("102 Gym")
}

test "the warning stays if the file can't be written, and the key works from a dialog" {
  var driver = Driver.at_stocked_school("A-3")
  io.remove("assets.json")
  expect driver.press("{key.move}102\r").contains("Press Ctrl-S")
  Fs.free_bytes = 0
  screen = driver.press(key.write_again)
  expect screen.contains("Not written") and screen.contains(warning) and file_text() is none

  Fs.free_bytes = 1 << 20
  expect driver.press(key.write_again).contains("Wrote the file again.")
  expect driver.press("\r").contains("Moved A-3 to 102")
}

test "a file that was opened through a link is written again where the link leads" {
  file_details.make_symlink("shared.json", "assets.json")
  var driver = Driver.at_stocked_school("A-3")
  io.remove("shared.json")
  expect driver.wait(2s).contains(warning)
  expect driver.press(key.write_again).contains("Wrote the file again.")
  expect io.read_text("shared.json") == driver.held()
}
