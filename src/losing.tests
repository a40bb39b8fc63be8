// What happens when the file is replaced by one that lacks a record that a running copy holds.
import io
import system { FakeDisk }
import ./file_format
import ./helpers/disk { changes_made, edit_by_hand, file_text, saved, saved_records, saved_shape }
import ./helpers/driver { Driver }
import ./helpers/key { escape }
import ./helpers/samples { shape }
import ./record { Made, Record }

with Fs, Disk, FileInfo, FileControl = FakeDisk.new()

const warning = "it lacks records"

const after_both_moves = "101 .CT-1 ..CS-1 ...A-1 ...A-2 .A-4 102 .A-3 Ann Lee .A-5"

// Makes two moves, and puts the file back as it was after the first.
fn with_older_file() -> Driver {
  var driver = Driver.at_example_school()
  _ = driver.press("A-3\r{key.move}102\r")
  older = io.read("assets.json")
  _ = driver.press("A-4\r{key.move}101\r")
  io.save("assets.json", older)
  driver
}

test "an older file doesn't wipe out saved work, and can be moved away and written again" {
  var driver = with_older_file()
  older = io.read("assets.json")
  screen = driver.wait(2s)
  expect screen.contains("A-4 is in 101")
  for words in [warning, "Restart", "move it away", "Ctrl-S"] { expect screen.contains(words) }
  expect driver.history_of("A-4") is [line] and line.contains("A-4 moved from 102 Library to 101")

  expect driver.press("A-1\r{key.move}102\r").contains("Not saved")
  expect io.read("assets.json") == older and shape(driver.app.inventory.value) == after_both_moves

  _ = driver.press(escape)
  io.rename("assets.json", "renamed.json")
  expect driver.wait(2s).contains("The file is gone")
  expect not driver.press(key.write_again).contains("Ctrl-S") and saved_shape() == after_both_moves
  expect changes_made() == 2
}

test "a new copy's file doesn't replace a vanished inventory, until a restart" {
  var first = Driver.at_example_school()
  _ = first.press("A-3\r{key.move}102\r")
  school = shape(first.app.inventory.value)
  io.remove("assets.json")
  var second = Driver.open()
  expect second.press("{key.new_room}9\r\r").contains("Added 9.")
  expect first.wait(2s).contains(warning) and shape(first.app.inventory.value) == school

  first = Driver.open()
  _ = first.press("")
  expect not first.wait(2s).contains(warning) and shape(first.app.inventory.value) == "9"
}

test "a hand edit that keeps the records is loaded with no warning" {
  var driver = Driver.at_example_school()
  _ = driver.press("A-3\r{key.move}102\r")
  edit_by_hand(`"Projector","in":"102"`, `"Projector","in":"101"`)
  expect not driver.wait(2s).contains(warning)
  expect shape(driver.app.inventory.value) == after_both_moves
}

test "Ctrl-S never replaces the older file, and works as soon as that has been moved away" {
  var driver = with_older_file()
  older = io.read("assets.json")
  expect driver.press("A-1\r{key.move}102\r").contains(warning)
  expect driver.press(key.write_again).contains("Not written, as the file is still there.")
  expect io.read("assets.json") == older

  io.rename("assets.json", "renamed.json")
  expect not driver.press(key.write_again).contains(warning) and saved_shape() == after_both_moves
}

test "any record that's missing or altered counts, and their order doesn't" {
  var driver = Driver.at_example_school()
  _ = driver.press("A-3\r{key.move}102\rA-4\r{key.move}101\r")
  (inventory, records) = (saved(), saved_records())
  [.., first, :made(second)] = records else panic("there were two moves")
  (last_ones, is_lacking): (List<Record>, Bool) = each(
    ([:made(second), first], false),
    ([:made(second)], true),
    ([first, :made(Made { ..second, by: "kit" })], true),
  )

  io.save("assets.json", file_format.encode(inventory, records[..records.size - 2] + last_ones))
  expect driver.wait(2s).contains(warning) == is_lacking

  // Putting the file back mends it.
  io.save("assets.json", file_format.encode(inventory, records))
  expect not driver.wait(2s).contains(warning)
  expect driver.press("A-1\r{key.move}102\r").contains("Moved A-1")
}

test "an audit brings nothing while the file is older, and can once the newer one is back" {
  var driver = Driver.at_example_school()
  _ = driver.press("A-3\r{key.move}102\r")
  older = io.read("assets.json")
  _ = driver.press("A-4\r{key.move}101\r")
  newer = io.read("assets.json")
  _ = driver.press("102\r{key.audit}A-1\r")
  io.save("assets.json", older)
  screen = driver.press(key.bring + key.confirm)
  expect screen.contains(warning) and screen.contains("1 missing · 1 unexpected")
  expect io.read("assets.json") == older

  io.save("assets.json", newer)
  expect driver.press(key.bring + key.confirm)
    .contains("Brought 1 item to 102 Library. 0 unexpected tags are left.")
}

// `restore` puts back any file that there has been.
type Step = move | add_room | audit | history | wait | write_again | restart | vanish | restore(u8)

// Each says whether it's the second copy that acts.
type Steps = List<(Bool, Step)> where it.size <= 10

// This is the plain version of `history.keeps`.
fn are_all_in(held: [Record], records: [Record]) -> Bool {
  held.all(one => records.count(each => each == one) >= held.count(each => each == one))
}

fn Driver.take_step(edit self, step: Step, number: Int) {
  match step {
    :move => _ = @press("A-3\r{key.move}{101 + number % 2}\r{escape}")
    :add_room => _ = @press("{key.new_room}R-{number}\r\r{escape}")
    :audit => {
      _ = @press("102\r{key.audit}A-1\r{key.bring}{key.confirm}{escape}")
      _ = @press(key.confirm)
    }
    :history => _ = @press("{key.history}A-3\r{escape}")
    :write_again => _ = @press(key.write_again)
    else => _ = @wait(2s)
  }
}

test "whatever becomes of the file, a copy keeps its records, and warns if that lacks one" (
  steps: Steps,
) {
  set_time_limit(120s)
  var copies: List<Driver> = [Driver.at_example_school(), Driver.open()]
  var versions: List<Text> = [io.read_text("assets.json")]
  for number, (is_second, step) in [(false, Step.move)] + steps {
    edit driver = copies[Int(is_second)]
    if step is :restart { driver = Driver.open() }
    if step is :vanish { io.remove("assets.json") }
    if step is :restore(at) { io.save("assets.json", versions[at % versions.size]) }

    _ = driver.press("")
    (before, held, shown) = (file_text(), copy driver.app.history.records, driver.held())
    is_lacking = before is not none and not are_all_in(held, saved_records())
    driver.take_step(step, number + 1)
    expect are_all_in(held, driver.app.history.records)
    expect driver.wait(2s).contains(warning) == is_lacking
    if is_lacking { expect file_text() == before and driver.held() == shown }
    if file_text() is some(text) { versions.push_unique(text) }
  }
}
