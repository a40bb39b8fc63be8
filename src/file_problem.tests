// What happens when the file is damaged, goes away or is replaced by an older one while the program
// has it open, or when the disk is full.
import file_details
import io
import system { FakeDisk }
import ./file_format
import ./helpers/changes { Change }
import ./helpers/disk { changes_made, edit_by_hand, file_text, saved, saved_records, saved_shape }
import ./helpers/driver { Driver }
import ./helpers/key { escape }
import ./helpers/samples { school, school_shape, shape }
import ./record { Made, Record }

with Fs, Disk, FileInfo, FileControl = FakeDisk.new()

const gone_warning = "The file is gone"
const older_warning = "it lacks records"

test "a change that can't be saved isn't made, and can be tried again" {
  var driver = Driver.new(school())
  Fs.free_bytes = 0
  expect driver.press("{key.new_room}103\r\r").contains("Not saved")
  expect shape(driver.app.inventory.value) == school_shape and saved_shape() == school_shape

  Fs.free_bytes = 1 << 20
  expect driver.press("\r").contains("Added 103.") and saved_shape() == "{school_shape} 103"
}

// ---- A file that's damaged or can't be read

test "a file that's damaged meanwhile is reported, and left alone" {
  var driver = Driver.new(school())
  Fs.files["assets.json"] = copy "oops".bytes
  expect driver.press("{key.new_room}103\r\r").contains("until the file is mended")
  expect Fs.files["assets.json"] == "oops"
}

test "the warning about a damaged file goes once it's mended" {
  var driver = Driver.new(school())
  sound = io.read("assets.json")
  _ = driver.press("")
  Fs.files["assets.json"] = copy "oops".bytes
  expect driver.wait(2s).contains("until the file is mended")
  Fs.files["assets.json"] = sound
  expect not driver.wait(2s).contains("until the file is mended")
}

test "Ctrl-S does nothing to a damaged file, and a history still opens, above the warning" {
  var driver = Driver.at_example_school()
  _ = driver.press("A-3\r")
  io.save("assets.json", "oops")
  warned = driver.wait(2s)
  expect warned.contains("until the file is mended")
  expect driver.press(key.write_again) == warned and io.read_text("assets.json") == "oops"
  (above, below) = driver.press(key.history).cut_text("until the file is mended")
  expect above.contains("History of A-3 Microscope") and below is not none
}

test "an audit doesn't start if the file can't be read" {
  var driver = Driver.new(school())
  Fs.files["assets.json"] = copy "oops".bytes
  screen = driver.press(key.audit)
  expect screen.contains("until the file is mended") and not screen.contains("Audit of")
}

type FileState = sound | changed | damaged | unreadable | missing

test "the tree warns about the file just while something is wrong with it" (
  states: List<FileState>,
) {
  var driver = Driver.new(school())
  sound = io.read_text("assets.json")
  _ = driver.press("")
  for state in states {
    Fs.denied = if state is :unreadable { ["assets.json"] } else { [] }
    Fs.files["assets.json"] = match state {
      :sound | :unreadable | :missing => copy sound.bytes
      :changed => sound.replace("Library", "Gym").into_bytes()
      :damaged => copy "oops".bytes
    }

    if state is :missing { io.remove("assets.json") }
    for screen in [driver.wait(2s), driver.press(key.unfold_all)] {
      expect screen.contains("until the file is mended") == (state is :damaged)
      expect screen.contains("Can't read the file") == (state is :unreadable)
      expect screen.contains("The file is gone") == (state is :missing)
    }
  }
}

// ---- A file that has vanished

test "a change in a stale copy doesn't write a vanished file again" {
  var first = Driver.at_stocked_school("A-3"), second = Driver.at_stocked_school("A-4")
  _ = first.press(key.move)
  _ = second.press("{key.check_out}Bo\r")
  io.rename("assets.json", "renamed.json")
  screen = first.press("102\r")
  expect not io.exists("assets.json") and screen.contains("Not saved")
  expect second.wait(2s).contains(gone_warning) and second.press("").contains("Ctrl-S")

  _ = second.press(key.write_again)
  expect saved_shape()
    == "101 .CT-1 ..CS-1 ...A-1 ...A-2 .A-3 102 .CS-20 .MON-7 Ann Lee .A-5 Bo .A-4"
  expect not first.press(escape).contains(gone_warning)
    and not second.press("").contains(gone_warning)
  expect shape(first.app.inventory.value) == saved_shape()
  expect shape(second.app.inventory.value) == saved_shape()
}

test "every change is refused until the file is back" {
  var driver = Driver.at_stocked_school("101")
  io.rename("assets.json", "renamed.json")
  change = each(Change.all)
  screen = driver.press(change.keys)
  expect screen.contains("Not saved")
    and screen.contains(gone_warning)
    and not io.exists("assets.json")
  expect shape(driver.app.inventory.value)
    == shape(file_format.decode(samples.stocked_file).inventory)

  io.rename("renamed.json", "assets.json")
  _ = driver.press(escape)
  expect not driver.press(change.keys).contains(gone_warning)
    and not driver.is_file_untouched()
    and file_text() is not none
}

test "a copy that began with no file misses it once it has read or written one" {
  var driver = Driver.open()
  expect not driver.press(key.write_again).contains(gone_warning)
    and not driver.wait(2s).contains(gone_warning)
  expect not io.exists("assets.json")
  match each(none, some(samples.stocked_file), some("oops")) {
    some(theirs) => io.save("assets.json", theirs)
    none => expect driver.press(Change.new_room.keys).contains("Added")
  }

  _ = driver.wait(2s)
  io.remove("assets.json")
  expect driver.wait(2s).contains(gone_warning)
  expect driver.press("{key.new_room}104\r\r").contains("Not saved")
    and not io.exists("assets.json")
}

type GoneStep = change(Change) | escape | wait | write_again | vanish | come_back(is_damaged: Bool)

// Each says whether it's the second copy that acts.
type GoneSteps = List<(Bool, GoneStep)> where it.size <= 10

test "a vanished file is only written when that's asked for, and never over another" (
  steps: GoneSteps,
) {
  set_time_limit(120s)
  var copies: List<Driver> = [Driver.at_stocked_school("101"), Driver.at_stocked_school("101")]
  io.remove("assets.json")
  for (is_second, step) in steps {
    edit driver = copies[Int(is_second)]
    before = file_text()
    is_warned = driver.press("").contains("Ctrl-S")
    match step {
      :change(change) => {
        _ = driver.press(escape)
        _ = driver.press(change.keys)
        if before is none { expect file_text() is none }
      }
      :escape | :wait => {
        _ = if step is :wait { driver.wait(2s) } else { driver.press(escape) }
        expect file_text() == before
      }
      :write_again => {
        shown = driver.held()
        screen = driver.press(key.write_again)
        expect file_text() == if before is none and is_warned { some(shown) } else { before }
        expect not screen.contains(gone_warning)
      }
      :vanish => io.remove("assets.json")
      :come_back(is_damaged) =>
        io.save("assets.json", if is_damaged { "oops" } else { samples.stocked_file })
    }
  }
}

test "the key leaves a file that has come back, and shows what it holds" {
  var driver = Driver.at_stocked_school("A-3")
  io.remove("assets.json")
  expect driver.wait(2s).contains("may lack colleagues' latest changes")
  theirs = samples.stocked_file.replace("Library", "Gym")
  io.save("assets.json", theirs)
  screen = driver.press(key.write_again)
  expect file_text() == theirs and screen.contains("Not written") and screen.contains("102 Gym")
}

test "the warning stays if the file can't be written, and the key works from a dialog" {
  var driver = Driver.at_stocked_school("A-3")
  io.remove("assets.json")
  expect driver.press("{key.move}102\r").contains("Press Ctrl-S")
  Fs.free_bytes = 0
  screen = driver.press(key.write_again)
  expect screen.contains("Not written") and screen.contains(gone_warning) and file_text() is none

  Fs.free_bytes = 1 << 20
  expect driver.press(key.write_again).contains("Wrote the file again.")
  expect driver.press("\r").contains("Moved A-3 to 102")
}

test "a file that was opened through a link is written again where the link leads" {
  file_details.make_symlink("shared.json", "assets.json")
  var driver = Driver.at_stocked_school("A-3")
  io.remove("shared.json")
  expect driver.wait(2s).contains(gone_warning)
  expect driver.press(key.write_again).contains("Wrote the file again.")
  expect io.read_text("shared.json") == driver.held()
}

// ---- A file that lacks a record that this copy holds

const after_both_moves = "101 .CT-1 ..CS-1 ...A-1 ...A-2 .A-4 102 .A-3 Ann Lee .A-5"

// Makes two moves, and puts the file back as it was after the first.
fn with_older_file() -> Driver {
  var driver = Driver.at_example_school()
  _ = driver.press("A-3\r{key.move}102\r")
  older = io.read("assets.json")
  _ = driver.press("A-4\r{key.move}101\r")
  io.save("assets.json", older)
  driver
}

test "an older file doesn't wipe out saved work, and can be moved away and written again" {
  var driver = with_older_file()
  older = io.read("assets.json")
  screen = driver.wait(2s)
  expect screen.contains("A-4 is in 101")
  for words in [older_warning, "Restart", "move it away", "Ctrl-S"] {
    expect screen.contains(words)
  }

  expect driver.history_of("A-4") is [line] and line.contains("A-4 moved from 102 Library to 101")

  expect driver.press("A-1\r{key.move}102\r").contains("Not saved")
  expect io.read("assets.json") == older and shape(driver.app.inventory.value) == after_both_moves

  _ = driver.press(escape)
  io.rename("assets.json", "renamed.json")
  expect driver.wait(2s).contains("The file is gone")
  expect not driver.press(key.write_again).contains("Ctrl-S") and saved_shape() == after_both_moves
  expect changes_made() == 2
}

test "a new copy's file doesn't replace a vanished inventory, until a restart" {
  var first = Driver.at_example_school()
  _ = first.press("A-3\r{key.move}102\r")
  school = shape(first.app.inventory.value)
  io.remove("assets.json")
  var second = Driver.open()
  expect second.press("{key.new_room}9\r\r").contains("Added 9.")
  expect first.wait(2s).contains(older_warning) and shape(first.app.inventory.value) == school

  first = Driver.open()
  _ = first.press("")
  expect not first.wait(2s).contains(older_warning) and shape(first.app.inventory.value) == "9"
}

test "a hand edit that keeps the records is loaded with no warning" {
  var driver = Driver.at_example_school()
  _ = driver.press("A-3\r{key.move}102\r")
  edit_by_hand(`"Projector","in":"102"`, `"Projector","in":"101"`)
  expect not driver.wait(2s).contains(older_warning)
  expect shape(driver.app.inventory.value) == after_both_moves
}

test "Ctrl-S never replaces the older file, and works as soon as that has been moved away" {
  var driver = with_older_file()
  older = io.read("assets.json")
  expect driver.press("A-1\r{key.move}102\r").contains(older_warning)
  expect driver.press(key.write_again).contains("Not written, as the file is still there.")
  expect io.read("assets.json") == older

  io.rename("assets.json", "renamed.json")
  expect not driver.press(key.write_again).contains(older_warning)
    and saved_shape() == after_both_moves
}

test "any record that's missing or altered counts, and their order doesn't" {
  var driver = Driver.at_example_school()
  _ = driver.press("A-3\r{key.move}102\rA-4\r{key.move}101\r")
  (inventory, records) = (saved(), saved_records())
  [.., first, :made(second)] = records else panic("there were two moves")
  (last_ones, is_lacking): (List<Record>, Bool) = each(
    ([:made(second), first], false),
    ([:made(second)], true),
    ([first, :made(Made { ..second, by: "kit" })], true),
  )

  io.save("assets.json", file_format.encode(inventory, records[..records.size - 2] + last_ones))
  expect driver.wait(2s).contains(older_warning) == is_lacking

  // Putting the file back mends it.
  io.save("assets.json", file_format.encode(inventory, records))
  expect not driver.wait(2s).contains(older_warning)
  expect driver.press("A-1\r{key.move}102\r").contains("Moved A-1")
}

test "an audit brings nothing while the file is older, and can once the newer one is back" {
  var driver = Driver.at_example_school()
  _ = driver.press("A-3\r{key.move}102\r")
  older = io.read("assets.json")
  _ = driver.press("A-4\r{key.move}101\r")
  newer = io.read("assets.json")
  _ = driver.press("102\r{key.audit}A-1\r")
  io.save("assets.json", older)
  screen = driver.press(key.bring + key.confirm)
  expect screen.contains(older_warning) and screen.contains("1 missing · 1 unexpected")
  expect io.read("assets.json") == older

  io.save("assets.json", newer)
  expect driver.press(key.bring + key.confirm)
    .contains("Brought 1 item to 102 Library. 0 unexpected tags are left.")
}

// `restore` puts back any file that there has been.
type OlderStep =
  | move
  | add_room
  | audit
  | history
  | wait
  | write_again
  | restart
  | vanish
  | restore(u8)

// Each says whether it's the second copy that acts.
type OlderSteps = List<(Bool, OlderStep)> where it.size <= 10

// This is the plain version of `history.keeps`.
fn are_all_in(held: [Record], records: [Record]) -> Bool {
  held.all(one => records.count(each => each == one) >= held.count(each => each == one))
}

fn Driver.take_step(edit self, step: OlderStep, number: Int) {
  match step {
    :move => _ = @press("A-3\r{key.move}{101 + number % 2}\r{escape}")
    :add_room => _ = @press("{key.new_room}R-{number}\r\r{escape}")
    :audit => {
      _ = @press("102\r{key.audit}A-1\r{key.bring}{key.confirm}{escape}")
      _ = @press(key.confirm)
    }
    :history => _ = @press("{key.history}A-3\r{escape}")
    :write_again => _ = @press(key.write_again)
    else => _ = @wait(2s)
  }
}

test "whatever becomes of the file, a copy keeps its records, and warns if that lacks one" (
  steps: OlderSteps,
) {
  set_time_limit(120s)
  var copies: List<Driver> = [Driver.at_example_school(), Driver.open()]
  var versions: List<Text> = [io.read_text("assets.json")]
  for number, (is_second, step) in [(false, OlderStep.move)] + steps {
    edit driver = copies[Int(is_second)]
    if step is :restart { driver = Driver.open() }
    if step is :vanish { io.remove("assets.json") }
    if step is :restore(at) { io.save("assets.json", versions[at % versions.size]) }

    _ = driver.press("")
    (before, held, shown) = (file_text(), copy driver.app.history.records, driver.held())
    is_lacking = before is not none and not are_all_in(held, saved_records())
    driver.take_step(step, number + 1)
    expect are_all_in(held, driver.app.history.records)
    expect driver.wait(2s).contains(older_warning) == is_lacking
    if is_lacking { expect file_text() == before and driver.held() == shown }
    if file_text() is some(text) { versions.push_unique(text) }
  }
}
