// What's written to the file's history, and when.
import clock { FakeClock }
import io
import system { FakeDisk }
import ./file_format
import ./helpers/changes { Change }
import ./helpers/disk { changes_made, edit_by_hand, saved_records, saved_shape }
import ./helpers/driver { Driver }
import ./helpers/key { escape, pasted }
import ./record { Login }

with Clock = FakeClock { frozen: true }, Fs, Disk, FileInfo, FileControl = FakeDisk.new()

test "each change is saved with one record, which has its time and login name" {
  var driver = Driver.at_stocked_school("101")
  change = each(Change.all)
  _ = driver.press(change.keys)
  expect changes_made() == 1
  expect io.read_text("assets.json").lines().last_items(2) == [
    `{"made":{"at":"2027-03-01T09:00:00.000Z","by":"sam","change":{` + change.json + "}}}",
    "]}",
  ]
}

test "a change that isn't saved records nothing, then or later" {
  var driver = Driver.at_stocked_school("101")
  Fs.free_bytes = 0
  expect driver.press(each(Change.all).keys).contains("Not saved") and driver.is_file_untouched()
  Fs.free_bytes = 1 << 20
  _ = driver.press(escape)
  _ = driver.press("{key.new_room}104\r\r")
  expect changes_made() == 1
}

test "nor does one that's refused or cancelled, or leaves everything as it was, nor an audit" {
  var driver = Driver.at_stocked_school("101")
  _ = driver.press(
    each(
      "CT-1\r{key.move}CS-1\r",
      "A-3\r{key.move}102",
      "A-3\r{key.delete}",
      "A-3\r{key.move}101\r",
      "A-5\r{key.check_out}ann lee\r",
      "A-4\r{key.edit_entry} \r\r\r",
      "102\r{key.audit}A-4\r",
    )
  )
  _ = driver.press(escape)
  expect not io.read_text("assets.json").contains("history")
}

test "a colleague's records are kept, and so are all of them when the file is written again" {
  var sam = Driver.at_stocked_school("101"), kit = Driver.open("kit")
  _ = sam.press(Change.move.keys)
  earlier = saved_records()
  _ = kit.wait(2s)
  _ = kit.press(Change.check_out.keys)
  expect saved_records()[..earlier.size] == earlier
  expect saved_records()[earlier.size..] is [:made(made)] and made.by == "kit"

  _ = sam.wait(2s)
  io.rename("assets.json", "renamed.json")
  _ = sam.wait(2s)
  _ = sam.press(key.write_again)
  expect io.read("assets.json") == io.read("renamed.json")
}

test "the first change also notes every entry, and a later one just what was done by hand" {
  var driver = Driver.at_stocked_school("101")
  _ = driver.press(Change.move.keys)
  expect saved_records().size == 12 and changes_made() == 1

  edit_by_hand(`"Charger","in":"CS-1"`, `"Charger","in":"102"`)
  _ = driver.wait(2s)
  expect saved_records().size == 12
  _ = driver.press(Change.new_room.keys)
  expect saved_records()[12..] is [:found(:moved(move)), :made(_)] and move.item == "A-2"
  _ = driver.press(Change.check_out.keys)
  expect saved_records().size == 15
}

test "a damaged record is damage like any other" {
  var driver = Driver.at_stocked_school("101")
  for change in Change.all.filter(each => each is not :check_in) { _ = driver.press(change.keys) }

  (sound, damaged, reason) = each(
    (`"at":"2027-03-01T`, `"at":"2027-13-01T`, "history[11]"),
    (`"at":"2027-03-01T09:00:00.000Z"`, `"at":999999999999999`, "history[11]"),
    (`"at":"2027-03-01T09:00:00.000Z"`, `"at":400000000000000`, "record 12 of"),
    (`"by":"sam"`, `"by":" "`, "history[11]"),
    (`"by":"sam",`, "", "history[11]"),
    (`"by":"sam",`, `"by":"sam","why":"",`, "history[11]"),
    (`{"moved":`, `{"lost":`, "history[11]"),
    (`"item":"A-3"`, `"item":"A-9"`, "record 12 of"),
    (`"item":"A-3"`, `"item":"101"`, "record 12 of"),
    (`"A-3","from":{"inside":"101"}`, `"A-3","from":{"inside":"CT-1"}`, "record 12 of"),
    (`"101"},"to":{"inside":"102"}`, `"101"},"to":{"inside":"109"}`, "record 12 of"),
    (`"CT-1"},"to":{"inside":"102"}`, `"CT-1"},"to":{"inside":"CS-1"}`, "record 13 of"),
    (`"CT-1"},"to":{"inside":"102"}`, `"CT-1"},"to":{"inside":"A-1"}`, "record 13 of"),
    (`{"borrower":"Bo"}`, `{"borrower":" "}`, "record 14 of"),
    (`"tag":"X","name":""}`, `"tag":"a-1","name":""}`, "record 16 of"),
    (`"tag":"X","name":""}`, `"tag":" ","name":""}`, "record 16 of"),
    (`"name":""},"location":{"inside":"102"}`, `"name":""}`, "record 16 of"),
    (`"entry":{"kind":"room","tag":"103"`, `"entry":{"kind":"person","tag":"103"`, "record 17 of"),
    (`"from":{"kind":"room"`, `"from":{"kind":"case"`, "record 18 of"),
    (`"to":{"kind":"room"`, `"to":{"kind":"case"`, "record 18 of"),
    (`"to":{"kind":"room","tag":"102b"`, `"to":{"kind":"room","tag":"101"`, "record 18 of"),
    (`"location":{"inside":"102b"}`, `"location":{"inside":"101"}`, "record 19 of"),
  )

  edit_by_hand(sound, damaged)
  left_alone = io.read("assets.json")
  screen = driver.wait(2s)
  expect screen.contains("until the file is mended") and screen.contains(reason)
  expect driver.press("{key.new_room}104\r\r").contains("Not saved")
  expect io.read("assets.json") == left_alone
  expect Driver.open() fails file_format.Invalid { .. }
}

test "a power cut leaves a change and its record, or neither" {
  var driver = Driver.at_stocked_school("101")
  _ = driver.press(Change.move.keys)
  before = io.read_text("assets.json")
  Disk.power_loss_after = each(0..12)
  is_done = driver.press(Change.check_out.keys).contains("Checked out")
  Disk.restart(each(0..10))
  if io.read_text("assets.json") == before {
    expect not is_done
  } else {
    expect changes_made() == 2 and saved_shape().ends_with("Bo .A-4")
  }
}

test "records read back, whatever the tags and names" (tag: Text, name: Text, login: Login) {
  set_time_limit(120s)
  var driver = Driver.at_stocked_school("101")
  driver = Driver.open(login)
  for keys in [
    key.new_item,
    pasted(tag),
    "\r",
    pasted(name),
    "\r\r",
    key.check_out,
    pasted(name),
    "\r",
  ] {
    _ = driver.press(keys)
  }

  expect saved_records() == driver.app.history.records
}
