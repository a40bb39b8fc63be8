// A scan on the tree, in a history or in an audit changes nothing, as its user may not be looking.
import system { FakeDisk }
import ./helpers/disk { saved }
import ./helpers/driver { Driver }
import ./helpers/key { Printable, TagEnd, pasted, printed }

with Fs, Disk, FileInfo, FileControl = FakeDisk.new()

test "a scan on the tree only looks its tag up" {
  var driver = Driver.at_stocked_school("A-2")
  _ = driver.press("MON-7\r\n")
  expect driver.is_file_untouched() and driver.selected_tag() == "MON-7"

  for tag in ["dymo-3", "qr-5", "+H123", "a-3"] { _ = driver.press("{tag}\r") }
  expect driver.selected_tag() == "A-3" and driver.app.mode is :browsing
  expect driver.is_file_untouched() and not driver.session.has_quit()
}

test "a scan doesn't confirm a deletion" {
  var driver = Driver.at_stocked_school("A-2")
  expect driver.press("{key.delete}yoga-1\r").contains("Delete A-2 Charger")
    and driver.is_file_untouched()
  _ = driver.press(key.confirm)
  expect saved().find("A-2") is none
}

// Each key draws the screen again, so long tags only make the tests slow.
type ShortAscii = List<Printable> where it.size <= 10
type ShortText = Text where it.size <= 16

type Tag = listed(u8) | ascii(ShortAscii) | any_script(ShortText)

const listed_tags: List<Text> = ["101", "102", "CT-1", "cs-1", "A-1", "a-5", "MON-7", "CS-20"]

fn Tag.text(self) -> Text {
  match self {
    :listed(at) => listed_tags[at % listed_tags.size]
    :ascii(bytes) => printed(bytes)
    :any_script(text) => text.char_list().filter(c => c >= ' ').map(c => "{c}").join("")
  }
}

data Scan { tag: Tag, end: TagEnd?, is_pasted: Bool }

fn Scan.keys(self) -> Text {
  keys = @tag.text() + (@end?.text else "")
  if @is_pasted { pasted(keys) } else { keys }
}

type Scans = List<Scan> where it.size <= 8

test "no run of scans on the tree, or at its question, changes anything or quits" (scans: Scans) {
  set_time_limit(120s)
  var driver = Driver.at_stocked_school("A-2")
  _ = driver.press(each("", key.delete))
  for scan in scans {
    _ = driver.press(scan.keys())
    expect driver.is_file_untouched() and not driver.session.has_quit()
  }
}

test "no run of scans in a history changes anything or leaves it" (scans: Scans) {
  set_time_limit(120s)
  var driver = Driver.at_stocked_school("A-2")
  _ = driver.press(key.history)
  for scan in scans {
    _ = driver.press(scan.keys())
    expect driver.is_file_untouched() and driver.app.mode is :reading_history(_)
    expect not driver.session.has_quit()
  }
}

test "no run of scans in an audit, or at its question, changes anything or leaves it" (
  scans: Scans,
) {
  set_time_limit(120s)
  var driver = Driver.at_stocked_school("A-2")
  _ = driver.press("{key.audit}A-4\r")
  is_asked = each(false, true)
  for scan in scans {
    if is_asked {
      expect driver.press(key.bring).contains("to 101 Science lab?")
    }

    _ = driver.press(scan.keys())
    expect driver.is_file_untouched() and driver.app.mode is :auditing(_)
    expect not driver.session.has_quit()
  }
}

test "nor does a scanner that frames its tags with control characters, or a paste of the keys" {
  var driver = Driver.at_stocked_school("A-2")
  _ = driver.press("{key.audit}A-4\r{each("", key.bring)}")
  _ = driver.press(
    each(
      "\x02{key.confirm}",
      "\x02MON-7{key.confirm}",
      "MON-7\r{key.confirm}",
      pasted(key.bring + key.confirm),
    )
  )
  expect driver.is_file_untouched() and driver.app.mode is :auditing(_)
}

fn expect_same_as_in_find(keys: Str) {
  var on_tree = Driver.at_stocked_school("A-2"), in_find = Driver.at_stocked_school("A-2")
  expect on_tree.press(keys) == in_find.press("/{keys}")
  expect on_tree.press("1\r") == in_find.press("1\r")
}

test "every printable key on the tree but / begins the text of Find" {
  for byte in u8(0x20)..=0x7e {
    if byte != '/' { expect_same_as_in_find("{Char(byte)}") }
  }

  expect_same_as_in_find("é")
  expect_same_as_in_find("器")
}

test "a paste on the tree is a paste into Find" (lines: List<(Tag, TagEnd)>, last: Tag) {
  set_time_limit(120s)
  text = lines.first_items(2).map(((tag, end)) => tag.text() + end.text).join("")
  expect_same_as_in_find(pasted(text + last.text()))
}
