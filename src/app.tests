// What each key does to the inventory, typed into the real view and read back from the file.
import system { FakeDisk }
import ./helpers/disk { saved, saved_shape }
import ./helpers/driver { Driver }
import ./helpers/key { down, escape, left, right, up }
import ./helpers/samples { id_of, school, school_shape, shape }

with Fs, Disk, FileInfo, FileControl = FakeDisk.new()

test "an inventory is built up from nothing" {
  var driver = Driver.open()
  expect driver.press(key.new_item).contains("Add a room first.")
  expect driver.press("{key.new_room}101\rLab\r").contains("Added 101 Lab.")
  expect driver.press(key.new_item).contains("New item in 101 Lab")
  _ = driver.press("CS-1\rBlue case\r{right}\r")

  // The second asset goes beside the first.
  _ = driver.press("{key.new_item}A-1\rLaptop\r\r{key.new_item}A-2\r\r\r")
  expect saved_shape() == "101 .CS-1 ..A-1 ..A-2"
  expect saved().at(id_of(saved(), "CS-1")).kind is :case
}

test "a form that's refused stays open, until Esc" {
  var driver = Driver.new(school())
  screen = driver.press("{key.new_room}a-1\rAnnex\r")
  expect screen.contains("the tag a-1 is already in use") and screen.contains("Annex")
  expect not driver.press(escape).contains("Annex") and saved_shape() == school_shape
}

test "a change that would overwrite a colleague's is refused, and theirs is shown" {
  var ann = Driver.new(school()), bo = Driver.open()
  _ = bo.press("{key.new_room}104\rGym")
  _ = ann.press("{key.new_room}103\rOffice\r")
  screen = bo.press("\r")
  expect screen.contains("someone else had just changed") and screen.contains("103 Office")
  _ = bo.press("{key.new_room}104\rGym\r")
  expect saved_shape() == "{school_shape} 103 104"
}

test "a colleague's change appears by itself, and keeps the folds and the selection" {
  var ann = Driver.new(school()), bo = Driver.open()
  _ = bo.press(down + left + down)
  _ = ann.press("{key.new_room}100\rOffice\r")
  bo.session.advance(2s)
  screen = bo.press("")
  expect screen.contains("100 Office") and screen.contains("▸ CT-1") and bo.selected_tag() == "A-3"
}

test "every command that's overtaken by a colleague's change is refused" {
  var ann = Driver.new(school()), bo = Driver.open()
  (begin, finish) = each(
    ("{key.move}101", "\r"),
    ("{key.check_out}Bo", "\r"),
    ("{key.new_item}X\r\r", "\r"),
    ("{key.edit_entry}9\r\r", "\r"),
    (key.delete, key.confirm),
  )
  before = bo.press("/a-4\r{begin}")
  _ = ann.press("/a-3\r{key.move}a-4\r")
  theirs = io.read("assets.json")

  // Nothing is loaded under an open dialog.
  bo.session.advance(5s)
  expect bo.press("") == before
  expect bo.press(finish).contains("someone else had just changed")
  expect io.read("assets.json") == theirs and shape(bo.app.inventory.value) == saved_shape()
}

test "a container that's given a new tag keeps its contents" {
  var driver = Driver.new(school())
  expect driver.press("{down}{key.edit_entry}{key.clear_field}a-4\r\r\r")
    .contains("the tag a-4 is already in use")
  _ = driver.press(escape)
  expect driver.press("{key.edit_entry}{key.clear_field}CT-9\r B\r\r")
    .contains("Changed CT-9 Laptop cart B.")
  expect saved_shape() == school_shape.replace("CT-1", "CT-9")
  expect driver.app.inventory.find("CT-1") is none
}

test "a name can be changed without changing the tag" {
  var driver = Driver.new(school())
  expect driver.press("{key.edit_entry}\r{key.clear_field}Physics\r")
    .contains("Changed 101 Physics.")
}

test "only what's empty can be deleted, and only after Ctrl-D" {
  var driver = Driver.new(school())
  expect driver.press("{key.delete}{key.confirm}").contains("Science lab")
    and saved_shape() == school_shape
  expect driver.press(key.delete).contains("Can't delete 101: it isn't empty.")
  expect driver.press("{down.repeat(7)}{key.delete}").contains("Delete A-4 Projector")
  _ = driver.press(escape)
  expect saved_shape() == school_shape
  expect driver.press("{key.delete}{key.confirm}").contains("Deleted A-4 Projector.")
    and driver.selected_tag() == "102"
  _ = driver.press("{key.delete}{key.confirm}")
  expect saved_shape() == "101 .CT-1 ..CS-1 ...A-1 ...A-2 .A-3"
}

test "the last room can be deleted" {
  var driver = Driver.open()
  expect driver.press("{key.new_room}1\r\r{key.delete}{key.confirm}").contains("no rooms yet")
    and saved_shape() == ""
}

test "part of a tag or a name finds an item, even in a folded room" {
  var driver = Driver.new(school())
  screen = driver.press("{key.fold_all}/{each("thnk", "THINK", "a1 pad")}")
  expect screen.contains("101 Science lab › CT-1 › CS-1") and not screen.contains("Projector")
  expect driver.press("\r").contains("A-1 is in 101") and driver.selected_tag() == "A-1"
}

test "a whole tag is the first match" {
  var inventory = school()
  samples.put(edit inventory, :asset, "X", "A-1", "102")
  samples.put(edit inventory, :asset, "A-10", "", "102")
  var driver = Driver.new(inventory)
  _ = driver.press("/a-1\r")
  expect driver.selected_tag() == "A-1"
}

test "Down chooses among the matches, and Enter does nothing without one" {
  var driver = Driver.new(school())
  _ = driver.press("/{down}{down}\r")
  expect driver.selected_tag() == "CS-1"
  expect driver.press("/zzz\r").contains("Nothing matches.")
  _ = driver.press(escape)
  expect driver.selected_tag() == "CS-1"
}

test "Ctrl-T moves the selection, with everything in it" {
  var driver = Driver.new(school())
  screen = driver.press("/ct-1\r{key.move}libr{down}\r")
  expect screen.contains("Moved CT-1 and the 3 items in it to 102 Library.")
  expect saved_shape() == "101 .A-3 102 .CT-1 ..CS-1 ...A-1 ...A-2 .A-4"
  expect driver.selected_tag() == "CT-1"
}

test "Ctrl-P moves the container that the selection is in" {
  var driver = Driver.new(school())
  expect driver.press("/a-1\r{key.move_container}").contains("Move CS-1 Blue case to")
  _ = driver.press("102\r")
  expect saved_shape() == "101 .CT-1 .A-3 102 .CS-1 ..A-1 ..A-2 .A-4"
}

test "a move into the item itself is refused, with the reason" {
  var driver = Driver.new(school())
  destination = each("CT-1", "CS-1", "A-2")
  screen = driver.press("/ct-1\r{key.move}{destination}\r")
  expect screen.contains("Can't move CT-1 into {destination}: it would be inside itself.")
  expect saved_shape() == school_shape
}

test "a room doesn't move, and isn't a container" {
  var driver = Driver.new(school())
  expect driver.press(each(key.move, key.move_container)).contains("101 is a room. Select an item.")
  expect driver.press("/a-3\r{key.move_container}").contains("A-3 isn't in a container.")
}

test "Ctrl-O checks an item out, and Ctrl-G puts it back where it came from" {
  var driver = Driver.new(school())
  screen = driver.press("/cs-1\r{key.check_out}Ann Lee\r")
  expect screen.contains("Checked out CS-1 and the 2 items in it to Ann Lee.")
  expect screen.contains("CS-1 is with Ann Lee, from CT-1 Laptop cart")
  expect saved_shape() == "101 .CT-1 .A-3 102 .A-4 Ann Lee .CS-1 ..A-1 ..A-2"

  var next_day = Driver.open()
  expect next_day.press("/cs-1\r{key.check_in}").contains("Check in CS-1 Blue case to")
  expect not next_day.press("\r").contains("Ann") and saved_shape() == school_shape
}

test "an item can be checked in somewhere else" {
  var driver = Driver.new(school())
  _ = driver.press("/a-3\r{key.check_out}Ann\r{key.check_in}library{down}\r")
  expect saved_shape() == "101 .CT-1 ..CS-1 ...A-1 ...A-2 102 .A-3 .A-4"
}

test "Up offers someone who already has something" {
  var driver = Driver.new(school())
  _ = driver.press("/a-3\r{key.check_out}Ann\r/a-4\r{key.check_out}{up}\r")
  expect saved_shape().ends_with("102 Ann .A-3 .A-4")
}

test "a check-out needs a name, and a check-in needs a check-out" {
  var driver = Driver.new(school())
  expect driver.press("/cs-1\r{key.check_in}").contains("CS-1 isn't checked out.")
  expect driver.press("{key.check_out}\r").contains("name can't be blank")
    and saved_shape() == school_shape
  expect driver.press("Ann\r{down}{key.check_in}")
    .contains("A-1 is out inside a container. Check that in, or press Ctrl-T")
  expect driver.press("/ann\r{key.edit_entry}").contains("To correct a name")
}

test "the screen carries on if a colleague deletes the selection" {
  var ann = Driver.new(school()), bo = Driver.open()
  _ = bo.press("/a-4\r")
  _ = ann.press("/a-4\r{key.delete}{key.confirm}")
  bo.session.advance(2s)
  expect not bo.press("").contains("Projector") and bo.selected_tag() == "101"
}

test "keys that need a selection do nothing in an empty inventory" {
  var driver = Driver.open()
  before = driver.press("")
  expect driver.press(
    "{key.move}{key.move_container}{key.check_out}{key.check_in}{key.audit}{key.edit_entry}{key.delete}{key.fold_all}{key.unfold_all}{left}{right}"
  ) == before
  expect driver.press("/x\r").contains("Nothing matches.")
}

test "a move that wasn't saved says so, when the scanner ends its tag with CR LF" {
  var ann = Driver.new(school()), bo = Driver.open()
  _ = bo.press("/a-3\r{key.move}")
  _ = ann.press("/a-4\r{key.move}101\r")
  expect bo.press("102\r\n").contains("Not saved")
}

// What may follow an Enter before anyone has looked at the screen: the rest of a scanner's suffix,
// or a key that only looks around.
table Trailing | keys: Str {
  line_feed    | "\n"
  tab          | "\t"
  up           | "\x1b[A"
  down         | "\x1b[B"
  left         | "\x1b[D"
  right        | "\x1b[C"
  page_down    | "\x1b[6~"
  function_key | "\x1bOP"
  control_key  | "\x04"
}

table Failure   | keys: Str                 | notice: Str {
  overtaken     | "{key.move}102\r"         | "someone else had just changed"
  inside_itself | "{key.move}a-3\r"         | "it would be inside itself"
  blank_name    | "{key.check_out}\r"       | "name can't be blank"
  tag_in_use    | "{key.new_item}101\r\r\r" | "already in use"
  not_on_loan   | key.check_in              | "isn't checked out"
}

test "why a change wasn't made stays on the screen until the user types again" (
  failure: Failure,
  trailing: List<Trailing>,
) {
  set_time_limit(120s)
  var ann = Driver.new(school()), bo = Driver.open()
  _ = bo.press("/a-3\r")
  _ = ann.press("/a-4\r{key.move}101\r")
  expect bo.press(failure.keys).contains(failure.notice)
  for next in trailing { expect bo.press(next.keys).contains(failure.notice) }
  expect not bo.press(each("/", escape)).contains(failure.notice)
}

test "the wrong room isn't audited when a colleague has just deleted the selection" {
  var ann = Driver.new(school()), bo = Driver.open()
  expect bo.press("/a-4\r").contains("A-4 is in 102")
  _ = ann.press("/a-4\r{key.delete}{key.confirm}")
  expect not bo.press(key.audit).contains("Audit of 101")
}

test "a colleague's change never takes the selection away without a word" {
  var ann = Driver.new(school())
  _ = ann.press("/a-3\r{key.check_out}Cy\r")
  var bo = Driver.open()
  _ = bo.press(each("/a-3\r", "/a-4\r", "/102\r", "/cy\r"))
  selected = bo.selected_tag()
  _ = ann.press(
    each(
      "/a-4\r{key.delete}{key.confirm}",
      "/a-4\r{key.delete}{key.confirm}{key.delete}{key.confirm}",
      "/a-4\r{key.edit_entry}9\r\r\r",
      "/102\r{key.edit_entry}9\r\r",
      "/a-3\r{key.check_in}\r",
      "/a-3\r{key.delete}{key.confirm}",
    )
  )

  // These are the ways in which it can be loaded.
  screen = match each(key.audit, "{key.new_room}103\r\r", "") {
    "" => bo.wait(2s)
    keys => bo.press(keys)
  }

  is_lost = not saved_shape().replace(".", "").words().has(selected)
  expect screen.contains("{selected} is no longer listed") == is_lost
  expect if is_lost { not screen.contains("Audit of") } else { bo.selected_tag() == selected }
}

test "someone who looks up one tag after another sees a colleague's move" {
  var ann = Driver.new(school()), bo = Driver.open()
  _ = ann.press("/a-3\r{key.move}102\r")
  for _ in 0..10 {
    _ = bo.press("/a-3\r")
    _ = bo.wait(1500ms)
  }

  expect bo.press("").contains("A-3 is in 102")
}

// Each way to leave the tree and come back without saving.
table Visit | open: Str      | close: Str {
  found     | "/a-3"         | "\r"
  find      | "/"            | "\x1b"
  move      | key.move       | "\x1b"
  check_out | key.check_out  | "\x1b"
  form      | key.edit_entry | "\x1b"
  removal   | key.delete     | "\x1b"
  audit     | key.audit      | "\x1b"
}

type Tenths = Int where 0 <= it <= 30

// Each has the time away from the tree, and then the time back on it.
type Visits = List<(Visit, Tenths, Tenths)> where it.size <= 3

test "the tree is never more than two seconds behind the file" (visits: Visits) {
  set_time_limit(120s)
  var ann = Driver.new(school()), bo = Driver.open()
  _ = bo.press("/a-3\r")
  _ = ann.press("/a-4\r")
  for number, (visit, away, back) in visits {
    _ = bo.press(visit.open)
    expect ann.press("{key.edit_entry}\r{key.clear_field}Mark {number}\r\r").contains("Changed")
    _ = bo.wait(100ms * away)
    _ = bo.press(visit.close)
    screen = bo.wait(100ms * back)
    if 100ms * (away + back) >= 2s { expect screen.contains("Mark {number} ") }
  }
}

test "doing what the hint says corrects a borrower's name, whatever was wrong with it" {
  var driver = Driver.new(school())
  wrong = each("Anne Lee", "Ann  Lee", "ann lee", "ANN LEE")
  tags: List<Text> = ["a-3", "a-4"]
  for tag in tags { _ = driver.press("/{tag}\r{key.check_out}{wrong}\r") }

  expect driver.press("/lee\r{key.edit_entry}").contains("check all their items in, and then out")
  for tag in tags { _ = driver.press("/{tag}\r{key.check_in}\r") }
  for tag in tags { _ = driver.press("/{tag}\r{key.check_out}Ann Lee\r") }
  expect saved_shape().ends_with("102 Ann Lee .A-3 .A-4")
}

test "a person can be found, but isn't an item and can't be deleted" {
  var driver = Driver.at_example_school()
  expect driver.press("ann\r").contains("ann isn't a tag. Selected Ann Lee.")
  expect driver.press(each(key.move, key.check_out, key.check_in))
    .contains("Ann Lee is a person. Select an item.")
  expect driver.press(key.delete).contains("Can't delete Ann Lee: it isn't empty.")
  expect driver.is_file_untouched()
}

test "an item that's added to a person has no origin, so its check-in asks for a destination" {
  var driver = Driver.at_example_school()
  expect driver.press("ann\r{key.new_item}").contains("New item with Ann Lee")
  expect driver.press("B-1\r\r\r{key.check_in}\r")
    .contains("Nothing was chosen. Scan or type a destination, or press ↓ to choose one.")
  expect driver.press("zzz\r").contains("zzz isn't a tag. Scan or type a destination.")
  expect driver.press("102\r").contains("B-1 is in 102")
  expect saved_shape().ends_with("102 .A-4 .B-1 Ann Lee .A-5")
}
