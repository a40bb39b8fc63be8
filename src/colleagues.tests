// What happens when several people have the file open.
import io
import system { FakeDisk }
import ./helpers/disk { saved_shape }
import ./helpers/driver { Driver }
import ./helpers/key { down, left }
import ./helpers/samples { school, school_shape, shape }

with Fs, Disk, FileInfo, FileControl = FakeDisk.new()

test "a change that would overwrite a colleague's is refused, and theirs is shown" {
  var ann = Driver.new(school()), bo = Driver.open()
  _ = bo.press("{key.new_room}104\rGym")
  _ = ann.press("{key.new_room}103\rOffice\r")
  screen = bo.press("\r")
  expect screen.contains("someone else had just changed") and screen.contains("103 Office")
  _ = bo.press("{key.new_room}104\rGym\r")
  expect saved_shape() == "{school_shape} 103 104"
}

test "every command that's overtaken by a colleague's change is refused" {
  var ann = Driver.new(school()), bo = Driver.open()
  (begin, finish) = each(
    ("{key.move}101", "\r"),
    ("{key.check_out}Bo", "\r"),
    ("{key.new_item}X\r\r", "\r"),
    ("{key.edit_entry}9\r\r", "\r"),
    (key.delete, key.confirm),
  )
  before = bo.press("/a-4\r{begin}")
  _ = ann.press("/a-3\r{key.move}a-4\r")
  theirs = io.read("assets.json")

  // Nothing is loaded under an open dialog.
  bo.session.advance(5s)
  expect bo.press("") == before
  expect bo.press(finish).contains("someone else had just changed")
  expect io.read("assets.json") == theirs and shape(bo.app.inventory.value) == saved_shape()
}

test "a colleague's change appears by itself, and keeps the folds and the selection" {
  var ann = Driver.new(school()), bo = Driver.open()
  _ = bo.press(down + left + down)
  _ = ann.press("{key.new_room}100\rOffice\r")
  bo.session.advance(2s)
  screen = bo.press("")
  expect screen.contains("100 Office") and screen.contains("▸ CT-1") and bo.selected_tag() == "A-3"
}

test "someone who looks up one tag after another sees a colleague's move" {
  var ann = Driver.new(school()), bo = Driver.open()
  _ = ann.press("/a-3\r{key.move}102\r")
  for _ in 0..10 {
    _ = bo.press("/a-3\r")
    _ = bo.wait(1500ms)
  }

  expect bo.press("").contains("A-3 is in 102")
}

// Each way to leave the tree and come back without saving.
table Visit | open: Str      | close: Str {
  found     | "/a-3"         | "\r"
  find      | "/"            | "\x1b"
  move      | key.move       | "\x1b"
  check_out | key.check_out  | "\x1b"
  form      | key.edit_entry | "\x1b"
  removal   | key.delete     | "\x1b"
  audit     | key.audit      | "\x1b"
}

type Tenths = Int where 0 <= it <= 30

// Each has the time away from the tree, and then the time back on it.
type Visits = List<(Visit, Tenths, Tenths)> where it.size <= 3

test "the tree is never more than two seconds behind the file" (visits: Visits) {
  set_time_limit(120s)
  var ann = Driver.new(school()), bo = Driver.open()
  _ = bo.press("/a-3\r")
  _ = ann.press("/a-4\r")
  for number, (visit, away, back) in visits {
    _ = bo.press(visit.open)
    expect ann.press("{key.edit_entry}\r{key.clear_field}Mark {number}\r\r").contains("Changed")
    _ = bo.wait(100ms * away)
    _ = bo.press(visit.close)
    screen = bo.wait(100ms * back)
    if 100ms * (away + back) >= 2s { expect screen.contains("Mark {number} ") }
  }
}

test "the screen carries on if a colleague deletes the selection" {
  var ann = Driver.new(school()), bo = Driver.open()
  _ = bo.press("/a-4\r")
  _ = ann.press("/a-4\r{key.delete}{key.confirm}")
  bo.session.advance(2s)
  expect not bo.press("").contains("Projector") and bo.selected_tag() == "101"
}

test "the wrong room isn't audited when a colleague has just deleted the selection" {
  var ann = Driver.new(school()), bo = Driver.open()
  expect bo.press("/a-4\r").contains("A-4 is in 102")
  _ = ann.press("/a-4\r{key.delete}{key.confirm}")
  expect not bo.press(key.audit).contains("Audit of 101")
}

test "a colleague's change never takes the selection away without a word" {
  var ann = Driver.new(school())
  _ = ann.press("/a-3\r{key.check_out}Cy\r")
  var bo = Driver.open()
  _ = bo.press(each("/a-3\r", "/a-4\r", "/102\r", "/cy\r"))
  selected = bo.selected_tag()
  _ = ann.press(
    each(
      "/a-4\r{key.delete}{key.confirm}",
      "/a-4\r{key.delete}{key.confirm}{key.delete}{key.confirm}",
      "/a-4\r{key.edit_entry}9\r\r\r",
      "/102\r{key.edit_entry}9\r\r",
      "/a-3\r{key.check_in}\r",
      "/a-3\r{key.delete}{key.confirm}",
    )
  )

  // These are the ways in which it can be loaded.
  screen = match each(key.audit, "{key.new_room}103\r\r", "") {
    "" => bo.wait(2s)
    keys => bo.press(keys)
  }

  is_lost = not saved_shape().replace(".", "").words().has(selected)
  expect screen.contains("{selected} is no longer listed") == is_lost
  expect if is_lost { not screen.contains("Audit of") } else { bo.selected_tag() == selected }
}
