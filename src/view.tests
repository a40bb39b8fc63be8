// What the tree shows, how it folds, and what holds on every screen.
import system { FakeDisk }
import ./file_format
import ./helpers/disk { saved, saved_records }
import ./helpers/driver { Driver }
import ./helpers/key { down, escape, left, right }
import ./helpers/samples { put, school }
import ./inventory { Inventory }

with Fs, Disk, FileInfo, FileControl = FakeDisk.new()

test "the tree shows each thing under what it's in" {
  var driver = Driver.new(school())
  screen = driver.press("")
  expect screen.contains("│▾ 101 Science lab") and screen.contains("│        A-1 ThinkPad")
}

test "the screen says where the selection is" {
  var driver = Driver.new(school())
  expect driver.press(down.repeat(3)).contains("A-1 is in 101 Science lab › CT-1 › CS-1")
  expect ui.highlighted_text(driver.render()).contains("A-1 ThinkPad")
}

test "Left folds and then goes outward, and Right unfolds" {
  var driver = Driver.new(school())
  screen = driver.press(down + left)
  expect screen.contains("▸ CT-1") and not screen.contains("ThinkPad")
  expect driver.press(right).contains("ThinkPad")
  _ = driver.press(left + left)
  expect driver.selected_tag() == "101"
}

test "Ctrl-F leaves only the rooms, and Ctrl-U shows everything" {
  var driver = Driver.new(school())
  _ = driver.press(down.repeat(7) + key.fold_all)
  expect driver.app.tree.rows.size == 2 and driver.selected_tag() == "102"
  _ = driver.press(key.unfold_all)
  expect driver.app.tree.rows.size == 8 and driver.selected_tag() == "102"
}

test "a deeply nested item still shows its tag and its room" {
  var inventory = Inventory.new()
  put(edit inventory, :room, "C0", "Store")
  for depth in 1..=60 { put(edit inventory, :case, "C{depth}", "", "C{depth - 1}") }
  var driver = Driver.new(inventory)
  screen = driver.press("\x1b[F")
  expect screen.contains("[60]   C60")
    and screen.contains("C60 is in C0 Store › … › C57 › C58 › C59")
}

test "after any keys and clicks, the file holds what the screen shows" (choices: List<u8>) {
  set_time_limit(120s)
  var driver = Driver.new(school())
  _ = driver.press("/cs-1\r{key.check_out}Ann\r")
  for choice in choices {
    events = driver.session.active_events()
    driver.session.send_event(events[choice % events.size])
    _ = driver.render()
    expect file_format.encode(saved(), saved_records()) == driver.held()
  }
}

test "every screen can be drawn at any size" (columns: u8, rows: u8) {
  set_time_limit(120s)
  var driver = Driver.new(school())
  driver.session.resize((Int(columns), Int(rows)))
  for opening in [
    "/",
    key.move,
    key.check_out,
    key.edit_entry,
    key.delete,
    key.history,
    "{key.audit}A-4\r",
    key.bring,  // The audit is still open.
  ] {
    _ = driver.press("/a-1\r{opening}")
    _ = driver.press(escape)
  }
}

test "the help gives every key, and wraps between them" {
  var driver = Driver.new(school())
  help = driver.press("").replace("\u{a0}", " ")
  expect help.lines().last_items(4).map(line => line.trim_end()) == [
    "Type or / find  Ctrl-T move  Ctrl-P move its container  Ctrl-O check out",
    "Ctrl-G check in  Ctrl-A audit  Ctrl-Y history  Ctrl-N new item  Ctrl-R new room",
    "Ctrl-E edit  Ctrl-X delete  Ctrl-F fold all  Ctrl-U unfold all  Ctrl-Q quit",
    "←→ fold",
  ]
}

test "keys that need a selection do nothing in an empty inventory" {
  var driver = Driver.open()
  before = driver.press("")
  expect driver.press(
    "{key.move}{key.move_container}{key.check_out}{key.check_in}{key.audit}{key.edit_entry}{key.delete}{key.fold_all}{key.unfold_all}{left}{right}"
  ) == before
  expect driver.press("/x\r").contains("Nothing matches.")
}
