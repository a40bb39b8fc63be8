// A scan is never joined to text that has ended, in any input.
import io
import system { FakeDisk }
import ./helpers/disk { saved, saved_location, saved_shape }
import ./helpers/driver { Driver }
import ./helpers/key { TagEnd, left, pasted }
import ./helpers/samples { id_of }
import ./helpers/screens { dialog_lines, sections }
import ./inventory { Inventory }

with Fs, Disk, FileInfo, FileControl = FakeDisk.new()

// On the tree, the first text opens Find.
table Input | keys: Str {
  tree      | ""
  find      | "/"
  move      | key.move
  check_in  | key.check_in
  check_out | key.check_out
  history   | key.history
}

// Nothing matches these letters, so Enter leaves each input open.
type Letter = z | q
type Stroke = letter(Letter) | end(TagEnd)

type Strokes = List<Stroke> where it.size <= 5
type Action = typed(Strokes) | paste(Strokes) | backspace
type Actions = List<Action> where it.size <= 5

fn Stroke.text(self) -> Str {
  match self {
    :letter(letter) => letter.name
    :end(end) => end.text
  }
}

// What the input should hold, by the rules in README.md and NOTES.md.
type Expected { text: Text, is_ended: Bool = false }

// Returns the keys to send.
fn Expected.act(edit self, action: Action) -> Text {
  match action {
    :typed(strokes) | :paste(strokes) => {
      for stroke in strokes {
        if stroke is :letter(_) {
          self = Expected { text: (if @is_ended { "" } else { @text }) + stroke.text() }
        } else {
          @is_ended = true
        }
      }

      keys = strokes.map(stroke => stroke.text()).join("")
      if action is :paste(_) { pasted(keys) } else { keys }
    }
    // Enter with no text may close a dialog, so this leaves a letter.
    :backspace => {
      if @text.size == 1 { return "" }
      self = Expected { text: @text[..@text.size - 1] }
      "\x7f"
    }
  }
}

test "what's typed or pasted replaces text that has ended, and joins any other" (
  input: Input,
  actions: Actions,
) {
  set_time_limit(120s)
  var driver = Driver.at_stocked_school("A-5"), expected = Expected { text: "z" }
  io.remove("assets.json")  // A check-out then stays open too.
  _ = driver.press(input.keys + "z")
  for action in actions {
    screen = driver.press(expected.act(action))
    rows = if input is :history { sections(screen)[0] } else { dialog_lines(screen) }
    expect rows[0] == expected.text
  }
}

test "a pasted tag goes in at the cursor, and then ends the text" {
  var driver = Driver.at_stocked_school("A-5")
  paste = pasted("CS{each(TagEnd.all).text}")
  expect driver.press("{key.move}-20{left.repeat(3)}{paste}").contains("│ CS-20  ")
  expect driver.press(each("\r", "CS-20\r")).contains("Moved A-5 to CS-20")
}

test "a paste never acts as Enter" {
  var driver = Driver.at_stocked_school("A-5")
  _ = driver.press(each(Input.all).keys)
  end = each(TagEnd.all).text
  screen = driver.press(pasted(each(end, "101{end}", "102{end}101{end}")))
  expect driver.is_file_untouched() and driver.app.mode is not :browsing
  expect not screen.contains("History of 101") and not screen.contains("Scan or type a destination")
}

test "however a scan ends, the next one replaces it, and Backspace edits it" {
  var driver = Driver.at_stocked_school("A-5")
  opening = each("/", key.move, key.check_in)
  expect dialog_lines(driver.press("{opening}zz-1{each(TagEnd.all).text}"))[0] == "zz-1"
  (keys, text) = each(("102", "102"), (pasted("102"), "102"), ("\x7f23", "zz-23"))
  expect dialog_lines(driver.press(keys))[0] == text
}

test "a scan after a refusal isn't joined to the one before" {
  var driver = Driver.at_stocked_school("CT-1")
  expect driver.press("{key.move}CS-1\r").contains("it would be inside itself")
  _ = driver.press("102\r")
  expect saved_shape().starts_with("101 .A-3 102 .CT-1 ..CS-1 ...A-1 ...A-2 .CS-20")
}

test "a pasted tab or line break ends a destination, and doesn't act as Enter" {
  var rooms = Inventory.new()
  for tag in ["1", "2", "12", "Store"] { samples.put(edit rooms, :room, tag, "") }
  samples.put(edit rooms, :asset, "A-1", "", "Store")
  var driver = Driver.new(rooms)
  end = each(TagEnd.all).text
  _ = driver.press("A-1\r{key.move}{pasted("1{end}")}{pasted("2{end}")}")
  expect saved_location("A-1") == "Store"
  _ = driver.press("\r")
  expect saved_location("A-1") == "2"
}

test "a scan replaces a pasted destination" {
  var driver = Driver.at_stocked_school("A-3")
  _ = driver.press(key.move + pasted("101\n"))
  expect driver.is_file_untouched()
  _ = driver.press("102\r")
  expect saved_location("A-3") == "102"
}

test "a name that's given again, after a check-out that wasn't saved, isn't doubled" {
  var driver = Driver.at_example_school()
  _ = driver.press("A-3\r{key.check_out}")
  io.rename("assets.json", "renamed.json")
  expect driver.press("Bo\r").contains("Not saved")
  io.rename("renamed.json", "assets.json")
  expect driver.press(each("Bo\r", "\r")).contains("Checked out A-3 to Bo.")
}

test "in a history, the next scan replaces the text, however the last one ended" {
  var driver = Driver.at_example_school()
  _ = driver.press("{key.history}{each("A-1", "ZZ-9")}{each(TagEnd.all).text}")
  expect driver.press(each("A-2", pasted("A-2")) + "\r").contains("History of A-2 Charger")
  expect driver.press("\x7f4\r").contains("History of A-4 Projector")
  expect driver.press(" \r").contains("History of A-4 Projector")
}

test "in a history, a pasted line break ends the text, and doesn't act as Enter" {
  var driver = Driver.at_example_school()
  expect driver.press(key.history + pasted("A-1\n") + pasted("A-2\n")).contains("History of 101")
  expect driver.press("\r").contains("History of A-2 Charger")
}

test "a form that refuses a tag goes back to it, and the next scan replaces it" {
  var driver = Driver.at_example_school()
  expect driver.press("{key.new_room}101\rGym\r").contains("the tag 101 is already in use")
  expect driver.press("103\r\r").contains("Added 103 Gym.")
}

// Each has the keys that open it, and that submit it from its name.
table FormKeys | opening: Text           | submit: Str  | kind: Str {
  new_room     | key.new_room            | "\r"         | "room"
  new_item     | key.new_item            | "\r\x1b[C\r" | "case"
  edit_room    | "102\r{key.edit_entry}" | "\r"         | "room"
  edit_item    | key.edit_entry          | "\r\x1b[C\r" | "case"
}

test "every form goes back to a tag that it refuses, each time, and keeps the rest" {
  var driver = Driver.at_stocked_school("A-5")
  form = each(FormKeys.all)
  _ = driver.press(
    "{form.opening}{key.clear_field}{each("101", " ")}\r{key.clear_field}Gym{form.submit}"
  )
  finish = if form.kind == "room" { "\r" } else { "\r\r" }
  expect driver.press("A-1\r{finish}").contains("the tag A-1 is already in use")

  _ = driver.press(each("A-9\r\n", "A-9\t", pasted("A-9\n") + "\r", "\x7f9\r") + finish)
  stored = saved()
  entry = stored.at(id_of(stored, "A-9"))
  expect entry.name == "Gym" and entry.kind.name == form.kind
}
