// A scan is never joined to text that has ended, in any input.
import io
import system { FakeDisk }
import ./helpers/disk { saved }
import ./helpers/driver { Driver }
import ./helpers/key { TagEnd, left, pasted }
import ./helpers/samples { id_of }
import ./helpers/screens { dialog_lines, sections }

with Fs, Disk, FileInfo, FileControl = FakeDisk.new()

// On the tree, the first text opens Find.
table Input | keys: Str {
  tree      | ""
  find      | "/"
  move      | key.move
  check_in  | key.check_in
  check_out | key.check_out
  history   | key.history
}

// Nothing matches these letters, so Enter leaves each input open.
type Letter = z | q
type Stroke = letter(Letter) | end(TagEnd)

type Strokes = List<Stroke> where it.size <= 5
type Action = typed(Strokes) | paste(Strokes) | backspace
type Actions = List<Action> where it.size <= 5

fn Stroke.text(self) -> Str {
  match self {
    :letter(letter) => letter.name
    :end(end) => end.text
  }
}

// What the input should hold, by the rules in NOTES.md.
type Expected { text: Text, is_ended: Bool = false }

// Returns the keys to send.
fn Expected.act(edit self, action: Action) -> Text {
  match action {
    :typed(strokes) | :paste(strokes) => {
      for stroke in strokes {
        if stroke is :letter(_) {
          self = Expected { text: (if @is_ended { "" } else { @text }) + stroke.text() }
        } else {
          @is_ended = true
        }
      }

      keys = strokes.map(stroke => stroke.text()).join("")
      if action is :paste(_) { pasted(keys) } else { keys }
    }
    // Enter with no text may close a dialog, so this leaves a letter.
    :backspace => {
      if @text.size == 1 { return "" }
      self = Expected { text: @text[..@text.size - 1] }
      "\x7f"
    }
  }
}

test "what's typed or pasted replaces text that has ended, and joins any other" (
  input: Input,
  actions: Actions,
) {
  set_time_limit(120s)
  var driver = Driver.at_stocked_school("A-5"), expected = Expected { text: "z" }
  io.remove("assets.json")  // A check-out then stays open too.
  _ = driver.press(input.keys + "z")
  for action in actions {
    screen = driver.press(expected.act(action))
    rows = if input is :history { sections(screen)[0] } else { dialog_lines(screen) }
    expect rows[0] == expected.text
  }
}

test "a pasted tag goes in at the cursor, and then ends the text" {
  var driver = Driver.at_stocked_school("A-5")
  paste = pasted("CS{each(TagEnd.all).text}")
  expect driver.press("{key.move}-20{left.repeat(3)}{paste}").contains("│ CS-20  ")
  expect driver.press(each("\r", "CS-20\r")).contains("Moved A-5 to CS-20")
}

test "a paste never acts as Enter" {
  var driver = Driver.at_stocked_school("A-5")
  _ = driver.press(each(Input.all).keys)
  end = each(TagEnd.all).text
  screen = driver.press(pasted(each(end, "101{end}", "102{end}101{end}")))
  expect driver.is_file_untouched() and driver.app.mode is not :browsing
  expect not screen.contains("History of 101") and not screen.contains("Scan or type a destination")
}

// Each has the keys that open it, and that submit it from its name.
table FormKeys | opening: Text           | submit: Str  | kind: Str {
  new_room     | key.new_room            | "\r"         | "room"
  new_item     | key.new_item            | "\r\x1b[C\r" | "case"
  edit_room    | "102\r{key.edit_entry}" | "\r"         | "room"
  edit_item    | key.edit_entry          | "\r\x1b[C\r" | "case"
}

test "every form goes back to a tag that it refuses, each time, and keeps the rest" {
  var driver = Driver.at_stocked_school("A-5")
  form = each(FormKeys.all)
  _ = driver.press(
    "{form.opening}{key.clear_field}{each("101", " ")}\r{key.clear_field}Gym{form.submit}"
  )
  finish = if form.kind == "room" { "\r" } else { "\r\r" }
  expect driver.press("A-1\r{finish}").contains("the tag A-1 is already in use")

  _ = driver.press(each("A-9\r\n", "A-9\t", pasted("A-9\n") + "\r", "\x7f9\r") + finish)
  stored = saved()
  entry = stored.at(id_of(stored, "A-9"))
  expect entry.name == "Gym" and entry.kind.name == form.kind
}
