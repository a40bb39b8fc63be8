// How a destination is chosen, and how a long list keeps up with the typing.
import io
import system { FakeDisk }
import ./helpers/disk { saved_location }
import ./helpers/driver { Driver }
import ./helpers/key { TagEnd, down, pasted }
import ./helpers/samples
import ./helpers/screens { dialog_lines }
import ./plain

with Fs, Disk, FileInfo, FileControl = FakeDisk.new()

test "a destination that isn't listed moves nothing, and Down chooses a match" {
  var driver = Driver.at_stocked_school("A-3")
  screen = driver.press("{key.move}CS-2\r\n")
  expect driver.is_file_untouched()
  expect screen.contains("│ CS-20 Red case") and screen.contains("CS-2 isn't a tag")
  _ = driver.press("cs-1\r")
  expect saved_location("A-3") == "CS-1"
  _ = driver.press("{key.move}libr{down}\r")
  expect saved_location("A-3") == "102"
}

// These make up whole tags, parts of tags and names, and text that matches nothing.
table Piece    | text: Str {
  room         | "101"
  case         | "cs-1"
  part_of_case | "CS-2"
  zero         | "0"
  one          | "1"
  part_of_name | "libr"
  person       | "Ann Lee"
  unknown      | "zz"
  space        | " "
}

type Press = typed(Piece) | paste(Piece) | backspace | arrow_down | end(TagEnd)

// Each starts in `samples.stocked_file`. `origin` is where Enter alone may put the item.
table Errand  | item: Str | command: Str | origin: Str? {
  move        | "A-3"     | key.move     | none
  move_a_loan | "A-5"     | key.move     | none
  check_in    | "A-5"     | key.check_in | "102"
}

const tags: List<Text> = [
  "101", "102", "CT-1", "CS-1", "CS-20", "A-1", "A-2", "A-3", "A-4", "A-5", "MON-7",
]

// What the user has asked for so far, by the rules in README.md and NOTES.md.
type Asked { text: Text = "", downs: Size = 0, is_ended: Bool = false }

// Returns the keys to send.
fn Asked.press(edit self, press: Press) -> Text {
  match press {
    :typed(piece) | :paste(piece) => {
      self = Asked { text: if @is_ended { piece.text } else { @text + piece.text } }
      if press is :paste(_) { pasted(piece.text) } else { piece.text }
    }
    :backspace => {
      if @text.pop() is not none { self = Asked { text: @text } }
      "\x7f"
    }
    :arrow_down => {
      @downs += 1
      down
    }
    :end(end) => {
      @is_ended = true
      end.text
    }
  }
}

// Returns where Enter may put the item. `listed` has the tags that the dialog shows.
fn Asked.destination(self, errand: Errand, listed: [Text]) -> Text? {
  given = if @text.is_empty() {
    errand.origin
  } else {
    tags.first_where(tag => plain.is_same(tag, @text))?.trim()
  }

  if @downs == 0 { return try given }
  listed.first_items(@downs + Int(given is not none)).last()
}

fn listed_tags(screen: Str) -> List<Text> {
  dialog_lines(screen)[2..].filter_map(line => tags.first_where(tag => line.starts_with("{tag} ")))
}

type Presses = List<Press> where it.size <= 8

test "an item only goes where the user has said" (presses: Presses) {
  set_time_limit(120s)
  errand = each(Errand.all)
  var driver = Driver.at_stocked_school(errand.item), asked = Asked {}
  driver.session.resize((120, 40))
  var screen = driver.press(errand.command)
  for press in presses + [:end(:cr)] {
    destination = asked.destination(errand, listed_tags(screen))
    screen = driver.press(asked.press(press))
    if press is :end(:cr | :cr_lf) {
      if destination is some(tag) and tag != errand.item {
        expect screen.contains("Moved {errand.item}") and saved_location(errand.item) == tag
        return
      }

      expect screen.contains(
        if destination is none { "Scan or type a destination" } else { "inside itself" }
      )
    }

    expect driver.is_file_untouched()
    expect asked.text.is_empty() or dialog_lines(screen)[0] == asked.text.trim()
  }
}

test "typing the same text again drops the choice" {
  var driver = Driver.at_stocked_school("A-3")
  expect driver.press("{key.move}l\r{down}{each("l", pasted("l"))}\r").contains("l isn't a tag")
  expect driver.is_file_untouched()
}

test "a row is highlighted just when it's chosen, and a click chooses one" {
  var driver = Driver.at_stocked_school("A-3")
  _ = driver.press("{key.move}libr")
  expect not ui.highlighted_text(driver.render()).contains("Library")
  _ = driver.press(each(down, "\x1b[<0;10;9M\x1b[<0;10;9m"))
  expect ui.highlighted_text(driver.render()).contains("102 Library")
  _ = driver.press("\r")
  expect saved_location("A-3") == "102"
}

// There are so many choices here that a search waits for a pause.
fn at_large_school(opening: Str) -> Driver {
  shelves = List.filled_by(few_choices, at => `{"kind":"case","in":"102","tag":"W` + "{at}\"},\n")
  io.save("assets.json", samples.stocked_file.replace("[\n", "[\n{shelves.join("")}"))
  var driver = Driver.open()
  _ = driver.press("A-5\r{opening}")
  _ = driver.wait(typing_pause)
  driver
}

test "keys have the same effect whether or not the search has caught up" (presses: Presses) {
  set_time_limit(120s)
  opening = each("", key.check_in)
  var asked = Asked {}
  keys = (presses + [:end(:cr)]).map(press => asked.press(press))
  screens = [0s, typing_pause].map(pause => {
    var driver = at_large_school(opening)
    for next in keys {
      _ = driver.press(next)
      _ = driver.wait(pause)
    }

    driver.wait(typing_pause)
  })

  expect screens[0] == screens[1]
}

test "a long list catches up whenever the typing pauses" {
  var driver = at_large_school(key.move)
  for (keys, first) in [("la", "101"), ("p", "CT-1"), ("\x7f", "101"), ("\x7fi", "102")] {
    _ = driver.press(keys)
    expect listed_tags(driver.wait(typing_pause))[0] == first
  }
}
