// Tries each command on 100,000 items: first in carts and cases, and then each inside the last.
// Each is tried with no history, and with 50,000 records.
import io
import ./typist { Typist, ctrl }

const item_count = 100_000
const record_count = 50_000

fn item_line(kind: Str, tag: Str, location: Str) -> Text {
  ",\n\{\"kind\":\"{kind}\",\"tag\":\"{tag}\",\"name\":\"Spare {kind}\",\"in\":\"{location}\"}"
}

fn found_line(kind: Str, tag: Str, name: Str, location: Str?) -> Text {
  inside = location.map(outer => ",\"location\":\{\"inside\":\"{outer}\"}") else ""
  entry = "\{\"kind\":\"{kind}\",\"tag\":\"{tag}\",\"name\":\"{name}\"}"
  "\{\"found\":\{\"added\":\{\"entry\":{entry}{inside}}}}"
}

fn move_line(item: Str, from: Str, to: Str) -> Text {
  move = "\{\"item\":\"{item}\",\"from\":\{\"inside\":\"{from}\"},\"to\":\{\"inside\":\"{to}\"}}"
  "\{\"made\":\{\"at\":\"2027-01-07T12:00:00Z\",\"by\":\"sam\",\"change\":\{\"moved\":{move}}}}"
}

// Takes the outermost item, one in the middle or the innermost to the ward and back, over and over.
fn history(location: fn(Int) -> Text) -> Text {
  var lines: List<Text> = [
    found_line("room", "store", "", none),
    found_line("room", "ward", "", none),
  ]
  for number in 0..item_count {
    lines.push(found_line("case", "T{number}", "Spare case", location(number)))
  }

  for trip in 0..record_count / 2 {
    number = [0, item_count / 2, item_count - 1][trip % 3]
    lines.push(move_line("T{number}", location(number), "ward"))
    lines.push(move_line("T{number}", "ward", location(number)))
  }

  ",\"history\":[{lines.join(",\n")}]"
}

// Puts everything in the store room. `location` says where each item is, by its number.
fn write_inventory(has_history: Bool, location: fn(Int) -> Text) {
  var text: Text = `{"entries":[{"kind":"room","tag":"store"},{"kind":"room","tag":"ward"}`
  for number in 0..item_count { text.add(item_line("case", "T{number}", location(number))) }
  io.save("assets.json", text + "]" + (if has_history { history(location) } else { "" }) + "}")
}

// T0 has to hold all the other items.
fn try_each_command() {
  last = "T{item_count - 1}"
  var typist = Typist.start()
  typist.press("", "T0")
  typist.press(ctrl('F'), "▸ store")
  typist.press("{last}\r", "{last} is in store")
  typist.press("/T0\r{ctrl('T')}{last}\r", "it would be inside itself")
  typist.press("ward\r", "Moved T0 and the 99,999 items in it to ward.")
  typist.press("{ctrl('O')}Ann\r", "T0 is with Ann, from ward")
  typist.press("{ctrl('G')}\r", "T0 is in ward")
  typist.press("{ctrl('N')}X\r\r\r", "Added X.")
  typist.press("{ctrl('E')}\rExtra\r\r", "Changed X Extra.")
  typist.press(ctrl('X') + ctrl('D'), "Deleted X Extra.")
  typist.press("{last}\r{ctrl('Y')}", "{last} checked in with T0")
  typist.press("\x1b[6~ward\r", "T0 and 99,999 items came from Ann")
  typist.press("x\r", "It has been deleted.")
  typist.press("\x1b", "Asset custody")
  io.remove("assets.json")
  typist.press("", "The file is gone")
  typist.press(ctrl('S'), "Wrote the file again.")

  scans = List.filled_by(item_count - 1, number => "T{number}\n").join("")
  typist.press("/ward\r{ctrl('A')}\x1b[200~{scans}\x1b[201~", "1 missing")
  typist.press("stray\r", "1 missing · 1 unexpected")
  typist.press("\x1b", "End the audit?")
  typist.press(ctrl('D'), "Asset custody")

  // The last items are the deepest. In carts and cases, each of them is a move of its own.
  bring(edit typist, "store", 1000)
  bring(edit typist, "ward", 1000)
  bring(edit typist, "store", item_count)
  typist.quit()
}

// Audits a room, and brings the last `count` items to it, which are scanned from the inside out.
fn bring(edit typist: Typist, room: Str, count: Size) {
  scans = List.filled_by(count, at => "T{item_count - 1 - at}\n").join("")
  typist.press("/{room}\r{ctrl('A')}\x1b[200~{scans}\x1b[201~", "{count} unexpected")
  typist.press(ctrl('T'), "Bring {count.with_noun("item", "items")} to {room}?")
  typist.press(ctrl('D'), "0 unexpected tags are left.")
  typist.press("\x1b", "End the audit?")
  typist.press(ctrl('D'), "Asset custody")
}

fn main() {
  for has_history in [false, true] {
    write_inventory(has_history, number => if number == 0 {
      "store"
    } else {
      "T{(number - 1) / 50}"
    })

    try_each_command()
    write_inventory(has_history, number => if number == 0 { "store" } else { "T{number - 1}" })
    try_each_command()
  }
}
