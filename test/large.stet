// Tries each command on 100,000 items: first in carts and cases, and then each inside the last.
import io
import ./typist { Typist, ctrl }

const item_count = 100_000

fn item_line(kind: Str, tag: Str, location: Str) -> Text {
  ",\n\{\"kind\":\"{kind}\",\"tag\":\"{tag}\",\"name\":\"Spare {kind}\",\"in\":\"{location}\"}"
}

// Puts everything in the store room. `location` says where each item is, by its number.
fn write_inventory(location: fn(Int) -> Text) {
  var text: Text = `{"entries":[{"kind":"room","tag":"store"},{"kind":"room","tag":"ward"}`
  for number in 0..item_count { text.add(item_line("case", "T{number}", location(number))) }
  io.save("assets.json", text + "]}")
}

// T0 has to hold all the other items.
fn try_each_command() {
  last = "T{item_count - 1}"
  var typist = Typist.start()
  typist.press("", "T0")
  typist.press(ctrl('F'), "▸ store")
  typist.press("{last}\r", "{last} is in store")
  typist.press("/T0\r{ctrl('T')}{last}\r", "it would be inside itself")
  typist.press("ward\r", "Moved T0 and the 99,999 items in it to ward.")
  typist.press("{ctrl('O')}Ann\r", "T0 is with Ann, from ward")
  typist.press("{ctrl('G')}\r", "T0 is in ward")
  typist.press("{ctrl('N')}X\r\r\r", "Added X.")
  typist.press("{ctrl('E')}\rExtra\r\r", "Changed X Extra.")
  typist.press(ctrl('X') + ctrl('D'), "Deleted X Extra.")
  io.remove("assets.json")
  typist.press("", "The file is gone")
  typist.press(ctrl('S'), "Wrote the file again.")

  scans = List.filled_by(item_count - 1, number => "T{number}\n").join("")
  typist.press("/ward\r{ctrl('A')}\x1b[200~{scans}\x1b[201~", "1 missing")
  typist.press("stray\r", "1 missing · 1 unexpected")
  typist.press("\x1b", "End the audit?")
  typist.press(ctrl('D'), "Asset custody")
  typist.quit()
}

fn main() {
  write_inventory(number => if number == 0 { "store" } else { "T{(number - 1) / 50}" })
  try_each_command()
  write_inventory(number => if number == 0 { "store" } else { "T{number - 1}" })
  try_each_command()
}
