// Scans long tags, as keys, among 100,000 assets whose names and tags are in various alphabets.
import io
import ./typist { Typist, ctrl }

const item_count = 100_000
const limit = 1s

// Other scripts run beside this one, so only the quickest of these counts.
const tries = 3

fn tag(prefix: Str, number: Int) -> Text { "{prefix}{number.zero_pad(10)}" }

fn write_inventory(prefix: Str, names: [Str]) {
  lines = List.filled_by(item_count, number => {
    name = names[number % names.size]
    `{"kind":"asset","in":"101","tag":"` + tag(prefix, number) + `","name":"` + name + `"}`
  })

  io.save("assets.json", `{"entries":[{"kind":"room","tag":"101"},` + lines.join(",\n") + "]}")
}

fn quickest(times: [Duration]) -> Duration { times.min() else panic("nothing was tried") }

fn try_scans(prefix: Str, names: [Str]) {
  write_inventory(prefix, names)
  var typist = Typist.start()
  var selections = List<Duration>(), moves = List<Duration>(), moves_back = List<Duration>()
  typist.press("", tag(prefix, 0))
  for attempt in 0..tries {
    (item, destination) = (tag(prefix, 54322 + 2 * attempt), tag(prefix, 54323 + 2 * attempt))
    selections.push(typist.time("{item}\r", "{item} is in 101"))
    moves.push(typist.time("{ctrl('T')}{destination}\r", "Moved {item} to {destination}"))
    moves_back.push(typist.time("{ctrl('T')}\x1b[B\r", "Moved {item} to 101"))
  }

  typist.quit()

  // A draft build is slow to save, so this leaves out what a move takes with no scan.
  if quickest(selections) >= limit or quickest(moves) - quickest(moves_back) >= limit {
    panic("a scan took a second or more")
  }
}

fn main() {
  try_scans("E2801160600002", ["Moniteur de surveillance pédiatrique"])

  // Neither the tag's alphabet nor the length of a name should matter.
  try_scans("ИНВ-Педиатрия-", [
    "Children’s ward vital signs monitor",
    "Монитор пациента",
    "Οθόνη ασθενούς",
    "患者监护仪",
    "Vital signs monitor ".repeat(12),
  ])
}
