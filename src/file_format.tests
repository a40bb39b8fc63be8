import ./helpers/samples { school, school_shape, shape }

const room = `{"kind":"room","tag":"R"}`

fn item(tag: Str, location: Str) -> Text {
  "\{\"kind\":\"case\",\"tag\":\"{tag}\",\"in\":\"{location}\"}"
}

fn file_of(lines: [Text]) -> Text { "\{\"entries\":[{lines.join(",")}]}" }

fn problem_with(lines: [Text]) -> Text {
  _ = decode(file_of(lines)) catch invalid { return invalid.reason }
  "accepted"
}

test "an inventory reads back as it was written" {
  text = encode(school(), [])
  expect text.lines()[2] == `{"kind":"cart","tag":"CT-1","name":"Laptop cart","in":"101"},`
  expect shape(decode(text).inventory) == school_shape
    and encode(decode(text).inventory, []) == text
  expect shape(decode(encode(Inventory.new(), [])).inventory) == ""
}

test "any tag and name read back" (tag: Text, name: Text) {
  var inventory = Inventory.new()
  id = inventory.add(Entry { kind: :room, tag, name }, none) catch _ { return }
  _ = inventory.add(Entry { kind: :asset, tag: "{tag}+" }, id)
  read_back = decode(encode(inventory, [])).inventory
  expect read_back.at(samples.id_of(read_back, tag)) == inventory.at(id)
  expect shape(read_back) == shape(inventory)
}

test "entries can be in any order" {
  expect shape(decode(file_of([item("B", "a"), item("A", "R"), room])).inventory) == "R .A ..B"
}

test "a file that breaks a rule is refused, with the tag at fault" {
  expect problem_with([room, item("A", "A")]) == "A is in a container that's inside itself"
  expect problem_with([item("A", "B"), item("B", "A")])
    == "A is in a container that's inside itself"
  expect problem_with([item("A", "B"), item("B", "Z")]) == "B is in something that isn't listed"
  expect problem_with([room, item("A", "R"), item("a", "R")]) == "the tag a is already in use"
  expect problem_with([room, item(" ", "R")]) == "entry 2: a tag can't be blank"
  expect problem_with([`{"kind":"asset","tag":"A"}`]) == "A has no location"
  expect problem_with([room, `{"kind":"room","tag":"S","in":"R"}`])
    == "S is a room, so it can't be in anything"
}

test "an unknown field is refused, since the next save would drop it" {
  expect problem_with([`{"kind":"room","tag":"R","floor":2}`])
    .contains("isn't known to this version")
}

test "a checked-out item reads back with its borrower and its origin" {
  var inventory = school()
  _ = inventory.check_out(samples.id_of(inventory, "CS-1"), "101")
  text = encode(inventory, [])
  expect text.contains(`{"kind":"case","tag":"CS-1","name":"Blue case","with":"101","from":"CT-1"}`)
  expect encode(decode(text).inventory, []) == text
    and shape(decode(text).inventory) == shape(inventory)
}

test "a loan that makes no sense is refused" {
  expect problem_with([room, `{"kind":"case","tag":"A","in":"R","with":"Ann"}`])
    == "A has two locations"
  expect problem_with([`{"kind":"case","tag":"A","with":""}`])
    == "entry 1: a person's name can't be blank"
  expect problem_with([`{"kind":"case","tag":"A","with":"Ann","from":"R"}`])
    == "A is from something that isn't listed"
  expect problem_with([room, `{"kind":"case","tag":"A","in":"R","from":"R"}`])
    .contains("isn't checked out")
  expect problem_with([`{"kind":"room","tag":"R","with":"Ann"}`]).contains("R is a room")
  expect problem_with([`{"kind":"person","tag":"Ann"}`]).contains("Ann is a person")
}

test "a blank is reported by its entry's number, whatever else is wrong with the entry" {
  blank = each("", " ", "\\t", "\u{a0}")
  tag = "\"tag\":\"{blank}\""
  (fields, what) = each(
    ("\"kind\":\"room\",{tag}", "a tag"),
    ("\"kind\":\"case\",{tag},\"in\":\"A\"", "a tag"),
    ("\"kind\":\"case\",{tag},\"in\":\"unlisted\"", "a tag"),
    ("\"kind\":\"case\",{tag},\"with\":\"Ann\"", "a tag"),
    ("\"kind\":\"case\",{tag}", "a tag"),
    ("\"kind\":\"person\",{tag}", "a tag"),
    ("\"kind\":\"case\",\"tag\":\"C\",\"with\":\"{blank}\"", "a person's name"),
  )

  // These aren't in the order that they're added in.
  var lines: List<Text> = [item("B", "A"), room, item("A", "R")]
  at = each(0..=3)
  lines.insert(at, "\{{fields}}")
  expect problem_with(lines) == "entry {at + 1}: {what} can't be blank"
}

// The first three are the tags of the lines, in order, and nothing has the last.
type Tag = a | b | c | d

type Where = nowhere | inside(Tag) | on_loan(from: Tag?) | both(Tag)

data Written { is_room: Bool, at: Where }

fn Written.json(self, tag: Tag) -> Text {
  rest = match @at {
    :nowhere => ""
    :inside(outer) => ",\"in\":\"{outer.name}\""
    :on_loan(none) => ",\"with\":\"Ann\""
    :on_loan(some(origin)) => ",\"with\":\"Ann\",\"from\":\"{origin.name}\""
    :both(outer) => ",\"in\":\"{outer.name}\",\"with\":\"Ann\""
  }

  "\{\"kind\":\"{if @is_room { "room" } else { "case" }}\",\"tag\":\"{tag.name.upper_ascii()}\"{rest}}"
}

// Going outward has to reach a room or a loan, without meeting any line twice.
fn is_sound(lines: [Written], line: Written, steps_left: Int) -> Bool {
  if line.is_room { return line.at is :nowhere }
  match line.at {
    :nowhere | :both(_) => false
    :on_loan(from) => from is not some(origin) or Int(origin) < lines.size
    :inside(outer) => steps_left > 0
      and lines.get(Int(outer)) is some(next)
      and is_sound(lines, next, steps_left - 1)
  }
}

fn every_line() -> List<Written> {
  var lines: List<Written> = [
    Written { is_room: true, at: :nowhere },
    Written { is_room: true, at: :inside(:a) },
  ]
  places: List<Where> = [:nowhere, :both(:a), :on_loan(none), :on_loan(:b), :on_loan(:d)]
  for at in places + Tag.all.map(tag => Where.inside(tag)) {
    lines.push(Written { is_room: false, at })
  }

  lines
}

fn expect_read_as_written(lines: [Written]) {
  is_valid = lines.all(line => is_sound(lines, line, lines.size))
  contents = decode(
    file_of(List.filled_by(lines.size, at => lines[at].json(Tag.all[at])))
  ) catch _ {
    expect not is_valid
    return
  }

  expect is_valid
  inventory = contents.inventory
  for at, line in lines {
    id = samples.id_of(inventory, Tag.all[at].name)
    expect (inventory.at(id).kind is :room) == line.is_room
    match line.at {
      :inside(outer) => expect inventory.location_of(id) == samples.id_of(inventory, outer.name)
      :on_loan(from) => {
        expect inventory.borrower_of(id) is some(person) and inventory.at(person).tag == "Ann"
        expect inventory.origin_of(id) == from.map(tag => samples.id_of(inventory, tag.name))
      }
      else => expect inventory.location_of(id) is none
    }
  }
}

test "any three lines are read as written, or refused if they break a rule" {
  for first in every_line() {
    for second in every_line() {
      for third in every_line() { expect_read_as_written([first, second, third]) }
    }
  }
}
