// The inventory as JSON: a flat list of entries, each of which names what it's in, and then the
// records of its history.
import json { Json }
import time
import ./history { History }
import ./inventory { Entry, EntryId, Inventory, Kind, Refusal, tag_key }
import ./outline
import ./record { Record }

// People have no lines. An item that's checked out has a borrower in place of a location.
data Line {
  kind: Kind,
  tag: Text,
  name: Text = "",
  location: Text? = none,
  borrower: Text? = none,
  origin: Text? = none,
}

data Saved { entries: List<Line>, history: List<Record> = [] }

Line is Json {
  location as "in"
  borrower as "with"
  origin as "from"
}

Saved is Json { is_saved = true }

pub data Contents { inventory: Inventory, history: History }

// Why a file isn't an inventory.
pub data Invalid { reason: Text }

// Writes an entry on each line, in the order of the tree, so that the file is easy to compare.
pub fn encode(inventory: Inventory, records: [Record]) -> Text {
  lines = outline.all_rows(inventory)
    .filter(row => inventory.at(row.id).kind is not :person)
    .map(row => json.encode(line_for(inventory, row.id)))
  var text = "\{\"entries\":[\n{lines.join(",\n")}\n]"
  if not records.is_empty() {
    text.add(",\"history\":[\n{records.map(each => json.encode(each)).join(",\n")}\n]")
  }

  text + "}\n"
}

fn line_for(inventory: Inventory, id: EntryId) -> Line {
  entry = inventory.at(id)
  borrower = inventory.borrower_of(id)
  Line {
    kind: entry.kind,
    tag: entry.tag,
    name: entry.name,
    location: if borrower is none { tag_of(inventory, inventory.location_of(id)) } else { none },
    borrower: tag_of(inventory, borrower),
    origin: tag_of(inventory, inventory.origin_of(id)),
  }
}

fn tag_of(inventory: Inventory, id: EntryId?) -> Text? { inventory.at(try id).tag }

pub fn decode(contents: [u8]) -> Contents {
  saved = json.decode_saved<Saved>(contents) catch e { fail Invalid { reason: "{e}" } }
  inventory = inventory_of(saved.entries)

  // Any other time couldn't be written back as it is.
  for at, record in saved.history {
    if record is :made(made) and not (time.min_millis <= made.at.ms() <= time.max_millis) {
      fail Invalid { reason: "record {at + 1} of the history isn't from the years 0 to 9999" }
    }
  }

  history = History.load(saved.history, inventory) catch e {
    fail Invalid { reason: "record {e.record} of the history doesn't follow from those before it" }
  }

  Contents { inventory, history }
}

// A file may have been written by hand, in any order. So its entries are added from the rooms
// inward, by the same calls that the keys use, and one that's never reached is an error.
fn inventory_of(entries: [Line]) -> Inventory {
  var inventory = Inventory.new(), unplaced = Map<Text, List<Line>>(), pending = List<EntryId>()
  for at, line in entries {
    if line.blank() is some(refusal) {
      fail Invalid { reason: "entry {at + 1}: {refusal.reason()}" }
    }

    if line.problem() is some(problem) { fail Invalid { reason: "{line.tag} {problem}" } }
    if line.location is some(outer) {
      unplaced.get_or_insert(tag_key(outer), []).push(line)
    } else {
      pending.push(add_line(edit inventory, line, none))
    }
  }

  while pending.pop() is some(outer) {
    lines = unplaced.swap_remove(tag_key(inventory.at(outer).tag)) else continue
    for line in lines { pending.push(add_line(edit inventory, line, outer)) }
  }

  if not unplaced.is_empty() { fail why_unplaced(entries, unplaced) }
  for line in entries { restore_origin(edit inventory, line) }
  inventory
}

fn Line.blank(self) -> Refusal? {
  if tag_key(@tag).is_empty() { return :blank_tag }
  if @borrower is some(name) and tag_key(name).is_empty() { :blank_person } else { none }
}

fn Line.problem(self) -> Str? {
  locations = Int(@location is not none) + Int(@borrower is not none)
  match @kind {
    :person => "is a person, so they belong in the \"with\" of an item"
    :room if locations > 0 => "is a room, so it can't be in anything"
    :cart | :case | :asset if locations == 0 => "has no location"
    _ if locations > 1 => "has two locations"
    _ if @origin is not none and @borrower is none => "has a \"from\" but isn't checked out"
    else => none
  }
}

// `outer` is what the line's "in" names, if it has one.
fn add_line(edit inventory: Inventory, line: Line, outer: EntryId?) -> EntryId {
  {
    location = if line.borrower is some(name) { some(inventory.person_named(name)) } else { outer }
    inventory.add(Entry { kind: line.kind, tag: line.tag, name: line.name }, location)
  } catch refusal {
    fail Invalid { reason: refusal.reason() }
  }
}

fn restore_origin(edit inventory: Inventory, line: Line) {
  tag = line.origin else return
  origin = inventory.find(tag)
    else fail Invalid { reason: "{line.tag} is from something that isn't listed" }
  inventory.set_origin(inventory.find(line.tag) else panic("every line has been added"), origin)
}

// `unplaced` has the lines that weren't reached, by the key of the tag that they're in.
fn why_unplaced(lines: [Line], unplaced: Map<Text, List<Line>>) -> Invalid {
  require not unplaced.is_empty()

  known = Set.of(lines.map(line => tag_key(line.tag)))
  for outer, inside in unplaced {
    if not known.has(outer) {
      return Invalid { reason: "{inside[0].tag} is in something that isn't listed" }
    }
  }

  Invalid { reason: "{unplaced.values()[0][0].tag} is in a container that's inside itself" }
}
