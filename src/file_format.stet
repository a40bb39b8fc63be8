// The inventory as JSON: a flat list of entries, each of which names what it's in.
import json { Json }
import ./inventory { Entry, EntryId, Inventory, Kind, tag_key }
import ./outline

data Line { kind: Kind, tag: Text, name: Text = "", location: Text? = none }
data Saved { entries: List<Line> }

Line is Json { location as "in" }
Saved is Json { is_saved = true }

// Why a file isn't an inventory.
pub data Invalid { reason: Text }

// Writes an entry on each line, in the order of the tree, so that the file is easy to compare.
pub fn encode(inventory: Inventory) -> Text {
  lines = outline.all_rows(inventory).map(row => json.encode(line_for(inventory, row.id)))
  "\{\"entries\":[\n{lines.join(",\n")}\n]}\n"
}

fn line_for(inventory: Inventory, id: EntryId) -> Line {
  entry = inventory.at(id)
  location = inventory.location_of(id).map(outer => copy inventory.at(outer).tag)
  Line { kind: entry.kind, tag: entry.tag, name: entry.name, location }
}

// A file may have been written by hand, in any order. So its entries are added from the rooms
// inward, by the same calls that the keys use, and one that's never reached is an error.
pub fn decode(contents: [u8]) -> Inventory {
  saved = json.decode_saved<Saved>(contents) catch e { fail Invalid { reason: "{e}" } }

  var inventory = Inventory.new(), unplaced = Map<Text, List<Line>>(), pending = List<EntryId>()
  for line in saved.entries {
    match (line.kind.is_place, line.location) {
      (true, none) => pending.push(add_line(edit inventory, line, none))
      (false, some(outer)) => unplaced.get_or_insert(tag_key(outer), []).push(line)
      (true, some(_)) => fail Invalid { reason: "{line.tag} is a room, so it can't be in anything" }
      (false, none) => fail Invalid { reason: "{line.tag} has no location" }
    }
  }

  while pending.pop() is some(outer) {
    lines = unplaced.swap_remove(tag_key(inventory.at(outer).tag)) else continue
    for line in lines { pending.push(add_line(edit inventory, line, outer)) }
  }

  if not unplaced.is_empty() { fail why_unplaced(saved.entries, unplaced) }
  inventory
}

fn add_line(edit inventory: Inventory, line: Line, location: EntryId?) -> EntryId {
  entry = Entry { kind: line.kind, tag: line.tag, name: line.name }
  inventory.add(entry, location) catch refusal { fail Invalid { reason: refusal.reason() } }
}

// `unplaced` has the lines that weren't reached, by the key of the tag that they're in.
fn why_unplaced(lines: [Line], unplaced: Map<Text, List<Line>>) -> Invalid {
  require not unplaced.is_empty()

  known = Set.of(lines.map(line => tag_key(line.tag)))
  for outer, inside in unplaced {
    if not known.has(outer) {
      return Invalid { reason: "{inside[0].tag} is in something that isn't listed" }
    }
  }

  Invalid { reason: "{unplaced.values()[0][0].tag} is in a container that's inside itself" }
}
