// Flattens the tree into the rows that the screen lists.
import ./inventory {
  EntryId, Inventory, nothing_is_inside_itself, one_link_out, one_link_out_of_any, tag_key,
  top_is_outermost,
}

part proofs/listing

pub data Row { id: EntryId, depth: Size }

spec fn times_listed(rows: [Row], id: EntryId) -> Int { rows.count(row => row.id == id) }

// True if there's just one row for each room and item, and for each person who has something.
pub spec fn is_complete(inventory: Inventory, rows: [Row]) -> Bool {
  every id: EntryId { times_listed(rows, id) == Int(inventory.is_listed(id)) }
}

// How often `rows` list what `id` is directly in, unless that's folded.
spec fn times_opened(inventory: Inventory, folded: Set<EntryId>, rows: [Row], id: EntryId) -> Int {
  outer = inventory.location_of(id) else return 0
  if folded.has(outer) { 0 } else { times_listed(rows, outer) }
}

// What a row at this depth appears to be in, if it's drawn after `above`.
spec fn drawn_under(above: [Row], depth: Int) -> EntryId? {
  claim if depth <= 0 { result is none }

  last = above.last() else return none
  if last.depth < depth { last.id } else { drawn_under(above[..above.size - 1], depth) }
}

// True if the indents show each row inside what it's really in.
pub spec fn shows_locations(inventory: Inventory, rows: [Row]) -> Bool {
  every at, row in rows {
    drawn_under(rows[..at], row.depth) == inventory.location_of(row.id)
  }
}

// Returns each of `tops`, followed by everything that's in it, unless it's folded. This doesn't
// recurse, since nothing limits how deeply items are nested.
fn rows_from(inventory: Inventory, tops: [EntryId], folded: Set<EntryId>) -> List<Row> {
  // Something is listed if it's one of `tops`, or is in something that's listed and isn't folded.
  claim every id: EntryId {
    times_listed(result, id) == tops.count_of(id) + times_opened(inventory, folded, result, id)
  }

  spec are_places = every top in tops { inventory.location_of(top) is none }
  claim if are_places { shows_locations(inventory, result) }

  var rows = List<Row>(), pending = List<Row>()
  push_reversed(edit pending, in_order(inventory, tops), 0)
  while pending.pop() is some(row) {
    invariant every id: EntryId {
      times_listed(rows, id) + times_listed(pending, id)
        == tops.count_of(id) + times_opened(inventory, folded, rows, id)
    }

    // The deepest rows are popped first, so none comes between a waiting row and its location.
    invariant every later in 0..pending.size {
      every at in 0..later { pending[at].depth <= pending[later].depth }
    }

    invariant if are_places { shows_locations(inventory, rows) }
    invariant if are_places {
      every waiting in pending {
        drawn_under(rows, waiting.depth) == inventory.location_of(waiting.id)
      }
    }

    rows.push(row)
    if folded.has(row.id) { continue }
    push_reversed(edit pending, in_order(inventory, inventory.contents_of(row.id)), row.depth + 1)
  }

  rows
}

// Pushes a row for each id, so that the first is popped first.
fn push_reversed(edit pending: List<Row>, ids: [EntryId], depth: Size) {
  claim every id: EntryId {
    times_listed(pending, id) == times_listed(old pending, id) + ids.count_of(id)
  }

  claim pending.size >= old pending.size and pending[..old pending.size] == old pending
  claim every at in old pending.size..pending.size {
    pending[at].depth == depth and ids.has(pending[at].id)
  }

  for id in reverse ids { pending.push(Row { id, depth }) }
}

// Returns the whole tree, apart from what's inside the entries that are folded.
pub fn visible_rows(inventory: Inventory, folded: Set<EntryId>) -> List<Row> {
  claim shows_locations(inventory, result)
  claim if folded.is_empty() { is_complete(inventory, result) }

  rows = rows_from(inventory, inventory.places(), folded)
  prove every id: EntryId {
    if folded.is_empty() { times_listed(rows, id) == Int(inventory.is_listed(id)) }
  } by {
    lists_everything(inventory, rows, id)
  }

  rows
}

pub fn all_rows(inventory: Inventory) -> List<Row> {
  claim is_complete(inventory, result) and shows_locations(inventory, result)

  visible_rows(inventory, Set())
}

// Returns what's inside `id` at any depth, in the order of the tree.
pub fn everything_in(inventory: Inventory, id: EntryId) -> List<EntryId> {
  claim every item: EntryId {
    result.count_of(item) == Int(item != id and inventory.lies_in(item, id))
  }

  rows = rows_from(inventory, inventory.contents_of(id), Set())
  prove every item: EntryId {
    times_listed(rows, item) == Int(item != id and inventory.lies_in(item, id))
  } by {
    lists_the_contents(inventory, rows, id, item)
  }

  rows.map(row => row.id)
}

// Returns all that people have, at any depth.
pub fn on_loan(inventory: Inventory) -> Set<EntryId> {
  claim every id: EntryId { result.has(id) == inventory.is_in_a(id, :person) }

  people = inventory.places().filter(id => inventory.at(id).kind is :person)
  var lent = Set<EntryId>()
  for at, person in people {
    invariant every id: EntryId {
      lent.has(id) == (inventory.top(id) != id and people[..at].has(inventory.top(id)))
    }

    prove every id: EntryId {
      inventory.lies_in(id, person) == (inventory.top(id) == person)
    } by {
      top_is_outermost(inventory, id, person)
    }

    lent.extend(everything_in(inventory, person))
  }

  prove every id: EntryId {
    if inventory.is_in_a(id, :person) { people.has(inventory.top(id)) }
  } by {
    top_is_listed(inventory, id)
  }

  lent
}

// Returns those of `items` that aren't inside another of them, in the same order. They're the ones
// that show when all are folded, and going outward from each could take far longer.
pub fn outermost(inventory: Inventory, items: [EntryId]) -> List<EntryId> {
  require every item in items { inventory.location_of(item) is not none }

  claim result == items.filter(item => not inventory.is_inside_any(item, items))
  claim every id: EntryId {
    inventory.lies_in_any(id, result) == inventory.lies_in_any(id, items)
  }

  rows = rows_from(inventory, inventory.places(), Set.of(items))
  prove every id: EntryId {
    times_listed(rows, id)
      == Int(inventory.is_listed(id) and not inventory.is_inside_any(id, items))
  } by {
    hides_what_is_folded(inventory, rows, items, id)
  }

  showing = Set.of(rows.map(row => row.id))
  prove every item in items {
    showing.has(item) == not inventory.is_inside_any(item, items)
  }

  kept = items.filter(item => showing.has(item))
  prove every id: EntryId {
    inventory.lies_in_any(id, kept) == inventory.lies_in_any(id, items)
  } by {
    outermost_hold_the_rest(inventory, items, kept, id)
  }

  kept
}

// Sorts by kind, and then by tag.
fn in_order(inventory: Inventory, ids: [EntryId]) -> List<EntryId> {
  claim every id: EntryId { result.count_of(id) == ids.count_of(id) }

  var keyed = ids.map(id => {
    entry = inventory.at(id)
    (Int(entry.kind), natural_key(entry.tag), id)
  })

  keyed.sort_by(each => (each.0, each.1[..]))
  keyed.map(each => each.2)
}

// Returns a key by which A009 sorts before A10. Each number is preceded by its length, and has no
// leading zeros. The whole tag comes last, to decide between A9 and A009.
fn natural_key(tag: Str) -> List<u8> {
  plain = tag_key(tag)
  var key = List<u8>()
  for run in plain.bytes.chunks_by(byte => byte.is_digit()) {
    if run[0].is_digit() {
      digits = run[run.skip(0, "0")..]
      key.push('0')
      key.put_be64(u64(digits.size))
      key.extend(digits)
    } else {
      key.extend(run)
    }
  }

  key.push(0)
  key.extend(plain)
  key
}
