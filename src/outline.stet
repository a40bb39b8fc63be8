// Flattens the tree into the rows that the screen lists.
import ./inventory { EntryId, Inventory, tag_key }

pub data Row { id: EntryId, depth: Size }

// Returns each of `tops`, followed by everything that's in it, unless it's folded. This doesn't
// recurse, since nothing limits how deeply items are nested.
pub fn rows_from(inventory: Inventory, tops: [EntryId], folded: Set<EntryId>) -> List<Row> {
  var rows = List<Row>(), pending = List<Row>()
  for _, id in reverse in_order(inventory, tops) { pending.push(Row { id, depth: 0 }) }
  while pending.pop() is some(row) {
    rows.push(row)
    if folded.has(row.id) { continue }
    for _, id in reverse in_order(inventory, inventory.contents_of(row.id)) {
      pending.push(Row { id, depth: row.depth + 1 })
    }
  }

  rows
}

pub fn all_rows(inventory: Inventory) -> List<Row> {
  rows_from(inventory, inventory.places(), Set())
}

// Returns what's inside `id` at any depth, in the order of the tree.
pub fn everything_in(inventory: Inventory, id: EntryId) -> List<EntryId> {
  rows_from(inventory, inventory.contents_of(id), Set()).map(row => row.id)
}

// Sorts by kind, and then by tag.
fn in_order(inventory: Inventory, ids: [EntryId]) -> List<EntryId> {
  var keyed = ids.map(id => {
    entry = inventory.at(id)
    (Int(entry.kind), natural_key(entry.tag), id)
  })

  keyed.sort_by(each => (each.0, each.1[..]))
  keyed.map(each => each.2)
}

// Returns a key by which A9 sorts before A10. Each run of digits is preceded by its length.
fn natural_key(tag: Str) -> List<u8> {
  var key = List<u8>()
  for run in tag_key(tag).bytes.chunks_by(byte => byte.is_digit()) {
    if run[0].is_digit() {
      key.push('0')
      key.put_be64(u64(run.size))
    }

    key.extend(run)
  }

  key
}
