// Lemmas about what the rows list. Each is an induction on how deep an entry is.
part of outline

proof fn lists_the_contents(inventory: Inventory, rows: [Row], container: EntryId, id: EntryId) {
  require every item: EntryId {
    times_listed(rows, item)
      == if inventory.location_of(item) is some(outer) {
        Int(outer == container) + times_listed(rows, outer)
      } else {
        0
      }
  }

  decreases inventory.depth(id)

  claim times_listed(rows, id) == Int(id != container and inventory.lies_in(id, container))

  one_link_out(inventory, id, container)
  if inventory.location_of(id) is some(outer) {
    nothing_is_inside_itself(inventory, id)
    lists_the_contents(inventory, rows, container, outer)
  }
}

proof fn lists_everything(inventory: Inventory, rows: [Row], id: EntryId) {
  require every item: EntryId {
    times_listed(rows, item)
      == if inventory.location_of(item) is some(outer) {
        times_listed(rows, outer)
      } else {
        Int(inventory.is_listed(item))
      }
  }

  decreases inventory.depth(id)

  claim times_listed(rows, id) == Int(inventory.is_listed(id))

  one_link_out(inventory, id, id)
  if inventory.location_of(id) is some(outer) { lists_everything(inventory, rows, outer) }
}

proof fn hides_what_is_folded(inventory: Inventory, rows: [Row], folded: [EntryId], id: EntryId) {
  require every item: EntryId {
    times_listed(rows, item)
      == if inventory.location_of(item) is some(outer) {
        if folded.has(outer) { 0 } else { times_listed(rows, outer) }
      } else {
        Int(inventory.is_listed(item))
      }
  }

  decreases inventory.depth(id)

  claim times_listed(rows, id)
    == Int(inventory.is_listed(id) and not inventory.is_inside_any(id, folded))

  one_link_out(inventory, id, id)
  if inventory.location_of(id) is some(outer) {
    one_link_out_of_any(inventory, outer, folded)
    hides_what_is_folded(inventory, rows, folded, outer)
  }
}

proof fn outermost_hold_the_rest(
  inventory: Inventory,
  items: [EntryId],
  kept: [EntryId],
  id: EntryId,
) {
  require every item: EntryId {
    kept.has(item) == (items.has(item) and not inventory.is_inside_any(item, items))
  }

  decreases inventory.depth(id)

  claim inventory.lies_in_any(id, kept) == inventory.lies_in_any(id, items)

  one_link_out(inventory, id, id)
  one_link_out_of_any(inventory, id, items)
  if inventory.location_of(id) is some(outer) {
    outermost_hold_the_rest(inventory, items, kept, outer)
  }
}

// A room or a person that has an item at any depth has something directly.
proof fn top_is_listed(inventory: Inventory, id: EntryId) {
  decreases inventory.depth(id)

  claim if inventory.top(id) != id {
    inventory.is_listed(inventory.top(id)) and inventory.location_of(inventory.top(id)) is none
  }

  one_link_out(inventory, id, id)
  if inventory.location_of(id) is some(outer) {
    top_is_outermost(inventory, id, inventory.top(id))
    top_is_listed(inventory, outer)
  }
}
