// Lemmas about what the rows list. Each is an induction on how deep an entry is.
part of outline

proof fn lists_the_contents(inventory: Inventory, rows: [Row], container: EntryId, id: EntryId) {
  require every item: EntryId {
    times_listed(rows, item)
      == if inventory.location_of(item) is some(outer) {
        Int(outer == container) + times_listed(rows, outer)
      } else {
        0
      }
  }

  decreases inventory.depth(id)

  claim times_listed(rows, id) == Int(id != container and inventory.lies_in(id, container))

  one_link_out(inventory, id, container)
  if inventory.location_of(id) is some(outer) {
    nothing_is_inside_itself(inventory, id)
    lists_the_contents(inventory, rows, container, outer)
  }
}

proof fn lists_everything(inventory: Inventory, rows: [Row], id: EntryId) {
  require every item: EntryId {
    times_listed(rows, item)
      == if inventory.location_of(item) is some(outer) {
        times_listed(rows, outer)
      } else {
        Int(inventory.is_listed(item))
      }
  }

  decreases inventory.depth(id)

  claim times_listed(rows, id) == Int(inventory.is_listed(id))

  one_link_out(inventory, id, id)
  if inventory.location_of(id) is some(outer) { lists_everything(inventory, rows, outer) }
}
