// Lemmas about following links outward. Each is an induction on the number of steps.
part of inventory

// Linking something that holds nothing makes the tree at most one level deeper.
proof fn new_leaf_adds_a_step(before: Links, after: Links, leaf: EntryId, id: EntryId, steps: Int) {
  require steps >= 0
  require every other: EntryId { reaches_top(before, other, steps) }
  require same_except(before, after, leaf)
  require every other: EntryId { after.owner_of(other) != leaf }

  claim reaches_top(after, id, steps + 1)

  if after.owner_of(id) is some(outer) { leaf_is_not_on_the_way(before, after, leaf, outer, steps) }
}

proof fn leaf_is_not_on_the_way(
  before: Links,
  after: Links,
  leaf: EntryId,
  id: EntryId,
  steps: Int,
) {
  require same_except(before, after, leaf)
  require every other: EntryId { after.owner_of(other) != leaf }
  require id != leaf and reaches_top(before, id, steps)
  decreases max(steps, 0)

  claim reaches_top(after, id, steps)

  if before.owner_of(id) is some(outer) {
    leaf_is_not_on_the_way(before, after, leaf, outer, steps - 1)
  }
}

// Once the top has been reached, more steps change nothing.
proof fn spare_steps(links: Links, id: EntryId, container: EntryId, steps: Int, more: Int) {
  require reaches_top(links, id, steps) and steps <= more
  decreases max(steps, 0)

  claim reaches_top(links, id, more)
  claim meets(links, id, container, more) == meets(links, id, container, steps)
  claim top_of(links, id, more) == top_of(links, id, steps)
  claim depth_of(links, id, more) == depth_of(links, id, steps)

  if links.owner_of(id) is some(outer) { spare_steps(links, outer, container, steps - 1, more - 1) }
}

// A container is no further from the top than what's in it, and has the same top.
proof fn shares_top(links: Links, id: EntryId, container: EntryId, steps: Int) {
  require reaches_top(links, id, steps)
  decreases max(steps, 0)

  claim if meets(links, id, container, steps) {
    reaches_top(links, container, steps)
      and top_of(links, id, steps) == top_of(links, container, steps)
  }

  if id != container and links.owner_of(id) is some(outer) and meets(links, id, container, steps) {
    shares_top(links, outer, container, steps - 1)
    spare_steps(links, container, container, steps - 1, steps)
  }
}

proof fn stops_at_the_top(links: Links, id: EntryId, place: EntryId, steps: Int) {
  require reaches_top(links, id, steps)
  decreases max(steps, 0)

  claim (top_of(links, id, steps) == place)
    == (meets(links, id, place, steps) and links.owner_of(place) is none)

  if links.owner_of(id) is some(outer) { stops_at_the_top(links, outer, place, steps - 1) }
}

// Something that was inside itself would be nearer to the top than it is.
proof fn has_no_loop(links: Links, id: EntryId, steps: Int, more: Int) {
  require reaches_top(links, id, steps) and steps <= more
  decreases max(steps, 0)

  claim if links.owner_of(id) is some(outer) { not meets(links, outer, id, more) }

  if links.owner_of(id) is some(outer) and meets(links, outer, id, more) {
    spare_steps(links, outer, id, steps - 1, more)
    shares_top(links, outer, id, steps - 1)
    has_no_loop(links, id, steps - 1, more)
  }
}

// What's outside the item goes outward just as it did before the move.
proof fn left_behind(before: Links, after: Links, item: EntryId, id: EntryId, steps: Int) {
  require same_except(before, after, item)
  require reaches_top(before, id, steps) and not meets(before, id, item, steps)
  decreases max(steps, 0)

  claim reaches_top(after, id, steps) and not meets(after, id, item, steps)
  claim top_of(after, id, steps) == top_of(before, id, steps)

  if before.owner_of(id) is some(outer) { left_behind(before, after, item, outer, steps - 1) }
}

// What's inside the item goes out to it as before, and then takes the item's new way to the top.
proof fn carried_along(
  before: Links,
  after: Links,
  item: EntryId,
  id: EntryId,
  steps: Int,
  rest: Int,
) {
  require same_except(before, after, item) and steps >= 0 and rest >= 0
  require meets(before, id, item, steps) and reaches_top(after, item, rest)
  decreases steps

  claim reaches_top(after, id, steps + rest) and meets(after, id, item, steps + rest)
  claim top_of(after, id, steps + rest) == top_of(after, item, rest)

  if id == item {
    spare_steps(after, item, item, rest, steps + rest)
  } else if before.owner_of(id) is some(outer) {
    carried_along(before, after, item, outer, steps - 1, rest)
  }
}

// What a move means for `id`. The tree was at most `steps` deep, so it's now at most 2 * steps + 1.
spec fn survives_move(
  before: Links,
  after: Links,
  item: EntryId,
  destination: EntryId,
  id: EntryId,
  steps: Int,
) -> Bool {
  is_carried = meets(before, id, item, steps)
  reaches_top(after, id, 2 * steps + 1)
    and meets(after, id, item, 2 * steps + 1) == is_carried
    and top_of(after, id, 2 * steps + 1)
      == top_of(before, if is_carried { destination } else { id }, steps)
}

proof fn move_keeps_the_tree(
  before: Links,
  after: Links,
  item: EntryId,
  destination: EntryId,
  id: EntryId,
  steps: Int,
) {
  require steps >= 0 and reaches_top(before, id, steps) and reaches_top(before, destination, steps)
  require same_except(before, after, item) and after.owner_of(item) == destination
  require not meets(before, destination, item, steps)

  claim survives_move(before, after, item, destination, id, steps)

  if meets(before, id, item, steps) {
    left_behind(before, after, item, destination, steps)
    carried_along(before, after, item, id, steps, steps + 1)
  } else {
    left_behind(before, after, item, id, steps)
    spare_steps(after, id, item, steps, 2 * steps + 1)
  }
}

// Whatever lay in one of the items that were put in a room is now in that room.
proof fn follows_its_container(
  before: Inventory,
  after: Inventory,
  items: [EntryId],
  room: EntryId,
  id: EntryId,
) {
  require after.location_of(room) is none
  require every other: EntryId {
    after.location_of(other)
      == if items.has(other) { some(room) } else { before.location_of(other) }
  }

  decreases before.depth(id)

  claim after.top(id) == if before.lies_in_any(id, items) { room } else { before.top(id) }

  one_link_out(before, id, id)
  one_link_out(after, id, id)
  one_link_out_of_any(before, id, items)
  if before.location_of(id) is some(outer) {
    follows_its_container(before, after, items, room, outer)
  }
}
