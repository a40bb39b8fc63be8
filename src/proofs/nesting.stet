// Lemmas about following links outward. Each is an induction on the number of steps.
part of inventory

// Linking something that holds nothing makes the tree at most one level deeper.
proof fn new_leaf_adds_a_step(before: Links, after: Links, leaf: EntryId, id: EntryId, steps: Int) {
  require steps >= 0
  require every other: EntryId { reaches_top(before, other, steps) }
  require same_except(before, after, leaf)
  require every other: EntryId { after.owner_of(other) != leaf }

  claim reaches_top(after, id, steps + 1)

  if after.owner_of(id) is some(outer) { leaf_is_not_on_the_way(before, after, leaf, outer, steps) }
}

proof fn leaf_is_not_on_the_way(
  before: Links,
  after: Links,
  leaf: EntryId,
  id: EntryId,
  steps: Int,
) {
  require same_except(before, after, leaf)
  require every other: EntryId { after.owner_of(other) != leaf }
  require id != leaf and reaches_top(before, id, steps)
  decreases max(steps, 0)

  claim reaches_top(after, id, steps)

  if before.owner_of(id) is some(outer) {
    leaf_is_not_on_the_way(before, after, leaf, outer, steps - 1)
  }
}

spec fn same_except(before: Links, after: Links, item: EntryId) -> Bool {
  every other: EntryId {
    other == item or after.owner_of(other) == before.owner_of(other)
  }
}
