// Which rows of the tree are showing, and which of them is selected.
import ./inventory { EntryId, Inventory }
import ./outline { Row }

// The interface's state is copied for each key, so whatever grows with the inventory is Frozen.
pub type Tree {
  pub readonly rows: Frozen<List<Row>>,
  pub cursor: Size = 0,
  folded: Frozen<Set<EntryId>>,
}

pub fn Tree.new(inventory: Inventory) -> Tree {
  claim outline.shows_locations(inventory, result.rows.value)
  claim outline.is_complete(inventory, result.rows.value)

  Tree { rows: Frozen.of(outline.all_rows(inventory)), folded: Frozen.of(Set<EntryId>()) }
}

// Returns none only if the inventory is empty.
pub fn Tree.selected(self) -> EntryId? { @rows.get(@cursor)?.id }

pub fn Tree.is_folded(self, id: EntryId) -> Bool { @folded.has(id) }

// Lists the rows again, and leaves the cursor where it is on the screen.
pub fn Tree.refresh(edit self, inventory: Inventory) {
  claim outline.shows_locations(inventory, @rows.value)
  claim if @folded.is_empty() { outline.is_complete(inventory, @rows.value) }

  @rows = Frozen.of(outline.visible_rows(inventory, @folded.value))
  @cursor = min(@cursor, max(@rows.size - 1, 0))
}

// Lists the rows again with `id` selected, and unfolds all that it's inside.
pub fn Tree.select(edit self, inventory: Inventory, id: EntryId) {
  @folded.edit_value(folded => {
    for outer in inventory.surroundings(id) { _ = folded.swap_remove(outer) }
  })

  @refresh(inventory)
  @cursor = @rows.find_where(row => row.id == id) else panic("nothing hides the selection")
}

// Folds the selection. If it has nothing to fold, this goes out to what it's in.
pub fn Tree.fold(edit self, inventory: Inventory) {
  id = @selected() else return
  if @is_folded(id) or inventory.contents_of(id).is_empty() {
    return @select(inventory, inventory.location_of(id) else id)
  }

  @folded.edit_value(folded => { _ = folded.add(id) })
  @select(inventory, id)
}

pub fn Tree.unfold(edit self, inventory: Inventory) {
  id = @selected() else return
  @folded.edit_value(folded => { _ = folded.swap_remove(id) })
  @select(inventory, id)
}

// Leaves only the places showing.
pub fn Tree.fold_all(edit self, inventory: Inventory) {
  id = @selected() else return
  foldable = outline.all_rows(inventory).filter(row => not inventory.contents_of(row.id).is_empty())
  @folded = Frozen.of(Set.of(foldable.map(row => row.id)))
  @select(inventory, inventory.place_of(id))
}

pub fn Tree.unfold_all(edit self, inventory: Inventory) {
  id = @selected() else return
  @folded = Frozen.of(Set<EntryId>())
  @select(inventory, id)
}

// Returns a tree for `latest`, a newly loaded inventory, with the same tags folded and selected.
pub fn Tree.carried_over(self, earlier: Inventory, latest: Inventory) -> Tree {
  var tree = Tree.new(latest)
  tree.folded = Frozen.of(Set.of(@folded.filter_map(id => counterpart(earlier, latest, id))))
  first = tree.selected() else return tree
  selection = if @selected() is some(id) { counterpart(earlier, latest, id) } else { none }
  tree.select(latest, selection else first)
  tree
}

// Returns what has the same tag in `latest`, or the same name if `id` is a person.
pub fn counterpart(earlier: Inventory, latest: Inventory, id: EntryId) -> EntryId? {
  if not earlier.has(id) { return none }
  entry = earlier.at(id)
  if entry.kind is :person { latest.find_person(entry.tag) } else { latest.find(entry.tag) }
}
