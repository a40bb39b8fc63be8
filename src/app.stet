// The state of the interface, and what the user can do to it.
import ./inventory { EntryId, Inventory }
import ./outline { Row }

// The whole state is copied for each key, so whatever grows with the inventory is Frozen.
pub type App {
  pub readonly inventory: Frozen<Inventory>,
  pub readonly rows: Frozen<List<Row>>,
  pub cursor: Size = 0,
}

pub fn App.new(take inventory: Inventory) -> App {
  App { rows: Frozen.of(outline.all_rows(inventory)), inventory: Frozen.of(inventory) }
}

// Returns none only if the inventory is empty.
pub fn App.selected(self) -> EntryId? { @rows.get(@cursor)?.id }
