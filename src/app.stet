// The state of the interface, and what the user can do to it.
import ./inventory { Inventory }
import ./tree { Tree }

pub type App { pub readonly inventory: Frozen<Inventory>, pub tree: Tree }

pub fn App.new(take inventory: Inventory) -> App {
  App { tree: Tree.new(inventory), inventory: Frozen.of(inventory) }
}
