// The file that holds the inventory. Several copies of the program may have it open.
import io
import ./file_format
import ./inventory { Inventory }

// How long a save waits for another copy's save to finish.
const patience = 5s

// `known` is what the file held when this copy last read or wrote it.
pub type Store { path: Path, known: Frozen<List<u8>>? = none }

// Someone else has changed the file since this copy read it.
pub data Outdated {}

pub fn Store.new(path: Path) -> Store { Store { path } }

// Returns the file's inventory, or none if the file is missing or has nothing new.
pub fn Store.load_if_changed(edit self) -> Inventory? {
  contents = io.read(@path) catch io.Error { reason: :missing, .. } { return none }
  if @knows(contents) { return none }
  inventory = file_format.decode(contents)
  @known = Frozen.of(contents)
  inventory
}

// Replaces the file, unless that would lose someone else's change.
pub fn Store.save(edit self, inventory: Inventory) {
  claim succeeds == io.update returned _
  claim if succeeds {
    @known is some(known) and known.value == file_format.encode(inventory).bytes
  }

  claim if fails { identical(self, old self) }
  claim never uses files except [io.update]

  contents = file_format.encode(inventory).into_bytes()
  io.update(@path, wait: patience, current => {
    // It only replaces what this copy last read or wrote.
    claim succeeds == (current is none or (@known is some(known) and current == known.value))
    claim if succeeds { result == contents }

    if current is some(theirs) and not @knows(theirs) { fail Outdated {} }
    copy contents
  })

  @known = Frozen.of(contents)
}

fn Store.knows(self, contents: [u8]) -> Bool { @known is some(known) and known.value == contents }
