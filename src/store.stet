// The file that holds the inventory and its history. Several copies of the program may have it
// open.
import file_details
import io
import ./file_format { Contents }
import ./history { History, are_kept, keeps }
import ./inventory { Inventory }
import ./record { Record }

// How long a save waits for another copy's save to finish.
const patience = 5s

pub type Store {
  path: Path,
  // What the file held when this copy last loaded or wrote it.
  known: Frozen<List<u8>>? = none,
  // The latest file that lacked a record. It's kept so that each look doesn't decode it again.
  lacking: Frozen<List<u8>>? = none,
  // This copy has read or written the file, even if it was damaged, so it shouldn't be missing.
  has_met_file: Bool = false,
}
  claim @known is none or @has_met_file

// Someone else has changed the file since this copy read it.
pub data Outdated {}

// The file lacks a record that this copy holds, as an older one does.
pub data LacksRecords {}

// Also returns what the file holds. One that doesn't exist yet is an empty inventory.
pub fn Store.open(path: Path) -> (Store, Contents) {
  claim if succeeds and io.read returned _ { result.0.has_met_file }

  contents = io.read(path) catch io.Error { reason: :missing, .. } {
    return (Store { path }, Contents { inventory: Inventory.new(), history: History.new() })
  }

  decoded = file_format.decode(contents)
  (Store { path, known: Frozen.of(contents), has_met_file: true }, decoded)
}

// Returns what the file holds, or none if it has nothing new or hasn't been made yet. `held` has
// this copy's records, which only ever grow.
pub fn Store.load_if_changed(edit self, held: [Record]) -> Contents? {
  claim if old @has_met_file or io.read returned _ { @has_met_file }
  claim if succeeds and result is some(loaded) { keeps(held, loaded.history.records) }

  // A file that's refused doesn't become one that a save may replace.
  claim if fails { identical(@known, old @known) }

  contents = io.read(@path) catch e {
    if e.reason is :missing and not @has_met_file { return none }
    fail e
  }

  @has_met_file = true
  if @knows(contents) { return none }
  if @lacking is some(lacking) and lacking.value == contents { fail LacksRecords {} }
  decoded = file_format.decode(contents)
  if not are_kept(held, decoded.history.records) {
    @lacking = Frozen.of(contents)
    fail LacksRecords {}
  }

  @known = Frozen.of(contents)
  decoded
}

// Replaces the file, unless that would lose someone else's change.
pub fn Store.save(edit self, inventory: Inventory, records: [Record]) {
  claim succeeds == io.update returned _
  claim if succeeds {
    @known is some(known) and known.value == file_format.encode(inventory, records).bytes
  }

  claim if fails { identical(self, old self) }
  claim never uses files except [io.update]

  contents = file_format.encode(inventory, records).into_bytes()
  io.update(@path, wait: patience, current => {
    // It only replaces what this copy last read or wrote, and never a file that has vanished.
    claim succeeds
      == if current is none {
        not @has_met_file
      } else {
        @known is some(known) and current == known.value
      }

    claim if succeeds { result == contents }

    if current is none and @has_met_file { fail io.error(@path, :missing) }
    if current is some(theirs) and not @knows(theirs) { fail Outdated {} }
    copy contents
  })

  @has_met_file = true
  @known = Frozen.of(contents)
}

// Writes a file that has vanished. It fails with `exists` if one has that name by now.
pub fn Store.write_again(edit self, inventory: Inventory, records: [Record]) {
  claim succeeds == io.save_new returned _
  claim if old @has_met_file or succeeds { @has_met_file }
  claim before io.save_new(_, written, _) {
    written == file_format.encode(inventory, records).bytes
  }

  claim never uses files except [file_details.resolve_link, io.save_new]

  contents = file_format.encode(inventory, records).into_bytes()

  // A link to the file still has its name, so this writes where that leads, as a save does.
  io.save_new(file_details.resolve_link(@path), contents, wait: patience)
  @has_met_file = true
  @known = Frozen.of(contents)
}

fn Store.knows(self, contents: [u8]) -> Bool { @known is some(known) and known.value == contents }
