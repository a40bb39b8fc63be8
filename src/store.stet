// The file that holds the inventory.
import io
import ./file_format
import ./inventory { Inventory }

// A file that doesn't exist yet is an empty inventory.
pub fn load(path: Path) -> Inventory {
  contents = io.read(path) catch io.Error { reason: :missing, .. } { return Inventory.new() }
  file_format.decode(contents)
}
