// Ways to look at the inventory's file, and to edit it behind the program's back.
import io
import ../file_format
import ../inventory { Inventory }
import ../record { Record }
import ./samples

pub fn file_text() -> Text? {
  if io.exists("assets.json") { io.read_text("assets.json") } else { none }
}

pub fn edit_by_hand(old_text: Str, new_text: Str) {
  text = io.read_text("assets.json")
  expect text.contains(old_text)
  io.save("assets.json", text.replace(old_text, new_text))
}

pub fn saved() -> Inventory { file_format.decode(io.read("assets.json")).inventory }

pub fn saved_records() -> List<Record> {
  file_format.decode(io.read("assets.json")).history.records
}

pub fn saved_shape() -> Text { samples.shape(saved()) }

// Returns the tag or the name of what the file says an item is directly in.
pub fn saved_location(tag: Str) -> Text {
  stored = saved()
  stored.at(stored.location_of(samples.id_of(stored, tag)) else panic("it's a room")).tag
}

pub fn changes_made() -> Size { saved_records().count(each => each is :made(_)) }
