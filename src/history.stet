// The records of an inventory's changes.
import ./inventory { Inventory }
import ./record { Made, Record }
import ./timeline { Time, Timeline }

pub type History {
  // What the file holds, the oldest first.
  pub readonly records: List<Record> = [],
  // How the entries differed from those records when they were loaded. Looking doesn't write the
  // file, so these wait for the next change.
  found: List<Record> = [],
  // Both lists, replayed. It always ends with the entries as they are.
  pub readonly timeline: Timeline = Timeline.new(),
}

pub fn History.new() -> History { History {} }

// Fails if a record doesn't follow from those before it.
pub fn History.load(take records: List<Record>, inventory: Inventory) -> History {
  var replayed = Timeline.new()
  for record in records { replayed.apply(record) }
  found = replayed.catch_up(inventory)
  History { records, found, timeline: replayed }
}

pub fn History.add(edit self, made: Made) {
  @timeline.apply(:made(made)) catch _ { panic("a change starts from the entries as they are") }
  @records.append(replace(edit @found, []))
  @records.push(:made(made))
}

// Returns the record for this time, if it's of a change that was made in the program.
pub fn History.made(self, time: Time) -> read Made? {
  if @records.get(time) is some(:made(made)) { made } else { none }
}
