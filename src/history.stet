// The records of an inventory's changes.
import ./inventory { Inventory }
import ./record { Change, Login, Made, Record }
import ./timeline { Time, Timeline }

pub type History {
  // What the file holds, the oldest first.
  pub readonly records: List<Record> = [],
  // How the entries differed from those records when they were loaded. Looking doesn't write the
  // file, so these wait for the next change.
  found: List<Change> = [],
  // Both lists, replayed. It always ends with the entries as they are.
  pub readonly timeline: Timeline = Timeline.new(),
}

// True if `after` has all the records of `before`, unaltered, and ends with one for each of these
// changes, in order and under this login name. No other new record is of a change that was made.
pub spec fn adds(before: [Record], after: [Record], changes: [Change], by: Login) -> Bool {
  first = after.size - changes.size
  first >= before.size
    and after[..before.size] == before
    and every at in before.size..first { after[at] is :found(_) }
    and every at, change in changes {
      after[first + at] is :made(made) and made.change == change and made.by == by
    }
}

// True if `after` has every record of `before`, unaltered, and at least as many times.
pub spec fn keeps(before: [Record], after: [Record]) -> Bool {
  every record: Record { after.count_of(record) >= before.count_of(record) }
}

pub fn are_kept(before: [Record], after: [Record]) -> Bool {
  claim result == keeps(before, after)

  // Only a hand edit puts them in another order.
  if after.starts_with(before) { return true }

  var spare = Map<Record, Int>()
  for at, record in after {
    invariant every each: Record { (spare.get(each) else 0) == after[..at].count_of(each) }

    spare.increment(record)
  }

  for at, record in before {
    invariant every each: Record {
      0 <= (spare.get(each) else 0) == after.count_of(each) - before[..at].count_of(each)
    }

    edit count = spare.get(record) else return false
    if count == 0 { return false }
    count -= 1
  }

  true
}

pub fn History.new() -> History { History {} }

// Fails if a record doesn't follow from those before it.
pub fn History.load(take records: List<Record>, inventory: Inventory) -> History {
  claim if succeeds { result.records == old records }

  var replayed = Timeline.new()
  for record in records { replayed.apply(record.change()) }
  found = replayed.reconcile(inventory)
  History { records, found, timeline: replayed }
}

// Records changes that were made together. Each has to follow from those before it.
pub fn History.add(edit self, changes: [Change], at: Moment, by: Login) {
  claim adds(old @records, @records, changes, by)

  for change in changes {
    @timeline.apply(change) catch _ { panic("a change starts from the entries as they are") }
  }

  @records.append(@found.map(change => Record.found(change)))
  @found.clear()
  @records.append(changes.map(change => Record.made(Made { at, by, change })))
}

// Returns the record for this time, if it's of a change that was made in the program.
pub fn History.made(self, time: Time) -> read Made? {
  if @records.get(time) is some(:made(made)) { made } else { none }
}
