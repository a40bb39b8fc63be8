// The records of an inventory's changes.
import ./record { Made, Record }

// The oldest record is first.
pub type History { pub readonly records: List<Record> = [] }

pub fn History.new(take records: List<Record> = []) -> History { History { records } }

pub fn History.add(edit self, made: Made) { @records.push(:made(made)) }
