import ./helpers/samples { id_of, school }
import ./lines
import ./record

test "changes that are made together follow what was found, each with a record of its own" {
  before = school()
  (library, ids) = (id_of(before, "102"), ["A-3", "A-4", "CS-1"].map(tag => id_of(before, tag)))
  var after = copy before, history = History.load([], before)
  for id in ids { after.move(id, library) }

  // A-4 was there already.
  history.add(record.changes_to(ids, before, after), Moment.epoch(), "sam")
  expect history.records[..8].all(each => each is :found(_))
  expect history.records[8..] is [:made(first), :made(second)]
    and first.change is :moved(one)
    and one.item == "A-3"
    and second.change is :moved(other)
    and other.item == "CS-1"
  expect lines.of(history, history.timeline.number_of(after.at(library)))
    == [:change(9), :change(8)]
  expect History.load(history.records, after).found.is_empty()
}
