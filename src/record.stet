// What the file keeps about a change. A record names entries by the tags that they had at the time.
import json { Json }
import ./inventory { Entry, EntryId, Inventory }

// What an item is directly in.
pub type Location = inside(tag: Text) | borrower(name: Text)

// A room has no location.
pub data Listing { entry: Entry, location: Location? }
pub data Move { item: Text, from: Location, to: Location }
pub data Edit { from: Entry, to: Entry }

pub type Change = added(Listing) | moved(Move) | edited(Edit) | deleted(Listing)

pub type Login = Text where not it.is_blank()

// A change that was made in the program.
pub data Made { at: Moment, by: Login, change: Change }

// What's *found* is in the entries, and in no earlier record. It was there before the history
// began, or was done by hand.
pub type Record = made(Made) | found(Change)

pub Record is Json

pub fn Record.change(self) -> read Change {
  match self {
    :made(made) => made.change
    :found(change) => change
  }
}

pub fn location_named(entry: Entry) -> Location {
  if entry.kind is :person { :borrower(entry.tag) } else { :inside(entry.tag) }
}

pub fn listing_of(inventory: Inventory, id: EntryId) -> Listing {
  location = inventory.location_of(id).map(outer => location_named(inventory.at(outer)))
  Listing { entry: inventory.at(id), location }
}

// Returns what a command did to each of `ids`, leaving out those that it left as they were.
pub fn changes_to(ids: [EntryId], before: Inventory, after: Inventory) -> List<Change> {
  ids.filter_map(id => change_to(id, before, after))
}

// Returns what a command did to `id`, or none if it left that as it was.
pub fn change_to(id: EntryId, before: Inventory, after: Inventory) -> Change? {
  claim (result is none)
    == (before.has(id)
      and after.has(id)
      and before.at(id) == after.at(id)
      and before.location_of(id) == after.location_of(id))

  if not before.has(id) { return :added(listing_of(after, id)) }
  if not after.has(id) { return :deleted(listing_of(before, id)) }
  if before.location_of(id) is some(from) and after.location_of(id) is some(to) and from != to {
    return :moved(Move {
      item: before.at(id).tag,
      from: location_named(before.at(from)),
      to: location_named(after.at(to)),
    })
  }

  if before.at(id) == after.at(id) { return none }
  :edited(Edit { from: before.at(id), to: after.at(id) })
}
