// What the records add up to: what each entry was called, and where it was, after each of them.
//
// A record of a move doesn't list what went along, since that may be the whole inventory. It
// follows from the earlier records, which is why those include what was changed by hand.
import ./forest { Forest, Number }
import ./inventory { Entry, Inventory, tag_key }
import ./outline
import ./record { Change, Edit, Listing, Location, Move, listing_of, location_named }

// A number of records. An event at time `t` turns how things were at `t` into how they are at
// `t + 1`.
pub type Time = Size

// A deleted entry has no location.
pub data State { since: Time, entry: Entry, location: Number? }

// What a record did. `left` and `entered` are the rooms or people that an item was in or with.
pub data Event { subject: Number, left: Number? = none, entered: Number? = none, carried: Size = 0 }

// An entry keeps its number whatever its tag becomes, and no number is used again.
pub type Timeline {
  // One for each record.
  pub readonly events: List<Event> = [],
  // Each number's states, the oldest first.
  states: List<List<State>> = [],
  // These are by `tag_key`. A person is never forgotten.
  tags: Map<Text, Number> = Map(),
  last_to_give_up: Map<Text, Number> = Map(),
  people: Map<Text, Number> = Map(),
  nesting: Forest = Forest.new(0),
}

// What a tag or a name stands for. `gone` has the time of the record that says so.
pub type Match = current(Number) | retagged(Number) | gone(Number, Time)

// A record makes no sense after the ones before it. That's its number, counting from 1.
pub data DoesNotFollow { record: Size }

pub fn Timeline.new() -> Timeline { Timeline {} }

pub fn Timeline.now(self) -> Time { @events.size }

pub fn Timeline.number_count(self) -> Size { @states.size }

pub fn Timeline.state(self, number: Number, time: Time) -> read State {
  states = @states[number][..]
  states[states.partition_point(state => state.since <= time) - 1]
}

// Returns what an entry is called now, or was when it was deleted.
pub fn Timeline.latest(self, number: Number) -> read Entry { @state(number, @now()).entry }

// Returns all that an entry was inside, starting with its room or person.
pub fn Timeline.surroundings(self, number: Number, time: Time) -> List<Number> {
  var outward = List<Number>(), current = number
  while @state(current, time).location is some(outer) {
    outward.push(outer)
    current = outer
  }

  outward.reversed()
}

// Returns the number of one of the inventory's entries.
pub fn Timeline.number_of(self, entry: Entry) -> Number {
  key = tag_key(entry.tag)
  number = if entry.kind is :person { @people.get(key) } else { @tags.get(key) }
  number else panic("the timeline ends with the entries as they are")
}

// Returns the entry that has this tag, or else the one that had it last, or else the borrower who
// has this name.
pub fn Timeline.look_up(self, text: Str) -> Match? {
  key = tag_key(text)
  if @tags.get(key) is some(number) { return :current(number) }
  number = @last_to_give_up.get(key) else return :current(try @people.get(key))
  state = @state(number, @now())
  is_listed = @tags.get(tag_key(state.entry.tag)) == number
  if is_listed { :retagged(number) } else { :gone(number, state.since - 1) }
}

// Adds a record's event. After a failure, the timeline is of no more use.
pub fn Timeline.apply(edit self, change: Change) {
  event = match change {
    :added(listing) => @add(listing)
    :moved(move) => @move(move)
    :edited(edit_made) => @relabel(edit_made)
    :deleted(listing) => @delete(listing)
  }

  @events.push(event else fail DoesNotFollow { record: @now() + 1 })
}

// This and the next three return none if the change couldn't have been made.
fn Timeline.add(edit self, listing: Listing) -> Event? {
  if listing.entry.kind.is_place != (listing.location is none) { return none }
  location = if listing.location is some(named) { some(try @destination(named)) } else { none }
  subject = @new_number()
  if not @give_tag(subject, listing.entry) { return none }
  @set(subject, listing.entry, location)
  if location is some(outer) { @nesting.put(subject, outer) }
  Event { subject, entered: location.map(outer => @nesting.top(outer)) }
}

fn Timeline.move(edit self, move: Move) -> Event? {
  subject = try @tags.get(tag_key(move.item))
  listing = @listing(subject)
  if listing.entry.tag != move.item or listing.location != move.from { return none }
  location = try @destination(move.to)
  left = @nesting.top(subject)
  carried = @nesting.take_out(subject)
  entered = @nesting.top(location)
  if entered == subject { return none }
  @nesting.put(subject, location)
  @set(subject, listing.entry, location)
  Event { subject, left, entered, carried }
}

fn Timeline.relabel(edit self, change: Edit) -> Event? {
  subject = try @tags.get(tag_key(change.from.tag))
  state = copy @state(subject, @now())
  if state.entry != change.from or change.to.kind.is_place != change.from.kind.is_place {
    return none
  }

  @free_tag(subject, change.from)
  if not @give_tag(subject, change.to) { return none }
  @set(subject, change.to, state.location)
  Event { subject }
}

// Something that was removed by hand may not be empty yet. The next records move its contents.
fn Timeline.delete(edit self, listing: Listing) -> Event? {
  subject = try @tags.get(tag_key(listing.entry.tag))
  if @listing(subject) != listing { return none }
  left = if listing.location is none { none } else { some(@nesting.top(subject)) }
  _ = @nesting.take_out(subject)
  @free_tag(subject, listing.entry)
  @set(subject, listing.entry, none)
  Event { subject, left }
}

// Returns false if it isn't a tag that's free.
fn Timeline.give_tag(edit self, number: Number, entry: Entry) -> Bool {
  key = tag_key(entry.tag)
  if entry.kind is :person or key.is_empty() or @tags.has(key) { return false }
  @tags[key] = number
  true
}

fn Timeline.free_tag(edit self, number: Number, entry: Entry) {
  key = tag_key(entry.tag)
  _ = @tags.swap_remove(key)
  @last_to_give_up[key] = number
}

// Returns what has this tag or name. A person is added if they're new, and takes this spelling.
fn Timeline.destination(edit self, location: Location) -> Number? {
  match location {
    :inside(tag) => @tags.get(tag_key(tag))
    :borrower(name) => {
      key = tag_key(name)
      if key.is_empty() { return none }
      person = @people.get(key) else @new_number()
      @people[key] = person
      @set(person, Entry { kind: :person, tag: name }, none)
      person
    }
  }
}

fn Timeline.new_number(edit self) -> Number {
  @states.push([])
  @nesting.add()
  @states.size - 1
}

// Says how an entry is after the record that's being applied.
fn Timeline.set(edit self, number: Number, entry: Entry, location: Number?) {
  @states[number].push(State { since: @now() + 1, entry, location })
}

fn Timeline.listing(self, number: Number) -> Listing {
  state = @state(number, @now())
  location = state.location.map(outer => location_named(@latest(outer)))
  Listing { entry: state.entry, location }
}

// Applies and returns changes for all that the entries say and the records don't. Tags are all
// there is to go by. Going from the rooms inward means that nothing is inside itself on the way.
pub fn Timeline.reconcile(edit self, inventory: Inventory) -> List<Change> {
  var found = List<Change>()
  for number in @tags.values() {
    entry = @latest(number)
    if inventory.find(entry.tag).map(id => inventory.at(id).kind.is_place) != entry.kind.is_place {
      @note(edit found, :deleted(@listing(number)))
    }
  }

  for row in outline.all_rows(inventory) {
    actual = listing_of(inventory, row.id)
    if actual.entry.kind is not :person { @reconcile_entry(edit found, actual) }
  }

  found
}

fn Timeline.reconcile_entry(edit self, edit found: List<Change>, actual: Listing) {
  number = @tags.get(tag_key(actual.entry.tag)) else return @note(edit found, :added(actual))
  known = @listing(number)
  if known.entry != actual.entry {
    @note(edit found, :edited(Edit { from: known.entry, to: actual.entry }))
  }

  (some(from), some(to)) = (known.location, actual.location) else return

  // What it was in may have been replaced by something else with the same tag.
  is_replaced = to is :inside(tag) and @tags.get(tag_key(tag)) != @state(number, @now()).location
  if from != to or is_replaced {
    @note(edit found, :moved(Move { item: actual.entry.tag, from, to }))
  }
}

fn Timeline.note(edit self, edit found: List<Change>, take change: Change) {
  @apply(change) catch _ { panic("what's found follows from what's known") }
  found.push(change)
}
