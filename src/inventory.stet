// What there is, and where it is. This module knows nothing about the screen or the file.
import idmap { Groups, Id, NamedIdMap }
import unicode

part proofs/nesting

// A *place* is at the top of the tree, and stays there. Everything else is an *item*, which is in a
// place or in another item. Any item can hold others.
pub table Kind | is_place: Bool {
  room         | true
  person       | true
  cart         | false
  case         | false
  asset        | false
}

// A person has no tag, so theirs is their name.
pub data Entry { kind: Kind, tag: Text, name: Text = "" }

pub type EntryId = Id<Entry>

type Links = Groups<Entry, Entry>

// People are kept apart from tags, so that someone's name can't clash with one.
type Lookup = tag(Text) | person(Text)

pub type Refusal = blank_tag | blank_person | tag_in_use(Text) | inside_itself | not_empty

pub fn Refusal.reason(self) -> Text {
  match self {
    :blank_tag => "a tag can't be blank"
    :blank_person => "a person's name can't be blank"
    :tag_in_use(tag) => "the tag {tag} is already in use"
    :inside_itself => "it would be inside itself"
    :not_empty => "it isn't empty"
  }
}

// A number of links, which only proofs count.
spec data Steps { count: Int }

pub type Inventory {
  entries: NamedIdMap<Lookup, Entry> = NamedIdMap.new(),
  links: Links = Groups.new(),
  // Where each item was before it was last checked out. That may have been deleted since.
  origins: Map<EntryId, EntryId> = Map(),
  // Nothing is nested deeper than this.
  depth_bound: ProofOnly<Steps> = proof_only(Steps { count: 0 }),
}
  // No link dangles.
  claim @links.joins(@entries.by_id, @entries.by_id)
  // **One location.** Every item is directly in one thing, and a place is in nothing.
  claim every id: EntryId {
    if @entries.get(id) is some(entry) { (@links.owner_of(id) is none) == entry.kind.is_place }
  }
  // **Tags.** An entry is filed under its own tag, which isn't blank, and under no other.
  claim every id: EntryId {
    if @entries.get(id) is some(entry) {
      @entries.find(filed_under(entry)) == id and not tag_key(entry.tag).is_empty()
    }
  }
  claim every lookup: Lookup {
    if @entries.find(lookup) is some(id) { filed_under(@entries.at(id)) == lookup }
  }
  // **No loops.** Going outward from anything comes to an end.
  claim @depth_bound.count >= 0
  claim every id: EntryId { reaches_top(@links, id, @depth_bound.count) }

spec fn filed_under(entry: Entry) -> Lookup {
  if entry.kind is :person { :person(tag_key(entry.tag)) } else { :tag(tag_key(entry.tag)) }
}

// True if `id` is a room or an item, and this is its tag.
pub spec fn Inventory.is_tagged(self, id: EntryId, tag: Str) -> Bool {
  @entries.get(id) is some(entry)
    and entry.kind is not :person
    and tag_key(entry.tag) == tag_key(tag)
}

// True if `id` is a person, and this is their name.
pub spec fn Inventory.is_named(self, id: EntryId, name: Str) -> Bool {
  @entries.get(id) is some(entry) and entry.kind is :person and tag_key(entry.tag) == tag_key(name)
}

// Returns the entry that already has this one's tag, or this person's name.
spec fn Inventory.namesake(self, entry: Entry) -> EntryId? {
  if entry.kind is :person { @find_person(entry.tag) } else { @find(entry.tag) }
}

// True if `id` is this entry, without the spaces at the ends of its tag and name.
spec fn Inventory.stores(self, id: EntryId, entry: Entry) -> Bool {
  @entries.get(id) is some(stored)
    and stored.kind == entry.kind
    and stored.tag == unicode.trim(entry.tag)
    and stored.name == unicode.trim(entry.name)
}

// True if every entry but `id` is still there, with the same kind, tag and name, and no other is
// new.
spec fn Inventory.keeps_others(self, before: Inventory, id: EntryId) -> Bool {
  every other: EntryId {
    other == id or identical(@entries.get(other), before.entries.get(other))
  }
}

// True if going outward from `id` ends after at most this many links.
spec fn reaches_top(links: Links, id: EntryId, steps: Int) -> Bool {
  decreases max(steps, 0)

  outer = links.owner_of(id) else return true
  steps > 0 and reaches_top(links, outer, steps - 1)
}

// True if `id` is `container`, or meets it within this many links on the way out.
spec fn meets(links: Links, id: EntryId, container: EntryId, steps: Int) -> Bool {
  decreases max(steps, 0)

  if id == container { return true }
  outer = links.owner_of(id) else return false
  steps > 0 and meets(links, outer, container, steps - 1)
}

// Where going outward from `id` stops, after at most this many links.
spec fn top_of(links: Links, id: EntryId, steps: Int) -> EntryId {
  decreases max(steps, 0)

  outer = links.owner_of(id) else return id
  if steps > 0 { top_of(links, outer, steps - 1) } else { id }
}

// How many links it takes to get from `id` to the top, if that's at most this many.
spec fn depth_of(links: Links, id: EntryId, steps: Int) -> Int {
  decreases max(steps, 0)

  claim result >= 0

  outer = links.owner_of(id) else return 0
  if steps > 0 { 1 + depth_of(links, outer, steps - 1) } else { 0 }
}

// True if no link but the item's own differs.
spec fn same_except(before: Links, after: Links, item: EntryId) -> Bool {
  every other: EntryId {
    other == item or after.owner_of(other) == before.owner_of(other)
  }
}

// True if `id` is `container` itself, or lies anywhere inside it.
pub spec fn Inventory.lies_in(self, id: EntryId, container: EntryId) -> Bool {
  meets(@links, id, container, @depth_bound.count)
}

// The room or the person that `id` is in, at whatever depth.
pub spec fn Inventory.top(self, id: EntryId) -> EntryId { top_of(@links, id, @depth_bound.count) }

// How many things `id` is inside.
pub spec fn Inventory.depth(self, id: EntryId) -> Int { depth_of(@links, id, @depth_bound.count) }

// True of every room and item, and of a person who has something.
pub spec fn Inventory.is_listed(self, id: EntryId) -> Bool {
  @entries.get(id) is some(entry) and (entry.kind is not :person or not @contents_of(id).is_empty())
}

// True of an item whose outermost container is in a place of this kind.
pub spec fn Inventory.is_in_a(self, id: EntryId, kind: Kind) -> Bool {
  @top(id) != id and @entries.get(@top(id)) is some(place) and place.kind == kind
}

// True if `id` is one of `containers`, or lies anywhere inside one.
pub spec fn Inventory.lies_in_any(self, id: EntryId, containers: [EntryId]) -> Bool {
  any container in containers { @lies_in(id, container) }
}

// True if `id` is inside one of `containers` at any depth, and not just one of them itself.
pub spec fn Inventory.is_inside_any(self, id: EntryId, containers: [EntryId]) -> Bool {
  @location_of(id) is some(outer) and @lies_in_any(outer, containers)
}

// No container is ever inside itself.
pub proof fn nothing_is_inside_itself(inventory: Inventory, id: EntryId) {
  claim if inventory.links.owner_of(id) is some(outer) { not inventory.lies_in(outer, id) }

  has_no_loop(inventory.links, id, inventory.depth_bound.count, inventory.depth_bound.count)
}

// An item's room is the room of every container that it's in, and so of the outermost one.
pub proof fn shares_its_containers_room(inventory: Inventory, id: EntryId, container: EntryId) {
  claim if inventory.lies_in(id, container) { inventory.top(id) == inventory.top(container) }

  shares_top(inventory.links, id, container, inventory.depth_bound.count)
}

// To be in a room is to lie somewhere inside it.
pub proof fn top_is_outermost(inventory: Inventory, id: EntryId, place: EntryId) {
  claim (inventory.top(id) == place)
    == (inventory.lies_in(id, place) and inventory.location_of(place) is none)

  stops_at_the_top(inventory.links, id, place, inventory.depth_bound.count)
}

// Going outward from an entry ends at a room or a person, and only they are their own top.
pub proof fn top_is_a_place(inventory: Inventory, id: EntryId) {
  decreases inventory.depth(id)

  claim if inventory.has(id) {
    inventory.has(inventory.top(id)) and inventory.at(inventory.top(id)).kind.is_place
  }

  claim (inventory.top(id) == id) == (inventory.location_of(id) is none)

  one_link_out(inventory, id, id)
  if inventory.location_of(id) is some(outer) { top_is_a_place(inventory, outer) }
}

// Lets other modules prove things by going outward one link at a time.
pub proof fn one_link_out(inventory: Inventory, id: EntryId, container: EntryId) {
  claim if inventory.location_of(id) is some(outer) {
    inventory.depth(id) == inventory.depth(outer) + 1
      and inventory.top(id) == inventory.top(outer)
      and inventory.lies_in(id, container)
        == (id == container or inventory.lies_in(outer, container))
  } else {
    inventory.depth(id) == 0
      and inventory.top(id) == id
      and inventory.lies_in(id, container) == (id == container)
  }

  if inventory.links.owner_of(id) is some(outer) {
    spare_steps(
      inventory.links,
      outer,
      container,
      inventory.depth_bound.count - 1,
      inventory.depth_bound.count,
    )
  }
}

// The same, for several containers.
pub proof fn one_link_out_of_any(inventory: Inventory, id: EntryId, containers: [EntryId]) {
  claim inventory.lies_in_any(id, containers)
    == (containers.has(id) or inventory.is_inside_any(id, containers))

  prove every container in containers {
    inventory.lies_in(id, container)
      == (id == container
        or (inventory.location_of(id) is some(outer) and inventory.lies_in(outer, container)))
  } by {
    one_link_out(inventory, id, container)
  }
}

pub fn Inventory.new() -> Inventory { Inventory {} }

// Two tags are the same if they differ only in case, or in spaces at their ends.
pub fn tag_key(tag: Str) -> Text { unicode.name_key(tag) }

fn Entry.lookup(self) -> Lookup {
  key = tag_key(@tag)
  if key.is_empty() {
    fail if @kind is :person { Refusal.blank_person } else { Refusal.blank_tag }
  }

  if @kind is :person { :person(key) } else { :tag(key) }
}

pub fn Entry.label(self) -> Text {
  if @name.is_empty() { @tag } else { "{@tag} {@name}" }
}

pub inline fn Inventory.has(self, id: EntryId) -> Bool { @entries.has(id) }

pub fn Inventory.at(self, id: EntryId) -> read Entry {
  require @has(id)

  @entries.at(id)
}

pub fn Inventory.find(self, tag: Str) -> EntryId? {
  // A tag finds the entry that has it, and nothing else. So no two entries have the same one.
  claim every id: EntryId { (result == id) == @is_tagged(id, tag) }

  @entries.find(:tag(tag_key(tag)))
}

pub fn Inventory.find_person(self, name: Str) -> EntryId? {
  claim every id: EntryId { (result == id) == @is_named(id, name) }

  @entries.find(:person(tag_key(name)))
}

// Returns what an item is directly in, or none for a place.
pub fn Inventory.location_of(self, id: EntryId) -> EntryId? { @links.owner_of(id) }

// Returns what's directly in `id`, in no particular order.
pub fn Inventory.contents_of(self, id: EntryId) -> [EntryId] {
  claim every item: EntryId { result.count_of(item) == Int(@location_of(item) == id) }

  @links.members_of(id)
}

// Returns the rooms, and the people who have something.
pub fn Inventory.places(self) -> List<EntryId> {
  claim every id: EntryId {
    result.count_of(id) == Int(@is_listed(id) and @location_of(id) is none)
  }

  @entries.by_id.ids().filter(id => match @at(id).kind {
    :room => true
    :person => not @contents_of(id).is_empty()
    :cart | :case | :asset => false
  })
}

// Returns the person that this item was itself checked out to.
pub fn Inventory.borrower_of(self, item: EntryId) -> EntryId? {
  location = try @location_of(item)
  if @at(location).kind is :person { location } else { none }
}

// Returns the person who has this item, at whatever depth.
pub fn Inventory.holder_of(self, item: EntryId) -> EntryId? {
  claim result == if @is_in_a(item, :person) { some(@top(item)) } else { none }

  place = @place_of(item)
  if place != item and @at(place).kind is :person { place } else { none }
}

// Returns where a checked-out item came from, if that's known and is still there.
pub fn Inventory.origin_of(self, item: EntryId) -> EntryId? {
  _ = try @borrower_of(item)
  origin = try @origins.get(item)
  if @has(origin) { origin } else { none }
}

pub fn Inventory.set_origin(edit self, item: EntryId, origin: EntryId) { @origins[item] = origin }

// Returns all that `id` is inside, starting with its place.
pub fn Inventory.surroundings(self, id: EntryId) -> List<EntryId> {
  // It starts with the place that `place_of` gives, and goes inward one container at a time.
  claim (result.first() else id) == @top(id)
  claim every at in 1..result.size { @location_of(result[at]) == result[at - 1] }
  claim result.last() == @location_of(id)
  claim terminates

  var outward = List<EntryId>(), current = id
  spec var steps = @depth_bound.count
  while @location_of(current) is some(outer) {
    invariant steps >= 0 and reaches_top(@links, current, steps)
    invariant top_of(@links, current, steps) == @top(id)
    invariant current == (outward.last() else id)
    invariant outward.is_empty() or @location_of(id) == outward[0]
    invariant every at in 1..outward.size { @location_of(outward[at - 1]) == outward[at] }
    decreases steps

    outward.push(outer)
    current = outer
    spec steps -= 1
  }

  outward.reversed()
}

// Returns the place that `id` is in, at whatever depth. A place is its own.
pub fn Inventory.place_of(self, id: EntryId) -> EntryId {
  require @has(id)

  claim result == @top(id)
  claim @has(result) and @entries.at(result).kind.is_place
  claim terminates

  var current = id
  spec var steps = @depth_bound.count
  while @links.owner_of(current) is some(outer) {
    invariant @has(current) and steps >= 0 and reaches_top(@links, current, steps)

    // Going outward from here ends in the same place.
    invariant top_of(@links, current, steps) == @top(id)
    decreases steps

    current = outer
    spec steps -= 1
  }

  current
}

// Returns whether `id` is `container` itself, or lies anywhere inside it.
pub fn Inventory.is_within(self, id: EntryId, container: EntryId) -> Bool {
  claim result == @lies_in(id, container)
  claim terminates

  var current = id
  spec var steps = @depth_bound.count
  while current != container {
    invariant steps >= 0 and reaches_top(@links, current, steps)

    // The container has not been passed on the way here.
    invariant meets(@links, current, container, steps) == @lies_in(id, container)
    decreases steps

    current = @links.owner_of(current) else return false
    spec steps -= 1
  }

  true
}

// Adds a place, which has no location, or an item, which has one.
pub fn Inventory.add(edit self, entry: Entry, location: EntryId?) -> EntryId {
  require entry.kind.is_place == (location is none)
  require if location is some(outer) { @has(outer) }

  // It's refused exactly when the tag is blank or in use.
  claim fails == (tag_key(entry.tag).is_empty() or (old self).namesake(entry) is not none)
  claim if fails { identical(self, old self) }

  claim if succeeds { @has(result) and @location_of(result) == location }
  claim if succeeds { not (old self).has(result) and @stores(result, entry) }
  claim if succeeds { @namesake(entry) == result }

  // Nothing else changes.
  claim if succeeds {
    @keeps_others(old self, result) and identical(@origins, old @origins)
  }

  claim every id: EntryId {
    if (old self).has(id) { @has(id) and @location_of(id) == (old self).location_of(id) }
  }

  id = @entries.add(entry.lookup(), entry.trimmed()) else fail Refusal.tag_in_use(entry.tag)
  if location is some(outer) {
    spec before = @links
    @links.put(outer, id)
    prove every other: EntryId { reaches_top(@links, other, @depth_bound.count + 1) } by {
      new_leaf_adds_a_step(before, @links, id, other, @depth_bound.count)
    }

    @depth_bound = proof_only(Steps { count: @depth_bound.count + 1 })
  }

  id
}

// Puts an item directly in `destination`, along with all that's in it.
pub fn Inventory.move(edit self, item: EntryId, destination: EntryId) {
  require @has(item) and @has(destination) and not @entries.at(item).kind.is_place

  // **Refused exactly when** the destination is the item, or lies anywhere inside it.
  claim fails == (old self).lies_in(destination, item)
  claim if fails { identical(self, old self) }

  // The item is now in the destination. Everything else is directly in what it was in before.
  claim if succeeds { @links.owner_of(item) == destination }
  claim same_except(old @links, @links, item) and identical(@entries, old @entries)
  claim identical(@origins, old @origins)

  // **Contents.** The same things are inside the item.
  claim every id: EntryId { @lies_in(id, item) == (old self).lies_in(id, item) }

  // **Rooms.** They're now in the destination's room, and nothing else has changed rooms.
  claim if succeeds {
    every id: EntryId {
      @top(id) == (old self).top(if (old self).lies_in(id, item) { destination } else { id })
    }
  }

  if @is_within(destination, item) { fail Refusal.inside_itself }

  spec before = @links
  spec bound = @depth_bound.count
  @links.put(destination, item)
  prove every id: EntryId { survives_move(before, @links, item, destination, id, bound) } by {
    move_keeps_the_tree(before, @links, item, destination, id, bound)
  }

  @depth_bound = proof_only(Steps { count: 2 * bound + 1 })
}

// Puts each item directly in a room, along with all that's in it.
pub fn Inventory.move_all(edit self, items: [EntryId], room: EntryId) {
  require @has(room) and @entries.at(room).kind is :room
  require every item in items { @has(item) and not @entries.at(item).kind.is_place }

  claim identical(@entries, old @entries) and identical(@origins, old @origins)
  claim every id: EntryId {
    @location_of(id) == if items.has(id) { some(room) } else { (old self).location_of(id) }
  }

  claim every id: EntryId {
    @top(id) == if (old self).lies_in_any(id, items) { room } else { (old self).top(id) }
  }

  for item in items {
    @move(item, room) catch _ { panic("a room isn't inside anything") }
  }

  prove every id: EntryId {
    @top(id) == if (old self).lies_in_any(id, items) { room } else { (old self).top(id) }
  } by {
    follows_its_container(old self, self, items, room, id)
  }
}

// Returns the person who has this name, and adds them if they're new.
pub fn Inventory.person_named(edit self, name: Str) -> EntryId {
  claim fails == tag_key(name).is_empty()
  claim if fails { identical(self, old self) }
  claim if succeeds { @is_named(result, name) and @keeps_others(old self, result) }

  // Nothing else is turned into this person, and someone who has something is left as they are.
  claim if succeeds and (old self).has(result) { (old self).is_named(result, name) }
  claim if (old self).find_person(name) is some(known)
      and not (old self).contents_of(known).is_empty() {
    identical(self, old self)
  }

  claim identical(self, Inventory { ..old self, entries: @entries })

  entry = Entry { kind: :person, tag: name }
  person = @find_person(name) else return @add(entry, none)

  // Someone who has nothing isn't listed or saved, so their old spelling doesn't count.
  if @contents_of(person).is_empty() { @relabel(person, entry) }
  person
}

// Hands an item to a person, along with all that's in it. To check it in, move it.
pub fn Inventory.check_out(edit self, item: EntryId, name: Str) -> EntryId {
  require @has(item) and not @entries.at(item).kind.is_place

  // It's accepted for any name that isn't blank.
  claim fails == tag_key(name).is_empty()
  claim if fails { identical(self, old self) }

  // The item is now with the person of that name. Everything else is directly in what it was in.
  claim if succeeds { @is_named(result, name) and @location_of(item) == result }
  claim same_except(old @links, @links, item)

  // No entry is lost or changed, except that the person may be new or respelled.
  claim if succeeds { @keeps_others(old self, result) }
  claim if succeeds and (old self).has(result) { (old self).is_named(result, name) }

  // The same things are inside the item. They're now with the person, and the rest stay put.
  claim every id: EntryId { @lies_in(id, item) == (old self).lies_in(id, item) }
  claim if succeeds {
    every id: EntryId {
      @top(id) == if (old self).lies_in(id, item) { result } else { (old self).top(id) }
    }
  }

  // It remembers where the item came from, unless it's only being passed on.
  claim if succeeds and (old self).borrower_of(item) is none {
    @origin_of(item) == (old self).location_of(item)
  }

  claim every id: EntryId {
    (id == item and (old self).borrower_of(item) is none)
      or @origins.get(id) == (old @origins).get(id)
  }

  person = @person_named(name)
  if @borrower_of(item) is none and @location_of(item) is some(origin) { @set_origin(item, origin) }
  @move(item, person)
  person
}

// Changes an entry's tag, name or kind. An item stays an item, and a place stays a place.
pub fn Inventory.relabel(edit self, id: EntryId, entry: Entry) {
  require @has(id) and entry.kind.is_place == @entries.at(id).kind.is_place

  // It's refused exactly when the tag is blank, or is another entry's.
  claim fails
    == (tag_key(entry.tag).is_empty()
      or ((old self).namesake(entry) is some(owner) and owner != id))
  claim if fails { identical(self, old self) }
  claim if succeeds { @stores(id, entry) and @namesake(entry) == id }

  // Nothing else changes.
  claim @keeps_others(old self, id) and identical(@origins, old @origins)
  claim identical(@links, old @links)
  claim every other: EntryId { @has(other) == (old self).has(other) }

  if not @entries.rename(id, entry.lookup()) { fail Refusal.tag_in_use(entry.tag) }
  @entries.at(id) = entry.trimmed()
}

// Removes something that's empty, so that nothing is left without a location.
pub fn Inventory.remove(edit self, id: EntryId) {
  require @has(id)

  claim fails == not (old self).contents_of(id).is_empty()
  claim every other: EntryId {
    @has(other) == ((old self).has(other) and (fails or other != id))
  }

  claim if fails { identical(self, old self) }
  claim @keeps_others(old self, id) and identical(@origins, old @origins)
  claim same_except(old @links, @links, id)

  if not @links.members_of(id).is_empty() { fail Refusal.not_empty }

  spec before = @links
  _ = @links.remove_member(id)
  _ = @entries.remove(id)
  prove every other: EntryId { reaches_top(@links, other, @depth_bound.count) } by {
    if other != id {
      leaf_is_not_on_the_way(before, @links, id, other, @depth_bound.count)
    }
  }
}

fn Entry.trimmed(self) -> Entry {
  Entry { ..self, tag: unicode.trim(@tag), name: unicode.trim(@name) }
}
