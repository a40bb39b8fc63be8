// What there is, and where it is. This module knows nothing about the screen or the file.
import idmap { Groups, Id, NamedIdMap }
import unicode

part proofs/nesting

// A *place* is at the top of the tree, and stays there. Everything else is an *item*, which is in a
// place or in another item. Any item can hold others.
pub table Kind | is_place: Bool {
  room         | true
  cart         | false
  case         | false
  asset        | false
}

pub data Entry { kind: Kind, tag: Text, name: Text = "" }

pub type EntryId = Id<Entry>

type Links = Groups<Entry, Entry>

pub type Refusal = blank_tag | tag_in_use(Text)

// A number of links, which only proofs count.
spec data Steps { count: Int }

pub type Inventory {
  entries: NamedIdMap<Text, Entry> = NamedIdMap.new(),
  links: Links = Groups.new(),
  // Nothing is nested deeper than this.
  depth_bound: ProofOnly<Steps> = proof_only(Steps { count: 0 }),
}
  // No link dangles.
  claim @links.joins(@entries.by_id, @entries.by_id)
  // **One location.** Every item is directly in one thing, and a place is in nothing.
  claim every id: EntryId {
    if @entries.get(id) is some(entry) { (@links.owner_of(id) is none) == entry.kind.is_place }
  }
  // **No loops.** Going outward from anything comes to an end.
  claim @depth_bound.count >= 0
  claim every id: EntryId { reaches_top(@links, id, @depth_bound.count) }

// True if going outward from `id` ends after at most this many links.
spec fn reaches_top(links: Links, id: EntryId, steps: Int) -> Bool {
  decreases max(steps, 0)

  outer = links.owner_of(id) else return true
  steps > 0 and reaches_top(links, outer, steps - 1)
}

pub fn Inventory.new() -> Inventory { Inventory {} }

// Two tags are the same if they differ only in case, or in spaces at their ends.
pub fn tag_key(tag: Str) -> Text { unicode.name_key(tag) }

pub fn Entry.label(self) -> Text {
  if @name.is_empty() { @tag } else { "{@tag} {@name}" }
}

pub inline fn Inventory.has(self, id: EntryId) -> Bool { @entries.has(id) }

pub fn Inventory.at(self, id: EntryId) -> read Entry {
  require @has(id)

  @entries.at(id)
}

pub fn Inventory.find(self, tag: Str) -> EntryId? { @entries.find(tag_key(tag)) }

// Returns what an item is directly in, or none for a place.
pub fn Inventory.location_of(self, id: EntryId) -> EntryId? { @links.owner_of(id) }

// Returns what's directly in `id`, in no particular order.
pub fn Inventory.contents_of(self, id: EntryId) -> [EntryId] { @links.members_of(id) }

pub fn Inventory.places(self) -> List<EntryId> {
  @entries.by_id.ids().filter(id => @at(id).kind.is_place)
}

// Adds a place, which has no location, or an item, which has one.
pub fn Inventory.add(edit self, entry: Entry, location: EntryId?) -> EntryId {
  require entry.kind.is_place == (location is none)
  require if location is some(outer) { @has(outer) }

  claim if succeeds { @has(result) and @location_of(result) == location }
  claim every id: EntryId {
    if (old self).has(id) { @has(id) and @location_of(id) == (old self).location_of(id) }
  }

  key = tag_key(entry.tag)
  if key.is_empty() { fail Refusal.blank_tag }
  id = @entries.add(key, entry.trimmed()) else fail Refusal.tag_in_use(entry.tag)
  if location is some(outer) {
    spec before = @links
    @links.put(outer, id)
    prove every other: EntryId { reaches_top(@links, other, @depth_bound.count + 1) } by {
      new_leaf_adds_a_step(before, @links, id, other, @depth_bound.count)
    }

    @depth_bound = proof_only(Steps { count: @depth_bound.count + 1 })
  }

  id
}

fn Entry.trimmed(self) -> Entry {
  Entry { ..self, tag: unicode.trim(@tag), name: unicode.trim(@name) }
}
