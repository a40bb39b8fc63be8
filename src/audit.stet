// Compares the tags that were scanned in a room with what the inventory has there.
import unicode
import ./inventory {
  EntryId, Inventory, one_link_out, one_link_out_of_any, shares_its_containers_room, tag_key,
  top_is_a_place, top_is_outermost,
}
import ./outline

// `id` is none if nothing has this tag.
pub data Scan { tag: Text, id: EntryId? }

pub type Verdict = found | unexpected | repeated | the_room_itself | blank

pub type Audit {
  // As it was when the audit began.
  pub readonly inventory: Frozen<Inventory>,
  pub readonly room: EntryId,
  // All that's in the room at any depth, in the order of the tree.
  expected: Set<EntryId>,
  // By each tag's key, in the order they were scanned.
  scans: Map<Text, Scan> = Map(),
}
  claim @inventory.has(@room) and @inventory.at(@room).kind is :room
  claim every id: EntryId { @expected.has(id) == is_in(@inventory.value, id, @room) }
  claim every key, scan in @scans {
    key == tag_key(scan.tag) and scan.id == @inventory.find(scan.tag)
  }

// True of an item whose room this is, as `place_of` and the screen give it.
spec fn is_in(inventory: Inventory, id: EntryId, room: EntryId) -> Bool {
  id != room and inventory.top(id) == room
}

spec fn Audit.was_scanned(self, tag: Str) -> Bool { @scans.has(tag_key(tag)) }

// True if an item in the room has this tag.
spec fn Audit.belongs(self, tag: Str) -> Bool {
  @inventory.find(tag) is some(id) and is_in(@inventory.value, id, @room)
}

// True of an item that's in some other room, at any depth.
spec fn Audit.is_elsewhere(self, id: EntryId) -> Bool {
  @inventory.is_in_a(id, :room) and @inventory.top(id) != @room
}

pub data Findings { found: Size, missing: List<EntryId>, unexpected: List<Scan> }

pub fn Audit.new(inventory: Frozen<Inventory>, room: EntryId) -> Audit {
  require inventory.has(room) and inventory.at(room).kind is :room

  claim identical(result.inventory, inventory) and result.room == room and not result.has_scans()

  prove every id: EntryId { inventory.lies_in(id, room) == (inventory.top(id) == room) } by {
    top_is_outermost(inventory.value, id, room)
  }

  Audit { inventory, room, expected: Set.of(outline.everything_in(inventory.value, room)) }
}

// Returns an audit with the same scans, of the room that has this one's tag in `latest`.
pub fn Audit.carried_over(self, latest: Frozen<Inventory>) -> Audit? {
  spec tag = @inventory.at(@room).tag
  claim (result is not none) == (latest.find(tag) is some(id) and latest.at(id).kind is :room)
  claim if result is some(audit) {
    identical(audit.inventory, latest)
      and latest.is_tagged(audit.room, tag)
      and audit.scans.keys() == @scans.keys()
      and every key, scan in @scans { audit.scans.get(key) is some(kept) and kept.tag == scan.tag }
  }

  room = try latest.find(@inventory.at(@room).tag)
  if latest.at(room).kind is not :room { return none }
  var scans = copy @scans
  for _, edit scan in scans { scan.id = latest.find(scan.tag) }
  Audit { ..Audit.new(latest, room), scans }
}

pub fn Audit.has_scans(self) -> Bool { not @scans.is_empty() }

// Records a scan, unless it says nothing new.
pub fn Audit.scan(edit self, tag: Str) -> Verdict {
  // Only a blank, a repeat and the room's own tag are ignored.
  spec is_ignored = tag_key(tag).is_empty()
    or (old self).was_scanned(tag)
    or (old self).inventory.is_tagged(old @room, tag)
  claim if is_ignored {
    identical(self, old self)
  } else {
    @scans.values()
      == (old @scans).values() + [Scan { tag: unicode.trim(tag), id: @inventory.find(tag) }]
  }

  claim identical(self, Audit { ..old self, scans: @scans })

  claim (result is :found) == (not is_ignored and @belongs(tag))
  claim (result is :unexpected) == (not is_ignored and not @belongs(tag))

  key = tag_key(tag)
  scan = Scan { tag: unicode.trim(tag), id: @inventory.find(tag) }
  if key.is_empty() { return :blank }
  if scan.id == @room { return :the_room_itself }
  if @scans.has(key) { return :repeated }
  @scans[key] = scan
  if @expects(scan) { :found } else { :unexpected }
}

// Forgets the latest scan, and returns it.
pub fn Audit.undo(edit self) -> Scan? {
  claim result == (old @scans).values().last()
  claim @scans.values() == (old @scans).values()[..max(old @scans.size - 1, 0)]
  claim identical(self, Audit { ..old self, scans: @scans })

  keys = @scans.keys()
  @scans.swap_remove(try keys.last())
}

fn Audit.expects(self, scan: Scan) -> Bool { scan.id is some(id) and @expected.has(id) }

pub fn Audit.findings(self) -> Findings {
  // **Missing** are just the room's items whose tags weren't scanned, each once.
  claim every id: EntryId {
    result.missing.count_of(id)
      == Int(is_in(@inventory.value, id, @room) and not @was_scanned(@inventory.at(id).tag))
  }

  // **Unexpected** are just the scanned tags that no item in the room has. The others are found.
  claim result.unexpected == @scans.values().filter(scan => not @belongs(scan.tag))
  claim result.found + result.unexpected.size == @scans.size

  scans = @scans.values()
  seen = Set.of(scans.filter_map(scan => scan.id))
  prove every scan in scans { @expects(scan) == @belongs(scan.tag) }
  prove every id in @expected { @inventory.has(id) }
  prove every id in @expected {
    if seen.has(id) { @was_scanned(@inventory.at(id).tag) }
  }

  prove every id in @expected {
    if @scans.get(tag_key(@inventory.at(id).tag)) is some(scan) {
      scan.id == id and scans.has(scan) and seen.has(id)
    }
  }

  prove every id in @expected { seen.has(id) == @was_scanned(@inventory.at(id).tag) }
  prove every id: EntryId { @expected.keys().count_of(id) == Int(@expected.has(id)) } by {
    has_no_repeats(@expected, id)
  }

  Findings {
    found: scans.count(scan => @expects(scan)),
    missing: @expected.keys().filter(id => not seen.has(id)),
    unexpected: scans.filter(scan => not @expects(scan)),
  }
}

// Returns the scanned items that are in other rooms, in the order they were scanned.
pub fn Audit.strays(self) -> List<EntryId> {
  claim result == @scans.values().filter_map(scan => scan.id).filter(id => @is_elsewhere(id))

  lent = outline.on_loan(@inventory.value)
  scanned = @scans.values().filter_map(scan => scan.id)
  prove every id in scanned { @inventory.has(id) }
  prove every id in scanned {
    @is_elsewhere(id) == not (@expected.has(id) or @inventory.at(id).kind.is_place or lent.has(id))
  } by {
    top_is_a_place(@inventory.value, id)
  }

  scanned.filter(id => not (@expected.has(id) or @inventory.at(id).kind.is_place or lent.has(id)))
}

// Returns the inventory with the strays in this room, and those that were moved to get them there.
// The rest came along inside those, since moving a container never changes what's in it.
pub fn Audit.with_strays_brought(self) -> (Inventory, List<EntryId>) {
  // **Brought.** Every scanned item that was in another room is in this one.
  claim every _, scan in @scans {
    if scan.id is some(id) and @is_elsewhere(id) { result.0.top(id) == @room }
  }

  // **Left alone.** What a person has stays with them, as it was, and nothing leaves this room.
  claim every id: EntryId {
    if not @is_elsewhere(id) {
      result.0.top(id) == @inventory.top(id)
        and result.0.location_of(id) == @inventory.location_of(id)
        and result.0.origin_of(id) == @inventory.origin_of(id)
    }
  }

  // Just the strays that aren't inside another are moved, in the order scanned.
  claim result.1 == @strays().filter(id => not @inventory.is_inside_any(id, @strays()))
  claim every id: EntryId {
    result.0.location_of(id)
      == if result.1.has(id) { some(@room) } else { @inventory.location_of(id) }
  }

  strays = @strays()
  moved = outline.outermost(@inventory.value, strays)
  var draft = copy @inventory.value
  draft.move_all(moved, @room)
  prove every id in strays { draft.top(id) == @room } by {
    one_link_out_of_any(@inventory.value, id, strays)
  }

  prove every id: EntryId {
    if @inventory.lies_in_any(id, strays) { @is_elsewhere(id) }
  } by {
    prove every stray in strays {
      if @inventory.lies_in(id, stray) { @inventory.top(id) == @inventory.top(stray) }
    } by {
      shares_its_containers_room(@inventory.value, id, stray)
    }
  }

  (draft, moved)
}

proof fn has_no_repeats(ids: Set<EntryId>, id: EntryId) {
  claim ids.keys().count_of(id) == Int(ids.has(id))
}
