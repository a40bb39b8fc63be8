// Compares the tags that were scanned in a room with what the inventory has there.
import unicode
import ./inventory { EntryId, Inventory, tag_key }
import ./outline

// `id` is none if nothing has this tag.
pub data Scan { tag: Text, id: EntryId? }

pub type Verdict = found | unexpected | repeated | the_room_itself | blank

pub type Audit {
  // As it was when the audit began.
  pub readonly inventory: Frozen<Inventory>,
  pub readonly room: EntryId,
  // All that's in the room at any depth, in the order of the tree.
  expected: Set<EntryId>,
  // By each tag's key, in the order they were scanned.
  scans: Map<Text, Scan> = Map(),
}

pub data Findings { found: Size, missing: List<EntryId>, unexpected: List<Scan> }

pub fn Audit.new(inventory: Frozen<Inventory>, room: EntryId) -> Audit {
  Audit { inventory, room, expected: Set.of(outline.everything_in(inventory.value, room)) }
}

pub fn Audit.has_scans(self) -> Bool { not @scans.is_empty() }

// Records a scan, unless it says nothing new.
pub fn Audit.scan(edit self, tag: Str) -> Verdict {
  key = tag_key(tag)
  scan = Scan { tag: unicode.trim(tag), id: @inventory.find(tag) }
  if key.is_empty() { return :blank }
  if scan.id == @room { return :the_room_itself }
  if @scans.has(key) { return :repeated }
  @scans[key] = scan
  if @expects(scan) { :found } else { :unexpected }
}

// Forgets the latest scan, and returns it.
pub fn Audit.undo(edit self) -> Scan? {
  keys = @scans.keys()
  @scans.swap_remove(try keys.last())
}

fn Audit.expects(self, scan: Scan) -> Bool { scan.id is some(id) and @expected.has(id) }

pub fn Audit.findings(self) -> Findings {
  scans = @scans.values()
  seen = Set.of(scans.filter_map(scan => scan.id))
  Findings {
    found: scans.count(scan => @expects(scan)),
    missing: @expected.filter_map(id => if seen.has(id) { none } else { id }),
    unexpected: scans.filter(scan => not @expects(scan)),
  }
}
