// A slow, plain inventory that's written from SPEC.md, README.md and NOTES.md. It shares no code
// with the real one, and only knows ASCII tags.

// A thing keeps its number whatever its tag becomes, and no number is used again.
pub type Number = Int

pub type Location = nowhere | inside(Number) | with_person(Text)

// `origin` is where a checked-out item came from.
pub data Thing { kind: Text, tag: Text, name: Text, location: Location, origin: Number? = none }

pub data Model { things: Map<Number, Thing> = Map(), next_number: Number = 0 }

// Returns the same things as `samples.school`.
pub fn Model.school() -> Model {
  var model = Model {}
  lab = model.add("room", "101", "Science lab", :nowhere)
  library = model.add("room", "102", "Library", :nowhere)
  cart = model.add("cart", "CT-1", "Laptop cart", :inside(lab))
  case = model.add("case", "CS-1", "Blue case", :inside(cart))
  _ = model.add("asset", "A-1", "ThinkPad", :inside(case))
  _ = model.add("asset", "A-2", "Charger", :inside(case))
  _ = model.add("asset", "A-3", "Microscope", :inside(lab))
  _ = model.add("asset", "A-4", "Projector", :inside(library))
  model
}

pub fn is_same(a: Str, b: Str) -> Bool { a.trim().equals_no_case_ascii(b.trim()) }

pub fn Thing.label(self) -> Text { "{@tag} {@name}".trim() }

pub fn Model.at(self, number: Number) -> read Thing {
  @things.get(number) else panic("it was deleted")
}

pub fn Model.find(self, tag: Str) -> Number? {
  @things.keys().first_where(number => is_same(@at(number).tag, tag))
}

// Returns the room and the containers that a thing is in, from the outside inward.
pub fn Model.around(self, number: Number) -> List<Number> {
  if @at(number).location is :inside(outer) { @around(outer) + [outer] } else { [] }
}

pub fn Model.outermost(self, number: Number) -> Number { @around(number).first() else number }

// Returns who has a thing, even if it's inside a container.
pub fn Model.holder(self, number: Number) -> Text? {
  if @at(@outermost(number)).location is :with_person(name) { name } else { none }
}

// Sorts by kind and then by tag. The tests' tags have at most one number, at the end.
pub fn Model.directly_at(self, location: Location) -> List<Number> {
  @things.keys().filter(number => @at(number).location == location).sorted_by(number => {
    thing = @at(number)
    letters = (thing.tag.bytes.filter(byte => not byte.is_digit())).lower_ascii()
    digits = thing.tag.bytes.filter(byte => byte.is_digit())
    (["cart", "case", "asset"].find(thing.kind) else 0, letters, digits.to_int() else 0)
  })
}

// Returns all that's at a location, each thing followed by what's in it.
pub fn Model.all_at(self, location: Location) -> List<Number> {
  var numbers = List<Number>()
  for number in @directly_at(location) { numbers += [number] + @all_at(:inside(number)) }
  numbers
}

pub fn Model.people(self) -> List<Text> {
  names = Set.of(@things.keys().filter_map(number => @holder(number)))
  names.keys().sorted_by(name => name.lower_ascii())
}

pub fn Model.in_tree_order(self) -> List<Number> {
  @all_at(:nowhere) + @people().flat_map(name => @all_at(:with_person(name)))
}

pub fn Model.add(edit self, kind: Str, tag: Str, name: Str, location: Location) -> Number {
  @things[@next_number] = Thing { kind, tag: tag.trim(), name: name.trim(), location }
  @next_number += 1
  @next_number - 1
}

// Says why a tag can't be given to this thing, or to a new one.
pub fn Model.problem_with(self, tag: Str, number: Number?) -> Text? {
  if tag.is_blank() { return "a tag can't be blank" }
  if @find(tag) is some(owner) and owner != number { "is already in use" } else { none }
}

pub fn Model.relabel(edit self, number: Number, kind: Str, tag: Str, name: Str) {
  @things[number] = Thing { ..@at(number), kind, tag: tag.trim(), name: name.trim() }
}

pub fn Model.remove(edit self, removed: Number) {
  @things.retain((number, _) => number != removed)
  for number in @things.keys() {
    if @at(number).origin == removed { @things[number] = Thing { ..@at(number), origin: none } }
  }
}

// Returns false if the move is refused.
pub fn Model.move(edit self, item: Number, destination: Number) -> Bool {
  if destination == item or @around(destination).has(item) { return false }
  @things[item] = Thing { ..@at(item), location: :inside(destination), origin: none }
  true
}

pub fn Model.check_out(edit self, item: Number, name: Str) {
  person = @people().first_where(known => is_same(known, name)) else name.trim()
  origin = if @at(item).location is :inside(outer) { some(outer) } else { @at(item).origin }
  @things[item] = Thing { ..@at(item), location: :with_person(person), origin }
}

// Returns the rows of the tree, with nothing folded.
pub fn Model.tree(self) -> List<Text> {
  var rows = @rows_at(:nowhere, "")
  for name in @people() {
    rows.push(@row("", name, "person", :with_person(name)))
    rows += @rows_at(:with_person(name), "  ")
  }

  rows
}

fn Model.rows_at(self, location: Location, indent: Str) -> List<Text> {
  var rows = List<Text>()
  for number in @directly_at(location) {
    rows.push(@row(indent, @at(number).label(), @at(number).kind, :inside(number)))
    rows += @rows_at(:inside(number), "{indent}  ")
  }

  rows
}

fn Model.row(self, indent: Str, label: Str, kind: Str, inside: Location) -> Text {
  held = @directly_at(inside).size
  if held == 0 { "{indent}  {label} {kind}" } else { "{indent}▾ {label} holds {held} · {kind}" }
}

// Says where an item is, as in "in 101 Science lab › CT-1". It's empty for a room.
pub fn Model.whereabouts(self, number: Number) -> Text {
  var containers = @around(number), text = ""
  if @holder(number) is some(name) {
    text = "with {name}"
  } else if not containers.is_empty() {
    text = "in {@at(containers.remove(0)).label()}"
  }

  if containers.size > 3 { text.add(" › …") }
  for container in containers.last_items(3) { text.add(" › {@at(container).tag}") }
  text
}

// Returns what the screen says about a thing while it's selected.
pub fn Model.description(self, number: Number) -> Text {
  thing = @at(number)
  if thing.kind == "room" { return thing.label() }
  from = if thing.origin is some(origin) { ", from {@at(origin).label()}" } else { "" }
  "{thing.tag} is {@whereabouts(number)}{from}"
}

// Returns the scans that count, after one more in this room.
pub fn Model.with_scan(self, room: Number, scans: [Text], tag: Str) -> List<Text> {
  is_repeat = scans.any(earlier => is_same(earlier, tag))
  if tag.is_blank() or is_repeat or is_same(tag, @at(room).tag) { scans } else { scans + [tag] }
}

// Returns the line that sums up an audit, and then the rows of its two lists.
pub fn Model.report(self, room: Number, scans: [Text]) -> List<Text> {
  expected = @all_at(:inside(room))
  missing = expected
    .filter(number => not scans.any(tag => is_same(tag, @at(number).tag)))
    .map(number => @located(number))
  unexpected = scans
    .filter(tag => not expected.any(number => is_same(tag, @at(number).tag)))
    .map(tag => @find(tag).map(number => @located(number)) else "{tag.trim()} not in the inventory")
  found = "Found {expected.size - missing.size} of {expected.size}"
  ["{found} · {missing.size} missing · {unexpected.size} unexpected"]
    + headed("Unexpected", unexpected)
    + headed("Missing", missing)
}

// Returns the scanned items that an audit of this room would bring, in the order scanned.
pub fn Model.to_bring(self, room: Number, scans: [Text]) -> List<Number> {
  scans
    .filter_map(tag => @find(tag))
    .filter(
      number => @at(number).kind != "room"
        and @holder(number) is none
        and @outermost(number) != room
    )
}

fn Model.located(self, number: Number) -> Text {
  "{@at(number).label()} {@whereabouts(number)}".trim()
}

fn headed(title: Str, rows: [Text]) -> List<Text> {
  if rows.is_empty() { ["{title}: none"] } else { ["{title}:"] + rows }
}

// Returns what the file should hold.
pub fn Model.file(self) -> Text {
  lines = @in_tree_order().map(number => {
    thing = @at(number)
    var fields: List<Text> = [
      field("kind", thing.kind),
      field("tag", thing.tag),
      field("name", thing.name),
    ]
    if thing.location is :inside(outer) { fields.push(field("in", @at(outer).tag)) }
    if thing.location is :with_person(name) { fields.push(field("with", name)) }
    if thing.origin is some(origin) { fields.push(field("from", @at(origin).tag)) }
    "\{{fields.join(",")}}"
  })

  "\{\"entries\":[\n{lines.join(",\n")}\n]}\n"
}

fn field(name: Str, value: Str) -> Text { "\"{name}\":\"{value}\"" }
