// Slow, plain histories that are written from README.md and NOTES.md. They keep the whole model
// before and after each change, and replay nothing.
import ./plain { Model, Number, Thing, is_same }

pub data Snapshots { before: Model, after: Model, subject: Number }

// The changes that were made in the program, the oldest first.
pub data Diary { changes: List<Snapshots> = [] }

// Where a thing is, whatever anything is called. It's empty for a room, or what doesn't exist.
data Place { person: Text? = none, around: List<Number> = [] }

fn place_of(model: Model, number: Number) -> Place {
  if not model.things.has(number) { return Place {} }
  Place { person: model.holder(number)?.lower_ascii(), around: model.around(number) }
}

// Leaves just the room or the person.
fn Place.outermost(self) -> Place {
  if @person is none { Place { around: @around.first_items(1) } } else { Place { person: @person } }
}

fn place_text(model: Model, number: Number) -> Text {
  parts = model.around(number).map(outer => {
    thing = model.at(outer)
    if thing.kind == "room" { thing.label() } else { copy thing.tag }
  })

  (if model.holder(number) is some(name) { [name] + parts } else { parts }).join(" › ")
}

fn without_origin(model: Model, number: Number) -> Thing? {
  Thing { ..try model.things.get(number), origin: none }
}

// Returns false if the change left everything as it was.
pub fn Diary.note(edit self, before: Model, after: Model) -> Bool {
  numbers = before.things.keys() + after.things.keys()
  subject = numbers.first_where(
    number => without_origin(before, number) != without_origin(after, number)
  ) else return false
  @changes.push(Snapshots { before, after, subject })
  true
}

// Describes an addition, a deletion or an edit. It's none for a change of place.
fn Snapshots.unless_moved(self) -> Text? {
  was = @before.things.get(@subject) else {
    thing = @after.at(@subject)
    to = if thing.kind == "room" { "" } else { " to {place_text(@after, @subject)}" }
    return "{thing.label()} added{to}"
  }

  now = @after.things.get(@subject) else {
    from = if was.kind == "room" { "" } else { " from {place_text(@before, @subject)}" }
    return "{was.label()} deleted{from}"
  }

  if was.location != now.location { return none }
  values: List<(Text, Text, Text)> = [
    ("tag", was.tag, now.tag),
    ("name", "\"{was.name}\"", "\"{now.name}\""),
    ("kind", was.kind, now.kind),
  ]
  changed = values.filter(each => each.1 != each.2).map(((what, a, b)) => "{what} from {a} to {b}")
  "{was.tag} edited {changed.join(", ")}"
}

fn Snapshots.verb(self) -> Text {
  (had, has) = (@before.holder(@subject), @after.holder(@subject))
  if @after.at(@subject).location is :with_person(_) {
    return if had is none or had == has { "checked out" } else { "passed on" }
  }

  was_out = @before.at(@subject).location is :with_person(_)
  if was_out and has is none { "checked in" } else { "moved" }
}

fn Snapshots.for_item(self, item: Number) -> Text {
  container = if item == @subject { "" } else { " with {@before.at(@subject).tag}" }
  @unless_moved()
    else "{@before.at(item).tag} {@verb()}{container} from {place_text(@before, item)} to {place_text(@after, item)}"
}

fn Snapshots.for_room_or_person(self, has_entered: Bool) -> Text {
  if @unless_moved() is some(text) { return text }
  count = @before.all_at(:inside(@subject)).size
  what = @before.at(@subject).tag + match count {
    0 => ""
    1 => " and 1 item"
    else => " and {count} items"
  }

  (from, to) = (place_text(@before, @subject), place_text(@after, @subject))
  if has_entered { "{what} came from {from} to {to}" } else { "{what} left for {to} from {from}" }
}

fn Diary.of_item(self, item: Number, now: Model) -> List<Text> {
  var lines = List<Text>(), left_at: Place? = none
  for change in @changes {
    (from, to) = (place_of(change.before, item), place_of(change.after, item))
    if change.subject != item and from == to { continue }
    if left_at is some(place) and place != from { lines.push("gap") }
    lines.push(change.for_item(item))
    left_at = to
  }

  if left_at is some(place) and place != place_of(now, item) { lines.push("gap") }
  lines.reversed()
}

fn Diary.of_room_or_person(self, outermost: Place) -> List<Text> {
  @changes.reversed().filter_map(change => {
    was_in = place_of(change.before, change.subject).outermost() == outermost
    is_in = place_of(change.after, change.subject).outermost() == outermost
    if was_in != is_in or outermost.around == [change.subject] {
      change.for_room_or_person(is_in)
    } else {
      none
    }
  })
}

// Returns the lines that a scan of this text shows, or none if it isn't known.
pub fn Diary.look_up(self, text: Str, now: Model) -> List<Text>? {
  models = @changes.flat_map(change => [change.before, change.after]) + [now]
  for model in reverse models {
    number = model.find(text) else continue
    if model.at(number).kind == "room" { return @of_room_or_person(Place { around: [number] }) }
    return @of_item(number, now)
  }

  if not models.any(model => model.people().any(name => is_same(name, text))) { return none }
  @of_room_or_person(Place { person: text.trim().lower_ascii() })
}
