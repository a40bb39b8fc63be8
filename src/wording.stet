// What a line of a history says. Tags and names are as they were at the time.
import ./forest { Number }
import ./record { Change, Edit, Move }
import ./timeline { Time, Timeline }

// `detail` goes on a row of its own. It's empty when a room is added or deleted.
pub data Wording { summary: Text, detail: Text }

// Describes the change that was made at `time`, for the history of `number`.
pub fn describe(timeline: Timeline, time: Time, change: Change, number: Number) -> Wording {
  subject = timeline.events[time].subject
  match change {
    :added(listing) => Wording {
      summary: "{listing.entry.label()} added",
      detail: if listing.location is none {
        ""
      } else {
        "to {whereabouts(timeline, subject, time + 1)}"
      },
    }
    :deleted(listing) => Wording {
      summary: "{listing.entry.label()} deleted",
      detail: if listing.location is none {
        ""
      } else {
        "from {whereabouts(timeline, subject, time)}"
      },
    }
    :edited(edited) => Wording { summary: "{edited.from.tag} edited", detail: differences(edited) }
    :moved(move) => if timeline.latest(number).kind.is_place {
      move_of_contents(timeline, time, move, number)
    } else {
      move_of_item(timeline, time, move, number)
    }
  }
}

fn move_of_item(timeline: Timeline, time: Time, move: Move, item: Number) -> Wording {
  container = if timeline.events[time].subject == item { "" } else { " with {move.item}" }
  Wording {
    summary: "{timeline.state(item, time).entry.tag} {verb(timeline, time, move)}{container}",
    detail: "from {whereabouts(timeline, item, time)} to {whereabouts(timeline, item, time + 1)}",
  }
}

// `place` is the room or the person that the item entered or left.
fn move_of_contents(timeline: Timeline, time: Time, move: Move, place: Number) -> Wording {
  event = timeline.events[time]
  others = if event.carried == 0 { "" } else { " and {event.carried.with_noun("item", "items")}" }
  (from, to) =
    (whereabouts(timeline, event.subject, time), whereabouts(timeline, event.subject, time + 1))
  if event.entered == place {
    Wording { summary: "{move.item}{others} came from {from}", detail: "to {to}" }
  } else {
    Wording { summary: "{move.item}{others} left for {to}", detail: "from {from}" }
  }
}

fn verb(timeline: Timeline, time: Time, move: Move) -> Str {
  from constants

  event = timeline.events[time]
  if move.to is :borrower(_) {
    is_passed_on = event.left != event.entered and is_person(timeline, event.left)
    return if is_passed_on { "passed on" } else { "checked out" }
  }

  if move.from is :borrower(_) and not is_person(timeline, event.entered) {
    "checked in"
  } else {
    "moved"
  }
}

fn is_person(timeline: Timeline, place: Number?) -> Bool {
  place is some(number) and timeline.latest(number).kind is :person
}

// Returns the whole of where an item was, as in "101 Science lab › CT-1 › CS-1".
fn whereabouts(timeline: Timeline, item: Number, time: Time) -> Text {
  var text = ""
  for outer in timeline.surroundings(item, time) {
    entry = timeline.state(outer, time).entry
    text.add(if text.is_empty() { entry.label() } else { " › {entry.tag}" })
  }

  text
}

fn differences(edited: Edit) -> Text {
  Edit { from, to } = edited
  var parts = List<Text>()
  if from.tag != to.tag { parts.push("tag from {from.tag} to {to.tag}") }
  if from.name != to.name { parts.push("name from \"{from.name}\" to \"{to.name}\"") }
  if from.kind != to.kind { parts.push("kind from {from.kind.name} to {to.kind.name}") }
  parts.join(", ")
}
