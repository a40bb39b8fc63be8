// Which records an entry's history has.
import ./forest { Forest, Number }
import ./history { History }
import ./timeline { Time, Timeline }

// `change` is the record that was made at that time. A `gap` is a change of place that wasn't
// recorded.
pub type Line = change(Time) | gap

// Returns an entry's history, the newest line first.
pub fn of(history: History, number: Number) -> List<Line> {
  is_place = history.timeline.latest(number).kind.is_place
  lines = if is_place { of_place(history, number) } else { of_item(history, number) }
  lines.reversed()
}

// A room or a person has its own changes, and whatever entered or left it.
fn of_place(history: History, place: Number) -> List<Line> {
  var lines = List<Line>()
  for time, event in history.timeline.events {
    is_affected = event.subject == place or (event.left == place) != (event.entered == place)
    if is_affected and history.made(time) is not none { lines.push(:change(time)) }
  }

  lines
}

// Replays every change of place, to see which of them took the item along.
fn of_item(history: History, item: Number) -> List<Line> {
  timeline = history.timeline
  var lines = List<Line>(), nesting = Forest.new(timeline.number_count()), may_have_strayed = false
  for time, event in timeline.events {
    var is_affected = event.subject == item
    if event.left is not none or event.entered is not none {
      _ = nesting.take_out(event.subject)
      is_affected = nesting.top(item) == event.subject
      location = timeline.state(event.subject, time + 1).location
      if location is some(outer) { nesting.put(event.subject, outer) }
    }

    if not is_affected { continue }
    if history.made(time) is none {
      may_have_strayed = true
    } else {
      if may_have_strayed { note_any_gap(edit lines, timeline, item, time) }
      may_have_strayed = false
      lines.push(:change(time))
    }
  }

  note_any_gap(edit lines, timeline, item, timeline.now())
  lines
}

// Adds a gap if the item's place at `time` isn't where its previous line left it.
fn note_any_gap(edit lines: List<Line>, timeline: Timeline, item: Number, time: Time) {
  some(:change(previous)) = lines.last() else return
  if timeline.surroundings(item, previous + 1) != timeline.surroundings(item, time) {
    lines.push(:gap)
  }
}
