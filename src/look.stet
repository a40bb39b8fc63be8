// How entries and their whereabouts are drawn, on every screen.
import extra/term_ui as ui
import extra/tui { Run, Style }
import ./inventory { Entry, EntryId, Inventory, Kind }

const no_break_space = "\u{a0}"

pub const muted = Style { dim: true }
pub const good = Style { color: :green }
pub const bad = Style { color: :red, bold: true }

table tag_style(kind: Kind) -> Style {
  :room          => Style { color: :cyan, bold: true }
  :person        => Style { color: :magenta, bold: true }
  :cart or :case => Style { color: :yellow }
  :asset         => Style { color: :green }
}

// Draws an entry on one row, after `prefix`.
pub fn entry_label(entry: Entry, prefix: Str = "") {
  runs: List<Run> = [
    Run { text: prefix },
    Run { text: entry.tag, style: tag_style(entry.kind) },
    Run { text: " {entry.name}" },
  ]
  ui.styled_text(runs, wraps: false, width: :fill)
}

// Draws an entry and where it is, on one row.
pub fn located_entry(inventory: Inventory, id: EntryId) {
  ui.row(gap: 1, () => {
    entry_label(inventory.at(id))
    ui.label(whereabouts(inventory, id), style: muted, width: :fill)
  })
}

// An item is "with" a person, and "in" anything else.
pub fn preposition(location: Entry) -> Str {
  if location.kind is :person { "with" } else { "in" }
}

// Says where an item is, as in "in 101 Science lab › CT-1 › CS-1". A long way in is shortened in
// the middle. It's empty for a place.
pub fn whereabouts(inventory: Inventory, id: EntryId) -> Text {
  // It names the room that the item is in, or the person who has it.
  claim if inventory.location_of(id) is not none {
    place = inventory.at(inventory.top(id))
    start = "{if place.kind is :person { "with" } else { "in" }} {place.label()}"
    result == start or result.starts_with("{start} › ")
  }

  containers_shown = 3
  outer = inventory.surroundings(id)
  place = outer.first() else return ""
  var text = "{preposition(inventory.at(place))} {inventory.at(place).label()}"
  if outer.size - 1 > containers_shown { text.add(" › …") }
  for container in outer[1..].last_items(containers_shown) {
    text.add(" › {inventory.at(container).tag}")
  }

  text
}

// Lists keys and what they do. Unlike `ui.key_help`, this wraps on a narrow screen.
pub fn help(keys: [(Str, Str)]) {
  var runs = List<Run>()
  for (key, action) in keys {
    runs.push(Run { text: key, style: Style { bold: true } })
    runs.push(Run { text: " {action}".replace(" ", no_break_space) + "  ", style: muted })
  }

  ui.styled_text(runs)
}
