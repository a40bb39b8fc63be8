// The screen that shows an entry's history.
import zone { Zone }
import extra/term_ui as ui
import extra/tui { Run, Style }
import ./forest { Number }
import ./history { History }
import ./lines { Line }
import ./look
import ./wording

const time_pattern = "%Y-%m-%d %H:%M"

pub type HistoryScreen {
  history: Frozen<History>,
  // Whose history it is.
  subject: Number?,
  lines: Frozen<List<Line>>,
}

pub fn HistoryScreen.new(history: Frozen<History>, subject: Number?) -> HistoryScreen {
  listed = if subject is some(number) { lines.of(history.value, number) } else { [] }
  HistoryScreen { history, subject, lines: Frozen.of(listed) }
}

// Without a zone, times are in UTC.
pub fn HistoryScreen.show(edit self, local: Zone?) {
  label = @subject.map(number => " of {@history.timeline.latest(number).label()}")
  ui.panel("History{label else ""}", height: :fill, () => {
    if @subject is some(number) { @line_list(number, local) }
  })
}

fn HistoryScreen.line_list(self, subject: Number, local: Zone?) {
  if @lines.is_empty() { return ui.label("Nothing is recorded.", style: look.muted) }
  ui.scroll_list("lines", @lines.size, takes_focus: false, at => {
    show_line(@history.value, subject, @lines[at], local)
  })

  if ui.is_pressed(:up) { ui.scroll_by("lines", -1) }
  if ui.is_pressed(:down) { ui.scroll_by("lines", 1) }
}

// Only the lines in view are put into words, since a place can be very long.
fn show_line(history: History, subject: Number, line: Line, local: Zone?) {
  :change(time) = line
  made = history.made(time) else panic("only what was made in the program has a line")
  when = local.map(known => known.format(time_pattern, made.at))
    else "{zone.format(time_pattern, made.at)} UTC"
  words = wording.describe(history.timeline, time, made.change, subject)
  ui.styled_text([
    Run { text: "{when}  ", style: look.muted },
    Run { text: made.by, style: Style { bold: true } },
    Run { text: "  {words.summary}" },
  ])

  if words.detail.is_empty() { return }
  ui.row(() => {
    ui.label("", width: :fixed(2))
    ui.text(words.detail, width: :fill)
  })
}
