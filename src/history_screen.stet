// The screen that shows an entry's history.
import zone { Zone }
import extra/term_ui as ui
import extra/tui { Run, Style }
import ./forest { Number }
import ./history { History }
import ./lines { Line }
import ./look
import ./wording

const time_pattern = "%Y-%m-%d %H:%M"

pub type HistoryScreen {
  history: Frozen<History>,
  // Whose history it is.
  subject: Number?,
  lines: Frozen<List<Line>>,
  pub readonly typed: Text = "",
  // The text has been ended and not edited since, so the next scan replaces it.
  is_ended: Bool = false,
  // Says what was found, if nothing has the tag that was looked up.
  remark: Text = "",
}

pub fn HistoryScreen.new(history: Frozen<History>, subject: Number?) -> HistoryScreen {
  listed = if subject is some(number) { lines.of(history.value, number) } else { [] }
  HistoryScreen { history, subject, lines: Frozen.of(listed) }
}

// Returns the screen that answers a scan of `text`.
pub fn HistoryScreen.looked_up(history: Frozen<History>, text: Str) -> HistoryScreen {
  had_it = "This was the last to have the tag {text.trim()}."
  (subject, remark): (Number?, Text) = match history.timeline.look_up(text) {
    some(:current(number)) => (number, "")
    some(:retagged(number)) =>
      (number, "{had_it} Its tag is now {history.timeline.latest(number).tag}.")
    some(:gone(number, time)) => if history.made(time) is none {
      (number, "{had_it} It's no longer listed.")
    } else {
      (number, "{had_it} It has been deleted.")
    }
    none => (none, "{text.trim()} isn't known.")
  }

  HistoryScreen { ..HistoryScreen.new(history, subject), typed: text, is_ended: true, remark }
}

// Returns true when there's text to look up. Without a zone, times are in UTC.
pub fn HistoryScreen.show(edit self, local: Zone?) -> Bool {
  var is_asked = false
  label = @subject.map(number => " of {@history.timeline.latest(number).label()}")
  ui.panel("History{label else ""}", height: :fill, () => {
    is_asked = @scan_input() and not @typed.is_blank()
    if is_asked { ui.scroll_to("lines", 0) }
    if not @remark.is_empty() { ui.text(@remark, style: look.bad) }
    ui.separator()
    if @subject is some(number) { @line_list(number, local) }
  })

  is_asked
}

// This is the screen's only control, so a scan can't go astray. Returns true at Enter.
fn HistoryScreen.scan_input(edit self) -> Bool {
  ui.intercept_keys(event => {
    match event {
      :key(:char(_), :plain) | :paste(_) => if @is_ended { @typed.clear() }
      // A scanner ends each tag with one of these. A line feed arrives as Ctrl-J.
      :key(:enter | :tab, :plain) | :key(:char('j'), :ctrl) => @is_ended = true
      else => {}
    }

    false
  })

  before = copy @typed
  is_entered =
    ui.text_input("scan", edit @typed, placeholder: "Scan or type a tag, or a borrower's name")
  if @typed != before { @is_ended = false }
  is_entered
}

fn HistoryScreen.line_list(self, subject: Number, local: Zone?) {
  if @lines.is_empty() { return ui.label("Nothing is recorded.", style: look.muted) }
  ui.scroll_list("lines", @lines.size, takes_focus: false, at => {
    show_line(@history.value, subject, @lines[at], local)
  })

  if ui.is_pressed(:up) { ui.scroll_by("lines", -1) }
  if ui.is_pressed(:down) { ui.scroll_by("lines", 1) }
}

// Only the lines in view are put into words, since a place can be very long.
fn show_line(history: History, subject: Number, line: Line, local: Zone?) {
  :change(time) = line else return ui.text("A later change wasn't recorded.", style: look.bad)
  made = history.made(time) else panic("only what was made in the program has a line")
  when = local.map(known => known.format(time_pattern, made.at))
    else "{zone.format(time_pattern, made.at)} UTC"
  words = wording.describe(history.timeline, time, made.change, subject)
  ui.styled_text([
    Run { text: "{when}  ", style: look.muted },
    Run { text: made.by, style: Style { bold: true } },
    Run { text: "  {words.summary}" },
  ])

  if words.detail.is_empty() { return }
  ui.row(() => {
    ui.label("", width: :fixed(2))
    ui.text(words.detail, width: :fill)
  })
}
