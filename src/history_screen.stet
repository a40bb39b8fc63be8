// The screen that shows an entry's history.
import zone { Zone }
import extra/term_ui as ui
import extra/tui { Run, Style }
import ./forest { Number }
import ./history { History }
import ./lines { Line }
import ./look
import ./scan_input { ScanInput }
import ./wording

const time_pattern = "%Y-%m-%d %H:%M"

// What's in view is laid out again for each key, so a very long place is drawn in several blocks.
const tags_per_block = 250

// A line of the history, or a part of one.
data Block { heading: List<Run> = [], detail: Text = "" }

pub type HistoryScreen {
  history: Frozen<History>,
  // Whose history it is.
  subject: Number?,
  lines: Frozen<List<Line>>,
  // Lines are only put into words as they come into view.
  lines_worded: Size = 0,
  blocks: Frozen<List<Block>> = Frozen.of(List<Block>()),
  // This is the screen's only control, so a scan can't go astray.
  pub readonly input: ScanInput = ScanInput.new(),
  // Says what was found, if nothing has the tag that was looked up.
  remark: Text = "",
}

pub fn HistoryScreen.new(history: Frozen<History>, subject: Number?) -> HistoryScreen {
  listed = if subject is some(number) { lines.of(history.value, number) } else { [] }
  HistoryScreen { history, subject, lines: Frozen.of(listed) }
}

// Returns the screen that answers a scan of `text`.
pub fn HistoryScreen.looked_up(history: Frozen<History>, text: Str) -> HistoryScreen {
  had_it = "This was the last to have the tag {text.trim()}."
  (subject, remark): (Number?, Text) = match history.timeline.look_up(text) {
    some(:current(number)) => (number, "")
    some(:retagged(number)) =>
      (number, "{had_it} Its tag is now {history.timeline.latest(number).tag}.")
    some(:gone(number, time)) => if history.made(time) is none {
      (number, "{had_it} It's no longer listed.")
    } else {
      (number, "{had_it} It has been deleted.")
    }
    none => (none, "{text.trim()} isn't known.")
  }

  HistoryScreen { ..HistoryScreen.new(history, subject), input: ScanInput.ended(text), remark }
}

// Returns true when there's text to look up. Without a zone, times are in UTC.
pub fn HistoryScreen.show(edit self, local: Zone?) -> Bool {
  var is_asked = false
  label = @subject.map(number => " of {@history.timeline.latest(number).label()}")
  ui.panel("History{label else ""}", height: :fill, () => {
    effect = @input.show("Scan or type a tag, or a borrower's name")
    is_asked = effect is :entered and not @input.text.is_blank()
    if is_asked { ui.scroll_to("lines", 0) }
    if not @remark.is_empty() { ui.text(@remark, style: look.bad) }
    ui.separator()
    if @subject is some(number) { @line_list(number, local) }
  })

  is_asked
}

fn HistoryScreen.line_list(edit self, subject: Number, local: Zone?) {
  if @lines.is_empty() { return ui.label("Nothing is recorded.", style: look.muted) }
  count = @blocks.size + @lines.size - @lines_worded
  ui.scroll_list("lines", count, takes_focus: false, at => {
    while at >= @blocks.size {
      more = blocks_for(@history.value, subject, @lines[@lines_worded], local)
      @blocks.edit_value(blocks => blocks.extend(more))
      @lines_worded += 1
    }

    @blocks[at].show()
  })

  if ui.is_pressed(:up) { ui.scroll_by("lines", -1) }
  if ui.is_pressed(:down) { ui.scroll_by("lines", 1) }
}

// Returns at least one block.
fn blocks_for(history: History, subject: Number, line: Line, local: Zone?) -> List<Block> {
  :change(time) = line else return [
    Block { heading: [Run { text: "A later change wasn't recorded.", style: look.bad }] },
  ]
  made = history.made(time) else panic("only what was made in the program has a line")
  when = local.map(known => known.format(time_pattern, made.at))
    else "{zone.format(time_pattern, made.at)} UTC"
  words = wording.describe(history.timeline, time, made.change, subject)
  tags = words.detail.split_text(" › ").list()
  var blocks = tags.chunks(tags_per_block).map(some_tags => Block { detail: some_tags.join(" › ") })
  for edit block in blocks[1..] { block.detail.insert(0, "› ") }
  blocks[0].heading = [
    Run { text: "{when}  ", style: look.muted },
    Run { text: made.by, style: Style { bold: true } },
    Run { text: "  {words.summary}" },
  ]

  blocks
}

fn Block.show(self) {
  if not @heading.is_empty() { ui.styled_text(@heading) }
  if @detail.is_empty() { return }
  ui.row(() => {
    ui.label("", width: :fixed(2))
    ui.text(@detail, width: :fill)
  })
}
