// Ways to read what's on a screen.
import extra/tui
import server/scenarios { HostProcess }

// Returns what the real program is showing on its terminal.
pub fn screen_of(process: HostProcess) -> Text {
  var pane = tui.Pane.new(80, 24, 0)
  _ = pane.push(process.terminal_output().bytes)
  pane.frame(0).text()
}

// Returns what's between the outermost borders, on each row that has them.
fn inside_frame(rows: [Text]) -> List<Text> {
  rows.filter_map(row => {
    parts = row.split_text("│").list()
    if parts.size < 3 { none } else { parts[1..parts.size - 1].join("│") }
  })
}

fn panel_rows(screen: Str) -> List<Text> { inside_frame(screen.lines().map(line => copy line)) }

// Returns the rows inside the dialog: its text, a separator and then its list.
pub fn dialog_lines(screen: Str) -> List<Text> {
  inside_frame(panel_rows(screen)).map(row => copy row.trim())
}

// Returns the panel's rows that aren't blank, by the separators between them.
fn spaced_sections(screen: Str) -> List<List<Text>> {
  var sections: List<List<Text>> = [[]]
  for row in panel_rows(screen) {
    if row.starts_with("─") {
      sections.push([])
    } else if not row.is_blank() {
      sections[sections.size - 1].push(row)
    }
  }

  sections
}

// The same, but only an indent keeps its spaces.
pub fn sections(screen: Str) -> List<List<Text>> {
  spaced_sections(screen).map(rows => rows.map(row => {
    row[..row.size - row.trim_start().size] + row.words().list().join(" ")
  }))
}

pub fn has_row(screen: Str, row: Str) -> Bool { sections(screen).any(rows => rows.has(row)) }

// Returns an audit's lists, which are below its input and its counts.
pub fn report_rows(screen: Str) -> List<Text> { sections(screen)[2] }

// How a line of a history begins while the clock is frozen.
const stamp = "2027-03-01 04:00  sam  "

// Returns the history that's on the screen. Each line's rows are joined, without the usual stamp.
pub fn history_lines(screen: Str) -> List<Text> {
  var listed = List<Text>()
  for row in spaced_sections(screen)[1] {
    if row.starts_with(" ") and edit listed.last() is some(line) {
      line.add(" {row.trim()}")
    } else {
      listed.push(row.trim().trim_prefix(stamp))
    }
  }

  listed
}
