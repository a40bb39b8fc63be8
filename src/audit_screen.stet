// The screen on which a room's tags are scanned.
import extra/term_ui as ui
import extra/tui { Style }
import ./audit { Audit, Findings, Scan, Verdict }
import ./inventory { EntryId, Inventory }
import ./look

// A scanner ends each tag with one of these, or with CR LF.
const tag_ends = ascii_set("\r\n\t")

pub type AuditScreen {
  audit: Frozen<Audit>,
  findings: Frozen<Findings>,
  typed: Text = "",
  // What came of the latest scan.
  feedback: (Text, Style) = ("", Style {}),
  is_confirming_end: Bool = false,
}
  // The lists on the screen are never out of date.
  claim @findings.value == @audit.findings()

pub fn AuditScreen.new(inventory: Frozen<Inventory>, room: EntryId) -> AuditScreen {
  audit = Audit.new(inventory, room)
  AuditScreen { findings: Frozen.of(audit.findings()), audit: Frozen.of(audit) }
}

// Records each tag in a list. Editing a Frozen may copy it, so all the tags share one edit.
fn AuditScreen.scan(edit self, tags: Str) {
  var feedback = copy @feedback
  @audit.edit_value(audit => {
    for tag in tags.split_in(tag_ends) {
      verdict = audit.scan(tag)
      feedback = feedback_for(audit.inventory.value, tag, verdict) else continue
    }
  })

  @feedback = feedback
  @findings = Frozen.of(@audit.findings())
}

fn feedback_for(inventory: Inventory, tag: Str, verdict: Verdict) -> (Text, Style)? {
  label = if inventory.find(tag) is some(id) { inventory.at(id).label() } else { copy tag }
  match verdict {
    :found => ("Found {label}.", look.good)
    :unexpected => ("{label} isn't expected here.", look.bad)
    :repeated => ("{label} has already been scanned.", look.muted)
    :the_room_itself => ("That's this room's own tag.", look.muted)
    :blank => none
  }
}

fn AuditScreen.undo(edit self) {
  scan = @audit.edit_value(audit => audit.undo()) else return
  @feedback = ("Forgot the scan of {scan.tag}.", look.muted)
  @findings = Frozen.of(@audit.findings())
}

// Returns true when the user ends the audit.
pub fn AuditScreen.show(edit self) -> Bool {
  if @answer_to_end() { return true }

  inventory = @audit.inventory
  title = "Audit of {inventory.at(@audit.room).label()}"
  ui.panel(title, height: :fill, () => {
    @scan_input()
    ui.separator()
    report(inventory.value, @findings.value)
    if ui.is_pressed(:up) { ui.scroll_by("report", -1) }
    if ui.is_pressed(:down) { ui.scroll_by("report", 1) }
  })

  if @is_confirming_end {
    ui.label("End the audit? Its scans and lists aren't kept.", style: look.bad)
    look.help([("Ctrl-D", "end it"), ("Esc", "keep scanning")])
    return false
  }

  ui.label(@feedback.0, style: @feedback.1)
  look.help([
    ("Enter", "scan"),
    ("Ctrl-X", "undo a scan"),
    ("↑↓", "scroll"),
    ("Esc", "end the audit"),
  ])
  if ui.is_pressed(:char('x'), mods: :ctrl) { @undo() }
  if ui.is_pressed(:escape) {
    if not @audit.has_scans() { return true }
    @is_confirming_end = true
  }

  false
}

// This is the screen's only control, so a scan can't go astray.
fn AuditScreen.scan_input(edit self) {
  // The input would join a pasted list into one tag.
  ui.intercept_keys(event => {
    :paste(text) = event else return false
    if text.find_in(tag_ends) is none { return false }
    @scan(replace(edit @typed, "") + text)
    true
  })

  // These are `tag_ends` as keys. A line feed arrives as Ctrl-J.
  is_entered =
    ui.text_input("scan", edit @typed, placeholder: "Scan or type a tag, or paste a list")
  if ui.is_pressed(:tab) or ui.is_pressed(:char('j'), mods: :ctrl) or is_entered {
    @scan(replace(edit @typed, ""))
  }
}

// Returns true if "End the audit?" is answered with Ctrl-D, which no scan begins with. Anything
// else withdraws the question, and all but Esc then has its usual effect, since the user may be
// scanning and not looking.
fn AuditScreen.answer_to_end(edit self) -> Bool {
  var is_ended = false
  ui.intercept_keys(event => {
    if not @is_confirming_end { return false }
    @is_confirming_end = false
    is_ended = event is :key(:char('d'), :ctrl)
    is_ended or event is :key(:escape, _)
  })

  is_ended
}

// Lists the unexpected tags and then the missing ones, each under a heading.
fn report(inventory: Inventory, findings: Findings) {
  (unexpected, missing) = (findings.unexpected.size, findings.missing.size)
  ui.label(
    "Found {findings.found} of {findings.found + missing} · {missing} missing · {unexpected} unexpected"
  )
  ui.separator()
  ui.scroll_list("report", unexpected + missing + 2, takes_focus: false, at => {
    if at == 0 {
      heading("Unexpected", unexpected)
    } else if at <= unexpected {
      unexpected_row(inventory, findings.unexpected[at - 1])
    } else if at == unexpected + 1 {
      heading("Missing", missing)
    } else {
      look.located_entry(inventory, findings.missing[at - unexpected - 2])
    }
  })
}

fn heading(title: Str, count: Size) {
  if count == 0 {
    ui.label("{title}: none", style: look.muted)
  } else {
    ui.label("{title}:", style: look.bad)
  }
}

fn unexpected_row(inventory: Inventory, scan: Scan) {
  if scan.id is some(id) { return look.located_entry(inventory, id) }
  ui.row(gap: 1, () => {
    ui.label(scan.tag, width: :fill)
    ui.label("not in the inventory", style: look.muted, width: :fill)
  })
}
