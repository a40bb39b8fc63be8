// The screen on which a room's tags are scanned.
import extra/term_ui as ui
import extra/tui { Style }
import ./audit { Audit, Findings, Scan, Verdict }
import ./inventory { EntryId, Inventory }
import ./look
import ./scanner { tag_ends }

// What the screen asks the user to confirm, and then leaves to its caller.
pub type AuditCommand = bring(count: Size) | end

pub type AuditScreen {
  pub readonly audit: Frozen<Audit>,
  pub readonly findings: Frozen<Findings>,
  typed: Text = "",
  // What came of the latest scan.
  feedback: (Text, Style) = ("", Style {}),
  // What the user is being asked about.
  question: AuditCommand? = none,
}
  // The lists on the screen are never out of date.
  claim @findings.value == @audit.findings()

pub fn AuditScreen.new(inventory: Frozen<Inventory>, room: EntryId) -> AuditScreen {
  audit = Audit.new(inventory, room)
  AuditScreen { findings: Frozen.of(audit.findings()), audit: Frozen.of(audit) }
}

// Returns none if no room in `latest` has the audit's tag.
pub fn AuditScreen.carried_over(self, latest: Frozen<Inventory>) -> AuditScreen? {
  audit = try @audit.carried_over(latest)
  AuditScreen { findings: Frozen.of(audit.findings()), audit: Frozen.of(audit), typed: @typed }
}

// Records each tag in a list. Editing a Frozen may copy it, so all the tags share one edit.
fn AuditScreen.scan(edit self, tags: Str) {
  var feedback = copy @feedback
  @audit.edit_value(audit => {
    for tag in tags.split_in(tag_ends) {
      verdict = audit.scan(tag)
      feedback = feedback_for(audit.inventory.value, tag, verdict) else continue
    }
  })

  @feedback = feedback
  @findings = Frozen.of(@audit.findings())
}

fn feedback_for(inventory: Inventory, tag: Str, verdict: Verdict) -> (Text, Style)? {
  label = if inventory.find(tag) is some(id) { inventory.at(id).label() } else { copy tag }
  match verdict {
    :found => ("Found {label}.", look.good)
    :unexpected => ("{label} isn't expected here.", look.bad)
    :repeated => ("{label} has already been scanned.", look.muted)
    :the_room_itself => ("That's this room's own tag.", look.muted)
    :blank => none
  }
}

pub fn AuditScreen.undo(edit self) {
  scan = @audit.edit_value(audit => audit.undo()) else return
  @feedback = ("Forgot the scan of {scan.tag}.", look.muted)
  @findings = Frozen.of(@audit.findings())
}

pub fn AuditScreen.ask_to_bring(edit self) {
  count = @audit.strays().size
  if count == 0 {
    @feedback = ("There's nothing to bring.", look.muted)
  } else {
    @question = :bring(count)
  }
}

fn AuditScreen.room_label(self) -> Text { @audit.inventory.at(@audit.room).label() }

// Draws the scans and the lists, and returns a command once it's to be carried out.
pub fn AuditScreen.show(edit self) -> AuditCommand? {
  confirmed = @answer()
  inventory = @audit.inventory
  ui.panel("Audit of {@room_label()}", height: :fill, () => {
    @tag_input()
    ui.separator()
    report(inventory.value, @findings.value)
    if ui.is_pressed(:up) { ui.scroll_by("report", -1) }
    if ui.is_pressed(:down) { ui.scroll_by("report", 1) }
  })

  if ui.is_pressed(:escape) {
    if not @audit.has_scans() { return :end }
    @question = :end
  }

  confirmed
}

// Draws the question or what came of the latest scan, and then the keys.
pub fn AuditScreen.show_prompt(self) {
  match @question {
    some(:bring(count)) => {
      items = count.with_noun("item", "items")
      ui.text("Bring {items} to {@room_label()}?", style: look.bad)
      look.help([("Ctrl-D", "bring"), ("Esc", "keep scanning")])
    }
    some(:end) => {
      ui.label("End the audit? Its scans and lists aren't kept.", style: look.bad)
      look.help([("Ctrl-D", "end it"), ("Esc", "keep scanning")])
    }
    none => {
      ui.label(@feedback.0, style: @feedback.1)
      look.help([
        ("Enter", "scan"),
        ("Ctrl-X", "undo a scan"),
        ("Ctrl-T", "bring here"),
        ("↑↓", "scroll"),
        ("Esc", "end the audit"),
      ])
    }
  }
}

// This is the screen's only control, so a scan can't go astray. It isn't a `ScanInput`, which keeps
// just the latest tag and waits for Enter. Here every tag counts as soon as it ends, even in a
// pasted list, and then leaves the input, so there's never any ended text to replace.
fn AuditScreen.tag_input(edit self) {
  // The input would join a pasted list into one tag.
  ui.intercept_keys(event => {
    text = scanner.text_of(event) else return false
    if text.find_in(tag_ends) is none { return false }
    @scan(replace(edit @typed, "") + text)
    true
  })

  is_entered =
    ui.text_input("scan", edit @typed, placeholder: "Scan or type a tag, or paste a list")
  if scanner.is_end_pressed() or is_entered { @scan(replace(edit @typed, "")) }
}

// Returns what was asked about if the answer is Ctrl-D, which no scan begins with. Anything else
// withdraws the question, and all but Esc then has its usual effect, since the user may be scanning
// and not looking.
fn AuditScreen.answer(edit self) -> AuditCommand? {
  var confirmed: AuditCommand? = none
  ui.intercept_keys(event => {
    question = @question.take() else return false
    if event is not :key(:char('d'), :ctrl) { return event is :key(:escape, _) }
    confirmed = question
    true
  })

  confirmed
}

// Lists the unexpected tags and then the missing ones, each under a heading.
fn report(inventory: Inventory, findings: Findings) {
  (unexpected, missing) = (findings.unexpected.size, findings.missing.size)
  ui.label(
    "Found {findings.found} of {findings.found + missing} · {missing} missing · {unexpected} unexpected"
  )
  ui.separator()
  ui.scroll_list("report", unexpected + missing + 2, takes_focus: false, at => {
    if at == 0 {
      heading("Unexpected", unexpected)
    } else if at <= unexpected {
      unexpected_row(inventory, findings.unexpected[at - 1])
    } else if at == unexpected + 1 {
      heading("Missing", missing)
    } else {
      look.located_entry(inventory, findings.missing[at - unexpected - 2])
    }
  })
}

fn heading(title: Str, count: Size) {
  if count == 0 {
    ui.label("{title}: none", style: look.muted)
  } else {
    ui.label("{title}:", style: look.bad)
  }
}

fn unexpected_row(inventory: Inventory, scan: Scan) {
  if scan.id is some(id) { return look.located_entry(inventory, id) }
  ui.row(gap: 1, () => {
    ui.label(scan.tag, width: :fill)
    ui.label("not in the inventory", style: look.muted, width: :fill)
  })
}
