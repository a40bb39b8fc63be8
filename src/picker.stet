// The dialog that finds an entry by part of its tag or name.
import unicode
import extra/fuzzy
import extra/term_ui as ui
import extra/tui
import ./inventory { EntryId, Inventory }
import ./look
import ./scan_input { ScanInput }
import ./scanner

// Searching more choices than this for each of a scan's keys could take seconds, so it waits for a
// pause in the typing.
const few_choices = 1000
const typing_pause = 50ms

// Looking something up does no harm, so only that may guess. A check-in may have an origin.
pub type Purpose = look_up | destination(origin: EntryId?)

pub type Picker {
  purpose: Purpose,
  choices: Frozen<List<EntryId>>,
  labels: Frozen<List<Text>>,  // One for each choice.
  input: ScanInput,
  pub readonly matches: Frozen<List<EntryId>>,
  cursor: Size? = none,
  // Apart from a whole tag, the matches are still those of an earlier text.
  is_search_due: Bool = false,
}

// Until something is typed, the choices are listed in this order, after any origin.
pub fn Picker.new(
  inventory: Inventory,
  purpose: Purpose,
  take choices: List<EntryId>,
  typed: Str = "",
) -> Picker {
  labels = Frozen.of(choices.map(id => inventory.at(id).label()))
  all = Frozen.of(choices)
  var picker = Picker { purpose, choices: all, labels, input: ScanInput.new(typed), matches: all }
  picker.take_up_text(inventory)
  picker
}

pub fn Picker.query(self) -> Str { @input.text }

pub fn Picker.chosen(self) -> EntryId? { @matches.get(try @cursor) }

pub fn Picker.origin(self) -> EntryId? {
  if @purpose is :destination(origin) { origin } else { none }
}

// A whole tag is quick to find, so it's chosen at once. The rest of the list waits for `search`.
fn Picker.take_up_text(edit self, inventory: Inventory) {
  @list(inventory, @matches.value)
  @is_search_due = true
}

// Lists the best matches first.
fn Picker.search(edit self, inventory: Inventory) {
  @list(inventory, if @query().is_empty() { copy @choices.value } else { @partial_matches() })
  @is_search_due = false
}

// Lists what the text names and then these matches, and drops any earlier choice.
fn Picker.list(edit self, inventory: Inventory, take matches: List<EntryId>) {
  // A destination is chosen for the user just when the text is its whole tag, or when there's no
  // text and it's the origin, which no person has.
  claim if @purpose is :destination(origin) {
    every id: EntryId {
      (@chosen() == id)
        == (@choices.has(id)
          and if @query().is_empty() {
            origin == id and not inventory.is_in_a(id, :person)
          } else {
            inventory.is_tagged(id, @query())
          })
    }
  }

  // Nothing that a person has is chosen for the user, unless they gave its tag.
  claim if @purpose is :destination(_) and @chosen() is some(id) {
    inventory.is_tagged(id, @query()) or not inventory.is_in_a(id, :person)
  }

  named = if @query().is_empty() { @origin() } else { inventory.find(@query()) }
  @cursor = if @purpose is :look_up { 0 } else { none }
  if named is some(first) and @choices.has(first) {
    matches.retain(id => id != first)
    matches.insert(0, first)
    if not @query().is_empty() or inventory.holder_of(first) is none { @cursor = 0 }
  }

  @matches = Frozen.of(matches)
}

fn Picker.partial_matches(self) -> List<EntryId> {
  // A capital letter would make the match depend on case, which tags don't.
  best = fuzzy.query(unicode.lower(@query())).best_match_indexes(@labels.value, @labels.size)
  best.map(at => @choices[at])
}

// Returns true when Enter is pressed.
pub fn Picker.show(edit self, inventory: Inventory) -> Bool {
  ui.intercept_keys(event => {
    if @is_search_due and @needs_matches(inventory, event) { @search(inventory) }
    false
  })

  effect = @input.show("Type part of a tag or name")
  if effect is :changed {
    @take_up_text(inventory)
    ui.scroll_to("unchosen", 0)
  }

  pause = if @choices.size <= few_choices { 0s } else { typing_pause }
  if @is_search_due and ui.after("search {@query()}", pause) { @search(inventory) }

  ui.separator()
  if @matches.is_empty() { ui.label("Nothing matches.", style: look.muted) }
  @match_list(inventory)
  effect is :entered
}

// Returns false for the keys of a scan of a whole tag, and for Esc. Any other may act on the list.
fn Picker.needs_matches(self, inventory: Inventory, event: tui.Event) -> Bool {
  match event {
    :key(:backspace | :escape, :plain) => false
    :key(:enter, :plain) => inventory.find(@query()) is none
    else => not scanner.has_text(event) and not scanner.is_end_key(event)
  }
}

// A `ui.list` always has a selection, so until there is one this draws a list that only scrolls.
fn Picker.match_list(edit self, inventory: Inventory) {
  matches = @matches
  if @cursor is some(cursor) {
    @cursor = ui.list("matches", matches.size, cursor, takes_focus: false, at => {
      look.located_entry(inventory, matches[at])
    })
  } else {
    if ui.is_pressed(:down) { @cursor = 0 }
    ui.scroll_list("unchosen", matches.size, takes_focus: false, at => {
      look.located_entry(inventory, matches[at])
      if ui.is_clicked() { @cursor = at }
    })
  }
}
