// The dialog that finds an entry by part of its tag or name.
import unicode
import extra/fuzzy
import extra/term_ui as ui
import ./inventory { EntryId, Inventory }
import ./look
import ./scan_input { ScanInput }

// Looking something up does no harm, so only that may guess. A check-in may have an origin.
pub type Purpose = look_up | destination(origin: EntryId?)

pub type Picker {
  purpose: Purpose,
  choices: Frozen<List<EntryId>>,
  labels: Frozen<List<Text>>,  // One for each choice.
  input: ScanInput,
  // The text that the matches are for.
  pub readonly query: Text = "",
  pub readonly matches: Frozen<List<EntryId>>,
  cursor: Size? = none,
}

// Until something is typed, the choices are listed in this order, after any origin.
pub fn Picker.new(
  inventory: Inventory,
  purpose: Purpose,
  take choices: List<EntryId>,
  typed: Str = "",
) -> Picker {
  labels = Frozen.of(choices.map(id => inventory.at(id).label()))
  all = Frozen.of(choices)
  var picker = Picker { purpose, choices: all, labels, input: ScanInput.new(typed), matches: all }
  picker.search(inventory, picker.input.text)
  picker
}

pub fn Picker.chosen(self) -> EntryId? { @matches.get(try @cursor) }

pub fn Picker.origin(self) -> EntryId? {
  if @purpose is :destination(origin) { origin } else { none }
}

// Lists the best matches first, and drops any earlier choice.
fn Picker.search(edit self, inventory: Inventory, query: Str) {
  // A destination is chosen for the user just when the text is its whole tag, or when there's no
  // text and it's the origin, which no person has.
  claim if @purpose is :destination(origin) {
    every id: EntryId {
      (@chosen() == id)
        == (@choices.has(id)
          and if query.is_empty() {
            origin == id and not inventory.is_in_a(id, :person)
          } else {
            inventory.is_tagged(id, query)
          })
    }
  }

  // Nothing that a person has is chosen for the user, unless they gave its tag.
  claim if @purpose is :destination(_) and @chosen() is some(id) {
    inventory.is_tagged(id, query) or not inventory.is_in_a(id, :person)
  }

  var matches = if query.is_empty() { copy @choices.value } else { @partial_matches(query) }
  named = if query.is_empty() { @origin() } else { inventory.find(query) }
  @cursor = if @purpose is :look_up { 0 } else { none }
  if named is some(first) and @choices.has(first) {
    matches.retain(id => id != first)
    matches.insert(0, first)
    if not query.is_empty() or inventory.holder_of(first) is none { @cursor = 0 }
  }

  @query = query
  @matches = Frozen.of(matches)
}

fn Picker.partial_matches(self, query: Str) -> List<EntryId> {
  // A capital letter would make the match depend on case, which tags don't.
  best = fuzzy.query(unicode.lower(query)).best_match_indexes(@labels.value, @labels.size)
  best.map(at => @choices[at])
}

// Returns true when Enter is pressed.
pub fn Picker.show(edit self, inventory: Inventory) -> Bool {
  effect = @input.show("Type part of a tag or name")
  if effect is :changed {
    @search(inventory, @input.text)
    ui.scroll_to("unchosen", 0)
  }

  ui.separator()
  if @matches.is_empty() { ui.label("Nothing matches.", style: look.muted) }
  @match_list(inventory)
  effect is :entered
}

// A `ui.list` always has a selection, so until there is one this draws a list that only scrolls.
fn Picker.match_list(edit self, inventory: Inventory) {
  matches = @matches
  if @cursor is some(cursor) {
    @cursor = ui.list("matches", matches.size, cursor, takes_focus: false, at => {
      look.located_entry(inventory, matches[at])
    })
  } else {
    if ui.is_pressed(:down) { @cursor = 0 }
    ui.scroll_list("unchosen", matches.size, takes_focus: false, at => {
      look.located_entry(inventory, matches[at])
      if ui.is_clicked() { @cursor = at }
    })
  }
}
