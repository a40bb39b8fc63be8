// The dialog that finds an entry by part of its tag or name.
import unicode
import extra/fuzzy
import extra/term_ui as ui
import ./inventory { EntryId, Inventory }
import ./look

pub type Picker {
  choices: Frozen<List<EntryId>>,
  labels: Frozen<List<Text>>,  // One for each choice.
  query: Text = "",
  matches: Frozen<List<EntryId>>,
  cursor: Size = 0,
}

// Until something is typed, the choices are listed in this order.
pub fn Picker.new(inventory: Inventory, take choices: List<EntryId>) -> Picker {
  labels = Frozen.of(choices.map(id => inventory.at(id).label()))
  all = Frozen.of(choices)
  Picker { choices: all, labels, matches: all }
}

pub fn put_first(edit ids: List<EntryId>, first: EntryId) {
  ids.retain(id => id != first)
  ids.insert(0, first)
}

// Lists the best matches first. A whole tag beats them all, so a scanner picks what it scanned.
pub fn Picker.search(edit self, inventory: Inventory, query: Str) {
  // A capital letter would make the match depend on case, which tags don't.
  best = fuzzy.query(unicode.lower(query)).best_match_indexes(@labels.value, @labels.size)
  var matches = best.map(at => @choices[at])
  if inventory.find(query) is some(exact) and @choices.has(exact) { put_first(edit matches, exact) }

  @query = query
  @matches = Frozen.of(matches)
  @cursor = 0
}

// Returns the selected match when Enter is pressed.
pub fn Picker.show(edit self, inventory: Inventory) -> EntryId? {
  var typed = copy @query
  is_entered = ui.text_input("query", edit typed, placeholder: "Type part of a tag or name")
  if typed != @query { @search(inventory, typed) }

  ui.separator()
  matches = @matches
  if matches.is_empty() { ui.label("Nothing matches.", style: look.muted) }
  @cursor = ui.list("matches", matches.size, @cursor, takes_focus: false, at => {
    look.located_entry(inventory, matches[at])
  })

  if is_entered { matches.get(@cursor) } else { none }
}
