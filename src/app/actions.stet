// What each command does, and what it tells the user. One that changes the inventory makes a draft,
// and leaves the rest to `App.commit`.
part of app

pub fn App.begin_find(edit self, text: Str) {
  choices = outline.all_rows(@inventory.value).map(row => row.id)
  @mode = :finding(Picker.new(@inventory.value, :look_up, choices, text))
}

pub fn App.finish_find(edit self, picker: Picker) {
  id = picker.chosen() else return
  if not picker.query().is_blank() and @inventory.find(picker.query()) is none {
    @warn("{picker.query().trim()} isn't a tag. Selected {@inventory.at(id).label()}.")
  }

  @tree.select(@inventory.value, id)
  @return_to_tree()
}

// Returns the selection if it's an item, and otherwise says why it can't be used.
fn App.selected_item(edit self) -> EntryId? {
  id = try @tree.selected()
  entry = @inventory.at(id)
  if not entry.kind.is_place { return id }
  @warn("{entry.tag} is a {entry.kind.name}. Select an item.")
  none
}

fn App.location_of(self, item: EntryId) -> EntryId {
  @inventory.location_of(item) else panic("every item has a location")
}

pub fn App.begin_move(edit self) {
  item = @selected_item() else return
  @mode = :moving(item, @destination_picker())
}

pub fn App.begin_container_move(edit self) {
  item = @selected_item() else return
  container = @location_of(item)
  if @inventory.at(container).kind.is_place {
    return @warn("{@inventory.at(item).tag} isn't in a container.")
  }

  @mode = :moving(container, @destination_picker())
}

// Lists the rooms, and then every item. That includes those that would be refused, so that a scan
// of one gets the reason, and not some other match.
fn App.destination_picker(self, origin: EntryId? = none) -> Picker {
  ids = outline.all_rows(@inventory.value).map(row => row.id)
  rooms = ids.filter(id => @inventory.at(id).kind is :room)
  items = ids.filter(id => not @inventory.at(id).kind.is_place)
  Picker.new(@inventory.value, :destination(origin), rooms + items)
}

fn App.why_none_is_chosen(self, item: EntryId, picker: Picker) -> Text {
  why = if not picker.query().is_blank() {
    "{picker.query().trim()} isn't a tag"
  } else if picker.origin() is some(origin) and @inventory.holder_of(origin) is some(person) {
    "{@inventory.at(item).tag} came from {@inventory.at(origin).tag}, "
      + "which is with {@inventory.at(person).tag}"
  } else {
    "Nothing was chosen"
  }

  or_choose = if picker.matches.is_empty() { "" } else { ", or press ↓ to choose one" }
  "{why}. Scan or type a destination{or_choose}."
}

pub fn App.move(edit self, item: EntryId, picker: Picker) {
  destination = picker.chosen() else return @warn(@why_none_is_chosen(item, picker))
  tag = @inventory.at(item).tag
  var draft = copy @inventory.value
  draft.move(item, destination) catch refusal {
    return @refuse("move {tag} into {@inventory.at(destination).tag}", refusal)
  }

  @commit(
    draft,
    [item],
    "Moved {tag}{with_contents(draft, item)} to {draft.at(destination).label()}.",
  )
}

pub fn App.begin_check_out(edit self) {
  item = @selected_item() else return
  @mode = :checking_out(item, ScanInput.new())
}

pub fn App.check_out(edit self, item: EntryId, name: Str) {
  tag = @inventory.at(item).tag
  var draft = copy @inventory.value
  person = draft.check_out(item, name) catch refusal { return @refuse("check out {tag}", refusal) }
  @commit(draft, [item], "Checked out {tag}{with_contents(draft, item)} to {draft.at(person).tag}.")
}

// Checking in is a move, for which where the item came from is already chosen, unless a person has
// that.
pub fn App.begin_check_in(edit self) {
  item = @selected_item() else return
  tag = @inventory.at(item).tag
  if @inventory.at(@inventory.place_of(item)).kind is :room {
    return @warn("{tag} isn't checked out.")
  }

  if @inventory.borrower_of(item) is none {
    key = Command.move.key_name()
    return @warn(
      "{tag} is out inside a container. Check that in, or press {key} to move {tag} alone."
    )
  }

  @mode = :moving(item, @destination_picker(@inventory.origin_of(item)))
}

fn with_contents(inventory: Inventory, item: EntryId) -> Text {
  count = outline.everything_in(inventory, item).size
  if count == 0 { "" } else { " and the {count.with_noun("item", "items")} in it" }
}

// Audits the room that the selection is in, as the file has it now.
pub fn App.begin_audit(edit self) {
  if @reload() is not :up_to_date { return }
  place = @inventory.place_of(@tree.selected() else return)
  if @inventory.at(place).kind is not :room { return @warn("Select a room, or something in one.") }
  @mode = :auditing(AuditScreen.new(@inventory, place))
}

// Moves the audit's unexpected items to its room.
pub fn App.bring(edit self, screen: AuditScreen) {
  // One save has all the moves, so either all of them are made or none is.
  claim Store.save.calls.size == 1
  claim before Store.save(_, saved, _) { identical(saved, screen.audit.with_strays_brought().0) }

  audit = screen.audit
  count = audit.strays().size
  left =
    (screen.findings.unexpected.size - count).with_noun("unexpected tag is", "unexpected tags are")
  (draft, moved) = audit.with_strays_brought()
  message =
    "Brought {count.with_noun("item", "items")} to {draft.at(audit.room).label()}. {left} left."
  @commit(draft, moved, message, selection: @tree.selected())
}

// Opens the selection's history, even if something is wrong with the file.
pub fn App.begin_history(edit self) {
  if @reload() is :lost_selection { return }
  subject = @tree.selected().map(id => @history.timeline.number_of(@inventory.at(id)))
  @mode = :reading_history(HistoryScreen.new(@history, subject))
}

pub fn App.look_up_history(edit self, text: Str) {
  _ = @reload()
  @mode = :reading_history(HistoryScreen.looked_up(@history, text))
}

pub fn App.begin_new_room(edit self) { @mode = :filling_in(Form.for_new_room()) }

// A new item goes in the selection. If that's an asset it goes beside it, so that a case can be
// filled with one asset after another.
pub fn App.begin_new_item(edit self) {
  id = @tree.selected() else return @warn("Add a room first.")
  location = if @inventory.at(id).kind is :asset { @location_of(id) } else { id }
  @mode = :filling_in(Form.for_new_item(@inventory.value, location))
}

pub fn App.begin_edit(edit self) {
  id = @tree.selected() else return
  if @inventory.at(id).kind is :person {
    return @warn("To correct a name, check all their items in, and then out under the right one.")
  }

  @mode = :filling_in(Form.for_existing(@inventory.value, id))
}

// Returns false if the form's tag is refused, as nothing else in it can be.
pub fn App.submit(edit self, form: Form) -> Bool {
  var draft = copy @inventory.value
  match form.target {
    :new(location) => {
      id = draft.add(form.entry(), location) catch refusal {
        @refuse("add it", refusal)
        return false
      }

      @commit(draft, [id], "Added {draft.at(id).label()}.")
    }
    :existing(id) => {
      draft.relabel(id, form.entry()) catch refusal {
        @refuse("change it", refusal)
        return false
      }

      @commit(draft, [id], "Changed {draft.at(id).label()}.")
    }
  }

  true
}

pub fn App.begin_removal(edit self) {
  id = @tree.selected() else return
  if not @inventory.contents_of(id).is_empty() {
    return @refuse("delete {@inventory.at(id).tag}", :not_empty)
  }

  @mode = :confirming_removal(id)
}

pub fn App.remove(edit self, id: EntryId) {
  var draft = copy @inventory.value
  draft.remove(id) catch refusal { return @refuse("delete it", refusal) }
  @commit(draft, [id], "Deleted {@inventory.at(id).label()}.")
}

fn App.refuse(edit self, action: Str, refusal: Refusal) {
  @warn("Can't {action}: {refusal.reason()}.")
}
