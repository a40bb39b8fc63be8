// Types generated steps into the real view, and compares the screen and the file with the plain
// model after each one.
import io
import system { FakeDisk }
import ./file_format
import ./helpers/disk { saved, saved_records }
import ./helpers/driver { Driver }
import ./helpers/key { TagEnd, down, escape, left, pasted, right }
import ./helpers/samples { id_of, school }
import ./helpers/screens { report_rows, sections }
import ./history { History }
import ./inventory { Inventory }
import ./lines
import ./plain { Location, Model, Number }
import ./plain_history { Diary }
import ./wording

with Fs, Disk, FileInfo, FileControl = FakeDisk.new()

// Which thing a step is about. The last two make it likely that a loan is disturbed.
type Pick = nth(u8) | latest_loan | its_origin

table Person | name: Str {
  ann        | "Ann"
  ann_again  | " ANN "
  bo         | "Bo"
  like_a_tag | "A-1"
  nobody     | " "
}

// Some of these are in use at the start, and there are few, so they're often freed and used again.
table Tag   | text: Str {
  new       | "N-1"
  new_again | " n-1 "
  tenth     | "A-10"
  laptop    | "a-1"
  cart      | "CT-1"
  library   | "102"
  a_name    | "Ann"
  blank     | " "
}

table Name | text: Str {
  unnamed  | ""
  spare    | " Spare "
  a_tag    | "A-2"
}

// These are in the order that the form lists them.
type ItemKind = asset | case | cart

// What's typed into a form. A room's has no kind.
data Answers { tag: Tag, name: Name = :unnamed, kind: ItemKind = :asset }

type Spelling = exact | lower_case | padded

// A `Tag` may be unknown or blank, or be a person's name.
type Scan = known(Pick, Spelling) | this_room(Spelling) | other(Tag)

type AuditStep = scan(Scan, TagEnd) | paste(List<Scan>, TagEnd) | undo | bring(is_confirmed: Bool)

// What's done to the file's entries with an editor.
type HandEdit =
  | move(Pick, to: Pick)
  | lend(Pick, Person)
  | add(inside: Pick)
  | remove(Pick)  // with all that's in it
  | rename(Pick, Name)
  | turn_into_room(Pick)

type Step =
  | move(Pick, to: Pick)
  | move_container(Pick, to: Pick)
  | check_out(Pick, Person)
  | check_in(Pick, to: Pick?)  // With no destination, it only presses Enter.
  | add_room(Answers)
  | add_item(Pick, Answers)
  | add_to_borrower(Pick, Answers)
  | relabel(Pick, Answers)
  | delete(Pick)
  | audit(Pick, List<AuditStep>)
  | by_hand(HandEdit)
  | restart

// The program and the model, side by side.
type Trial { driver: Driver, model: Model, diary: Diary = Diary {}, latest_loan: Number = 0 }

// The screen is large enough that nothing is cut short.
const screen_size = (120, 40)

fn Trial.new() -> Trial {
  var driver = Driver.new(school())
  driver.session.resize(screen_size)
  Trial { driver, model: Model.school() }
}

fn Trial.pick(self, pick: Pick) -> Number {
  numbers = @model.things.keys()
  match pick {
    :nth(at) => numbers[at % numbers.size]
    :latest_loan => if numbers.has(@latest_loan) { @latest_loan } else { numbers[numbers.size - 1] }
    :its_origin => @model.at(@pick(:latest_loan)).origin else numbers[0]
  }
}

fn Trial.tag(self, number: Number) -> Text { @model.at(number).tag }

// Selects a thing, and checks where the screen says it is.
fn Trial.select(edit self, pick: Pick) -> Number {
  number = @pick(pick)
  expect sections(@driver.press("/{@tag(number)}\r"))[1] == [@model.description(number)]
  number
}

fn Trial.expect_notice(edit self, keys: Str, notice: Str) {
  screen = @driver.press(keys)
  expect screen.contains(notice)
}

// A refusal in a dialog leaves it open.
fn Trial.expect_refusal(edit self, keys: Str, reason: Str) {
  @expect_notice(keys, reason)
  _ = @driver.press(escape)
}

// Selects an item and presses a key. Returns none if it's a room, which the key has to refuse.
fn Trial.press_on_item(edit self, pick: Pick, command: Str) -> (Number, Text)? {
  item = @select(pick)
  screen = @driver.press(command)
  if @model.at(item).kind != "room" { return (item, screen) }
  expect screen.contains("{@tag(item)} is a room.")
  none
}

// Ends the dialog that asks where an item goes.
fn Trial.finish_move(edit self, item: Number, to: Pick?) {
  destination = to.map(pick => @pick(pick))
    else @model.at(item).origin
    else return @expect_refusal("\r", "Scan or type a destination")
  if to is none and @model.holder(destination) is some(person) {
    return @expect_refusal("\r", "which is with {person}. Scan or type a destination")
  }

  keys = if to is none { "\r" } else { "{@tag(destination)}\r" }
  if @model.move(item, destination) {
    @expect_notice(keys, "Moved {@tag(item)}{@carried(item)} to {@model.at(destination).label()}.")
  } else {
    @expect_refusal(keys, "Can't move {@tag(item)} into {@tag(destination)}")
  }
}

fn Trial.carried(self, item: Number) -> Text {
  match @model.all_at(:inside(item)).size {
    0 => ""
    1 => " and the 1 item in it"
    count => " and the {count} items in it"
  }
}

fn Trial.move(edit self, pick: Pick, to: Pick) {
  (item, _) = @press_on_item(pick, key.move) else return
  @finish_move(item, to)
}

fn Trial.move_container(edit self, pick: Pick, to: Pick) {
  (item, screen) = @press_on_item(pick, key.move_container) else return
  if @model.at(item).location is :inside(container) and @model.at(container).kind != "room" {
    @finish_move(container, to)
  } else {
    expect screen.contains("isn't in a container")
  }
}

fn Trial.check_out(edit self, pick: Pick, name: Str) {
  (item, _) = @press_on_item(pick, key.check_out) else return
  if name.is_blank() { return @expect_refusal("{name}\r", "name can't be blank") }
  @model.check_out(item, name)
  @latest_loan = item
  person = @model.holder(item) else panic("it's just been checked out")
  @expect_notice("{name}\r", "Checked out {@tag(item)}{@carried(item)} to {person}.")
}

fn Trial.check_in(edit self, pick: Pick, to: Pick?) {
  (item, screen) = @press_on_item(pick, key.check_in) else return
  if @model.holder(item) is none {
    expect screen.contains("isn't checked out")
  } else if @model.at(item).location is :inside(_) {
    expect screen.contains("is out inside a container")
  } else {
    @finish_move(item, to)
  }
}

// Returns the keys that replace what a form holds, and submit it. `shown` is the kind that it
// starts with.
fn Answers.keys(self, shown: Str) -> Text {
  text = "{key.clear_field}{@tag.text}\r{key.clear_field}{@name.text}\r"
  from = ItemKind.from_name(shown) else return text
  ahead = Int(@kind) - Int(from)
  text + (if ahead < 0 { left.repeat(-ahead) } else { right.repeat(ahead) }) + "\r"
}

fn Trial.add(edit self, location: Location, answers: Answers) {
  is_room = location is :nowhere
  keys = if is_room {
    key.new_room + answers.keys("room")
  } else {
    key.new_item + answers.keys("asset")
  }

  if @model.problem_with(answers.tag.text, none) is some(reason) {
    return @expect_refusal(keys, reason)
  }

  kind = if is_room { "room" } else { answers.kind.name }
  number = @model.add(kind, answers.tag.text, answers.name.text, location)
  @expect_notice(keys, "Added {@model.at(number).label()}.")
}

fn Trial.add_item(edit self, pick: Pick, answers: Answers) {
  number = @select(pick)
  selected = @model.at(number)
  @add(if selected.kind == "asset" { selected.location } else { :inside(number) }, answers)
}

// A person has no tag to find them by, so this goes down from the top of the tree.
fn Trial.add_to_borrower(edit self, pick: Pick, answers: Answers) {
  name = @model.holder(@pick(pick)) else return
  row = @model.tree().find_where(text => text.starts_with("▾ {name} ") and text.ends_with("person"))
  _ = @driver.press("\x1b[H" + down.repeat(row else panic("{name} isn't listed")))
  @add(:with_person(name), answers)
}

fn Trial.relabel(edit self, pick: Pick, answers: Answers) {
  number = @select(pick)
  shown = @model.at(number).kind
  keys = key.edit_entry + answers.keys(shown)
  if @model.problem_with(answers.tag.text, number) is some(reason) {
    return @expect_refusal(keys, reason)
  }

  kind = if shown == "room" { "room" } else { answers.kind.name }
  @model.relabel(number, kind, answers.tag.text, answers.name.text)
  @expect_notice(keys, "Changed {@model.at(number).label()}.")
}

fn Trial.delete(edit self, pick: Pick) {
  number = @select(pick)
  if not @model.all_at(:inside(number)).is_empty() {
    return @expect_notice(key.delete, "it isn't empty")
  }

  @expect_notice("{key.delete}{key.confirm}", "Deleted {@model.at(number).label()}.")
  @model.remove(number)
}

fn Trial.text_of(self, scan: Scan, room: Number) -> Text {
  match scan {
    :known(pick, spelling) => spelling.of(@tag(@pick(pick)))
    :this_room(spelling) => spelling.of(@tag(room))
    :other(tag) => tag.text
  }
}

fn Spelling.of(self, tag: Str) -> Text {
  match self {
    :exact => tag
    :lower_case => tag.lower_ascii()
    :padded => "  {tag} "
  }
}

// Returns the keys for a step of an audit, and updates the scans that count.
fn Trial.audit_keys(edit self, room: Number, edit scans: List<Text>, step: AuditStep) -> Text {
  match step {
    :scan(scan, end) => {
      tag = @text_of(scan, room)
      scans = @model.with_scan(room, scans, tag)
      "{tag}{end.text}"
    }
    :paste(list, end) => {
      tags = list.map(scan => @text_of(scan, room))
      for tag in tags { scans = @model.with_scan(room, scans, tag) }

      // A single tag is only typed, so it needs Enter.
      pasted(tags.join(end.text)) + if tags.size == 1 { "\r" } else { "" }
    }
    :undo => {
      _ = scans.pop()
      key.undo_scan
    }
    :bring(is_confirmed) => {
      @bring(room, scans, is_confirmed)
      ""
    }
  }
}

// Asks to bring an audit's unexpected items, and answers the question if there is one.
fn Trial.bring(edit self, room: Number, scans: [Text], is_confirmed: Bool) {
  items = @model.to_bring(room, scans)
  if items.is_empty() {
    return @expect_notice(key.bring + key.confirm, "nothing to bring")
  }

  what =
    "{items.size} {if items.size == 1 { "item" } else { "items" }} to {@model.at(room).label()}"
  @expect_notice(key.bring, "Bring {what}?")
  if not is_confirmed {
    expect not @driver.press(escape).contains("Bring")
      and not @driver.press(key.confirm).contains("Bring")
    return
  }

  // Moving a container never changes what's inside it.
  for item in items.filter(each => not @model.around(each).any(outer => items.has(outer))) {
    before = copy @model
    expect @model.move(item, room) and @diary.note(before, @model)
  }

  unexpected = scans.count(tag => @model.find(tag).map(number => @model.outermost(number)) != room)
  @expect_notice(key.confirm, "Brought {what}. {unexpected} unexpected")
}

fn Trial.expect_report(edit self, keys: Str, room: Number, scans: [Text]) {
  screen = @driver.press(keys)
  expect screen.contains("Audit of {@model.at(room).label()}")
  expect sections(screen)[1] + report_rows(screen) == @model.report(room, scans)
}

fn Trial.audit(edit self, pick: Pick, steps: [AuditStep]) {
  room = @model.outermost(@select(pick))
  if @model.holder(room) is not none { return @expect_notice(key.audit, "Select a room") }

  var scans = List<Text>()
  @expect_report(key.audit, room, scans)
  for step in steps {
    keys = @audit_keys(room, edit scans, step)
    @expect_report(keys, room, scans)
  }

  expect @driver.press(escape).contains("End the audit?") == not scans.is_empty()
  if not scans.is_empty() { _ = @driver.press(key.confirm) }
}

fn Trial.restart(edit self) {
  @driver = Driver.open()
  @driver.session.resize(screen_size)
}

fn Trial.edit_by_hand(edit self, hand_edit: HandEdit) {
  match hand_edit {
    :move(pick, to) => if @item(pick) is some(item) { _ = @model.move(item, @pick(to)) }
    :lend(pick, person) => if @item(pick) is some(item) and not person.name.is_blank() {
      @model.check_out(item, person.name)
    }
    :add(pick) => _ = @model.add("case", "H-{@model.next_number}", "", :inside(@pick(pick)))
    :remove(pick) => {
      number = @pick(pick)
      for gone in @model.all_at(:inside(number)) + [number] { @model.remove(gone) }
    }
    :rename(pick, name) => {
      thing = copy @model.at(@pick(pick))
      @model.relabel(@pick(pick), thing.kind, thing.tag, name.text)
    }
    :turn_into_room(pick) => if @item(pick) is some(item) {
      thing = copy @model.at(item)
      room = @model.add("room", thing.tag, thing.name, :nowhere)
      for inner in @model.directly_at(:inside(item)) { _ = @model.move(inner, room) }
      @model.remove(item)
    }
  }

  file = io.read_text("assets.json")
  io.save("assets.json", @model.file().trim_suffix("}\n") + file[without_history(file).size - 2..])
  _ = @driver.press("")  // The timer starts with the first frame.
  _ = @driver.wait(2s)
}

fn Trial.item(self, pick: Pick) -> Number? {
  if @model.at(@pick(pick)).kind == "room" { none } else { @pick(pick) }
}

// Returns the lines that a scan shows, as the plain model words them.
fn looked_up(history: History, text: Str) -> List<Text>? {
  number = match try history.timeline.look_up(text) {
    :current(found) | :retagged(found) | :gone(found, _) => found
  }

  lines.of(history, number).map(line => {
    :change(time) = line else return "gap"
    made = history.made(time) else panic("it has no record")
    words = wording.describe(history.timeline, time, made.change, number)
    "{words.summary} {words.detail}".trim()
  })
}

// Compares every history, both as this copy holds it and as the file does.
fn Trial.expect_same_histories(self) {
  reloaded = file_format.decode(io.read("assets.json")).history
  var texts = Set.of(Tag.all.map(tag => copy tag.text) + Person.all.map(person => copy person.name))
  for model in @diary.changes.map(change => change.before) + [@model] {
    texts.extend(model.things.values().map(thing => copy thing.tag))
  }

  for text in texts {
    expected = @diary.look_up(text, @model)
    expect looked_up(@driver.app.history.value, text) == expected
    expect looked_up(reloaded, text) == expected
  }
}

fn expect_same_places(inventory: Inventory, model: Model) {
  for number, thing in model.things {
    place = model.holder(number) else model.at(model.outermost(number)).tag
    expect inventory.at(inventory.place_of(id_of(inventory, thing.tag))).tag == place
  }
}

fn without_history(file: Str) -> Text {
  (entries, records) = file.cut_text(`,"history":[`)
  if records is none { file } else { entries + "}\n" }
}

const no_rooms: Text = "There are no rooms yet. Press Ctrl-R to add one."

fn Trial.take_step(edit self, step: Step) {
  (before, earlier, noted) = (copy @model, saved_records(), @diary.changes.size)
  match step {
    :add_room(answers) => @add(:nowhere, answers)
    :restart => @restart()
    _ if @model.things.is_empty() => {}  // The other steps need something to pick.
    :move(pick, to) => @move(pick, to)
    :move_container(pick, to) => @move_container(pick, to)
    :check_out(pick, person) => @check_out(pick, person.name)
    :check_in(pick, to) => @check_in(pick, to)
    :add_item(pick, answers) => @add_item(pick, answers)
    :add_to_borrower(pick, answers) => @add_to_borrower(pick, answers)
    :relabel(pick, answers) => @relabel(pick, answers)
    :delete(pick) => @delete(pick)
    :audit(pick, steps) => @audit(pick, steps)
    :by_hand(hand_edit) => @edit_by_hand(hand_edit)
  }

  // The records only grow, and by just the changes that were made. An audit has noted its own.
  if step is not :by_hand(_) | :audit(_, _) { _ = @diary.note(before, @model) }
  is_recorded = @diary.changes.size > noted
  records = saved_records()
  expect records.first_items(earlier.size) == earlier and (records == earlier) != is_recorded
  expect records.count(each => each is :made(_)) == @diary.changes.size

  rows = if @model.things.is_empty() { [no_rooms] } else { @model.tree() }
  expect sections(@driver.press(""))[0] == rows
  expect without_history(io.read_text("assets.json")) == @model.file()
  expect file_format.encode(saved(), []) == @model.file()
  expect_same_places(@driver.app.inventory.value, @model)
  expect_same_places(saved(), @model)
}

test "the program agrees with the model" (steps: List<Step>) {
  set_time_limit(120s)
  var trial = Trial.new()
  for step in steps { trial.take_step(step) }
  trial.expect_same_histories()
}

// Runs of just these steps are much likelier to nest and unnest the same few things.
type Shuffle = move(Pick, to: Pick) | check_out(Pick, Person) | by_hand(HandEdit)

fn Shuffle.step(self) -> Step {
  match self {
    :move(pick, to) => :move(pick, to)
    :check_out(pick, person) => :check_out(pick, person)
    :by_hand(hand_edit) => :by_hand(hand_edit)
  }
}

test "histories agree with the model when things keep moving" (shuffles: List<Shuffle>) {
  set_time_limit(120s)
  var trial = Trial.new()
  for shuffle in shuffles { trial.take_step(shuffle.step()) }
  trial.expect_same_histories()
}

// These are positions in `Model.school`.
const lab: Pick = :nth(0)
const library: Pick = :nth(1)
const cart: Pick = :nth(2)
const case: Pick = :nth(3)
const laptop: Pick = :nth(4)
const projector: Pick = :nth(7)

const add_another_cart: Step = :add_item(library, Answers { tag: :cart, kind: :cart })

// The case comes from the cart.
table Disturbance         | steps: List<Step> {
  nothing                 | []
  passed_on               | [:check_out(case, :bo)]
  origin_moved            | [:move(:its_origin, library)]
  origin_inside_item      | [:move(:its_origin, case)]
  origin_deep_inside      | [:move(:its_origin, laptop)]
  origin_checked_out      | [:check_out(:its_origin, :bo)]
  origin_with_same_person | [:check_out(:its_origin, :ann)]
  origin_in_a_loan        | [:move(:its_origin, projector), :check_out(projector, :bo)]
  origin_back_again       | [:check_out(:its_origin, :bo), :check_in(cart, library)]
  origin_renamed          | [:relabel(:its_origin, Answers { tag: :new })]
  origin_deleted          | [:delete(:its_origin)]
  renamed_and_tag_reused  | [:relabel(:its_origin, Answers { tag: :new }), add_another_cart]
  deleted_and_tag_reused  | [:delete(:its_origin), add_another_cart]
  item_renamed            | [:relabel(case, Answers { tag: :a_name, kind: :cart })]
  in_and_out_again        | [:check_in(case, library), :check_out(case, :ann_again)]
  contents_passed_on      | [:check_out(laptop, :bo)]
}

test "a check-in agrees with the model, whatever happened while the item was out" {
  var trial = Trial.new()
  case_number = trial.pick(case)
  trial.take_step(:check_out(case, :ann))
  for step in each(Disturbance.all).steps { trial.take_step(step) }
  if each(false, true) { trial.take_step(:restart) }
  trial.latest_loan = case_number
  trial.take_step(:check_in(:latest_loan, none))
  trial.expect_same_histories()
}

test "an inventory that's emptied and filled again agrees with the model" {
  var trial = Trial.new()
  trial.take_step(:check_out(laptop, :ann))
  for _ in 0..8 {
    trial.take_step(:delete(:nth(u8(trial.model.things.size - 1))))
  }

  expect trial.model.things.is_empty()
  trial.take_step(:add_room(Answers { tag: :laptop }))
  trial.take_step(:add_item(lab, Answers { tag: :library }))
  trial.take_step(:check_out(:nth(1), :ann_again))
  trial.take_step(:add_to_borrower(:latest_loan, Answers { tag: :a_name }))
  trial.take_step(:check_in(:nth(2), none))
  trial.expect_same_histories()
}

test "a long audit agrees with the model" (room: Pick, steps: List<AuditStep>) {
  set_time_limit(120s)
  var trial = Trial.new()
  trial.take_step(:check_out(laptop, :ann))
  trial.take_step(:audit(room, steps))
}

// Each has a room, by something that's in it, and what's scanned there.
type Rounds = List<(Shuffle, Pick, List<Pick>)> where it.size <= 4

test "bringing agrees with the model, however things are nested and lent" (rounds: Rounds) {
  set_time_limit(120s)
  var trial = Trial.new()
  for (shuffle, room, picks) in rounds {
    trial.take_step(shuffle.step())
    scans = picks.map(pick => Scan.known(pick, :exact))
    trial.take_step(:audit(room, [:paste(scans, :lf), :bring(true)]))
  }

  trial.expect_same_histories()
}

// Generated runs seldom scan both a container and what's in it.
test "bringing agrees with the model, in any order of a cart, its case and a laptop in that" {
  var trial = Trial.new()
  if each(false, true) { trial.take_step(:check_out(case, :ann)) }
  scans = [each(2..5), each(2..5), each(2..5)].map(at => Scan.known(:nth(u8(at)), :exact))
  trial.take_step(:audit(library, [:paste(scans, :lf), :bring(true)]))
  trial.expect_same_histories()
}
