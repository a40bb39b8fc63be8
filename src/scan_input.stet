// A text input in which the next scan replaces the one before.
import extra/term_ui as ui
import ./scanner { tag_ends }

const line_breaks = ascii_set("\r\n")

// Text that has `ended` stays on show until something replaces or edits it. It's `ending` while a
// paste that ends it is on its way to the input.
type Stage = open | ending | ended

pub type ScanInput { pub readonly text: Text = "", stage: Stage = :open }

// What an event did. Replacing the text with the same again is a change.
pub type Effect = nothing | changed | entered

// Returns an input into which this has been typed or pasted.
pub fn ScanInput.new(typed: Str = "") -> ScanInput {
  var input = ScanInput {}
  input.add(typed)
  input
}

pub fn ScanInput.ended(text: Str) -> ScanInput { ScanInput { text, stage: :ended } }

fn ScanInput.add(edit self, typed: Str) {
  for at, part in typed.split_in(tag_ends).list() {
    if at > 0 { @stage = :ended }
    if part.is_empty() { continue }
    @make_room()
    @text.add(part)
  }
}

fn ScanInput.make_room(edit self) {
  if @stage is :ended { self = ScanInput {} }
}

// ↑ and ↓ go through `offered`.
pub fn ScanInput.show(edit self, placeholder: Str, offered: [Text] = []) -> Effect {
  var is_changed = false
  ui.intercept_keys(event => {
    if scanner.is_end_key(event) { @stage = :ended }
    text = scanner.text_of(event) else return false
    is_changed = not text.trim_chars(tag_ends).is_empty()
    @take_paste(text)
  })

  before = copy @text
  if ui.text_input("scan", edit @text, placeholder: placeholder, history: offered) {
    return :entered
  }

  if @text == before {
    return if is_changed { :changed } else { :nothing }
  }

  // The input drops the line breaks at the end of a paste, but not the tabs.
  if @stage is :ending { self = ScanInput.ended(@text.replace("\t", "")) } else { @stage = :open }
  :changed
}

// Returns false for a single tag. That's left to the input, which knows where its cursor is.
fn ScanInput.take_paste(edit self, pasted: Str) -> Bool {
  tag = pasted.trim_end_chars(line_breaks).trim_end_chars("\t")
  if tag.is_empty() or tag.find_in(tag_ends) is not none {
    @add(pasted)
    return true
  }

  @make_room()
  if tag != pasted { @stage = :ending }
  false
}
