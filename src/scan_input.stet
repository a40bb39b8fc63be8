// A text input in which the next scan replaces the one before.
import extra/term_ui as ui
import ./scanner { tag_ends }

const line_breaks = ascii_set("\r\n")

pub type ScanInput {
  pub readonly text: Text = "",
  // Text that has ended stays on show until a scan replaces it or a key edits it.
  is_ended: Bool = false,
  // A pasted tag and its end are on their way to the field, which gets them on a later pass.
  is_end_coming: Bool = false,
}

// What an event did. Replacing the text with the same again is a change.
pub type Effect = nothing | changed | entered

// Returns an input into which this has been typed or pasted.
pub fn ScanInput.new(typed: Str = "") -> ScanInput {
  var input = ScanInput {}
  input.add(typed)
  input
}

// These two take the text just as it is.
pub fn ScanInput.open(text: Str) -> ScanInput { ScanInput { text } }
pub fn ScanInput.ended(text: Str) -> ScanInput { ScanInput { text, is_ended: true } }

fn ScanInput.add(edit self, typed: Str) {
  for at, part in typed.split_in(tag_ends).list() {
    if at > 0 { @is_ended = true }
    if part.is_empty() { continue }
    @make_room()
    @text.add(part)
  }
}

fn ScanInput.make_room(edit self) {
  if @is_ended { self = ScanInput {} }
}

// ↑ and ↓ go through `offered`.
pub fn ScanInput.show(edit self, placeholder: Str, offered: [Text] = []) -> Effect {
  var is_scanned = false
  ui.intercept_keys(event => {
    if scanner.is_end_key(event) { @is_ended = true }
    text = scanner.text_of(event) else return false
    is_scanned = not text.trim_chars(tag_ends).is_empty()
    if not is_one_tag(text) {
      @add(text)
      return true
    }

    // This is left to the field, which knows where its cursor is.
    @make_room()
    @is_end_coming = text.find_in(tag_ends) is not none
    false
  })

  effect = @field("scan", placeholder, offered)

  // The field drops the line breaks at the end of a paste, but not the tabs.
  if effect is :changed and @is_end_coming { self = ScanInput.ended(@text.replace("\t", "")) }
  if is_scanned { :changed } else { effect }
}

// True of a tag or a part of one, with or without its end.
fn is_one_tag(text: Str) -> Bool {
  tag = text.trim_end_chars(line_breaks).trim_end_chars("\t")
  not tag.is_empty() and tag.find_in(tag_ends) is none
}

// Draws it as one of a form's fields, and returns true at Enter. In a form, Enter and Tab only go
// on to the next field, so nothing here ends the text.
pub fn ScanInput.show_in_form(edit self, name: Str) -> Bool {
  has_focus = ui.has_focus(name)
  ui.intercept_keys(event => {
    if has_focus and scanner.has_text(event) { @make_room() }
    false
  })

  @field(name) is :entered
}

// Any edit reopens the text.
fn ScanInput.field(edit self, name: Str, placeholder: Str = "", offered: [Text] = []) -> Effect {
  before = copy @text
  if ui.text_input(name, edit @text, placeholder: placeholder, history: offered) { return :entered }
  if @text == before { return :nothing }
  @is_ended = false
  :changed
}
