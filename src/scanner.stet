// How a scan arrives: as text that's typed or pasted, and then something that ends the tag.
import extra/term_ui as ui
import extra/tui

// A scanner ends each tag with one of these, or with CR LF.
pub const tag_ends = ascii_set("\r\n\t")

// The same, as keys. A line feed arrives as Ctrl-J.
const tag_end_keys: List<(tui.Key, tui.Mods)> = [
  (:enter, :plain),
  (:char('j'), :ctrl),
  (:tab, :plain),
]

// Returns the text that an event types or pastes.
pub fn text_of(event: tui.Event) -> Text? {
  match event {
    :key(:char(typed), :plain) => "{typed}"
    :paste(text) => text
    else => none
  }
}

pub fn has_text(event: tui.Event) -> Bool { text_of(event) is not none }

pub fn is_end_key(event: tui.Event) -> Bool {
  event is :key(key, mods) and tag_end_keys.has((key, mods))
}

// Returns true when a key that ends a tag is pressed, unless the focused control takes it.
pub fn is_end_pressed() -> Bool { tag_end_keys.any(((key, mods)) => ui.is_pressed(key, mods)) }
