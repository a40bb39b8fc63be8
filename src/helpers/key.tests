// What a terminal sends for each key, and for a scan or a paste.
pub const move = "\x14"
pub const move_container = "\x10"
pub const check_out = "\x0f"
pub const check_in = "\x07"
pub const audit = "\x01"
pub const bring = "\x14"
pub const undo_scan = "\x18"
pub const history = "\x19"
pub const new_item = "\x0e"
pub const new_room = "\x12"
pub const edit_entry = "\x05"
pub const delete = "\x18"
pub const confirm = "\x04"
pub const fold_all = "\x06"
pub const unfold_all = "\x15"
pub const quit = "\x11"
pub const write_again = "\x13"

pub const escape = "\x1b"
pub const up = "\x1b[A"
pub const down = "\x1b[B"
pub const right = "\x1b[C"
pub const left = "\x1b[D"
pub const clear_field = "\x15"

// Each of these ends a tag, whether it's typed or pasted.
pub table TagEnd | text: Str {
  tab            | "\t"
  lf             | "\n"
  cr             | "\r"
  cr_lf          | "\r\n"
}

pub fn pasted(text: Str) -> Text { "\x1b[200~{text}\x1b[201~" }

// A character that any scanner can type.
pub type Printable = u8 where 0x20 <= it <= 0x7e

pub fn printed(characters: [Printable]) -> Text { characters.map(byte => "{Char(byte)}").join("") }
