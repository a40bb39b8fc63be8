// The commands on the tree. Each is a letter with Ctrl, since a scanner can type any plain one.

// A scan may begin or end with Ctrl and B, C, D, I, J or M, so none of those will do. H is
// Backspace, the event loop has L and Z, and S writes a vanished file again.
pub table Command | letter: Char | help: Str {
  move            | 't'          | "move"
  move_container  | 'p'          | "move its container"
  check_out       | 'o'          | "check out"
  check_in        | 'g'          | "check in"
  audit           | 'a'          | "audit"
  history         | 'y'          | "history"
  new_item        | 'n'          | "new item"
  new_room        | 'r'          | "new room"
  edit_entry      | 'e'          | "edit"
  delete          | 'x'          | "delete"
  fold_all        | 'f'          | "fold all"
  unfold_all      | 'u'          | "unfold all"
  quit            | 'q'          | "quit"
}

pub fn Command.key_name(self) -> Text { "Ctrl-" + "{@letter}".upper_ascii() }
