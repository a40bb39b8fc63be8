// What a terminal sends for each command's key.
pub const move = "\x14"
pub const move_container = "\x10"
pub const check_out = "\x0f"
pub const check_in = "\x07"
pub const audit = "\x01"
pub const bring = "\x14"
pub const undo_scan = "\x18"
pub const history = "\x19"
pub const new_item = "\x0e"
pub const new_room = "\x12"
pub const edit_entry = "\x05"
pub const delete = "\x18"
pub const confirm = "\x04"
pub const fold_all = "\x06"
pub const unfold_all = "\x15"
pub const quit = "\x11"
pub const write_again = "\x13"
