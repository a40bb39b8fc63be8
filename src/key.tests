// What a terminal sends for each command's key.
pub const move = "m"
pub const move_container = "M"
pub const check_out = "o"
pub const check_in = "i"
pub const audit = "a"
pub const new_item = "n"
pub const new_room = "r"
pub const edit_entry = "e"
pub const delete = "d"
pub const confirm = "y"
pub const fold_all = "-"
pub const unfold_all = "+"
pub const quit = "q"
