// One of each kind of change, as it's typed on the tree.
import ./key

// Each of these changes `samples.stocked_file`, and `json` is what its record says.
pub table Change | keys: Text                         | json: Str {
  move           | "A-3\r{key.move}102\r"             | `"moved":{"item":"A-3","from":{"inside":"101"},"to":{"inside":"102"}}`
  move_container | "A-1\r{key.move_container}102\r"   | `"moved":{"item":"CS-1","from":{"inside":"CT-1"},"to":{"inside":"102"}}`
  check_out      | "A-4\r{key.check_out}Bo\r"         | `"moved":{"item":"A-4","from":{"inside":"102"},"to":{"borrower":"Bo"}}`
  pass_on        | "A-5\r{key.check_out}Bo\r"         | `"moved":{"item":"A-5","from":{"borrower":"Ann Lee"},"to":{"borrower":"Bo"}}`
  check_in       | "A-5\r{key.check_in}\r"            | `"moved":{"item":"A-5","from":{"borrower":"Ann Lee"},"to":{"inside":"102"}}`
  new_item       | "102\r{key.new_item}X\r\r\r"       | `"added":{"entry":{"kind":"asset","tag":"X","name":""},"location":{"inside":"102"}}`
  new_room       | "{key.new_room}103\rGym\r"         | `"added":{"entry":{"kind":"room","tag":"103","name":"Gym"}}`
  edit_room      | "102\r{key.edit_entry}b\r\r"       | `"edited":{"from":{"kind":"room","tag":"102","name":"Library"},"to":{"kind":"room","tag":"102b","name":"Library"}}`
  delete         | "MON-7\r{key.delete}{key.confirm}" | `"deleted":{"entry":{"kind":"asset","tag":"MON-7","name":"Monitor"},"location":{"inside":"102"}}`
  edit_item      | "A-2\r{key.edit_entry}\rs\r\r"     | `"edited":{"from":{"kind":"asset","tag":"A-2","name":"Charger"},"to":{"kind":"asset","tag":"A-2","name":"Chargers"}}`
}
