// The state of the interface. Its parts have the commands, and all that touches the file.
import io
import zone { Zone }
import ./audit_screen { AuditScreen }
import ./command { Command }
import ./file_format { Contents }
import ./file_problem { FileProblem }
import ./form { Form }
import ./history { History, adds, keeps }
import ./history_screen { HistoryScreen }
import ./inventory { EntryId, Inventory, Refusal }
import ./outline
import ./picker { Picker }
import ./record { Login }
import ./scan_input { ScanInput }
import ./store { LacksRecords, Outdated, Store }
import ./tree { Tree }

part app/actions, app/saving

// What the keys are doing now.
pub type Mode =
  | browsing
  | filling_in(Form)
  | confirming_removal(EntryId)
  | finding(Picker)
  | moving(item: EntryId, Picker)
  | checking_out(item: EntryId, name: ScanInput)
  | auditing(AuditScreen)
  | reading_history(HistoryScreen)

// What came of the last command.
pub type Notice = done(Text) | problem(Text)

pub type App {
  store: Store,
  // Who the changes are recorded as made by.
  login: Login,
  // The local time zone, if it's known.
  pub readonly zone: Frozen<Zone?>,
  // These only change once the change has been saved.
  pub readonly inventory: Frozen<Inventory>,
  pub readonly history: Frozen<History>,
  pub tree: Tree,
  pub mode: Mode = :browsing,
  pub notice: Notice? = none,
  // What was wrong with the file when it was last looked at.
  pub readonly file_problem: FileProblem? = none,
}
  // A running copy never drops a record that it holds.
  claim every method { keeps(old @history.records, @history.records) }

pub fn App.open(path: Path, login: Login, take local: Zone?) -> App {
  (store, contents) = Store.open(path)
  Contents { inventory, history } = take contents
  App {
    store,
    login,
    zone: Frozen.of(local),
    tree: Tree.new(inventory),
    inventory: Frozen.of(inventory),
    history: Frozen.of(history),
  }
}

// Nothing is loaded under a dialog or an audit, so the tree is reloaded as soon as that closes.
pub fn App.return_to_tree(edit self) {
  @mode = :browsing
  _ = @reload()
}

fn App.warn(edit self, message: Str) { @notice = :problem(message) }

// Adds to any warning that's showing, so as not to hide why a change wasn't made.
fn App.warn_too(edit self, message: Str) {
  earlier = if @notice is some(:problem(shown)) { "{shown}\n" } else { "" }
  @warn("{earlier}{message}")
}
