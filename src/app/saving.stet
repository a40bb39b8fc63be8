// All that the interface does with the file: saving a change, writing it again and reloading it.
part of app

// Every change goes through here. If it can't be saved it isn't made, and its dialog stays open.
// `changed` has the entries that were added, moved, edited or deleted. The first is then selected,
// unless there's another `selection`.
fn App.commit(
  edit self,
  take draft: Inventory,
  changed: [EntryId],
  message: Str,
  selection: EntryId? = none,
) {
  require not changed.is_empty()

  // It's shown as done exactly when it has been saved, and what's then shown is what was saved.
  claim (@notice is some(:done(_))) == Store.save returned _
  claim before Store.save(_, saved, _) { identical(saved, draft) }
  claim if Store.save returned _ { identical(@inventory.value, draft) }

  // The same save has every earlier record, and a new one for just each entry that has changed.
  claim before Store.save(_, _, records) {
    made = changed.filter_map(id => record.change_to(id, old @inventory.value, draft))
    if made.is_empty() {
      records == old @history.records
    } else {
      adds(old @history.records, records, made, old @login)
    }
  }

  claim if Store.save returned _ { Store.save(records: @history.records) returned _ }

  var history = copy @history.value
  changes = record.changes_to(changed, @inventory.value, draft)
  if not changes.is_empty() { history.add(changes, Clock.now(), @login) }

  @store.save(draft, history.records) catch e {
    match e {
      io.Error(problem) => {
        @warn("Not saved: {problem}")
        if problem.reason is :missing { _ = @reload() }
      }
      Outdated(_) => {
        @warn("Not saved, as someone else had just changed the file. Try again.")
        _ = @reload()
      }
    }

    return
  }

  selected = selection else changed[0]
  if draft.has(selected) { @tree.select(draft, selected) } else { @tree.refresh(draft) }
  @inventory = Frozen.of(draft)
  @history = Frozen.of(history)
  @carry_mode_over()
  @notice = :done(message)
  @file_problem = none
}

// Writes a file that has vanished from what's on the screen, unless one is there by now.
pub fn App.write_again(edit self) {
  claim before Store.write_again(_, written, records) {
    identical(written, old @inventory.value) and records == old @history.records
  }

  @store.write_again(@inventory.value, @history.records) catch e {
    @warn(match e.reason {
      :exists if @file_problem is some(:gone) => "Not written, as the file has come back."
      :exists => "Not written, as the file is still there."
      else => "Not written: {e}"
    })

    _ = @reload()
    return
  }

  @notice = :done("Wrote the file again.")
  @file_problem = none
}

// What came of looking at the file. `lost_selection` is up to date too, with another row selected.
pub type Reload = up_to_date | lost_selection | failed

// Loads what others have saved. Ids don't carry over, so that closes any dialog but an audit.
pub fn App.reload(edit self) -> Reload {
  // It never makes a change that wasn't saved look done.
  claim if old @notice is some(:problem(_)) { @notice is some(:problem(_)) }

  changed = @store.load_if_changed(@history.records) catch e {
    @file_problem = match e {
      io.Error(problem) => if problem.reason is :missing { :gone } else { :unreadable("{problem}") }
      file_format.Invalid(problem) => :damaged(problem.reason)
      LacksRecords(_) => :lacks_records
    }

    return :failed
  }

  @file_problem = none
  Contents { inventory: latest, history } = changed else return :up_to_date
  var outcome = Reload.up_to_date
  if @tree.selected() is some(id) and tree.counterpart(@inventory.value, latest, id) is none {
    @warn_too("{@inventory.at(id).tag} is no longer listed, so the selection has moved.")
    outcome = :lost_selection
  }

  @tree = @tree.carried_over(@inventory.value, latest)
  @inventory = Frozen.of(latest)
  @history = Frozen.of(history)
  @carry_mode_over()
  outcome
}

// Once the inventory has been replaced, a dialog closes, and an audit goes on with its scans.
fn App.carry_mode_over(edit self) {
  :auditing(screen) = replace(edit @mode, :browsing) else return
  if screen.carried_over(@inventory) is some(latest) {
    @mode = :auditing(latest)
  } else {
    tag = screen.audit.inventory.at(screen.audit.room).tag
    @warn_too("The audit has ended, as no room has the tag {tag} now.")
  }
}
