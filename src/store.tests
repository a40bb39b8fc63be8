import system { FakeDisk }
import tasks
import ./helpers/disk { saved_shape }
import ./helpers/samples { put, school, school_shape, shape }

with Fs, Disk, FileInfo, FileControl = FakeDisk.new()

fn school_with(tag: Str) -> Inventory {
  var inventory = school()
  put(edit inventory, :room, tag, "")
  inventory
}

test "what one copy saves, another loads once" {
  var ours = Store.open("assets.json").0, theirs = Store.open("assets.json").0
  expect ours.load_if_changed([]) is none
  theirs.save(school(), [])
  expect theirs.load_if_changed([]) is none
  expect ours.load_if_changed([]) is some(loaded) and shape(loaded.inventory) == school_shape
  expect ours.load_if_changed([]) is none
}

test "a save never replaces what this copy hasn't read" {
  var ours = Store.open("assets.json").0, theirs = Store.open("assets.json").0
  theirs.save(school(), [])
  expect ours.save(school_with("X"), []) fails Outdated {}
  expect saved_shape() == school_shape

  _ = ours.load_if_changed([])
  ours.save(school_with("X"), [])
  expect theirs.save(school_with("Y"), []) fails Outdated {}
  expect saved_shape() == "{school_shape} X"
}

test "a file that has been damaged isn't replaced either" {
  var store = Store.open("assets.json").0
  store.save(school(), [])
  Fs.files["assets.json"] = copy "half an edit".bytes
  expect store.load_if_changed([]) fails file_format.Invalid { .. }
  expect store.save(school(), []) fails Outdated {}
}

test "of several copies that save at the same time, just one succeeds" {
  var first = Store.open("assets.json").0
  first.save(school(), [])
  tags: List<Text> = ["X", "Y", "Z"]
  simulate(only: [], () => {
    outcomes = tasks.map(tags, tag => {
      var store = copy first
      store.save(school_with(tag), []) catch Outdated(_) { return "" }
      copy tag
    })

    expect saved_shape() == "{school_shape} {outcomes.join("")}"
  })
}

test "a power cut leaves the old inventory or the new one" {
  var store = Store.open("assets.json").0
  store.save(school(), [])
  Disk.power_loss_after = each(0..12)
  var is_saved = true
  store.save(school_with("X"), []) catch _ { is_saved = false }
  Disk.restart(each(0..10))
  expect saved_shape() == "{school_shape} X" or (not is_saved and saved_shape() == school_shape)
}

test "of several copies that write a vanished file again at the same time, just one succeeds" {
  var first = Store.open("assets.json").0
  first.save(school(), [])
  io.remove("assets.json")
  tags: List<Text> = ["X", "Y", "Z"]
  simulate(only: [], () => {
    outcomes = tasks.map(tags, tag => {
      var store = copy first
      store.write_again(school_with(tag), []) catch io.Error { reason: :exists, .. } { return "" }
      copy tag
    })

    expect saved_shape() == "{school_shape} {outcomes.join("")}"
  })
}
