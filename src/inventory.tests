import ./samples { id_of, put, school, school_shape, shape }

test "an item is where it was added, and a room is nowhere" {
  inventory = school()
  expect inventory.location_of(id_of(inventory, "A-1")) == id_of(inventory, "CS-1")
  expect inventory.location_of(id_of(inventory, "101")) is none
  expect shape(inventory) == school_shape
}

test "a tag is found whatever its case, and is kept as it was typed" {
  var inventory = school()
  put(edit inventory, :asset, " Écran-1 ", " Screen ", "101")
  expect inventory.at(id_of(inventory, "éCRAN-1")).label() == "Écran-1 Screen"
}

test "a tag can't be blank or used twice" {
  var inventory = school()
  expect put(edit inventory, :asset, "  ", "Nothing", "101") fails :blank_tag
  expect put(edit inventory, :room, "a-1", "Annex") fails :tag_in_use("a-1")
  expect shape(inventory) == school_shape
}
