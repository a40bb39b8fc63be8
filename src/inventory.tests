import ./helpers/samples { id_of, put, school, school_shape, shape }

test "an item is where it was added, and a room is nowhere" {
  inventory = school()
  expect inventory.location_of(id_of(inventory, "A-1")) == id_of(inventory, "CS-1")
  expect inventory.location_of(id_of(inventory, "101")) is none
  expect shape(inventory) == school_shape
}

test "a tag is found whatever its case, and is kept as it was typed" {
  var inventory = school()
  put(edit inventory, :asset, " Écran-1 ", " Screen ", "101")
  expect inventory.at(id_of(inventory, "éCRAN-1")).label() == "Écran-1 Screen"
}

test "a tag can't be blank or used twice" {
  var inventory = school()
  expect put(edit inventory, :asset, "  ", "Nothing", "101") fails :blank_tag
  expect put(edit inventory, :room, "a-1", "Annex") fails :tag_in_use("a-1")
  expect shape(inventory) == school_shape
}

// The claims about tags and names take `tag_key` at its word, so these two tests check it.
test "a tag is blank only if it's all spaces" (tag: Text) {
  expect tag_key(tag).is_empty() == tag.chars.all(char => char.is_space())
}

test "two tags are the same only if they differ in case or in spaces at the ends" {
  tags = ["A-1", "A-01", "A-10", "A1", "A 1", "A  1", "A_1", "É-1", "E-1", "甲", "乙"]
  for tag in tags {
    for other in tags {
      expect (tag_key(tag) == tag_key("\t{unicode.lower(other)}\u{a0}")) == (tag == other)
    }
  }
}

fn Inventory.move_tag(edit self, item: Str, destination: Str) {
  @move(id_of(self, item), id_of(self, destination))
}

test "when a cart is wheeled to another room, everything on it goes too" {
  var inventory = school()
  inventory.move_tag("CT-1", "102")
  expect shape(inventory) == "101 .A-3 102 .CT-1 ..CS-1 ...A-1 ...A-2 .A-4"
  expect inventory.place_of(id_of(inventory, "A-1")) == id_of(inventory, "102")
}

test "a cart can't go in itself, or in anything on it" {
  var inventory = school()
  expect inventory.move_tag("CT-1", each("CT-1", "CS-1", "A-1")) fails :inside_itself
  expect shape(inventory) == school_shape
}

test "no other move is refused, whatever the kinds" {
  var inventory = school()
  inventory.move_tag("A-1", "CS-1")
  inventory.move_tag("CS-1", "101")
  inventory.move_tag("CT-1", "A-1")
  expect shape(inventory) == "101 .CS-1 ..A-1 ...CT-1 ..A-2 .A-3 102 .A-4"
}

test "what's checked out is with the person, and so is all that's in it" {
  var inventory = school()
  ann = inventory.check_out(id_of(inventory, "CS-1"), "Ann")
  expect shape(inventory) == "101 .CT-1 .A-3 102 .A-4 Ann .CS-1 ..A-1 ..A-2"
  expect inventory.place_of(id_of(inventory, "A-1")) == ann
  expect inventory.check_out(id_of(inventory, "A-4"), " ann ") == ann
  expect inventory.at(ann).tag == "Ann"
}

test "an item remembers where it came from, even if it's passed on" {
  var inventory = school()
  item = id_of(inventory, "A-4")
  _ = inventory.check_out(item, "Ann")
  _ = inventory.check_out(item, "Bo")
  expect inventory.origin_of(item) == id_of(inventory, "102")
  inventory.remove(id_of(inventory, "102"))
  expect inventory.origin_of(item) is none
}

test "a person is listed only while they have something" {
  var inventory = school()
  _ = inventory.check_out(id_of(inventory, "A-4"), "ANN")
  inventory.move_tag("A-4", "102")
  expect shape(inventory) == school_shape
  _ = inventory.check_out(id_of(inventory, "A-4"), "Ann")
  expect shape(inventory).ends_with("102 Ann .A-4")
}

test "a person's name can look like a tag, but can't be blank" {
  var inventory = school()
  expect inventory.check_out(id_of(inventory, "A-4"), " ") fails :blank_person
  _ = inventory.check_out(id_of(inventory, "A-4"), "101")
  expect shape(inventory).ends_with("102 101 .A-4")
}

test "a container can't be removed from around its contents" {
  var inventory = school()
  expect inventory.remove(id_of(inventory, each("101", "CS-1"))) fails :not_empty
  expect shape(inventory) == school_shape
}
