import ./helpers/samples { id_of, school, shape }

// Returns the missing tags and the unexpected ones.
fn listed(inventory: Inventory, audit: Audit) -> (Text, Text) {
  findings = audit.findings()
  missing = findings.missing.map(id => copy inventory.at(id).tag)
  (missing.join(" "), findings.unexpected.map(scan => copy scan.tag).join(" "))
}

fn audit_lab(inventory: Inventory, tags: [Str]) -> (Text, Text) {
  var audit = Audit.new(Frozen.of(inventory), id_of(inventory, "101"))
  for tag in tags { _ = audit.scan(tag) }
  listed(inventory, audit)
}

test "every tag in the room has to be scanned, however deep it is" {
  expect audit_lab(school(), []) == ("CT-1 CS-1 A-1 A-2 A-3", "")
  expect audit_lab(school(), ["CT-1", "CS-1"]) == ("A-1 A-2 A-3", "")
  expect audit_lab(school(), ["a-3", " A-2 ", "A-1", "CS-1", "CT-1"]) == ("", "")
}

test "a tag from elsewhere, or one that's unknown, is unexpected once" {
  expect audit_lab(school(), ["A-4", "Z-9", "z-9", "102", "a-4"]).1 == "A-4 Z-9 102"
}

test "a blank scan and the room's own tag don't count" {
  expect audit_lab(school(), ["", " ", "101"]) == audit_lab(school(), [])
}

test "what's checked out isn't missing, and is unexpected if it turns up" {
  var inventory = school()
  _ = inventory.check_out(id_of(inventory, "CS-1"), "Ann")
  expect audit_lab(inventory, ["CT-1", "A-3", "A-1"]) == ("", "A-1")
}

test "undo forgets the scans from the latest back" {
  inventory = school()
  var audit = Audit.new(Frozen.of(inventory), id_of(inventory, "102"))
  expect audit.scan("A-4") is :found and audit.scan("oops") is :unexpected
  expect audit.scan("a-4") is :repeated
  expect audit.undo()?.tag == "oops" and listed(inventory, audit) == ("", "")
  expect audit.undo()?.tag == "A-4" and listed(inventory, audit) == ("A-4", "")
  expect audit.undo() is none
}

// Returns how many scanned items an audit of 102 brings, the tags that it moves, and the outcome.
fn bring_to_library(inventory: Inventory, tags: [Str]) -> (Size, Text, Text) {
  var audit = Audit.new(Frozen.of(inventory), id_of(inventory, "102"))
  for tag in tags { _ = audit.scan(tag) }
  (after, moved) = audit.with_strays_brought()
  (audit.strays().size, moved.map(id => copy inventory.at(id).tag).join(" "), shape(after))
}

test "items are brought in the order scanned, and out of containers that weren't scanned" {
  expect bring_to_library(school(), ["A-4", "A-3", "A-2"])
    == (2, "A-3 A-2", "101 .CT-1 ..CS-1 ...A-1 102 .A-2 .A-3 .A-4")
}

test "what's inside a container that's brought stays inside it, whichever was scanned first" {
  tags = each(["CT-1", "A-1"], ["A-1", "CT-1"], ["CS-1", "CT-1"])
  expect bring_to_library(school(), tags)
    == (2, "CT-1", "101 .A-3 102 .CT-1 ..CS-1 ...A-1 ...A-2 .A-4")
}

test "an unknown tag, a room and what's with a person aren't brought" {
  var inventory = school()
  _ = inventory.check_out(id_of(inventory, "CS-1"), "Bo")
  expect bring_to_library(inventory, ["Z-9", "101", "A-1", "CS-1", "Bo"])
    == (0, "", shape(inventory))
}
