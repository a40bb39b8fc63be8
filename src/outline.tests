import ./samples { put, shape }

test "containers come before assets, and numbers in tags are in order" {
  var inventory = Inventory.new()
  for tag in ["B1", "a10", "A9", "10", "9"] { put(edit inventory, :room, tag, "") }
  put(edit inventory, :asset, "X", "", "9")
  put(edit inventory, :case, "Y", "", "9")
  put(edit inventory, :cart, "Z", "", "9")
  expect shape(inventory) == "9 .Z .Y .X 10 A9 a10 B1"
}

// Returns the tree for rooms that are added in this order.
fn order_of(tags: [Text]) -> Text {
  var inventory = Inventory.new()
  for tag in tags { put(edit inventory, :room, tag, "") }
  shape(inventory)
}

expect order_of(["R10", "R007"]) == "R007 R10"
