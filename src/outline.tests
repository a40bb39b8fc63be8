import ./helpers/samples { put, shape }

test "containers come before assets, and numbers in tags are in order" {
  var inventory = Inventory.new()
  for tag in ["B1", "a10", "A9", "10", "9"] { put(edit inventory, :room, tag, "") }
  put(edit inventory, :asset, "X", "", "9")
  put(edit inventory, :case, "Y", "", "9")
  put(edit inventory, :cart, "Z", "", "9")
  expect shape(inventory) == "9 .Z .Y .X 10 A9 a10 B1"
}

// Returns the tree for rooms that are added in this order.
fn order_of(tags: [Text]) -> Text {
  var inventory = Inventory.new()
  for tag in tags { put(edit inventory, :room, tag, "") }
  shape(inventory)
}

expect order_of(["R10", "R007"]) == "R007 R10"

type Zeros = Int where 0 <= it <= 3

test "numbers are in order of value, however they're padded and whichever was added first" (
  a: (u8, Zeros),
  b: (u8, Zeros),
) {
  if a == b { return }
  (first, second) = ("R{"0".repeat(a.1)}{a.0}", "R{"0".repeat(b.1)}{b.0}")
  expect order_of([first, second]) == order_of([second, first])
  expect if a.0 < b.0 { order_of([first, second]) == "{first} {second}" }
}
