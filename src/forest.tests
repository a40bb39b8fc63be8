import random

// The plain version goes outward a link at a time. `outers` has what each thing is directly in.
fn way_out(outers: [Number?], number: Number) -> List<Number> {
  if outers[number] is some(outer) { [number] + way_out(outers, outer) } else { [number] }
}

test "a forest agrees with plain links" (seed: u64) {
  count = each(3, 12, 40)
  var rng = random.new(seed), forest = Forest.new(count), outers = List<Number?>()
  outers.grow_by(count, none)
  for _ in 0..200 {
    (item, location, asked) = (rng.below(count), rng.below(count), rng.below(count))
    inside = List.filled_by(count, other => way_out(outers, other)[1..].has(item))
    expect forest.take_out(item) == inside.count(is_inside => is_inside)
    outers[item] = none
    if location != item and not inside[location] {
      forest.put(item, location)
      outers[item] = location
    }

    expect forest.top(asked) == way_out(outers, asked).last()
  }
}
