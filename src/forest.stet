// Which numbered things are inside which, while records are replayed.

pub type Number = Size

type Node { outer: Number? = none, size: Size = 1 }

pub type Forest { nodes: List<Node> }

// Returns a forest of this many things, each of which is in nothing.
pub fn Forest.new(count: Size) -> Forest { Forest { nodes: List.filled(count, Node {}) } }

pub fn Forest.add(edit self) { @nodes.push(Node {}) }

// Returns the outermost thing that `number` is in, or itself if it's in nothing.
pub fn Forest.top(self, number: Number) -> Number {
  var current = number
  while @nodes[current].outer is some(outer) { current = outer }
  current
}

// Takes a thing out of whatever it's in, and returns how many things are inside it at any depth.
pub fn Forest.take_out(edit self, number: Number) -> Size {
  size = @nodes[number].size
  var next = @nodes[number].outer.take()
  while next is some(outer) {
    @nodes[outer].size -= size
    next = @nodes[outer].outer
  }

  size - 1
}

// Puts a thing that has been taken out in `location`, which mustn't be inside it.
pub fn Forest.put(edit self, number: Number, location: Number) {
  size = @nodes[number].size
  @nodes[number].outer = location
  var next = some(location)
  while next is some(outer) {
    @nodes[outer].size += size
    next = @nodes[outer].outer
  }
}
