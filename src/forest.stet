// Which numbered things are inside which, while records are replayed. Going outward a link at a
// time would take half a minute for 50,000 records of deeply nested items. So this is a link-cut
// tree (Sleator and Tarjan), whose calls take logarithmic time on average, however deep things are.
//
// The forest is divided into *paths*, each of which goes inward from some thing. A path is kept as
// a splay tree, with its outer part on the left.

pub type Number = Size

const left = 0
const right = 1

type Node {
  children: [Number?; 2] = [none, none],
  // Its parent in the splay tree. For the root, it's what the whole path is in.
  up: Number? = none,
  // Counts this thing, and all that's inside it by way of other paths.
  weight: Size = 1,
  // The sum of its own weight and its children's totals.
  total: Size = 1,
}

pub type Forest { nodes: List<Node> }

// Returns a forest of this many things, each of which is in nothing.
pub fn Forest.new(count: Size) -> Forest { Forest { nodes: List.filled(count, Node {}) } }

pub fn Forest.add(edit self) { @nodes.push(Node {}) }

// Returns the outermost thing that `number` is in, or itself if it's in nothing.
pub fn Forest.top(edit self, number: Number) -> Number {
  @expose(number)
  var current = number
  while @nodes[current].children[left] is some(outer) { current = outer }
  @splay(current)  // Without this, the next call could take as long again.
  current
}

// Takes a thing out of whatever it's in, and returns how many things are inside it at any depth.
pub fn Forest.take_out(edit self, number: Number) -> Size {
  @expose(number)
  if @nodes[number].children[left] is some(outer) { @nodes[outer].up = none }
  @set_child(number, left, none)
  @nodes[number].total - 1
}

// Puts a thing that has been taken out in `location`, which mustn't be inside it.
pub fn Forest.put(edit self, number: Number, location: Number) {
  @expose(number)
  @expose(location)
  @set_child(location, right, number)
}

// Makes one path from the outermost thing to `number`, with `number` at its splay tree's root.
fn Forest.expose(edit self, number: Number) {
  var inner: Number? = none, next = some(number)
  while next is some(current) {
    @splay(current)
    @nodes[current].weight += @total(@nodes[current].children[right]) - @total(inner)
    @set_child(current, right, inner)
    inner = current
    next = @nodes[current].up
  }

  @splay(number)
}

// Makes `number` the root of its splay tree.
fn Forest.splay(edit self, number: Number) {
  while @parent_and_side(number) is some((parent, side)) {
    if @parent_and_side(parent) is some((_, parents_side)) {
      @rotate(if side == parents_side { parent } else { number })
    }

    @rotate(number)
  }
}

// Swaps a node with its parent, and keeps the order of the path.
fn Forest.rotate(edit self, number: Number) {
  (parent, side) = @parent_and_side(number) else panic("a root isn't rotated")
  if @parent_and_side(parent) is some((above, parents_side)) {
    @nodes[above].children[parents_side] = number
  }

  @nodes[number].up = @nodes[parent].up
  @set_child(parent, side, @nodes[number].children[1 - side])
  @set_child(number, 1 - side, parent)
}

// Returns none for the root of a splay tree.
fn Forest.parent_and_side(self, number: Number) -> (Number, Size)? {
  parent = try @nodes[number].up
  (parent, try @nodes[parent].children.find(number))
}

fn Forest.set_child(edit self, parent: Number, side: Size, child: Number?) {
  @nodes[parent].children[side] = child
  if child is some(number) { @nodes[number].up = parent }
  @nodes[parent].total = @nodes[parent].weight + @nodes[parent].children.sum(each => @total(each))
}

fn Forest.total(self, root: Number?) -> Size {
  if root is some(number) { @nodes[number].total } else { 0 }
}
