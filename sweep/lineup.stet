// A sequence that can be searched, and changed anywhere, in logarithmic time.
//
// It's an AVL tree whose nodes are also a circular linked list, so neighbors take constant time. It
// never compares items itself, so the caller can reorder them by swapping them between slots.

// A place in a Lineup. It stays valid until it's removed, and may then be used again.
pub type Slot = Size

// The slot that's below the lowest item and above the highest. In the tree, it stands for a missing
// child, and has the root as its right child.
pub const edge: Slot = 0

type Node<T: Plain> {
  item: T,
  below: Slot = edge,
  above: Slot = edge,
  parent: Slot = edge,
  left: Slot = edge,
  right: Slot = edge,
  height: Size = 0,
}

pub type Lineup<T: Plain> { nodes: List<Node<T>>, vacant: List<Slot> }

// The filler is the edge's item, which isn't part of the sequence.
pub fn Lineup.new(filler: T) -> Lineup<T> { Lineup { nodes: [Node { item: filler }], vacant: [] } }

pub fn Lineup.item(self, slot: Slot) -> edit T { @nodes[slot].item }
pub fn Lineup.below(self, slot: Slot) -> Slot { @nodes[slot].below }
pub fn Lineup.above(self, slot: Slot) -> Slot { @nodes[slot].above }

// Returns the highest slot whose item passes, or else the edge. Those that pass have to be below
// those that don't.
pub fn Lineup.highest_where(self, passes: fn(T) -> Bool) -> Slot {
  var found = edge, slot = @nodes[edge].right
  while slot != edge {
    node = @nodes[slot]
    if passes(node.item) { (found, slot) = (slot, node.right) } else { slot = node.left }
  }

  found
}

// Adds an item directly above a slot, which may be the edge.
pub fn Lineup.insert_above(edit self, below: Slot, item: T) -> Slot {
  above = @above(below)

  // If one neighbor's facing child is taken, the other's is free.
  parent = if @nodes[below].right == edge { below } else { above }
  node = Node { item, below, above, parent, height: 1 }
  slot = @vacant.pop() else @nodes.size
  if slot == @nodes.size { @nodes.push(node) } else { @nodes[slot] = node }

  @nodes[below].above = slot
  @nodes[above].below = slot
  if parent == below { @set_right(parent, slot) } else { @set_left(parent, slot) }
  @rebalance_from(parent)
  slot
}

pub fn Lineup.remove(edit self, slot: Slot) {
  require slot != edge

  node = @nodes[slot]
  @nodes[node.below].above = node.above
  @nodes[node.above].below = node.below
  @vacant.push(slot)

  if node.left == edge or node.right == edge {
    @replace_subtree(slot, if node.left == edge { node.right } else { node.left })
    return @rebalance_from(node.parent)
  }

  // The next slot up has no left child, so it can leave its own place and take this one.
  heir = node.above
  shortened = if heir == node.right { heir } else { @nodes[heir].parent }
  if heir != node.right {
    @replace_subtree(heir, @nodes[heir].right)
    @set_right(heir, node.right)
  }

  @set_left(heir, node.left)
  @replace_subtree(slot, heir)
  @nodes[heir].height = node.height
  @rebalance_from(shortened)
}

// Walks toward the root, until a subtree is as tall as it was before the change.
fn Lineup.rebalance_from(edit self, start: Slot) {
  var slot = start
  while slot != edge {
    old_height = @height(slot)
    top = @balance(slot)
    if @height(top) == old_height { return }
    slot = @nodes[top].parent
  }
}

// Balances a subtree whose children are balanced, and returns its new top.
fn Lineup.balance(edit self, slot: Slot) -> Slot {
  lean = @lean(slot)
  if -1 <= lean <= 1 {
    @update_height(slot)
    return slot
  }

  var top = @taller_child(slot)
  if @lean(top) == -lean.sign() {
    top = @taller_child(top)
    @rotate_up(top)
  }

  @rotate_up(top)
  top
}

// Makes a slot the parent of its parent, keeping their order.
fn Lineup.rotate_up(edit self, slot: Slot) {
  parent = @nodes[slot].parent
  @replace_subtree(parent, slot)
  if @nodes[parent].left == slot {
    @set_left(parent, @nodes[slot].right)
    @set_right(slot, parent)
  } else {
    @set_right(parent, @nodes[slot].left)
    @set_left(slot, parent)
  }

  @update_height(parent)
  @update_height(slot)
}

fn Lineup.replace_subtree(edit self, slot: Slot, replacement: Slot) {
  parent = @nodes[slot].parent
  if @nodes[parent].left == slot {
    @set_left(parent, replacement)
  } else {
    @set_right(parent, replacement)
  }
}

// These may set the edge's parent, which nothing reads.
fn Lineup.set_left(edit self, parent: Slot, child: Slot) {
  @nodes[parent].left = child
  @nodes[child].parent = parent
}

fn Lineup.set_right(edit self, parent: Slot, child: Slot) {
  @nodes[parent].right = child
  @nodes[child].parent = parent
}

fn Lineup.height(self, slot: Slot) -> Size { @nodes[slot].height }

fn Lineup.update_height(edit self, slot: Slot) {
  @nodes[slot].height = 1 + max(@height(@nodes[slot].left), @height(@nodes[slot].right))
}

// Returns how much taller a slot's right subtree is than its left.
fn Lineup.lean(self, slot: Slot) -> Int { @height(@nodes[slot].right) - @height(@nodes[slot].left) }

fn Lineup.taller_child(self, slot: Slot) -> Slot {
  if @lean(slot) > 0 { @nodes[slot].right } else { @nodes[slot].left }
}
