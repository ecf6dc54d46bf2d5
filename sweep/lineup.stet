// A sequence that can be searched, and changed anywhere, in logarithmic time.
//
// It's an AVL tree whose nodes are also a circular linked list, so neighbors take constant time. It
// never compares items itself, so the caller can reorder them by swapping them between slots.

part proofs/lineup_shape
part proofs/lineup_edits

// A place in a Lineup. It stays valid until it's removed, and may then be used again.
pub type Slot = Size

// The slot that's below the lowest item and above the highest. In the tree, it stands for a missing
// child, and has the root as its right child.
pub const sentinel: Slot = 0

type Node<T: Plain> {
  item: T,
  below: Slot = sentinel,
  above: Slot = sentinel,
  parent: Slot = sentinel,
  left: Slot = sentinel,
  right: Slot = sentinel,
  height: Size = 0,
}

pub type Lineup<T: Plain> { nodes: List<Node<T>>, vacant: List<Slot>, shape: ProofOnly<Shape> }

pub spec fn Lineup.size(self) -> Int { @shape.slots.size }

// Counts up from 0 at the bottom. The sentinel is at every index that's out of range.
pub spec fn Lineup.slot_at(self, index: Int) -> Slot {
  if 0 <= index < @size() { @shape.slots[index] } else { sentinel }
}

// The sentinel's index is -1. A slot that isn't in use may have any.
pub spec fn Lineup.index_of(self, slot: Slot) -> Int { @shape.place(slot).index }

pub spec fn Lineup.has(self, slot: Slot) -> Bool { @shape.place(slot).is_used }

pub spec fn Lineup.item_at(self, index: Int) -> T {
  require @is_list(), 0 <= index < @size()

  proof list_at(self, index)

  @nodes[@slot_at(index)].item
}

pub spec fn Lineup.items(self) -> [T] {
  opaque

  require @is_list()
  claim result.size == @size()
    and every index in 0..@size() { identical(result[index], @item_at(index)) }

  range_list(0, @size()).map(index => @item_at(index))
}

pub spec fn Lineup.is_valid(self) -> Bool {
  opaque

  claim if result { @is_list() }

  @is_list() and @is_tree() and @is_balanced_except(sentinel)
}

// The filler is the sentinel's item, which isn't part of the sequence.
pub fn Lineup.new(filler: T) -> Lineup<T> {
  claim result.is_valid() and result.size() == 0

  Lineup { nodes: [Node { item: filler }], vacant: [], shape: proof_only(Shape.empty()) }
}

pub fn Lineup.item(self, slot: Slot) -> T { @nodes[slot].item }
pub fn Lineup.below(self, slot: Slot) -> Slot { @nodes[slot].below }
pub fn Lineup.above(self, slot: Slot) -> Slot { @nodes[slot].above }

pub fn Lineup.set_item(edit self, slot: Slot, item: T) {
  proved require @is_valid(), @has(slot)
  claim @is_valid() and @size() == old @size()
  claim every other: Slot { @has(other) == (old self).has(other) }
  claim every index: Int { @slot_at(index) == (old self).slot_at(index) }
  claim every index in 0..@size() {
    identical(
      @item_at(index),
      if @slot_at(index) == slot { item } else { (old self).item_at(index) },
    )
  }

  claim never panics

  spec was = self
  @nodes[slot].item = item
  proof same_links_are_valid(was, self)
}

// Returns the highest slot whose item passes, or else the sentinel. Those that pass have to be
// below those that don't.
pub fn Lineup.highest_where(self, passes: fn(T) -> Bool) -> Slot {
  proved require @is_valid()
  claim result == sentinel or (@has(result) and passes(@item(result)))
  claim @above(result) == sentinel or not passes(@item(@above(result)))

  var found = sentinel, slot = @nodes[sentinel].right
  spec var high = @size()
  while slot != sentinel {
    invariant found == sentinel or (@has(found) and passes(@item(found)))
    invariant high == @size() or (0 <= high < @size() and not passes(@item_at(high)))
    invariant @covers(slot, @index_of(found) + 1, high)
    decreases high - @index_of(found)

    proof list_around(self, slot)
    node = @nodes[slot]
    if passes(node.item) {
      (found, slot) = (slot, node.right)
    } else {
      spec high = @index_of(slot)
      slot = node.left
    }
  }

  proof list_around(self, found)
  found
}

// Adds an item directly above a slot, which may be the sentinel.
pub fn Lineup.insert_above(edit self, below: Slot, item: T) -> Slot {
  spec at = (old self).index_of(below) + 1

  proved require @is_valid(), below == sentinel or @has(below)
  claim @is_valid() and @size() == old @size() + 1 and not (old self).has(result)
  claim every slot: Slot { @has(slot) == (slot == result or (old self).has(slot)) }
  claim @slot_at(at) == result and identical(@item_at(at), item)
  claim every index in 0..@size() {
    old_index = index - Int(index > at)
    index == at
      or (@slot_at(index) == (old self).slot_at(old_index)
        and identical(@item_at(index), (old self).item_at(old_index)))
  }

  claim never panics

  spec was = self
  proof list_around(self, below)
  above = @above(below)

  // If one neighbor's facing child is taken, the other's is free.
  proof neighbors_have_room(self, below)
  proof list_has_room(self)
  parent = if @nodes[below].right == sentinel { below } else { above }
  node = Node { item, below, above, parent, height: 1 }
  slot = @vacant.pop() else @nodes.size
  if slot == @nodes.size { @nodes.push(node) } else { @nodes[slot] = node }

  @nodes[below].above = slot
  @nodes[above].below = slot
  if parent == below { @set_right(parent, slot) } else { @set_left(parent, slot) }

  @shape = proof_only(@shape.with_leaf(slot, at))
  prove @is_list_with(was, slot, at)
  proof inserting_keeps_the_list(was, self, slot, at)
  prove every other: Slot {
    @links(other) == was.links_with_leaf(slot, parent, parent == below, other)
  }

  proof inserting_keeps_the_tree(was, self, slot, below, parent)
  @rebalance_from(parent)
  slot
}

pub fn Lineup.remove(edit self, slot: Slot) {
  spec at = (old self).index_of(slot)

  require slot != sentinel
  proved require @is_valid(), @has(slot)
  claim @is_valid() and @size() == old @size() - 1
  claim every other: Slot { @has(other) == (other != slot and (old self).has(other)) }
  claim every index in 0..@size() {
    old_index = index + Int(index >= at)
    @slot_at(index) == (old self).slot_at(old_index)
      and identical(@item_at(index), (old self).item_at(old_index))
  }

  claim never panics

  spec was = self
  proof list_around(self, slot)
  proof family_of(self, slot)
  node = @nodes[slot]
  @nodes[node.below].above = node.above
  @nodes[node.above].below = node.below
  @vacant.push(slot)
  prove every other: Slot { @links(other) == was.links(other) }
  prove @nodes[slot].parent < @nodes.size and node.left < @nodes.size and node.right < @nodes.size

  if node.left == sentinel or node.right == sentinel {
    @replace_subtree(slot, if node.left == sentinel { node.right } else { node.left })
    @shape = proof_only(@shape.without(slot, at))
    prove @is_list_without(was, slot)
    proof removing_keeps_the_list(was, self, slot)
    prove every other: Slot { @links(other) == was.links_without(slot, other) }
    proof removing_keeps_the_tree(was, self, slot)
    return @rebalance_from(node.parent)
  }

  // The next slot up has no left child, so it can leave its own place and take this one.
  heir = node.above
  proof heir_is_lowest(was, slot, heir)
  prove @nodes[heir].parent < @nodes.size and @nodes[heir].right < @nodes.size
  shortened = if heir == node.right { heir } else { @nodes[heir].parent }
  if heir != node.right {
    @replace_subtree(heir, @nodes[heir].right)
    @set_right(heir, node.right)
  }

  @set_left(heir, node.left)
  prove @nodes[slot].parent == node.parent
  @replace_subtree(slot, heir)
  @nodes[heir].height = node.height
  @shape = proof_only(@shape.with_span_of(heir, slot).without(slot, at + 1))
  prove @is_list_without(was, slot)
  proof removing_keeps_the_list(was, self, slot)
  prove every other: Slot { @links(other) == was.links_with_heir(slot, heir, other) }
  proof inheriting_keeps_the_tree(was, self, slot, heir)
  @rebalance_from(shortened)
}

// Walks toward the root, until a subtree is as tall as it was before the change.
fn Lineup.rebalance_from(edit self, start: Slot) {
  proved require @is_list(), @is_tree(), @needs_balancing_at(start)
  claim @is_valid() and @has_order_of(old self)
  claim never panics

  var slot = start
  while slot != sentinel {
    invariant @is_tree() and @needs_balancing_at(slot) and @has_order_of(old self)
    decreases @size() + 1 - @shape.place(slot).size()

    old_height = @height(slot)
    spec was = self
    top = @balance(slot)
    proof balancing_moves_up(was, self, slot, top)
    if @height(top) == old_height { break }
    slot = @nodes[top].parent
  }

  proof same_order_keeps_the_list(old self, self)
}

// Balances a subtree whose children are balanced, and returns its new top.
fn Lineup.balance(edit self, slot: Slot) -> Slot {
  proved require @is_tree(), @has(slot), @needs_balancing_at(slot)
  claim @is_tree() and @has_order_of(old self) and @is_balanced_from(old self, slot, result)
  claim never panics

  spec was = self
  proof family_of(self, slot)
  proof children_are_short(self, slot)
  lean = @lean(slot)
  if -1 <= lean <= 1 {
    @update_height(slot)
    proof new_height_keeps_the_tree(was, self, slot)
    return slot
  }

  var top = @taller_child(slot)
  spec child = top
  proof family_of(self, top)
  is_zigzag = @lean(top) == -lean.sign()
  if is_zigzag {
    top = @taller_child(top)
    proof family_of(self, top)
    @rotate_up(top)
  }

  spec between = self
  @rotate_up(top)
  proof if is_zigzag {
    two_rotations_balance(was, between, self, slot, child, top)
  } else {
    one_rotation_balances(was, self, slot, top)
  }

  top
}

// Makes a slot the parent of its parent, keeping their order.
fn Lineup.rotate_up(edit self, slot: Slot) {
  spec was = old self

  proved require @is_tree(), @has(slot), @has(@links(slot).parent)
  proved require @heights(slot).is_small(), @heights(@links(slot).parent).is_small()
  claim @is_tree() and @has_order_of(was) and @is_rotation_of(was, slot)
  claim never panics

  proof family_of(self, slot)
  proof family_of(self, @links(slot).parent)
  parent = @nodes[slot].parent
  @replace_subtree(parent, slot)
  if @nodes[parent].left == slot {
    @set_left(parent, @nodes[slot].right)
    @set_right(slot, parent)
  } else {
    @set_right(parent, @nodes[slot].left)
    @set_left(slot, parent)
  }

  @update_height(parent)
  @update_height(slot)
  @shape = proof_only(@shape.rotated(slot, parent))
  prove every other: Slot { @links(other) == was.links_rotated(slot, other) }
  proof rotating_keeps_the_tree(was, self, slot)
}

// Release trick 4: the helpers from here on say what they need. Without that, a user's release
// can't prove that `cut` never panics, since it checks each helper by itself.
fn Lineup.replace_subtree(edit self, slot: Slot, replacement: Slot) {
  proved require slot < @nodes.size, @nodes[slot].parent < @nodes.size, replacement < @nodes.size

  parent = @nodes[slot].parent
  if @nodes[parent].left == slot {
    @set_left(parent, replacement)
  } else {
    @set_right(parent, replacement)
  }
}

// These may set the sentinel's parent, which nothing reads.
fn Lineup.set_left(edit self, parent: Slot, child: Slot) {
  proved require parent < @nodes.size, child < @nodes.size

  @nodes[parent].left = child
  @nodes[child].parent = parent
}

fn Lineup.set_right(edit self, parent: Slot, child: Slot) {
  proved require parent < @nodes.size, child < @nodes.size

  @nodes[parent].right = child
  @nodes[child].parent = parent
}

fn Lineup.height(self, slot: Slot) -> Size {
  proved require slot < @nodes.size

  @nodes[slot].height
}

fn Lineup.update_height(edit self, slot: Slot) {
  proved require @has_nodes_around(slot)
  proved require max(@height(@nodes[slot].left), @height(@nodes[slot].right)) < 1 << 56
  claim never panics

  tallest = max(@height(@nodes[slot].left), @height(@nodes[slot].right))

  // Release trick 4: without this step, a user's release can't see that the new height is a Size,
  // and so can't prove that `cut` never panics.
  prove tallest < 1 << 56
  @nodes[slot].height = 1 + tallest
}

// Returns how much taller a slot's right subtree is than its left.
fn Lineup.lean(self, slot: Slot) -> Int {
  proved require @has_nodes_around(slot)

  @height(@nodes[slot].right) - @height(@nodes[slot].left)
}

fn Lineup.taller_child(self, slot: Slot) -> Slot {
  proved require @has_nodes_around(slot)

  if @lean(slot) > 0 { @nodes[slot].right } else { @nodes[slot].left }
}
