// What a Lineup's list and tree keep true.

part of lineup

// A slot's index in the sequence, and the indexes `low..high` that are in its subtree.
spec data Place { is_used: Bool, index: Int, low: Int, high: Int }

spec fn Place.size(self) -> Int { @high - @low }

// What the links stand for: the slots from the bottom up, and the place of each.
spec data Shape { slots: List<Slot>, places: List<Place> }

spec fn Shape.empty() -> Shape {
  Shape { slots: [], places: [Place { is_used: false, index: -1, low: -1, high: 0 }] }
}

spec fn Shape.place(self, slot: Int) -> Place {
  if 0 <= slot < @places.size { return @places[slot] }
  Place { is_used: false, index: -1, low: 0, high: 0 }
}

// The list's links follow the sequence, and every other slot is vacant.
pub spec fn Lineup.is_list(self) -> Bool {
  opaque
  @nodes.size == @shape.places.size
    and @nodes.size == 1 + @size() + @vacant.size
    and not @has(sentinel)
    and @index_of(sentinel) == -1
    and @nodes[sentinel].above == @slot_at(0)
    and @nodes[sentinel].below == @slot_at(@size() - 1)
    and (every index in 0..@size() { @is_listed_at(index) })
    and (every slot in 0..@nodes.size { not @has(slot) or @is_in_list(slot) })
    and every j in 0..@vacant.size {
      sentinel < @vacant[j] < @nodes.size
        and not @has(@vacant[j])
        and every i in 0..j { @vacant[i] != @vacant[j] }
    }
}

spec fn Lineup.is_listed_at(self, index: Int) -> Bool {
  opaque
  @has(@slot_at(index)) and @index_of(@slot_at(index)) == index
}

spec fn Lineup.is_in_list(self, slot: Slot) -> Bool {
  opaque
  index = @index_of(slot)
  sentinel < slot < @nodes.size
    and @slot_at(index) == slot
    and @nodes[slot].below == @slot_at(index - 1)
    and @nodes[slot].above == @slot_at(index + 1)
}

// Says what's at an index, which may be out of range.
pub proof fn list_at<T: Plain>(lineup: Lineup<T>, index: Int) {
  require lineup.is_list()

  spec slot = lineup.slot_at(index)
  claim slot < lineup.slot_count() and not lineup.has(sentinel) and lineup.index_of(sentinel) == -1
  claim (slot != sentinel) == (0 <= index < lineup.size())
  claim if slot != sentinel { lineup.has(slot) and lineup.index_of(slot) == index }
  claim if -1 <= index < lineup.size() { lineup.above(slot) == lineup.slot_at(index + 1) }
  claim if 0 <= index <= lineup.size() { lineup.below(slot) == lineup.slot_at(index - 1) }
}

pub spec fn Lineup.slot_count(self) -> Int { @nodes.size }

// Says where a slot is, and what's on either side of it.
pub proof fn list_around<T: Plain>(lineup: Lineup<T>, slot: Slot) {
  require lineup.is_list(), slot == sentinel or lineup.has(slot)

  spec index = lineup.index_of(slot)
  claim slot < lineup.slot_count() and lineup.slot_at(index) == slot and -1 <= index < lineup.size()
  claim (slot == sentinel) == (index == -1) and lineup.has(slot) == (slot != sentinel)
  claim lineup.above(slot) == lineup.slot_at(index + 1) and lineup.above(slot) < lineup.slot_count()
  claim if slot != sentinel { lineup.below(slot) == lineup.slot_at(index - 1) }
  claim lineup.below(slot) < lineup.slot_count()
  claim lineup.above(slot) == sentinel
    or (lineup.has(lineup.above(slot)) and lineup.index_of(lineup.above(slot)) == index + 1)
}

proof fn list_has_room<T: Plain>(lineup: Lineup<T>) {
  require lineup.is_list()
  claim if lineup.vacant.last() is some(slot) {
    sentinel < slot < lineup.nodes.size and not lineup.has(slot)
  }
}

// Nothing has changed but the tree.
spec fn Lineup.has_order_of(self, other: Lineup<T>) -> Bool {
  @shape.slots == other.shape.slots
    and @vacant == other.vacant
    and @nodes.size == other.nodes.size
    and @shape.places.size == other.shape.places.size
    and every slot in 0..@nodes.size {
      (node, was) = (@nodes[slot], other.nodes[slot])
      identical(node.item, was.item)
        and node.below == was.below
        and node.above == was.above
        and @has(slot) == other.has(slot)
        and @index_of(slot) == other.index_of(slot)
    }
}

// A node's part in the tree. The sentinel's parent is left out, since nothing reads it.
spec data Links { parent: Slot, left: Slot, right: Slot, height: Int }

spec fn Lineup.links(self, slot: Slot) -> Links {
  if slot >= @nodes.size {
    return Links { parent: sentinel, left: sentinel, right: sentinel, height: 0 }
  }

  node = @nodes[slot]
  parent = if slot == sentinel { sentinel } else { node.parent }
  Links { parent, left: node.left, right: node.right, height: node.height }
}

// Whether a slot and both its children have nodes to read.
spec fn Lineup.has_nodes_around(self, slot: Slot) -> Bool {
  slot < @nodes.size and @nodes[slot].left < @nodes.size and @nodes[slot].right < @nodes.size
}

// Each subtree has a stretch of the sequence, and the root has all of it.
pub spec fn Lineup.is_tree(self) -> Bool {
  @size() < @nodes.size
    and @nodes.size == @shape.places.size
    and @links(sentinel).left == sentinel
    and @links(sentinel).height == 0
    and @shape.place(sentinel) == Place { is_used: false, index: -1, low: -1, high: @size() }
    and @is_child(@links(sentinel).right, sentinel, 0, @size())
    and every slot: Slot { not @has(slot) or @is_in_tree(slot) }
}

spec fn Lineup.is_in_tree(self, slot: Slot) -> Bool {
  opaque
  (links, place) = (@links(slot), @shape.place(slot))
  0 <= place.low <= place.index < place.high <= @size()
    and @is_child(links.left, slot, place.low, place.index)
    and @is_child(links.right, slot, place.index + 1, place.high)
    and (links.parent == sentinel or @has(links.parent))
    and (@links(links.parent).left == slot or @links(links.parent).right == slot)
}

spec fn Lineup.is_child(self, child: Slot, parent: Slot, low: Int, high: Int) -> Bool {
  @covers(child, low, high) and (child == sentinel or @links(child).parent == parent)
}

spec fn Lineup.covers(self, slot: Slot, low: Int, high: Int) -> Bool {
  if slot == sentinel { return low == high }
  @has(slot) and @shape.place(slot).low == low and @shape.place(slot).high == high
}

// The heights that are stored for a slot and its children.
spec data Heights { own: Int, left: Int, right: Int }

spec fn Lineup.heights(self, slot: Slot) -> Heights {
  opaque

  claim result.own >= 0 and result.left >= 0 and result.right >= 0

  links = @links(slot)
  Heights { own: links.height, left: @links(links.left).height, right: @links(links.right).height }
}

spec fn Heights.of(left: Int, right: Int) -> Heights {
  Heights { own: 1 + max(left, right), left, right }
}

spec fn Heights.is_balanced(self) -> Bool {
  @own == 1 + max(@left, @right) and -1 <= @left - @right <= 1
}

// It was balanced until one of its subtrees grew or shrank by at most 1.
spec fn Heights.is_nearly_balanced(self) -> Bool {
  lean = (@left - @right).abs()
  lean <= 2 and 0 <= @own - max(@left, @right) <= 2 - Int(lean == 2)
}

spec fn Heights.is_small(self) -> Bool { @left < 1 << 50 and @right < 1 << 50 }

pub spec fn Lineup.is_balanced_except(self, odd: Slot) -> Bool {
  every slot: Slot {
    slot == odd or not @has(slot) or @heights(slot).is_balanced()
  }
}

spec fn Lineup.needs_balancing_at(self, slot: Slot) -> Bool {
  @is_balanced_except(slot)
    and (slot == sentinel or (@has(slot) and @heights(slot).is_nearly_balanced()))
}

// Says how a slot is tied to its children and its parent.
proof fn family_of<T: Plain>(lineup: Lineup<T>, slot: Slot) {
  require lineup.is_tree(), lineup.has(slot)

  spec (links, place) = (lineup.links(slot), lineup.shape.place(slot))
  spec (parent, around) = (lineup.links(links.parent), lineup.shape.place(links.parent))
  claim 0 <= place.low <= place.index < place.high <= lineup.size()
  claim lineup.is_child(links.left, slot, place.low, place.index)
  claim lineup.is_child(links.right, slot, place.index + 1, place.high)
  claim links.parent == sentinel or lineup.has(links.parent)
  claim parent.left != parent.right
  claim (parent.left == slot
      and place.low == around.low
      and place.high == around.index
      and around.index < around.high)
    or (parent.right == slot
      and place.low == around.index + 1
      and place.high == around.high
      and around.low <= around.index)
  claim lineup.heights(slot) == Heights {
    own: links.height,
    left: lineup.links(links.left).height,
    right: lineup.links(links.right).height,
  }

  claim links.height
    == if parent.left == slot {
      lineup.heights(links.parent).left
    } else {
      lineup.heights(links.parent).right
    }
}

proof fn height_is_small<T: Plain>(lineup: Lineup<T>, slot: Slot, odd: Slot) {
  require lineup.is_tree(), lineup.is_balanced_except(odd)

  spec place = lineup.shape.place(slot)

  require slot == sentinel
    or (lineup.has(slot) and not (place.low <= lineup.index_of(odd) < place.high))
  decreases if slot == sentinel { 0 } else { place.size().abs() + 1 }

  claim lineup.links(slot).height <= if slot == sentinel { 0 } else { place.size() }

  if slot != sentinel {
    height_is_small(lineup, lineup.links(slot).left, odd)
    height_is_small(lineup, lineup.links(slot).right, odd)
  }
}

proof fn children_are_short<T: Plain>(lineup: Lineup<T>, slot: Slot) {
  require lineup.is_tree(), lineup.has(slot), lineup.is_balanced_except(slot)
  claim lineup.heights(slot).left <= 1 << 48 and lineup.heights(slot).right <= 1 << 48

  height_is_small(lineup, lineup.links(slot).left, slot)
}

proof fn lowest_has_no_left<T: Plain>(lineup: Lineup<T>, slot: Slot) {
  require lineup.is_list(), lineup.is_tree(), lineup.has(slot)

  spec place = lineup.shape.place(slot)
  spec lowest = lineup.slot_at(place.low)

  decreases place.size().abs()

  claim lineup.has(lowest) and lineup.links(lowest).left == sentinel
  claim lowest == slot or lineup.links(lineup.links(lowest).parent).left == lowest
  claim lineup.shape.place(lowest).high <= place.high
  claim lowest == slot or lineup.shape.place(lineup.links(lowest).parent).high <= place.high

  family_of(lineup, slot)
  list_around(lineup, slot)
  if lineup.links(slot).left != sentinel { lowest_has_no_left(lineup, lineup.links(slot).left) }
}

proof fn next_has_a_left<T: Plain>(lineup: Lineup<T>, slot: Slot) {
  require lineup.is_list(), lineup.is_tree(), lineup.has(slot)

  spec place = lineup.shape.place(slot)

  decreases (lineup.size() - place.size()).abs()

  claim place.high == lineup.size() or lineup.links(lineup.slot_at(place.high)).left != sentinel

  family_of(lineup, slot)
  parent = lineup.links(slot).parent
  if parent != sentinel {
    if lineup.links(parent).right == slot { next_has_a_left(lineup, parent) }
  }
}

// Of two neighbors, just one has no child on the side that faces the other.
proof fn neighbors_have_room<T: Plain>(lineup: Lineup<T>, below: Slot) {
  require lineup.is_list(), lineup.is_tree(), below == sentinel or lineup.has(below)

  spec above = lineup.slot_at(lineup.index_of(below) + 1)
  claim (lineup.links(below).right != sentinel)
    == (above != sentinel and lineup.links(above).left == sentinel)

  if lineup.links(below).right != sentinel {
    lowest_has_no_left(lineup, lineup.links(below).right)
  } else if below != sentinel {
    next_has_a_left(lineup, below)
  }
}
