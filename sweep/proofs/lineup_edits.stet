// What each edit does to a Lineup's links, and why that leaves it valid.

part of lineup

spec fn Links.with_child(self, child: Slot, replacement: Slot) -> Links {
  if @left == child {
    Links { ..self, left: replacement }
  } else {
    Links { ..self, right: replacement }
  }
}

proof fn same_order_keeps_the_list<T: Plain>(was: Lineup<T>, now: Lineup<T>) {
  require was.is_list(), now.has_order_of(was)
  claim now.is_list()
}

proof fn same_links_are_valid<T: Plain>(was: Lineup<T>, now: Lineup<T>) {
  require was.is_valid(),
    now.shape == was.shape,
    now.vacant == was.vacant,
    now.nodes.size == was.nodes.size
  require every slot: Slot { now.links(slot) == was.links(slot) }
  require every slot in 0..now.nodes.size {
    now.above(slot) == was.above(slot) and now.below(slot) == was.below(slot)
  }

  claim now.is_valid()

  unfold was.is_list()

  prove every slot: Slot { not now.has(slot) or now.is_in_tree(slot) }
}

// Inserting.

spec fn Shape.with_leaf(self, slot: Slot, at: Int) -> Shape {
  opaque

  require 0 <= at <= @slots.size
  claim result.slots.size == @slots.size + 1 and result.places.size == max(@places.size, slot + 1)
  claim every index in 0..result.slots.size {
    result.slots[index] == if index == at { slot } else { @slots[index - Int(index > at)] }
  }

  claim every other in 0..result.places.size {
    result.places[other] == @place_with_leaf(slot, at, other)
  }

  Shape {
    slots: @slots[..at] + [slot] + @slots[at..],
    places: range_list(0, max(@places.size, slot + 1))
      .map(other => @place_with_leaf(slot, at, other)),
  }
}

spec fn Shape.place_with_leaf(self, slot: Slot, at: Int, other: Int) -> Place {
  if other == slot {
    return Place { is_used: true, index: at, low: at, high: at + 1 }
  }

  Place { is_used, index, low, high } = @place(other)
  Place {
    is_used,
    index: index + Int(index >= at),
    low: low + Int(low > at),
    high: high + Int(high >= at),
  }
}

spec fn Lineup.is_list_with(self, was: Lineup<T>, slot: Slot, at: Int) -> Bool {
  (below, above) = (was.slot_at(at - 1), was.slot_at(at))
  0 <= at <= was.size()
    and @shape == was.shape.with_leaf(slot, at)
    and (if was.vacant.last() is some(last) {
      slot == last
        and @nodes.size == was.nodes.size
        and @vacant == was.vacant[..was.vacant.size - 1]
    } else {
      slot == was.nodes.size and @nodes.size == slot + 1 and @vacant == []
    })
    and every other in 0..@nodes.size {
      node = @nodes[other]
      if other == slot {
        node.below == below and node.above == above
      } else {
        identical(node.item, was.nodes[other].item)
          and node.below == (if other == above { slot } else { was.nodes[other].below })
          and node.above == (if other == below { slot } else { was.nodes[other].above })
      }
    }
}

proof fn inserting_keeps_the_list<T: Plain>(was: Lineup<T>, now: Lineup<T>, slot: Slot, at: Int) {
  require was.is_list(), now.is_list_with(was, slot, at)
  claim now.is_list() and slot != sentinel and not was.has(slot)
  claim every index in 0..now.size() {
    index == at or (now.slot_at(index) != slot and now.slot_at(index) < was.nodes.size)
  }

  prove every index in 0..now.size() { now.is_listed_at(index) } by {
    list_at(was, index - Int(index > at))
  }

  prove every other in 0..now.nodes.size { not now.has(other) or now.is_in_list(other) }
}

spec fn Lineup.links_with_leaf(
  self,
  slot: Slot,
  parent: Slot,
  is_right: Bool,
  other: Slot,
) -> Links {
  links = @links(other)
  if other == slot {
    return Links { parent, left: sentinel, right: sentinel, height: 1 }
  }

  if other != parent { return links }
  if is_right { Links { ..links, right: slot } } else { Links { ..links, left: slot } }
}

proof fn inserting_keeps_the_tree<T: Plain>(
  was: Lineup<T>,
  now: Lineup<T>,
  slot: Slot,
  below: Slot,
  parent: Slot,
) {
  require was.is_valid(), below == sentinel or was.has(below), slot != sentinel, not was.has(slot)

  spec at = was.index_of(below) + 1

  require 0 <= at <= was.size(), now.shape == was.shape.with_leaf(slot, at)
  require now.size() < now.nodes.size,
    now.nodes.size == now.shape.places.size,
    slot <= was.nodes.size
  require parent == if was.links(below).right == sentinel { below } else { was.slot_at(at) }
  require every other: Slot {
    now.links(other) == was.links_with_leaf(slot, parent, parent == below, other)
  }

  claim now.is_tree() and now.needs_balancing_at(parent)

  neighbors_have_room(was, below)
  list_around(was, below)
  if parent != sentinel { family_of(was, parent) }
  prove every other: Slot { not now.has(other) or now.is_in_tree(other) } by {
    if other != slot and now.has(other) {
      list_around(was, other)
      unfold was.is_in_tree(other)
    }

    unfold now.is_in_tree(other)
  }

  prove every other: Slot {
    not was.has(other) or other == parent or now.heights(other) == was.heights(other)
  }

  prove now.heights(slot) == Heights.of(0, 0)
  prove parent == sentinel or now.heights(parent).is_nearly_balanced()
}

// Removing.

// The subtrees that shrink are those that have the index `gap`.
spec fn Shape.without(self, slot: Slot, gap: Int) -> Shape {
  opaque
  spec at = @place(slot).index

  require 0 <= at < @slots.size

  claim result.slots.size == @slots.size - 1 and result.places.size == @places.size
  claim every index in 0..result.slots.size {
    result.slots[index] == @slots[index + Int(index >= at)]
  }

  claim every other in 0..@places.size { result.places[other] == @place_without(slot, gap, other) }

  Shape {
    slots: @slots.without(@place(slot).index),
    places: range_list(0, @places.size).map(other => @place_without(slot, gap, other)),
  }
}

spec fn Shape.place_without(self, slot: Slot, gap: Int, other: Int) -> Place {
  Place { is_used, index, low, high } = @place(other)
  Place {
    is_used: is_used and other != slot,
    index: index - Int(index > @place(slot).index),
    low: low - Int(low > gap),
    high: high - Int(high > gap),
  }
}

spec fn Shape.with_span(self, slot: Slot, low: Int, high: Int) -> Shape {
  if slot >= @places.size { return self }
  Shape { ..self, places: @places.with_item_at(slot, Place { ..@places[slot], low, high }) }
}

spec fn Shape.with_span_of(self, slot: Slot, other: Slot) -> Shape {
  @with_span(slot, @place(other).low, @place(other).high)
}

spec fn Lineup.is_list_without(self, was: Lineup<T>, slot: Slot) -> Bool {
  at = was.index_of(slot)
  (below, above) = (was.slot_at(at - 1), was.slot_at(at + 1))
  @size() == was.size() - 1
    and @nodes.size == was.nodes.size
    and @shape.places.size == was.shape.places.size
    and @vacant == was.vacant + [slot]
    and (every index in 0..@size() { @shape.slots[index] == was.slot_at(index + Int(index >= at)) })
    and every other in 0..@nodes.size {
      node = @nodes[other]
      identical(node.item, was.nodes[other].item)
        and node.below == (if other == above { below } else { was.nodes[other].below })
        and node.above == (if other == below { above } else { was.nodes[other].above })
        and @has(other) == (was.has(other) and other != slot)
        and @index_of(other) == was.index_of(other) - Int(was.index_of(other) > at)
    }
}

proof fn removing_keeps_the_list<T: Plain>(was: Lineup<T>, now: Lineup<T>, slot: Slot) {
  require was.is_list(), was.has(slot), now.is_list_without(was, slot)
  claim now.is_list()
  claim every index in 0..now.size() { now.slot_at(index) < now.nodes.size }

  at = was.index_of(slot)
  list_at(was, at + 1)
  prove every index in 0..now.size() { now.is_listed_at(index) }
}

// The slot has at most one child, which takes its place.
spec fn Lineup.links_without(self, slot: Slot, other: Slot) -> Links {
  (gone, links) = (@links(slot), @links(other))
  child = if gone.left == sentinel { gone.right } else { gone.left }
  if other == gone.parent { return links.with_child(slot, child) }
  if other == child and child != sentinel { Links { ..links, parent: gone.parent } } else { links }
}

proof fn removing_keeps_the_tree<T: Plain>(was: Lineup<T>, now: Lineup<T>, slot: Slot) {
  spec (gone, at) = (was.links(slot), was.index_of(slot))

  require was.is_valid(), was.has(slot), gone.left == sentinel or gone.right == sentinel
  require 0 <= at < was.size(),
    now.shape == was.shape.without(slot, at),
    now.nodes.size == was.nodes.size
  require every other: Slot { now.links(other) == was.links_without(slot, other) }

  claim now.is_tree() and now.needs_balancing_at(gone.parent)

  family_of(was, slot)
  list_around(was, slot)
  if gone.parent != sentinel { family_of(was, gone.parent) }

  // Release trick 5: without these cases spelled out, a user's release may give up on this search.
  prove every other: Slot { not now.has(other) or now.is_in_tree(other) } by {
    if now.has(other) { list_around(was, other) }
    unfold was.is_in_tree(other)
    unfold now.is_in_tree(other)
    cases other == gone.parent, other == gone.left, other == gone.right
  }

  // No height has changed, and only the parent has a new child.
  prove every other: Slot { now.links(other).height == was.links(other).height }
  prove every other: Slot {
    not now.has(other) or other == gone.parent or now.heights(other) == was.heights(other)
  } by {
    if other != gone.parent { same_children_same_heights(was, now, other) }
  }

  prove gone.parent == sentinel or now.heights(gone.parent).is_nearly_balanced() by {
    unfold now.heights(gone.parent)
  }

  prove now.is_child(now.links(sentinel).right, sentinel, 0, now.size())
  prove now.is_tree()
  prove now.is_balanced_except(gone.parent)
}

proof fn same_children_same_heights<T: Plain>(was: Lineup<T>, now: Lineup<T>, slot: Slot) {
  require every other: Slot { now.links(other).height == was.links(other).height }
  require now.links(slot).left == was.links(slot).left
  require now.links(slot).right == was.links(slot).right
  claim now.heights(slot) == was.heights(slot)

  unfold was.heights(slot)
  unfold now.heights(slot)
}

// The heir is the lowest slot in the right subtree of one that has two children.
spec fn Lineup.is_heir(self, slot: Slot, heir: Slot) -> Bool {
  (gone, links) = (@links(slot), @links(heir))
  (place, whole) = (@shape.place(heir), @shape.place(slot))
  @has(heir)
    and gone.left != sentinel
    and gone.right != sentinel
    and links.left == sentinel
    and place.index == whole.index + 1
    and place.low == place.index
    and place.high <= whole.high
    and (links.right == sentinel or @has(links.right))
    and @is_child(links.right, heir, place.index + 1, place.high)
    and if heir == gone.right {
      links.parent == slot
    } else {
      @has(links.parent)
        and @links(links.parent).left == heir
        and whole.index + 1 < @index_of(links.parent) < whole.high
    }
}

proof fn heir_is_lowest<T: Plain>(lineup: Lineup<T>, slot: Slot, heir: Slot) {
  require lineup.is_valid(), lineup.has(slot), heir == lineup.slot_at(lineup.index_of(slot) + 1)
  require lineup.links(slot).left != sentinel, lineup.links(slot).right != sentinel
  claim lineup.is_heir(slot, heir)

  lowest_has_no_left(lineup, lineup.links(slot).right)
  list_at(lineup, lineup.index_of(slot) + 1)
}

spec fn Lineup.links_with_heir(self, slot: Slot, heir: Slot, other: Slot) -> Links {
  (gone, moved) = (@links(slot), @links(heir))
  is_deep = heir != gone.right
  if other == heir {
    return Links { ..gone, right: if is_deep { gone.right } else { moved.right } }
  }

  var links = @links(other)
  if other == gone.parent { return links.with_child(slot, heir) }
  if other == gone.left or other == gone.right { links.parent = heir }
  if is_deep and other == moved.parent { links.left = moved.right }
  if is_deep and other == moved.right and other != sentinel { links.parent = moved.parent }
  links
}

proof fn inheriting_keeps_the_tree<T: Plain>(
  was: Lineup<T>,
  now: Lineup<T>,
  slot: Slot,
  heir: Slot,
) {
  spec (gone, moved) = (was.links(slot), was.links(heir))
  spec shortened = if heir == gone.right { heir } else { moved.parent }

  require was.is_valid(), now.has_inherited(was, slot, heir)

  claim now.is_tree() and now.needs_balancing_at(shortened)

  heir_is_apart(was, now, slot, heir)
  prove every other: Slot { not now.has(other) or now.is_in_tree(other) } by {
    if now.has(other) { inheriting_keeps_a_slot(was, now, slot, heir, other) }
  }

  prove every other: Slot {
    not now.has(other)
      or other == heir
      or other == shortened
      or now.heights(other) == was.heights(other)
  } by {
    if now.has(other) { inheriting_keeps_heights(was, now, slot, heir, other) }
  }

  inheriting_shortens(was, now, slot, heir)
}

spec fn Lineup.has_inherited(self, was: Lineup<T>, slot: Slot, heir: Slot) -> Bool {
  at = was.index_of(slot)
  was.has(slot)
    and was.is_heir(slot, heir)
    and 0 <= at < was.size()
    and @shape == was.shape.with_span_of(heir, slot).without(slot, at + 1)
    and @nodes.size == was.nodes.size
    and every other: Slot { @links(other) == was.links_with_heir(slot, heir, other) }
}

proof fn heir_is_apart<T: Plain>(was: Lineup<T>, now: Lineup<T>, slot: Slot, heir: Slot) {
  spec (gone, moved, at) = (was.links(slot), was.links(heir), was.index_of(slot))

  require was.is_tree(), now.has_inherited(was, slot, heir)

  claim gone.parent != slot
    and gone.parent != heir
    and gone.parent != gone.left
    and gone.parent != gone.right
  claim gone.parent != moved.parent and (gone.parent != moved.right or moved.right == sentinel)
  claim gone.left != gone.right
    and gone.left != heir
    and gone.left != moved.parent
    and gone.left != moved.right
  claim moved.right != slot
    and moved.right != heir
    and moved.right != moved.parent
    and moved.right != gone.right
  claim now.size() == was.size() - 1 and now.shape.places.size == was.shape.places.size
  claim every other: Slot { now.has(other) == (was.has(other) and other != slot) }
  claim now.shape.place(heir)
    == Place { ..was.shape.place(slot), high: was.shape.place(slot).high - 1 }
  claim every other: Slot {
    other == heir
      or other >= was.nodes.size
      or now.shape.place(other) == was.shape.place_without(slot, at + 1, other)
  }

  family_of(was, slot)
  family_of(was, heir)
}

proof fn inheriting_shortens<T: Plain>(was: Lineup<T>, now: Lineup<T>, slot: Slot, heir: Slot) {
  spec (gone, moved) = (was.links(slot), was.links(heir))
  spec shortened = if heir == gone.right { heir } else { moved.parent }

  require was.is_tree(), was.is_balanced_except(sentinel), now.has_inherited(was, slot, heir)

  claim heir == shortened or now.heights(heir) == was.heights(slot)
  claim now.heights(shortened).is_nearly_balanced()

  heir_is_apart(was, now, slot, heir)
  prove every other: Slot {
    now.links(other).height == was.links(if other == heir { slot } else { other }).height
  }

  prove was.heights(heir).is_balanced() and was.heights(slot).is_balanced()
  if heir != gone.right {
    unfold was.is_in_tree(shortened)
    prove was.heights(shortened).is_balanced()
  }
}

proof fn inheriting_keeps_heights<T: Plain>(
  was: Lineup<T>,
  now: Lineup<T>,
  slot: Slot,
  heir: Slot,
  other: Slot,
) {
  require was.is_tree(), now.has_inherited(was, slot, heir), was.has(other), other != slot
  claim other == heir or other == was.links(heir).parent or now.heights(other) == was.heights(other)

  heir_is_apart(was, now, slot, heir)
  prove every any_slot: Slot {
    now.links(any_slot).height == was.links(if any_slot == heir { slot } else { any_slot }).height
  }

  unfold was.is_in_tree(other)
  unfold was.is_in_tree(slot)
  unfold was.heights(other)
  unfold now.heights(other)
  cases other == was.links(slot).parent
}

proof fn inheriting_keeps_a_slot<T: Plain>(
  was: Lineup<T>,
  now: Lineup<T>,
  slot: Slot,
  heir: Slot,
  other: Slot,
) {
  require was.is_list(),
    was.is_tree(),
    now.has_inherited(was, slot, heir),
    was.has(other),
    other != slot
  claim now.is_in_tree(other)

  (gone, moved, links, at) =
    (was.links(slot), was.links(heir), was.links(other), was.index_of(slot))
  (new, place) = (now.links(other), now.shape.place(other))
  heir_is_apart(was, now, slot, heir)
  prove other == heir or not (at <= was.index_of(other) <= at + 1) by {
    list_around(was, other)
    list_around(was, slot)
    list_around(was, heir)
  }

  prove 0 <= place.low <= place.index < place.high <= now.size()
  prove now.is_child(new.left, other, place.low, place.index)

  prove now.is_child(new.right, other, place.index + 1, place.high)

  prove (new.parent == sentinel or now.has(new.parent))
    and (now.links(new.parent).left == other or now.links(new.parent).right == other)
}

// Balancing.

spec fn Lineup.links_with_height(self, slot: Slot, other: Slot) -> Links {
  if other != slot { return @links(other) }
  Links { ..@links(slot), height: 1 + max(@heights(slot).left, @heights(slot).right) }
}

// The heights that a slot's parent would have, if the slot's subtree had this one.
spec fn Lineup.heights_above(self, slot: Slot, height: Int) -> Heights {
  parent = @links(slot).parent
  heights = @heights(parent)
  if @links(parent).left == slot {
    Heights { ..heights, left: height }
  } else {
    Heights { ..heights, right: height }
  }
}

proof fn new_height_keeps_the_tree<T: Plain>(was: Lineup<T>, now: Lineup<T>, slot: Slot) {
  spec parent = was.links(slot).parent

  require was.is_tree(),
    was.has(slot),
    was.needs_balancing_at(slot),
    was.heights(slot).lean().abs() <= 1
  require now.shape == was.shape, now.nodes.size == was.nodes.size
  require every other: Slot { now.links(other) == was.links_with_height(slot, other) }

  claim now.is_tree() and now.is_balanced_from(was, slot, slot)

  family_of(was, slot)
  prove every other: Slot { not now.has(other) or now.is_in_tree(other) }

  prove every other: Slot {
    not was.has(other)
      or other == slot
      or other == parent
      or now.heights(other) == was.heights(other)
  }
}

spec fn Shape.rotated(self, slot: Slot, parent: Slot) -> Shape {
  (index, whole) = (@place(slot).index, @place(parent))
  (low, high) = if index < whole.index { (index + 1, whole.high) } else { (whole.low, index) }
  @with_span_of(slot, parent).with_span(parent, low, high)
}

// The heights of a slot and of its old parent, once the slot has been rotated up.
spec fn Lineup.heights_rotated(self, slot: Slot) -> (Heights, Heights) {
  parent = @links(slot).parent
  (rising, falling) = (@heights(slot), @heights(parent))
  if @links(parent).left == slot {
    lower = Heights.of(rising.right, falling.right)
    (Heights.of(rising.left, lower.own), lower)
  } else {
    lower = Heights.of(falling.left, rising.left)
    (Heights.of(lower.own, rising.right), lower)
  }
}

spec fn Lineup.links_rotated(self, slot: Slot, other: Slot) -> Links {
  parent = @links(slot).parent
  (rising, falling, links) = (@links(slot), @links(parent), @links(other))
  (upper, lower) = @heights_rotated(slot)
  is_left = falling.left == slot
  inner = if is_left { rising.right } else { rising.left }
  if other == slot {
    (left, right) = if is_left { (rising.left, parent) } else { (parent, rising.right) }
    return Links { parent: falling.parent, left, right, height: upper.own }
  }

  if other == parent {
    return Links { ..links.with_child(slot, inner), parent: slot, height: lower.own }
  }

  if other == falling.parent { return links.with_child(parent, slot) }
  if other == inner and inner != sentinel { Links { ..links, parent } } else { links }
}

// A slot has changed places with its parent. This is all that balancing needs to know of it.
spec fn Lineup.is_rotation_of(self, was: Lineup<T>, slot: Slot) -> Bool {
  parent = was.links(slot).parent
  top = was.links(parent).parent
  (@heights(slot), @heights(parent)) == was.heights_rotated(slot)
    and @heights(top) == was.heights_above(parent, @heights(slot).own)
    and @links(slot).parent == top
    and @links(top) == was.links(top).with_child(parent, slot)
    and (top == sentinel or @links(@links(top).parent) == was.links(was.links(top).parent))
    and (top == sentinel
      or @shape.place(@links(top).parent) == was.shape.place(was.links(top).parent))
    and @shape.place(slot).size() == was.shape.place(parent).size()
    and @shape.place(top) == was.shape.place(top)
    and every other: Slot {
      not was.has(other)
        or other == slot
        or other == parent
        or other == top
        or @heights(other) == was.heights(other)
    }
}

proof fn rotating_keeps_the_tree<T: Plain>(was: Lineup<T>, now: Lineup<T>, slot: Slot) {
  spec parent = was.links(slot).parent
  spec top = was.links(parent).parent

  require was.is_tree(), was.has(slot), was.has(parent)
  require now.shape == was.shape.rotated(slot, parent), now.nodes.size == was.nodes.size
  require every other: Slot { now.links(other) == was.links_rotated(slot, other) }

  claim now.is_tree() and now.is_rotation_of(was, slot)

  family_of(was, slot)
  family_of(was, parent)
  if top != sentinel { family_of(was, top) }
  prove every other: Slot { now.has(other) == was.has(other) }
  prove every other: Slot { not was.has(other) or now.is_in_tree(other) } by {
    if was.has(other) { rotating_keeps_a_slot(was, now, slot, other) }
  }

  prove every other: Slot {
    not was.has(other)
      or other == slot
      or other == parent
      or other == top
      or now.heights(other) == was.heights(other)
  }

  prove now.is_tree()
  prove (now.heights(slot), now.heights(parent)) == was.heights_rotated(slot)

  prove now.heights(top) == was.heights_above(parent, now.heights(slot).own)

  prove now.links(top) == was.links(top).with_child(parent, slot)
  prove top == sentinel or now.links(now.links(top).parent) == was.links(was.links(top).parent)
  prove top == sentinel
    or now.shape.place(now.links(top).parent) == was.shape.place(was.links(top).parent)
}

proof fn rotating_keeps_a_slot<T: Plain>(was: Lineup<T>, now: Lineup<T>, slot: Slot, other: Slot) {
  spec parent = was.links(slot).parent
  spec top = was.links(parent).parent

  require was.is_tree(), was.has(slot), was.has(parent), was.has(other)
  require now.shape == was.shape.rotated(slot, parent)
  require every any_slot: Slot { now.links(any_slot) == was.links_rotated(slot, any_slot) }

  claim now.is_in_tree(other)
  claim other == slot or other == parent or other == top or now.heights(other) == was.heights(other)

  unfold was.is_in_tree(slot)
  unfold was.is_in_tree(parent)
  prove top != slot and top != parent and slot != parent by {
    family_of(was, slot)
    family_of(was, parent)
  }

  prove every any_slot: Slot {
    now.has(any_slot) == was.has(any_slot)
      and (any_slot == slot
        or any_slot == parent
        or now.shape.place(any_slot) == was.shape.place(any_slot))
  }

  links = was.links(other)
  if other == slot or other == parent {
    family_of(was, slot)
    family_of(was, parent)
    prove now.is_in_tree(other) by {
      unfold now.is_in_tree(other)
      cases other == slot, was.links(parent).left == slot
    }
  } else {
    unfold was.is_in_tree(other)
    if other == top {
      family_of(was, slot)
      family_of(was, parent)
      family_of(was, top)
      prove now.is_in_tree(other) by {
        unfold now.is_in_tree(other)
        cases links.left == parent, was.links(parent).left == slot
      }
    } else {
      prove now.links(links.left).parent == was.links(links.left).parent
        and now.links(links.left).height == was.links(links.left).height
      prove now.links(links.right).parent == was.links(links.right).parent
        and now.links(links.right).height == was.links(links.right).height
      prove now.links(other) == Links { ..links, parent: now.links(other).parent }
      prove now.links(now.links(other).parent).left == other
          or now.links(now.links(other).parent).right == other by {
        cases links.parent == slot, links.parent == parent, links.parent == top
      }

      unfold now.is_in_tree(other)
      unfold was.heights(other)
      unfold now.heights(other)
    }
  }
}

// The subtree that a slot had is balanced, with this new top, and its height has changed by at
// most 1.
spec fn Lineup.is_balanced_from(self, was: Lineup<T>, slot: Slot, top: Slot) -> Bool {
  opaque
  parent = was.links(slot).parent
  @has(top)
    and @links(top).parent == parent
    and @shape.place(parent) == was.shape.place(parent)
    and @is_balanced_except(parent)
    and (parent == sentinel or @heights(parent) == was.heights_above(slot, @heights(top).own))
    and -1 <= @heights(top).own - was.heights(slot).own <= 1
}

proof fn balancing_moves_up<T: Plain>(was: Lineup<T>, now: Lineup<T>, slot: Slot, top: Slot) {
  require was.is_tree(), was.has(slot), was.is_balanced_except(slot)
  require now.is_tree(), now.is_balanced_from(was, slot, top)

  spec parent = now.links(top).parent
  claim now.has(top) and now.needs_balancing_at(parent)
  claim if now.links(top).height == was.links(slot).height { now.is_balanced_except(sentinel) }
  claim was.shape.place(slot).size() < now.shape.place(parent).size() <= now.size() + 1

  family_of(was, slot)
}

spec fn Lineup.taller_side(self, slot: Slot) -> Slot {
  if @heights(slot).right > @heights(slot).left { @links(slot).right } else { @links(slot).left }
}

spec fn Heights.lean(self) -> Int { @right - @left }

proof fn one_rotation_balances<T: Plain>(was: Lineup<T>, now: Lineup<T>, slot: Slot, top: Slot) {
  require was.is_tree(),
    was.has(slot),
    was.needs_balancing_at(slot),
    was.heights(slot).lean().abs() == 2
  require top == was.taller_side(slot), was.heights(top).lean() != -was.heights(slot).lean().sign()
  require now.is_rotation_of(was, top), every other: Slot { now.has(other) == was.has(other) }
  claim now.is_balanced_from(was, slot, top)

  family_of(was, slot)
  prove was.has(top) and was.links(top).parent == slot
  family_of(was, top)
  prove was.heights(top).is_balanced()
  prove now.heights(top).is_balanced() and now.heights(slot).is_balanced()
}

proof fn two_rotations_balance<T: Plain>(
  was: Lineup<T>,
  between: Lineup<T>,
  now: Lineup<T>,
  slot: Slot,
  child: Slot,
  top: Slot,
) {
  require was.is_tree(),
    was.has(slot),
    was.needs_balancing_at(slot),
    was.heights(slot).lean().abs() == 2
  require child == was.taller_side(slot),
    was.heights(child).lean() == -was.heights(slot).lean().sign()
  require top == was.taller_side(child),
    between.is_rotation_of(was, top),
    now.is_rotation_of(between, top)
  require every other: Slot {
    now.has(other) == was.has(other) and between.has(other) == was.has(other)
  }

  claim now.is_balanced_from(was, slot, top)

  parent = was.links(slot).parent
  family_of(was, slot)
  prove was.has(child) and was.links(child).parent == slot
  family_of(was, child)
  prove was.has(top) and was.links(top).parent == child
  family_of(was, top)
  prove parent != top
    and parent != child
    and parent != slot
    and top != slot
    and top != child
    and child != slot
  prove between.links(top).parent == slot and between.links(slot).parent == parent
  prove was.heights(top).is_balanced() and was.heights(child).is_balanced()
  prove now.heights(child) == between.heights(child)
  prove now.heights(top).is_balanced()
    and now.heights(slot).is_balanced()
    and now.heights(child).is_balanced()
    and -1 <= now.heights(top).own - was.heights(slot).own <= 1

  prove now.is_balanced_except(parent)
}
