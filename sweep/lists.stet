// Many short lists of numbers, kept end to end in one allocation.

part proofs/lists

// List i is `items[bounds[i]..bounds[i + 1]]`.
pub type Lists { items: List<Size>, bounds: List<Size> }
  claim @bounds.size > 0 and @bounds[0] == 0 and @bounds[@bounds.size - 1] == @items.size
  claim every j in 0..@bounds.size {
    @bounds[j] <= @items.size and every i in 0..j { @bounds[i] <= @bounds[j] }
  }

// An item, and the list that it belongs in.
pub data Entry { list: Size, item: Size }

Entry is Ordered

pub spec fn Lists.all(self) -> [[Size]] {
  opaque

  claim result.size == @count() and every index in 0..@count() { result[index] == @list(index) }

  range_list(0, @count()).map(index => @list(index))
}

// Whether each number is greater than those before it.
pub spec fn is_rising(numbers: [Size]) -> Bool {
  every j in 0..numbers.size {
    every i in 0..j { numbers[i] < numbers[j] }
  }
}

pub spec fn has_no_repeats(numbers: [Size]) -> Bool {
  every number: Size { numbers.count_of(number) <= 1 }
}

pub fn Lists.new() -> Lists {
  claim result.count() == 0

  Lists { items: [], bounds: [0] }
}

// Release trick 2: this builds the record for the functions that have a `proved require`. If they
// did so themselves, a user couldn't release a proof about `cut` or `snap` from a file that doesn't
// call it.
fn Lists.of(take items: List<Size>, take bounds: List<Size>) -> Lists {
  require bounds.first() == 0, bounds.is_sorted(), bounds.last() == items.size
  claim result.items == old items and result.bounds == old bounds
  claim never panics

  Lists { items, bounds }
}

// Returns `count` lists, each of which has its entries' items, in order and once each.
pub fn Lists.of_entries(count: Size, take entries: List<Entry>) -> Lists {
  proved require count <= Size.max_items(), every entry in entries { entry.list < count }
  claim result.count() == count
  claim every list in 0..count {
    is_rising(result.list(list)) and every item: Size {
      result.list(list).has(item) == (old entries).has(Entry { list, item })
    }
  }

  claim never panics

  entries.sort()
  entries.dedup()
  prove every entry: Entry { entries.has(entry) == (old entries).has(entry) }
  items = entries.map(entry => entry.item)
  bounds =
    List<Size>.filled_by(count + 1, list => entries.partition_point(entry => entry.list < list))
  proof entries_make_lists(entries, items, bounds)
  Lists.of(items, bounds)
}

pub fn Lists.count(self) -> Size { @bounds.size - 1 }

pub fn Lists.list(self, index: Size) -> [Size] {
  require index < @count()

  @items[@bounds[index]..@bounds[index + 1]]
}

// Whether every list's items are less than a limit.
pub fn Lists.are_all_less(self, limit: Size) -> Bool {
  claim result == @items.all(item => item < limit)

  // Counting has no early exit, so it's done in vectors.
  @items.count(item => item >= limit) == 0
}

// Adds a list that has these items, in order.
pub fn Lists.add_sorted(edit self, items: [Size]) {
  claim @count() == old @count() + 1 and @all() == (old self).all() + [@list(old @count())]
  claim if has_no_repeats(items) { is_rising(@list(old @count())) }
  claim every item: Size { @list(old @count()).has(item) == items.has(item) }
  claim never panics

  start = @items.size
  @items.extend(items)
  @items[start..].sort()
  proof sorting_makes_it_rise(@items[start..], items)
  @bounds.push(@items.size)
}

pub fn Lists.reverse_list(edit self, index: Size) {
  require index < @count()
  claim @count() == old @count() and @list(index) == (old self).list(index).reversed()
  claim every other in 0..@count() { other == index or @list(other) == (old self).list(other) }
  claim never panics

  @items[@bounds[index]..@bounds[index + 1]].reverse()
}

pub fn Lists.set_list(edit self, index: Size, items: [Size]) {
  require index < @count(), items.size == @list(index).size
  claim @count() == old @count() and @list(index) == items
  claim every other in 0..@count() { other == index or @list(other) == (old self).list(other) }
  claim never panics

  @items[@bounds[index]..@bounds[index + 1]].copy_from(items)
}

// Returns, for each item in `0..item_count`, the indexes of the lists that have it, in order.
pub fn Lists.transposed(self, item_count: Size) -> Lists {
  proved require item_count <= Size.max_items()
  proved require every index in 0..@count() {
    is_rising(@list(index)) and every item in @list(index) { item < item_count }
  }

  claim result.count() == item_count
  claim every item in 0..item_count { result.list(item) == @lists_with(item, @count()) }
  claim never panics

  proof items_are_in_lists(self, item_count, @count())
  proof new_lists_fit(self, item_count)

  // Each bound starts at the end of its list, and moves to the start as the list is filled
  // backward.
  var bounds = List<Size>.filled(item_count + 1, 0), items = List<Size>.filled(@items.size, 0)
  for done, item in @items {
    invariant every other in 0..=item_count { bounds[other] == @items[..done].count_of(other) }

    bounds[item] += 1
  }

  for item in 0..item_count {
    invariant every other in 0..=item_count {
      bounds[other] == if other <= item { @start_of(other + 1) } else { @items.count_of(other) }
    }

    bounds[item + 1] += bounds[item]
  }

  for index in reverse 0..@count() {
    invariant bounds[item_count] == @items.size
    invariant every other in 0..item_count {
      bounds[other] == @start_of(other) + @lists_with(other, index).size
    }

    invariant @is_filled(items, bounds)

    list = @list(index)
    proof list_is_counted(self, index)
    for done, item in list {
      invariant bounds[item_count] == @items.size
      invariant every other in 0..item_count {
        bounds[other]
          == @start_of(other) + @lists_with(other, index).size + Int(list[done..].has(other))
      }

      invariant @is_filled(items, bounds)

      prove list[done..].has(item) and not list[done + 1..].has(item)
      proof filling_one(self, items, bounds, index, item)
      bounds[item] -= 1
      items[bounds[item]] = index
    }
  }

  proof filled_lists(self, items, bounds)
  Lists.of(items, bounds)
}

// Returns the indexes of the lists that have an item, among the first `count`.
pub spec fn Lists.lists_with(self, item: Size, count: Int) -> [Size] {
  opaque

  require 0 <= count <= @count()
  claim is_rising(result) and every index in result { index < count }
  claim every index in 0..count { result.has(index) == @list(index).has(item) }

  if count == 0 { return [] }
  earlier = @lists_with(item, count - 1)
  if @list(count - 1).has(item) { earlier + [count - 1] } else { earlier }
}
