// Many short lists of numbers, kept end to end in one allocation.

part proofs/rows

// Row i is `items[bounds[i]..bounds[i + 1]]`.
pub type Rows { items: List<Size>, bounds: List<Size> }
  claim @bounds.size > 0 and @bounds[0] == 0 and @bounds[@bounds.size - 1] == @items.size
  claim every j in 0..@bounds.size {
    @bounds[j] <= @items.size and every i in 0..j { @bounds[i] <= @bounds[j] }
  }

// An item, and the row that it belongs in.
pub data Entry { row: Size, item: Size }

Entry is Ordered

pub spec fn Rows.all(self) -> [[Size]] {
  opaque

  claim result.size == @count() and every index in 0..@count() { result[index] == @row(index) }

  range_list(0, @count()).map(index => @row(index))
}

// Whether each number is greater than those before it.
pub spec fn is_rising(numbers: [Size]) -> Bool {
  every j in 0..numbers.size {
    every i in 0..j { numbers[i] < numbers[j] }
  }
}

pub spec fn has_no_repeats(numbers: [Size]) -> Bool {
  every number: Size { numbers.count_of(number) <= 1 }
}

pub fn Rows.new() -> Rows {
  claim result.count() == 0

  Rows { items: [], bounds: [0] }
}

// A function with a `proved require` can't build the record itself. See AGENTS.md.
fn Rows.of(take items: List<Size>, take bounds: List<Size>) -> Rows {
  require bounds.first() == 0, bounds.is_sorted(), bounds.last() == items.size
  claim result.items == old items and result.bounds == old bounds
  claim never panics

  Rows { items, bounds }
}

// Returns `count` rows, each of which has its entries' items, in order and once each.
pub fn Rows.of_entries(count: Size, take entries: List<Entry>) -> Rows {
  proved require count <= Size.max_items(), every entry in entries { entry.row < count }
  claim result.count() == count
  claim every row in 0..count {
    is_rising(result.row(row)) and every item: Size {
      result.row(row).has(item) == (old entries).has(Entry { row, item })
    }
  }

  claim never panics

  entries.sort()
  entries.dedup()
  prove every entry: Entry { entries.has(entry) == (old entries).has(entry) }
  items = entries.map(entry => entry.item)
  bounds = List<Size>.filled_by(count + 1, row => entries.partition_point(entry => entry.row < row))
  proof entries_make_rows(entries, items, bounds)
  Rows.of(items, bounds)
}

pub fn Rows.count(self) -> Size { @bounds.size - 1 }

pub fn Rows.row(self, index: Size) -> [Size] {
  require index < @count()

  @items[@bounds[index]..@bounds[index + 1]]
}

// Whether every row's items are less than a limit.
pub fn Rows.is_below(self, limit: Size) -> Bool {
  claim result == @items.all(item => item < limit)

  // Counting has no early exit, so it's done in vectors.
  @items.count(item => item >= limit) == 0
}

// Adds a row that has these items, in order.
pub fn Rows.add_sorted(edit self, items: [Size]) {
  claim @count() == old @count() + 1 and @all() == (old self).all() + [@row(old @count())]
  claim if has_no_repeats(items) { is_rising(@row(old @count())) }
  claim every item: Size { @row(old @count()).has(item) == items.has(item) }
  claim never panics

  start = @items.size
  @items.extend(items)
  @items[start..].sort()
  proof sorting_makes_it_rise(@items[start..], items)
  @bounds.push(@items.size)
}

pub fn Rows.reverse_row(edit self, index: Size) {
  require index < @count()
  claim @count() == old @count() and @row(index) == (old self).row(index).reversed()
  claim every other in 0..@count() { other == index or @row(other) == (old self).row(other) }
  claim never panics

  @items[@bounds[index]..@bounds[index + 1]].reverse()
}

pub fn Rows.set_row(edit self, index: Size, items: [Size]) {
  require index < @count(), items.size == @row(index).size
  claim @count() == old @count() and @row(index) == items
  claim every other in 0..@count() { other == index or @row(other) == (old self).row(other) }
  claim never panics

  @items[@bounds[index]..@bounds[index + 1]].copy_from(items)
}

// Returns a row for each item in `0..item_count`, which lists the rows that have it, in order.
pub fn Rows.transposed(self, item_count: Size) -> Rows {
  proved require item_count <= Size.max_items()
  proved require every index in 0..@count() {
    is_rising(@row(index)) and every item in @row(index) { item < item_count }
  }

  claim result.count() == item_count
  claim every item in 0..item_count { result.row(item) == @rows_with(item, @count()) }
  claim never panics

  proof items_are_in_rows(self, item_count, @count())
  proof columns_fit(self, item_count)

  // Each bound starts at the end of its row, and moves to the start as the row is filled backward.
  var bounds = List<Size>.filled(item_count + 1, 0), items = List<Size>.filled(@items.size, 0)
  for done, item in @items {
    invariant every other in 0..=item_count { bounds[other] == @items[..done].count_of(other) }

    bounds[item] += 1
  }

  for item in 0..item_count {
    invariant every other in 0..=item_count {
      bounds[other] == if other <= item { @start_of(other + 1) } else { @items.count_of(other) }
    }

    bounds[item + 1] += bounds[item]
  }

  for index in reverse 0..@count() {
    invariant bounds[item_count] == @items.size
    invariant every other in 0..item_count {
      bounds[other] == @start_of(other) + @rows_with(other, index).size
    }

    invariant @is_filled(items, bounds)

    row = @row(index)
    proof row_is_counted(self, index)
    for done, item in row {
      invariant bounds[item_count] == @items.size
      invariant every other in 0..item_count {
        bounds[other]
          == @start_of(other) + @rows_with(other, index).size + Int(row[done..].has(other))
      }

      invariant @is_filled(items, bounds)

      prove row[done..].has(item) and not row[done + 1..].has(item)
      proof filling_one(self, items, bounds, index, item)
      bounds[item] -= 1
      items[bounds[item]] = index
    }
  }

  proof filled_rows(self, items, bounds)
  Rows.of(items, bounds)
}

// Returns the indexes of the rows that have an item, among the first `count`.
pub spec fn Rows.rows_with(self, item: Size, count: Int) -> [Size] {
  opaque

  require 0 <= count <= @count()
  claim is_rising(result) and every index in result { index < count }
  claim every index in 0..count { result.has(index) == @row(index).has(item) }

  if count == 0 { return [] }
  earlier = @rows_with(item, count - 1)
  if @row(count - 1).has(item) { earlier + [count - 1] } else { earlier }
}
