// Why sorting a row makes it rise, and why the counting sort in `transposed` works.

part of rows

proof fn sorting_makes_it_rise(sorted: [Size], unsorted: [Size]) {
  require is_permutation(sorted, unsorted), sorted.sorted((a, b) => a < b)
  claim if has_no_repeats(unsorted) { is_rising(sorted) }
  claim every item: Size { sorted.has(item) == unsorted.has(item) }
}

// Where an item's row starts in the transposed items.
spec fn Rows.start_of(self, item: Int) -> Int {
  opaque
  @items.count(other => other < item)
}

// Whether each new row is right, from its bound to its end.
spec fn Rows.is_filled(self, items: [Size], bounds: [Size]) -> Bool {
  opaque
  bounds.size <= Size.max_items() and every item in 0..bounds.size - 1 {
    column = @rows_with(item, @count())
    every at in Int(bounds[item])..@start_of(item + 1) {
      at < items.size and column.get(at - @start_of(item)) == items[at]
    }
  }
}

proof fn items_are_in_rows(rows: Rows, item_count: Int, count: Int) {
  require 0 <= count <= rows.count()
  require every index in 0..count {
    every item in rows.row(index) { item < item_count }
  }

  claim every at in 0..rows.bounds[count] { rows.items[at] < item_count }

  if count > 0 { items_are_in_rows(rows, item_count, count - 1) }
}

pub proof fn are_below(rows: Rows, limit: Size) {
  require every index in 0..rows.count() {
    every item in rows.row(index) { item < limit }
  }

  claim rows.is_below(limit)

  items_are_in_rows(rows, limit, rows.count())
}

proof fn rising_has_one(numbers: [Size], number: Size) {
  require is_rising(numbers)
  claim numbers.count_of(number) == Int(numbers.has(number))
}

proof fn column_size(rows: Rows, item: Size, count: Int) {
  require 0 <= count <= rows.count(), every index in 0..count { is_rising(rows.row(index)) }
  claim rows.items[..rows.bounds[count]].count_of(item) == rows.rows_with(item, count).size

  if count > 0 {
    column_size(rows, item, count - 1)
    rising_has_one(rows.row(count - 1), item)
  }
}

proof fn counting_one_more(items: [Size], item: Size) {
  claim items.count(other => other < item + 1)
    == items.count(other => other < item) + items.count_of(item)
}

proof fn columns_fit(rows: Rows, item_count: Size) {
  require every item in rows.items { item < item_count }
  require every index in 0..rows.count() { is_rising(rows.row(index)) }
  claim rows.start_of(0) == 0 and rows.start_of(item_count) == rows.items.size
  claim rows.start_of(item_count + 1) == rows.items.size
  claim every item in 0..=item_count {
    0 <= rows.start_of(item + 1) <= rows.items.size
      and rows.start_of(item + 1) == rows.start_of(item) + rows.items.count_of(item)
      and rows.items.count_of(item) == rows.rows_with(item, rows.count()).size
  } by {
    counting_one_more(rows.items, item)
    column_size(rows, item, rows.count())
  }
}

proof fn row_is_counted(rows: Rows, index: Size) {
  require index < rows.count()
  claim every item: Size {
    rows.rows_with(item, index + 1).size
      == rows.rows_with(item, index).size + Int(rows.row(index).has(item))
  }
}

proof fn place_in_column(rows: Rows, item: Size, index: Size, count: Int) {
  require index < count <= rows.count(), rows.row(index).has(item)
  claim rows.rows_with(item, count).get(rows.rows_with(item, index).size) == index

  if count > index + 1 { place_in_column(rows, item, index, count - 1) }
}

proof fn filling_one(rows: Rows, items: [Size], bounds: [Size], index: Size, item: Size) {
  require index < rows.count(), item < bounds.size - 1, items.size == rows.items.size
  require rows.row(index).has(item), rows.is_filled(items, bounds)
  require bounds[item] == rows.start_of(item) + rows.rows_with(item, index).size + 1
  require rows.start_of(item + 1) == rows.start_of(item) + rows.rows_with(item, rows.count()).size
  require every other in 0..bounds.size - 1 { bounds[other] >= rows.start_of(other) }
  claim 0 < bounds[item] <= items.size
  claim rows.is_filled(
    items.with_item_at(bounds[item] - 1, index),
    bounds.with_item_at(item, bounds[item] - 1),
  )

  place_in_column(rows, item, index, rows.count())
  prove every other in 0..bounds.size - 1 {
    other == item or bounds[item] <= bounds[other] or rows.start_of(other + 1) < bounds[item]
  }
}

proof fn filled_rows(rows: Rows, items: [Size], bounds: [Size]) {
  require rows.is_filled(items, bounds), items.size == rows.items.size
  require every item in 0..bounds.size { bounds[item] == rows.start_of(item) }
  require every item in 0..bounds.size - 1 {
    rows.start_of(item + 1) == rows.start_of(item) + rows.rows_with(item, rows.count()).size
  }

  claim every j in 0..bounds.size { bounds[j] <= items.size }
  claim every j in 0..bounds.size {
    every i in 0..j { bounds[i] <= bounds[j] }
  }

  claim every item in 0..bounds.size - 1 {
    items[bounds[item]..bounds[item + 1]] == rows.rows_with(item, rows.count())
  }
}

// Whether a binary search for a row's first entry could end at an index.
spec fn is_start_of(entries: [Entry], at: Int, row: Int) -> Bool {
  0 <= at <= entries.size
    and (at == 0 or entries[at - 1].row < row)
    and (at == entries.size or entries[at].row >= row)
}

proof fn entries_make_rows(entries: [Entry], items: [Size], bounds: [Size]) {
  require every j in 0..entries.size {
    every i in 0..j { entries[i] < entries[j] }
  }

  require 0 < bounds.size <= Size.max_items() + 1,
    every entry in entries { entry.row < bounds.size - 1 }
  require every row, bound in bounds { is_start_of(entries, bound, row) }
  require items.size == entries.size, every at, item in items { item == entries[at].item }
  claim bounds[0] == 0 and bounds[bounds.size - 1] == items.size
  claim every j in 0..bounds.size {
    every i in 0..j { bounds[i] <= bounds[j] }
  }

  claim every row in 0..bounds.size - 1 {
    found = items[bounds[row]..bounds[row + 1]]
    is_rising(found) and every item: Size { found.has(item) == entries.has(Entry { row, item }) }
  }
}
