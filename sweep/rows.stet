// Many short lists of numbers, kept end to end in one allocation.

// Row i is `items[bounds[i]..bounds[i + 1]]`. Any items after the last bound are the open row.
pub type Rows { items: List<Size>, bounds: List<Size> }

pub fn Rows.new() -> Rows { Rows { items: [], bounds: [0] } }

pub fn Rows.count(self) -> Size { @bounds.size - 1 }
pub fn Rows.row(self, index: Size) -> edit [Size] { @items[@bounds[index]..@bounds[index + 1]] }

// Adds an item to the open row.
pub fn Rows.push(edit self, item: Size) { @items.push(item) }

// Sorts the open row and closes it, so that the next item begins another.
pub fn Rows.close_row(edit self) {
  @bounds.push(@items.size)
  @row(@count() - 1).sort()
}

// Returns a row for each item in `0..item_count`, which lists the rows that have it, in order.
pub fn Rows.transposed(self, item_count: Size) -> Rows {
  // Each bound starts at the end of its row, and moves to the start as the row is filled backward.
  var bounds = List<Size>.filled(item_count + 1, 0), items = List<Size>.filled(@items.size, 0)
  for item in @items { bounds[item] += 1 }
  for item in 0..item_count { bounds[item + 1] += bounds[item] }
  for index in reverse 0..@count() {
    for item in @row(index) {
      bounds[item] -= 1
      items[bounds[item]] = index
    }
  }

  Rows { items, bounds }
}
