// Why sorting a list makes it rise, and why the counting sort in `transposed` works.

part of lists

proof fn sorting_makes_it_rise(sorted: [Size], unsorted: [Size]) {
  require is_permutation(sorted, unsorted), sorted.sorted((a, b) => a < b)
  claim if has_no_repeats(unsorted) { is_rising(sorted) }
  claim every item: Size { sorted.has(item) == unsorted.has(item) }
}

// Where an item's list starts in the transposed items.
spec fn Lists.start_of(self, item: Int) -> Int {
  opaque
  @items.count(other => other < item)
}

// Whether each new list is right, from its bound to its end.
spec fn Lists.is_filled(self, items: [Size], bounds: [Size]) -> Bool {
  opaque
  bounds.size <= Size.max_items() and every item in 0..bounds.size - 1 {
    holders = @lists_with(item, @count())
    every at in Int(bounds[item])..@start_of(item + 1) {
      at < items.size and holders.get(at - @start_of(item)) == items[at]
    }
  }
}

proof fn items_are_in_lists(lists: Lists, item_count: Int, count: Int) {
  require 0 <= count <= lists.count()
  require every index in 0..count {
    every item in lists.list(index) { item < item_count }
  }

  claim every at in 0..lists.bounds[count] { lists.items[at] < item_count }

  if count > 0 { items_are_in_lists(lists, item_count, count - 1) }
}

pub proof fn items_are_less(lists: Lists, limit: Size) {
  require every index in 0..lists.count() {
    every item in lists.list(index) { item < limit }
  }

  claim lists.are_all_less(limit)

  items_are_in_lists(lists, limit, lists.count())
}

proof fn rising_has_one(numbers: [Size], number: Size) {
  require is_rising(numbers)
  claim numbers.count_of(number) == Int(numbers.has(number))
}

proof fn holders_are_counted(lists: Lists, item: Size, count: Int) {
  require 0 <= count <= lists.count(), every index in 0..count { is_rising(lists.list(index)) }
  claim lists.items[..lists.bounds[count]].count_of(item) == lists.lists_with(item, count).size

  if count > 0 {
    holders_are_counted(lists, item, count - 1)
    rising_has_one(lists.list(count - 1), item)
  }
}

proof fn counting_one_more(items: [Size], item: Size) {
  claim items.count(other => other < item + 1)
    == items.count(other => other < item) + items.count_of(item)
}

proof fn new_lists_fit(lists: Lists, item_count: Size) {
  require every item in lists.items { item < item_count }
  require every index in 0..lists.count() { is_rising(lists.list(index)) }
  claim lists.start_of(0) == 0 and lists.start_of(item_count) == lists.items.size
  claim lists.start_of(item_count + 1) == lists.items.size
  claim every item in 0..=item_count {
    0 <= lists.start_of(item + 1) <= lists.items.size
      and lists.start_of(item + 1) == lists.start_of(item) + lists.items.count_of(item)
      and lists.items.count_of(item) == lists.lists_with(item, lists.count()).size
  } by {
    counting_one_more(lists.items, item)
    holders_are_counted(lists, item, lists.count())
  }
}

proof fn list_is_counted(lists: Lists, index: Size) {
  require index < lists.count()
  claim every item: Size {
    lists.lists_with(item, index + 1).size
      == lists.lists_with(item, index).size + Int(lists.list(index).has(item))
  }
}

proof fn place_among_holders(lists: Lists, item: Size, index: Size, count: Int) {
  require index < count <= lists.count(), lists.list(index).has(item)
  claim lists.lists_with(item, count).get(lists.lists_with(item, index).size) == index

  if count > index + 1 { place_among_holders(lists, item, index, count - 1) }
}

proof fn filling_one(lists: Lists, items: [Size], bounds: [Size], index: Size, item: Size) {
  require index < lists.count(), item < bounds.size - 1, items.size == lists.items.size
  require lists.list(index).has(item), lists.is_filled(items, bounds)
  require bounds[item] == lists.start_of(item) + lists.lists_with(item, index).size + 1
  require lists.start_of(item + 1)
    == lists.start_of(item) + lists.lists_with(item, lists.count()).size
  require every other in 0..bounds.size - 1 { bounds[other] >= lists.start_of(other) }
  claim 0 < bounds[item] <= items.size
  claim lists.is_filled(
    items.with_item_at(bounds[item] - 1, index),
    bounds.with_item_at(item, bounds[item] - 1),
  )

  place_among_holders(lists, item, index, lists.count())
  prove every other in 0..bounds.size - 1 {
    other == item or bounds[item] <= bounds[other] or lists.start_of(other + 1) < bounds[item]
  }
}

proof fn filled_lists(lists: Lists, items: [Size], bounds: [Size]) {
  require lists.is_filled(items, bounds), items.size == lists.items.size
  require every item in 0..bounds.size { bounds[item] == lists.start_of(item) }
  require every item in 0..bounds.size - 1 {
    lists.start_of(item + 1) == lists.start_of(item) + lists.lists_with(item, lists.count()).size
  }

  claim every j in 0..bounds.size { bounds[j] <= items.size }
  claim every j in 0..bounds.size {
    every i in 0..j { bounds[i] <= bounds[j] }
  }

  claim every item in 0..bounds.size - 1 {
    items[bounds[item]..bounds[item + 1]] == lists.lists_with(item, lists.count())
  }
}

// Whether a binary search for a list's first entry could end at an index.
spec fn is_start_of(entries: [Entry], at: Int, list: Int) -> Bool {
  0 <= at <= entries.size
    and (at == 0 or entries[at - 1].list < list)
    and (at == entries.size or entries[at].list >= list)
}

proof fn entries_make_lists(entries: [Entry], items: [Size], bounds: [Size]) {
  require every j in 0..entries.size {
    every i in 0..j { entries[i] < entries[j] }
  }

  require 0 < bounds.size <= Size.max_items() + 1,
    every entry in entries { entry.list < bounds.size - 1 }
  require every list, bound in bounds { is_start_of(entries, bound, list) }
  require items.size == entries.size, every at, item in items { item == entries[at].item }
  claim bounds[0] == 0 and bounds[bounds.size - 1] == items.size
  claim every j in 0..bounds.size {
    every i in 0..j { bounds[i] <= bounds[j] }
  }

  claim every list in 0..bounds.size - 1 {
    found = items[bounds[list]..bounds[list + 1]]
    is_rising(found) and every item: Size { found.has(item) == entries.has(Entry { list, item }) }
  }
}
