// The terms in which claims say what a list adds, and when it's refused. Nothing here is compiled.
part of hintpack

// Whether an entry that's added from a list may be answered with a value.
pub spec fn list_accepts(items: [Item], entry: Int, value: u32) -> Bool {
  every item in items { item.entry != entry or item.values.has(value) }
}

spec fn accept_the_same(a: [Item], b: [Item]) -> Bool {
  every entry: Int {
    every value: u32 {
      list_accepts(a, entry, value) == list_accepts(b, entry, value)
    }
  }
}

// Whether an item, by itself, suits a call that adds the entries from `start` up to `end`.
pub spec fn Item.fits(self, start: Int, end: Int) -> Bool {
  start <= @entry < end and not @values.is_empty()
}

// Whether an item doesn't fit, or no value suits all of the items that have its number.
pub spec fn Item.is_refused(self, start: Int, end: Int, items: [Item]) -> Bool {
  not (@fits(start, end) and agree(items, @entry))
}

pub spec fn agree(items: [Item], entry: Int) -> Bool {
  opaque
  any value: u32 { list_accepts(items, entry, value) }
}

// Whether a list's items agree doesn't depend on their order, or on those with other numbers.
proof fn agree_alike(a: [Item], b: [Item], entry: Int) {
  require every value: u32 {
    list_accepts(a, entry, value) == list_accepts(b, entry, value)
  }

  claim agree(a, entry) == agree(b, entry)
}

// Whether items can be added in turn, by a call that adds the entries from `start` up to `end`.
spec fn are_ready(items: [Item], start: Int, end: Int) -> Bool {
  every i, item in items {
    item.fits(start, end) and every earlier in items[..i] { earlier.entry < item.entry }
  }
}

// Whether `merged` has one item for each number in a list, in order, and accepts what that does.
spec fn are_merged(merged: [Item], items: [Item]) -> Bool {
  accept_the_same(merged, items) and every i, item in merged {
    not item.values.is_empty()
      and (any other in items { other.entry == item.entry })
      and every earlier in merged[..i] { earlier.entry < item.entry }
  }
}

spec fn is_first_to_disagree(entry: Int, items: [Item]) -> Bool {
  not agree(items, entry)
    and (any item in items { item.entry == entry })
    and every item in items { item.entry >= entry or agree(items, item.entry) }
}

// Whether an item has just the values that all of a list's items for its entry accept.
spec fn Item.sums_up(self, items: [Item]) -> Bool {
  every value: u32 { @values.has(value) == list_accepts(items, @entry, value) }
}

proof fn agree_if_any_is_left(merged: Item, items: [Item], done: Int) {
  require 0 <= done <= items.size, merged.sums_up(items[..done])
  require every later in items[done..] { later.entry > merged.entry }
  claim agree(items, merged.entry) == not merged.values.is_empty()
}

// Whether a refusal is about the size if that's too small, and otherwise gives the first thing
// that's wrong with the lowest number that's refused.
pub spec fn is_right_refusal(error: ListError, start: Int, end: Int, items: [Item]) -> Bool {
  match error {
    :size_too_small => end < start
    :negative(entry) => entry < 0 and is_lowest_refused(entry, start, end, items)
    :already_added(entry) => 0 <= entry < start and is_lowest_refused(entry, start, end, items)
    :not_below_size(entry) => entry >= end and is_lowest_refused(entry, start, end, items)
    :no_values(entry) => {
      start <= entry < end
        and (any item in items { item.entry == entry and item.values.is_empty() })
        and is_lowest_refused(entry, start, end, items)
    }
    :items_disagree(entry) => {
      (every item in items { item.entry != entry or item.fits(start, end) })
        and is_lowest_refused(entry, start, end, items)
    }
  }
}

spec fn is_lowest_refused(entry: Int, start: Int, end: Int, items: [Item]) -> Bool {
  start <= end
    and (any item in items { item.entry == entry and item.is_refused(start, end, items) })
    and every item in items {
      item.entry >= entry or not item.is_refused(start, end, items)
    }
}
