// Checks a list of items, merges those that have the same number, and adds their entries.
part of hintpack

// Returns one item for each number, in order, with the values that all of its items accept. It
// fails unless the list suits a call that adds the entries from `start` up to `end`.
fn check_and_merge(take items: List<Item>, start: Size, end: Int) -> List<Item> fails ListError {
  spec given = old items
  proved require start <= end
  claim fails == any item in given { item.is_refused(start, end, given) }
  claim if fails e { is_right_refusal(e, start, end, given) }
  claim if succeeds {
    are_ready(result, start, end) and accept_the_same(result, given)
  }

  items.sort_by_int(item => item.entry)
  prove every entry: Int { agree(items, entry) == agree(given, entry) }

  for i, item in items {
    invariant every done in items[..i] { done.fits(start, end) }

    refusal = item.refusal(start, end) else continue

    // The items of a lower number may disagree, and that refusal would come first.
    bad_entry = item.entry
    spec all = items
    items.retain(other => other.entry < bad_entry)
    prove every entry: Int {
      if entry < bad_entry { agree(items, entry) == agree(all, entry) }
    } by {
      agree_alike(items, all, entry)
    }

    _ = merge(items)
    fail refusal
  }

  merge(items)
}

// Returns what's wrong with an item by itself, if anything is. The number is checked first, so that
// items with the same number can't be refused for different reasons.
fn Item.refusal(self, start: Size, end: Int) -> ListError? {
  if @entry < 0 { return :negative(@entry) }
  if @entry < start { return :already_added(@entry) }
  if @entry >= end { return :not_below_size(@entry) }
  if @values.is_empty() { return :no_values(@entry) }
  none
}

// Merges the items of a sorted list that have the same number. It fails at the first number whose
// items have no value in common.
fn merge(take items: List<Item>) -> List<Item> fails ListError {
  spec given = old items
  proved require every i, item in items {
    not item.values.is_empty() and every earlier in items[..i] { earlier.entry <= item.entry }
  }

  claim fails == any item in given { not agree(given, item.entry) }
  claim if fails e {
    e is :items_disagree(entry) and is_first_to_disagree(entry, given)
  }

  claim if succeeds { are_merged(result, given) }

  var merged = List<Item>()
  for i, item in take items {
    invariant are_merged(merged, given[..i])
    invariant every done in given[..i] {
      done.entry == given[i - 1].entry or agree(given, done.entry)
    }

    invariant if merged.last() is some(last) { last.sums_up(given[..i]) }
    invariant if i == 0 { merged.is_empty() } else { merged.last()?.entry == given[i - 1].entry }

    if edit merged.last() is some(last) and last.entry == item.entry {
      last.values = common_values(last, item) else fail :items_disagree(item.entry)
    } else {
      proof if merged.last() is some(last) { agree_if_any_is_left(last, given, i) }
      merged.push(item)
    }
  }

  proof if merged.last() is some(last) { agree_if_any_is_left(last, given, given.size) }
  merged
}

// Returns the values that both items accept, or none if they disagree.
fn common_values(a: Item, b: Item) -> List<u32>? {
  in_a = Set.of(a.values)
  common = b.values.filter(value => in_a.has(value))
  if common.is_empty() { none } else { common }
}

// Brings the table up to `size` entries, of which only these items' matter.
fn Packer.add_merged(edit self, merged: [Item], size: Int) {
  spec start = old @size
  proved require @size <= size and are_ready(merged, @size, size)
  claim @size == size and @keeps(old self)
  claim every entry in start..@size {
    every value: u32 { @accepts(entry, value) == list_accepts(merged, entry, value) }
  }

  for i, item in merged {
    invariant @size == (if i == 0 { start } else { merged[i - 1].entry + 1 }) and @keeps(old self)
    invariant every entry in start..@size {
      every value: u32 { @accepts(entry, value) == list_accepts(merged, entry, value) }
    }

    @add_irrelevant(item.entry - @size)
    @add_alike(1, :one_of(item.values))
  }

  @add_irrelevant(size - @size)
}
