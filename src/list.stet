// Checks a list of items, and merges those that have the same number.
part of hintpack

// Returns one item for each number in a sorted list, with the values that all of its items accept.
fn merge(take items: List<Item>, start: Size, end: Int) -> List<Item> fails ListError {
  spec given = old items
  proved require start <= end and every i, item in items {
    every earlier in items[..i] { earlier.entry <= item.entry }
  }

  claim fails == any item in given { item.is_refused(start, end, given) }
  claim if fails e { is_right_refusal(e, start, end, given) }
  claim if succeeds {
    every i, item in result {
      item.fits(start, end) and every earlier in result[..i] { earlier.entry < item.entry }
    }
  }

  claim if succeeds { accept_the_same(result, given) }

  var merged = List<Item>()
  for i, item in take items {
    invariant accept_the_same(merged, given[..i])
    invariant every done in given[..i] {
      done.fits(start, end) and (done.entry == given[i - 1].entry or agree(given, done.entry))
    }

    invariant if merged.last() is some(last) { last.sums_up(given[..i]) }
    invariant if i == 0 { merged.is_empty() } else { merged.last()?.entry == given[i - 1].entry }
    invariant every j, done in merged {
      start <= done.entry < end
        and every earlier in merged[..j] { earlier.entry < done.entry and earlier.fits(start, end) }
    }

    if edit merged.last() is some(last) and last.entry == item.entry {
      item.check(start, end)
      so_far = Set.of(last.values)
      last.values = item.values.filter(value => so_far.has(value))
    } else {
      proof if merged.last() is some(last) { agree_if_any_is_left(last, given, i) }
      check_last_agrees(merged)
      item.check(start, end)
      merged.push(item)
    }
  }

  proof if merged.last() is some(last) { agree_if_any_is_left(last, given, given.size) }
  check_last_agrees(merged)
  merged
}

// This waits until all of a number's items are in, since any other reason to refuse it comes first.
fn check_last_agrees(merged: [Item]) fails ListError {
  if merged.last() is some(last) and last.values.is_empty() { fail :items_disagree(last.entry) }
}

// Fails unless the item suits a call that adds the entries from `start` up to `end`. The number is
// checked first, so that items with the same number can't be refused for different reasons.
fn Item.check(self, start: Size, end: Int) fails ListError {
  if @entry < 0 { fail :negative(@entry) }
  if @entry < start { fail :already_added(@entry) }
  if @entry >= end { fail :not_below_size(@entry) }
  if @values.is_empty() { fail :no_values(@entry) }
}
