// The proof that no acceptable values make fewer runs. Nothing here is compiled.
//
// No value suits all the entries from one of our starts to the next, so any other values have to
// change somewhere between each pair, and make at least as many runs.
part of runs

// The entries from `first` to `last`, inclusive.
pub spec fn span(first: Position, last: Position) -> Entries {
  (all_entries <<% first) & (all_entries >> (63 - last))
}

// Whether these entries have no value in common.
pub spec fn conflict(irrelevant: Entries, columns: [Column], entries: Entries) -> Bool {
  entries & ~irrelevant != 0
    and every column in columns { entries & ~irrelevant & ~column.entries != 0 }
}

// Whether no single run could reach from one start to a later one.
pub spec fn are_needed(irrelevant: Entries, columns: [Column], starts: Entries) -> Bool {
  every first in 0..64 {
    every last in 0..64 {
      if first < last and has_bit(starts, first) and has_bit(starts, last) {
        conflict(irrelevant, columns, span(first, last))
      }
    }
  }
}

// Going from the row `filled` to the row `farther` keeps every start needed.
proof fn another_start_is_needed(
  irrelevant: Entries,
  columns: [Column],
  starts: Entries,
  filled: Entries,
  farther: Entries,
) {
  require filled & (filled +% 1) == 0, farther & (farther +% 1) == 0, starts & ~filled == 0
  require before_first_gap(filled | irrelevant) & ~farther == 0
  require every column in columns {
    before_first_gap(filled | irrelevant | column.entries) & ~farther == 0
  }

  require are_needed(irrelevant, columns, starts | (filled +% 1))
  claim are_needed(irrelevant, columns, starts | (filled +% 1) | (farther +% 1))

  known = starts | (filled +% 1)
  prove every first in 0..64 {
    every last in 0..64 {
      if has_bit(known, first) and has_bit(farther +% 1, last) {
        first <= last and conflict(irrelevant, columns, span(first, last))
      }
    }
  } by {
    stops_short(irrelevant, 0, starts, filled, farther, first, last)
    prove every column in columns {
      if has_bit(known, first) and has_bit(farther +% 1, last) {
        span(first, last) & ~irrelevant & ~column.entries != 0
      }
    } by {
      stops_short(irrelevant, column.entries, starts, filled, farther, first, last)
    }
  }

  prove every first in 0..64 {
    every last in 0..64 {
      if has_bit(farther +% 1, first) and has_bit(farther +% 1, last) { first == last }
    }
  } by bits
}

// A value that the entries `listed` accept can't last from an earlier start to just past `farther`.
proof fn stops_short(
  irrelevant: Entries,
  listed: Entries,
  starts: Entries,
  filled: Entries,
  farther: Entries,
  first: Position,
  last: Position,
) {
  claim if filled & (filled +% 1) == 0
      and farther & (farther +% 1) == 0
      and starts & ~filled == 0
      and before_first_gap(filled | irrelevant | listed) & ~farther == 0
      and has_bit(starts | (filled +% 1), first)
      and has_bit(farther +% 1, last) {
    first <= last and span(first, last) & ~irrelevant & ~listed != 0
  } by bits
}

// The number of runs in a list of values.
pub spec fn count_runs(values: [u32]) -> Int {
  claim 0 <= result <= values.size

  if values.size <= 1 { return values.size }
  last = values.size - 1
  count_runs(values[..last]) + if values[last] != values[last - 1] { 1 } else { 0 }
}

// The number of runs that have started by a position.
pub spec fn runs_through(starts: Entries, last: Position) -> Int {
  opaque
  (starts & span(0, last)).count_ones()
}

// Whether these are acceptable values for a whole block.
pub spec fn is_filling(irrelevant: Entries, columns: [Column], values: [u32]) -> Bool {
  values.size == 64 and every position in 0..64 {
    has_bit(irrelevant, position) or is_listed(columns, position, values[position])
  }
}

// No acceptable values make fewer runs.
pub proof fn nothing_has_fewer_runs(
  irrelevant: Entries,
  columns: [Column],
  starts: Entries,
  values: [u32],
) {
  require has_bit(starts, 0), are_needed(irrelevant, columns, starts)
  require are_rising(columns), is_filling(irrelevant, columns, values)
  claim starts.count_ones() <= count_runs(values)

  stays_ahead(irrelevant, columns, starts, values, 63)
}

spec fn latest_start(starts: Entries, last: Position) -> Int {
  claim 0 <= result <= last and (result == 0 or has_bit(starts, result))

  if last == 0 or has_bit(starts, last) { last } else { latest_start(starts, last - 1) }
}

// Other values never take fewer runs to reach a position. If they take as few, their latest run
// began no later than ours.
proof fn stays_ahead(
  irrelevant: Entries,
  columns: [Column],
  starts: Entries,
  values: [u32],
  last: Position,
) {
  require has_bit(starts, 0), are_needed(irrelevant, columns, starts)
  require are_rising(columns), is_filling(irrelevant, columns, values)
  claim runs_through(starts, last) <= count_runs(values[..last + 1])
  claim if runs_through(starts, last) == count_runs(values[..last + 1]) {
    every position in latest_start(starts, last)..last + 1 { values[position] == values[last] }
  }

  counts_starts(starts, last)
  if last > 0 {
    stays_ahead(irrelevant, columns, starts, values, last - 1)
    first = latest_start(starts, last - 1)
    if has_bit(starts, last) {
      conflict_has_no_value(irrelevant, columns, first, last, values[last])
    }
  }
}

pub proof fn counts_starts(starts: Entries, last: Position) {
  claim runs_through(starts, last)
    == (if last > 0 { runs_through(starts, last - 1) } else { 0 })
      + if has_bit(starts, last) { 1 } else { 0 }
}

proof fn conflict_has_no_value(
  irrelevant: Entries,
  columns: [Column],
  first: Position,
  last: Position,
  value: u32,
) {
  require are_rising(columns), conflict(irrelevant, columns, span(first, last))
  claim any position in first..last + 1 {
    not has_bit(irrelevant, position) and not is_listed(columns, position, value)
  }
}

// The entries from the first unfilled start to the next all belong to one run.
proof fn one_run(starts: Entries, unfilled: Entries) {
  require unfilled != 0, unfilled == starts & ~before_first_gap(~unfilled)

  spec later = unfilled & (unfilled - 1)
  spec run = before_first_gap(~later) & ~before_first_gap(~unfilled)
  claim later == starts & ~before_first_gap(~later) by bits
  claim (starts & ~later).count_ones() == (starts & ~unfilled).count_ones() + 1
  claim run_around(starts, unfilled.trailing_zeros()) == run
  claim every position in 0..64 {
    if has_bit(before_first_gap(~later), position)
        and not has_bit(before_first_gap(~unfilled), position) {
      runs_through(starts, position) == (starts & ~later).count_ones()
        and run_around(starts, position) == run
    }
  } by {
    prove has_bit(run, position)
    next_run_is_whole(starts, unfilled, position)
  }

  prove has_bit(run, unfilled.trailing_zeros()) by bits
  next_run_is_whole(starts, unfilled, unfilled.trailing_zeros())
}
