// Chooses values that make the fewest runs.
//
// This is dynamic programming over "can entries 0 to i be filled with k runs?". A row of that table
// is one word, with a bit for each i, and each row comes from the one before it. The first row that
// reaches the last entry gives the fewest runs.
//
// The functions take a block's parts, so that a caller can leave out its larger values.
import ./block { Block, Column, Entries, Position, all_entries, is_listed }

// Returns the first entry of each run, or none if some entry accepts none of these values.
pub simd fn fewest_runs(irrelevant: Entries, columns: [Column]) -> Entries? {
  claim if result is some(starts) {
    has_bit(starts, 0) and are_needed(irrelevant, columns, starts)
  }

  var starts: Entries = 0, filled: Entries = 0
  while filled != all_entries {
    invariant filled & (filled +% 1) == 0 and starts & ~filled == 0
    invariant filled == 0 or has_bit(starts, 0)

    // Each run went as far as any could, so the next one can't be avoided.
    invariant are_needed(irrelevant, columns, starts | (filled +% 1))
    decreases all_entries - filled

    farther = with_one_more_run(irrelevant, columns, filled)
    if farther == filled { return none }
    proof another_start_is_needed(irrelevant, columns, starts, filled, farther)
    starts |= filled + 1
    filled = farther
  }

  starts
}

// Computes the table's next row. Only a run that starts just after `filled` has to be tried, since
// one that starts sooner can't reach any farther.
inline fn with_one_more_run(irrelevant: Entries, columns: [Column], filled: Entries) -> Entries {
  claim result & (result +% 1) == 0
  claim before_first_gap(filled | irrelevant) & ~result == 0
  claim every column in columns {
    before_first_gap(filled | irrelevant | column.entries) & ~result == 0
  }

  settled = filled | irrelevant
  var farthest = before_first_gap(settled)
  for column in columns {
    invariant farthest & (farthest +% 1) == 0

    farthest |= before_first_gap(settled | column.entries)
  }

  farthest
}

inline fn before_first_gap(entries: Entries) -> Entries { entries & ~(entries +% 1) }

// Returns the smallest value that each run can have. Every run must have one.
pub fn run_values(irrelevant: Entries, columns: [Column], starts: Entries) -> List<u32> {
  require starts & 1 == 1
  claim result.size == starts.count_ones()
  claim every position in 0..64 {
    has_bit(irrelevant, position)
      or is_listed(columns, position, result[runs_through(starts, position) - 1])
  }

  var values = List<u32>(), unfilled = starts
  values.reserve(starts.count_ones())
  while unfilled != 0 {
    invariant values.size == (starts & ~unfilled).count_ones()
    invariant every position in 0..64 {
      if has_bit(before_first_gap(~unfilled), position) {
        1 <= runs_through(starts, position) <= values.size
          and (has_bit(irrelevant, position)
            or is_listed(columns, position, values[runs_through(starts, position) - 1]))
      }
    }

    later = unfilled & (unfilled - 1)
    run = before_first_gap(~later) & ~before_first_gap(~unfilled)
    proof one_run(starts, unfilled)
    values.push(smallest_value(columns, run & ~irrelevant) else panic("a run has no value"))
    unfilled = later
  }

  values
}

inline fn smallest_value(columns: [Column], entries: Entries) -> u32? {
  claim if result is some(value) {
    every position in 0..64 {
      if has_bit(entries, position) { is_listed(columns, position, value) }
    }
  }

  if entries == 0 { return 0 }
  columns.first_where(column => entries & ~column.entries == 0)?.value
}

// The entries from `first` to `last`, inclusive.
pub spec fn span(first: Position, last: Position) -> Entries {
  (all_entries <<% first) & (all_entries >> (63 - last))
}

// Whether these entries have no value in common.
pub spec fn conflict(irrelevant: Entries, columns: [Column], entries: Entries) -> Bool {
  entries & ~irrelevant != 0
    and every column in columns { entries & ~irrelevant & ~column.entries != 0 }
}

// Whether no single run could reach from one start to a later one.
pub spec fn are_needed(irrelevant: Entries, columns: [Column], starts: Entries) -> Bool {
  every first in 0..64 {
    every last in 0..64 {
      if first < last and has_bit(starts, first) and has_bit(starts, last) {
        conflict(irrelevant, columns, span(first, last))
      }
    }
  }
}

proof fn another_start_is_needed(
  irrelevant: Entries,
  columns: [Column],
  starts: Entries,
  filled: Entries,
  farther: Entries,
) {
  require filled & (filled +% 1) == 0, farther & (farther +% 1) == 0, starts & ~filled == 0
  require before_first_gap(filled | irrelevant) & ~farther == 0
  require every column in columns {
    before_first_gap(filled | irrelevant | column.entries) & ~farther == 0
  }

  require are_needed(irrelevant, columns, starts | (filled +% 1))
  claim are_needed(irrelevant, columns, starts | (filled +% 1) | (farther +% 1))

  known = starts | (filled +% 1)
  prove every first in 0..64 {
    every last in 0..64 {
      if has_bit(known, first) and has_bit(farther +% 1, last) {
        first <= last and conflict(irrelevant, columns, span(first, last))
      }
    }
  } by {
    stops_short(irrelevant, 0, starts, filled, farther, first, last)
    prove every column in columns {
      if has_bit(known, first) and has_bit(farther +% 1, last) {
        span(first, last) & ~irrelevant & ~column.entries != 0
      }
    } by {
      stops_short(irrelevant, column.entries, starts, filled, farther, first, last)
    }
  }

  prove every first in 0..64 {
    every last in 0..64 {
      if has_bit(farther +% 1, first) and has_bit(farther +% 1, last) { first == last }
    }
  } by bits
}

proof fn stops_short(
  irrelevant: Entries,
  listed: Entries,
  starts: Entries,
  filled: Entries,
  farther: Entries,
  first: Position,
  last: Position,
) {
  claim if filled & (filled +% 1) == 0
      and farther & (farther +% 1) == 0
      and starts & ~filled == 0
      and before_first_gap(filled | irrelevant | listed) & ~farther == 0
      and has_bit(starts | (filled +% 1), first)
      and has_bit(farther +% 1, last) {
    first <= last and span(first, last) & ~irrelevant & ~listed != 0
  } by bits
}

// The number of runs in a list of values.
pub spec fn count_runs(values: [u32]) -> Int {
  if values.size <= 1 { return values.size }
  last = values.size - 1
  count_runs(values[..last]) + if values[last] != values[last - 1] { 1 } else { 0 }
}

// The number of runs that have started by a position.
pub spec fn runs_through(starts: Entries, last: Position) -> Int {
  (starts & span(0, last)).count_ones()
}

pub spec fn is_filling(block: Block, values: [u32]) -> Bool {
  values.size == 64 and every position in 0..64 { block.accepts(position, values[position]) }
}

// No acceptable values make fewer runs.
pub proof fn nothing_has_fewer_runs(block: Block, starts: Entries, values: [u32]) {
  require has_bit(starts, 0), are_needed(block.irrelevant, block.columns, starts)
  require is_filling(block, values)
  claim starts.count_ones() <= count_runs(values)

  stays_ahead(block, starts, values, 63)
}

spec fn latest_start(starts: Entries, last: Position) -> Int {
  claim 0 <= result <= last and (result == 0 or has_bit(starts, result))

  if last == 0 or has_bit(starts, last) { last } else { latest_start(starts, last - 1) }
}

// Other values never take fewer runs to reach a position. If they take as few, their latest run
// began no later than ours.
proof fn stays_ahead(block: Block, starts: Entries, values: [u32], last: Position) {
  require has_bit(starts, 0), are_needed(block.irrelevant, block.columns, starts)
  require is_filling(block, values)
  claim runs_through(starts, last) <= count_runs(values[..last + 1])
  claim if runs_through(starts, last) == count_runs(values[..last + 1]) {
    every position in latest_start(starts, last)..last + 1 { values[position] == values[last] }
  }

  counts_starts(starts, last)
  if last > 0 {
    stays_ahead(block, starts, values, last - 1)
    first = latest_start(starts, last - 1)
    if has_bit(starts, last) { conflict_has_no_value(block, first, last, values[last]) }
  }
}

proof fn counts_starts(starts: Entries, last: Position) {
  claim runs_through(starts, last)
    == (if last > 0 { runs_through(starts, last - 1) } else { 0 })
      + if has_bit(starts, last) { 1 } else { 0 }
}

proof fn conflict_has_no_value(block: Block, first: Position, last: Position, value: u32) {
  require conflict(block.irrelevant, block.columns, span(first, last))
  claim any position in first..last + 1 { not block.accepts(position, value) }
}

proof fn one_run(starts: Entries, unfilled: Entries) {
  require unfilled != 0, unfilled == starts & ~before_first_gap(~unfilled)

  spec later = unfilled & (unfilled - 1)
  claim later == starts & ~before_first_gap(~later) by bits
  claim (starts & ~later).count_ones() == (starts & ~unfilled).count_ones() + 1
  claim every position in 0..64 {
    if has_bit(before_first_gap(~later) & ~before_first_gap(~unfilled), position) {
      starts & span(0, position) == starts & ~later
    }
  } by bits
}
