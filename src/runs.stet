// Chooses values that make the fewest runs.
//
// This is dynamic programming over "can entries 0 to i be filled with k runs?". A row of that table
// is one word, with a bit for each i, and each row comes from the one before it. The first row that
// reaches the last entry gives the fewest runs.
//
// The functions take a block's parts, so that a caller can leave out its larger values.
part fewest_proof

import ./block { Block, Column, Entries, Position, all_entries, is_listed }

// Returns the first entry of each run, or none if some entry accepts none of these values.
pub simd fn fewest_runs(irrelevant: Entries, columns: [Column]) -> Entries? {
  claim if result is some(starts) {
    has_bit(starts, 0) and are_needed(irrelevant, columns, starts)
  }

  var starts: Entries = 0, filled: Entries = 0
  while filled != all_entries {
    // A row is always an unbroken stretch from entry 0.
    invariant filled & (filled +% 1) == 0 and starts & ~filled == 0
    invariant filled == 0 or has_bit(starts, 0)

    // Each run went as far as any could, so the next one can't be avoided.
    invariant are_needed(irrelevant, columns, starts | (filled +% 1))

    farther = with_one_more_run(irrelevant, columns, filled)
    if farther == filled { return none }
    proof another_start_is_needed(irrelevant, columns, starts, filled, farther)
    starts |= filled + 1
    filled = farther
  }

  starts
}

// Computes the table's next row. Only a run that starts just after `filled` has to be tried, since
// one that starts sooner can't reach any farther.
inline fn with_one_more_run(irrelevant: Entries, columns: [Column], filled: Entries) -> Entries {
  claim result & (result +% 1) == 0
  claim before_first_gap(filled | irrelevant) & ~result == 0
  claim every column in columns {
    before_first_gap(filled | irrelevant | column.entries) & ~result == 0
  }

  settled = filled | irrelevant
  var farthest = before_first_gap(settled)
  for column in columns { farthest |= before_first_gap(settled | column.entries) }

  farthest
}

inline fn before_first_gap(entries: Entries) -> Entries { entries & ~(entries +% 1) }

// Returns the smallest value that each run can have. Every run must have one.
pub fn run_values(irrelevant: Entries, columns: [Column], starts: Entries) -> List<u32> {
  require starts & 1 == 1
  claim result.size == starts.count_ones()
  claim every position in 0..64 {
    has_bit(irrelevant, position)
      or is_listed(columns, position, result[runs_through(starts, position) - 1])
  }

  var values = List<u32>(), unfilled = starts
  values.reserve(starts.count_ones())
  while unfilled != 0 {
    invariant values.size == (starts & ~unfilled).count_ones()
    invariant every position in 0..64 {
      if has_bit(before_first_gap(~unfilled), position) {
        1 <= runs_through(starts, position) <= values.size
          and (has_bit(irrelevant, position)
            or is_listed(columns, position, values[runs_through(starts, position) - 1]))
      }
    }

    later = unfilled & (unfilled - 1)
    run = before_first_gap(~later) & ~before_first_gap(~unfilled)
    proof one_run(starts, unfilled)
    values.push(smallest_value(columns, run & ~irrelevant) else panic("a run has no value"))
    unfilled = later
  }

  values
}

inline fn smallest_value(columns: [Column], entries: Entries) -> u32? {
  claim if result is some(value) {
    every position in 0..64 {
      if has_bit(entries, position) { is_listed(columns, position, value) }
    }
  }

  if entries == 0 { return 0 }
  columns.first_where(column => entries & ~column.entries == 0)?.value
}
