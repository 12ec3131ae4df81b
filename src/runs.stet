// Chooses values that make the fewest runs.
//
// This is dynamic programming over "can entries 0 to i be filled with k runs?". A row of that table
// is one word, with a bit for each i, and each row comes from the one before it. The first row that
// reaches the last entry gives the fewest runs.
//
// The functions take a block's parts, so that a caller can leave out its larger values.
part fewest_proof, values_proof

import ./block { Block, Column, Entries, Position, all_entries, are_rising, is_fillable, is_listed }

// Returns the first entry of each run, or none if some entry accepts none of these values.
pub simd fn fewest_runs(irrelevant: Entries, columns: [Column]) -> Entries? {
  claim if result is some(starts) {
    has_bit(starts, 0) and are_needed(irrelevant, columns, starts)
  }

  claim if result is some(starts) { are_enough(irrelevant, columns, starts, 32) }
  claim (result is not none) == is_fillable(irrelevant, columns)
  claim never panics

  var starts: Entries = 0, filled: Entries = 0
  while filled != all_entries {
    // A row is always an unbroken stretch from entry 0.
    invariant filled & (filled +% 1) == 0 and starts & ~filled == 0
    invariant filled == 0 or has_bit(starts, 0)

    // Each run went as far as any could, so the next one can't be avoided.
    invariant are_needed(irrelevant, columns, starts | (filled +% 1))

    // Each run so far has a value.
    invariant every position in 0..64 {
      if has_bit(filled, position) {
        has_value(irrelevant, columns, run_around(starts | (filled +% 1), position), 32)
      }
    }

    farther = with_one_more_run(irrelevant, columns, filled)
    if farther == filled {
      proof stuck_entry_has_no_value(irrelevant, columns, filled)
      return none
    }

    proof another_run_has_a_value(irrelevant, columns, starts, filled, farther)
    proof another_start_is_needed(irrelevant, columns, starts, filled, farther)
    starts |= filled + 1
    filled = farther
  }

  proof enough_runs_fill_a_block(irrelevant, columns, starts, 32)

  starts
}

// Computes the table's next row. Only a run that starts just after `filled` has to be tried, since
// one that starts sooner can't reach any farther.
inline fn with_one_more_run(irrelevant: Entries, columns: [Column], filled: Entries) -> Entries {
  claim result & (result +% 1) == 0
  claim before_first_gap(filled | irrelevant) & ~result == 0
  claim every column in columns {
    before_first_gap(filled | irrelevant | column.entries) & ~result == 0
  }

  claim result == before_first_gap(filled | irrelevant) or any column in columns {
    result == before_first_gap(filled | irrelevant | column.entries)
  }

  settled = filled | irrelevant
  var farthest = before_first_gap(settled)
  for column in columns {
    proof longer_row_wins(farthest, before_first_gap(settled | column.entries))
    farthest |= before_first_gap(settled | column.entries)
  }

  farthest
}

inline fn before_first_gap(entries: Entries) -> Entries { entries & ~(entries +% 1) }

// Returns the smallest value that each run can have. Every run must have one.
pub fn run_values(irrelevant: Entries, columns: [Column], starts: Entries) -> List<u32> {
  require starts & 1 == 1
  proved require are_enough(irrelevant, columns, starts, 32)
  claim never panics
  claim result.size == starts.count_ones()
  claim every value in result {
    any position in 0..64 { value == picked_value(irrelevant, columns, starts, position) }
  }

  claim every position in 0..64 {
    result[runs_through(starts, position) - 1]
      == picked_value(irrelevant, columns, starts, position)
  }

  var values = List<u32>(), unfilled = starts
  values.reserve(starts.count_ones())
  while unfilled != 0 {
    invariant values.size == (starts & ~unfilled).count_ones()

    invariant every position in 0..64 {
      if has_bit(before_first_gap(~unfilled), position) {
        1 <= runs_through(starts, position) <= values.size
          and values[runs_through(starts, position) - 1]
            == picked_value(irrelevant, columns, starts, position)
      }
    }

    later = unfilled & (unfilled - 1)
    run = before_first_gap(~later) & ~before_first_gap(~unfilled)
    proof one_run(starts, unfilled)
    prove has_value(irrelevant, columns, run_around(starts, unfilled.trailing_zeros()), 32)
    values.push(smallest_value(columns, run & ~irrelevant) else panic("a run has no value"))
    unfilled = later
  }

  values
}

inline fn smallest_value(columns: [Column], entries: Entries) -> u32? {
  claim if result is some(value) { value == first_value(columns, entries) }
  claim if has_value(0, columns, entries, 32) { result is not none }

  if entries == 0 { return 0 }
  columns.first_where(column => entries & ~column.entries == 0)?.value
}
