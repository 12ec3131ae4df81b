// Chooses values that make the fewest runs.
//
// This is dynamic programming over "can entries 0 to i be filled with k runs?". A row of that table
// is one word, with a bit for each i, and each row comes from the one before it. The first row that
// reaches the last entry gives the fewest runs.
//
// The functions take a block's parts, so that a caller can leave out its larger values.
import ./block { Column, Entries, all_entries }

// Returns the first entry of each run, or none if some entry accepts none of these values.
pub simd fn fewest_runs(irrelevant: Entries, columns: [Column]) -> Entries? {
  var starts: Entries = 0, filled: Entries = 0
  while filled != all_entries {
    farther = with_one_more_run(irrelevant, columns, filled)
    if farther == filled { return none }
    starts |= filled + 1
    filled = farther
  }

  starts
}

// Computes the table's next row. Only a run that starts just after `filled` has to be tried, since
// one that starts sooner can't reach any farther.
inline fn with_one_more_run(irrelevant: Entries, columns: [Column], filled: Entries) -> Entries {
  settled = filled | irrelevant
  var farthest = before_first_gap(settled)
  for column in columns { farthest |= before_first_gap(settled | column.entries) }
  farthest
}

inline fn before_first_gap(entries: Entries) -> Entries { entries & ~(entries +% 1) }

// Returns the smallest value that each run can have. Every run must have one.
pub fn run_values(irrelevant: Entries, columns: [Column], starts: Entries) -> List<u32> {
  var values = List<u32>(), unfilled = starts
  values.reserve(starts.count_ones())
  while unfilled != 0 {
    later = unfilled & (unfilled - 1)
    run = before_first_gap(~later) & ~before_first_gap(~unfilled)
    values.push(smallest_value(columns, run & ~irrelevant) else panic("a run has no value"))
    unfilled = later
  }

  values
}

inline fn smallest_value(columns: [Column], entries: Entries) -> u32? {
  if entries == 0 { return 0 }
  columns.first_where(column => entries & ~column.entries == 0)?.value
}
