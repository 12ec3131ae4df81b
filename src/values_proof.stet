// The proof that every run has a value, and that the one that's picked suits it and is narrow
// enough. Nothing here is compiled.
part of runs

// The entries that are in the same run as this one.
pub spec fn run_around(starts: Entries, position: Position) -> Entries {
  opaque
  before_first_gap(~(starts & ~span(0, position))) & ~before_last(starts & span(0, position))
}

// The entries that come before the last of these.
spec fn before_last(entries: Entries) -> Entries {
  var before = entries >> 1
  before |= before >> 1
  before |= before >> 2
  before |= before >> 4
  before |= before >> 8
  before |= before >> 16
  before | (before >> 32)
}

// Whether these entries all accept some value of at most `width` bits.
pub spec fn has_value(
  irrelevant: Entries,
  columns: [Column],
  entries: Entries,
  width: Int,
) -> Bool {
  entries & ~irrelevant == 0 or any column in columns {
    column.value.bit_width() <= width and entries & ~irrelevant & ~column.entries == 0
  }
}

// Whether each of these runs has a value of at most `width` bits.
pub spec fn are_enough(
  irrelevant: Entries,
  columns: [Column],
  starts: Entries,
  width: Int,
) -> Bool {
  every position in 0..64 {
    has_value(irrelevant, columns, run_around(starts, position), width)
  }
}

pub proof fn is_in_its_run(starts: Entries, position: Position) {
  claim has_bit(run_around(starts, position), position) by bits
  claim run_around(all_entries, position) == u64(1) << position by bits
}

proof fn longer_row_wins(a: Entries, b: Entries) {
  claim if a & (a +% 1) == 0 and b & (b +% 1) == 0 { a | b == a or a | b == b } by bits
}

// If no value takes a run past `filled`, the next entry has none.
proof fn stuck_entry_has_no_value(irrelevant: Entries, columns: [Column], filled: Entries) {
  require filled & (filled +% 1) == 0, filled != all_entries
  require before_first_gap(filled | irrelevant) & ~filled == 0
  require every column in columns {
    before_first_gap(filled | irrelevant | column.entries) & ~filled == 0
  }

  claim not is_fillable(irrelevant, columns)

  next = (~filled).trailing_zeros()
  prove not has_bit(irrelevant, next) by { stops_at_gap(filled, irrelevant, 0) }
  prove every column in columns { not has_bit(column.entries, next) }
}

proof fn stops_at_gap(filled: Entries, irrelevant: Entries, listed: Entries) {
  claim if filled & (filled +% 1) == 0
      and before_first_gap(filled | irrelevant | listed) & ~filled == 0 {
    every next in 0..64 {
      if has_bit(filled +% 1, next) { not has_bit(irrelevant, next) and not has_bit(listed, next) }
    }
  } by bits

  claim if filled & (filled +% 1) == 0 and filled != all_entries {
    has_bit(filled +% 1, (~filled).trailing_zeros())
  } by bits
}

// Going from the row `filled` to the row `farther` adds a run that has a value, and changes no
// other.
proof fn another_run_has_a_value(
  irrelevant: Entries,
  columns: [Column],
  starts: Entries,
  filled: Entries,
  farther: Entries,
) {
  require filled & (filled +% 1) == 0, farther & (farther +% 1) == 0, starts & ~filled == 0
  require filled & ~farther == 0, filled != farther
  require farther == before_first_gap(filled | irrelevant) or any column in columns {
    farther == before_first_gap(filled | irrelevant | column.entries)
  }

  spec before = starts | (filled +% 1)
  spec after = before | (farther +% 1)
  claim has_value(irrelevant, columns, farther & ~filled, 32)
  claim every position in 0..64 {
    if has_bit(farther, position) {
      run_around(after, position)
        == if has_bit(filled, position) { run_around(before, position) } else { farther & ~filled }
    }
  } by {
    adds_a_run(starts, filled, farther, position)
  }
}

proof fn adds_a_run(starts: Entries, filled: Entries, farther: Entries, position: Position) {
  spec before = starts | (filled +% 1)
  spec after = before | (farther +% 1)
  spec are_rows = filled & (filled +% 1) == 0
    and farther & (farther +% 1) == 0
    and starts & ~filled == 0
    and filled & ~farther == 0
  claim if are_rows and has_bit(filled, position) {
    run_around(after, position) == run_around(before, position)
  } by bits

  claim if are_rows and has_bit(farther & ~filled, position) {
    run_around(after, position) == farther & ~filled
  } by bits
}

// If each entry has a narrow value, then so does each run of a plain block.
pub proof fn plain_is_enough(irrelevant: Entries, columns: [Column], largest: u32) {
  require every position in 0..64 {
    has_bit(irrelevant, position) or any column in columns {
      column.value <= largest and has_bit(column.entries, position)
    }
  }

  claim are_enough(irrelevant, columns, all_entries, largest.bit_width())

  prove every position in 0..64 {
    has_value(irrelevant, columns, run_around(all_entries, position), largest.bit_width())
  } by {
    is_in_its_run(all_entries, position)
    entry = u64(1) << position
    prove has_bit(irrelevant, position) == (entry & ~irrelevant == 0)
    prove every column in columns {
      if column.value <= largest and has_bit(column.entries, position) {
        column.value.bit_width() <= largest.bit_width()
          and entry & ~irrelevant & ~column.entries == 0
      }
    }
  }
}

proof fn enough_runs_fill_a_block(
  irrelevant: Entries,
  columns: [Column],
  starts: Entries,
  width: Int,
) {
  require are_enough(irrelevant, columns, starts, width)
  claim is_fillable(irrelevant, columns)
}

// The value that's picked for an entry: the first that suits its whole run.
pub spec fn picked_value(
  irrelevant: Entries,
  columns: [Column],
  starts: Entries,
  position: Position,
) -> u32 {
  first_value(columns, run_around(starts, position) & ~irrelevant)
}

spec fn first_value(columns: [Column], entries: Entries) -> u32 {
  opaque
  if entries == 0 { return 0 }
  columns.first_where(column => entries & ~column.entries == 0)?.value else 0
}

pub proof fn picked_value_fits(block: Block, starts: Entries, width: Int, position: Position) {
  require 0 <= width, are_enough(block.irrelevant, block.columns, starts, width)

  spec value = picked_value(block.irrelevant, block.columns, starts, position)
  claim value.bit_width() <= width and block.accepts(position, value)

  is_in_its_run(starts, position)
  prove has_value(block.irrelevant, block.columns, run_around(starts, position), width)
}

pub proof fn picked_value_is_below(block: Block, starts: Entries, position: Position, limit: Int) {
  require limit > 0, block.is_below(limit)
  claim picked_value(block.irrelevant, block.columns, starts, position) < limit

  entries = run_around(starts, position) & ~block.irrelevant
  prove every column in block.columns {
    if entries != 0 and entries & ~column.entries == 0 { column.value < limit }
  } by {
    prove is_listed(block.columns, entries.trailing_zeros(), column.value)
  }
}

// Runs that the smaller values can fill are no wider than the largest of those.
pub proof fn fits_largest_value(block: Block, count: Int, starts: Entries, width: Int) {
  require 0 <= count <= block.columns.size
  require are_enough(block.irrelevant, block.columns[..count], starts, 32)
  require count == 0 or block.columns[count - 1].value.bit_width() <= width
  claim are_enough(block.irrelevant, block.columns, starts, width)
}

proof fn next_run_is_whole(starts: Entries, unfilled: Entries, position: Position) {
  require unfilled != 0

  spec later = unfilled & (unfilled - 1)
  spec run = before_first_gap(~later) & ~before_first_gap(~unfilled)
  claim if unfilled == starts & ~before_first_gap(~unfilled) and has_bit(run, position) {
    run_around(starts, position) == run and starts & span(0, position) == starts & ~later
  } by bits
}

pub proof fn picked_values_keep_runs(
  irrelevant: Entries,
  columns: [Column],
  starts: Entries,
  values: [u32],
  last: Position,
) {
  require has_bit(starts, 0), values.size == 64
  require every position in 0..64 {
    values[position] == picked_value(irrelevant, columns, starts, position)
  }

  claim count_runs(values[..last + 1]) <= runs_through(starts, last)

  counts_starts(starts, last)
  if last > 0 {
    picked_values_keep_runs(irrelevant, columns, starts, values, last - 1)
    run_continues(starts, last)
  }
}

proof fn run_continues(starts: Entries, position: Position) {
  claim if position > 0 and not has_bit(starts, position) {
    run_around(starts, position) == run_around(starts, position - 1)
  } by bits
}

pub proof fn one_more_start(starts: Entries, start: Position, position: Position) {
  require not has_bit(starts, start)

  spec more = starts | (u64(1) << start)
  claim more.count_ones() == starts.count_ones() + 1
  claim runs_through(more, position) == runs_through(starts, position) + Int(start <= position)
}
