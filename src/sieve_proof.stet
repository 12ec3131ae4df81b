// The proof that the sieve never strikes out a compatible block. Nothing here is compiled.
part of sieve

// A compatible block passes every test of a search.
pub proof fn compatible_block_passes(
  sieve: Sieve,
  slot: Slot,
  stored: Block,
  query: Query,
  block: Block,
) {
  require sieve.covers(slot, stored), query.is_for(block), stored.is_compatible(block)
  claim sieve.passes(slot, query)

  prove every i, probe in query.probes {
    if is_last(probe) {
      sieve.has(row_of(probe) % block_size, slot)
        or sieve.is_accepting(slot, query.probes, i + 1, i)
    }
  } by {
    position = row_of(probe) % block_size
    prove every value: u32 {
      if stored.accepts(position, value) and block.accepts(position, value) {
        sieve.has(position, slot) or sieve.is_accepting(slot, query.probes, i + 1, i)
      }
    } by {
      prove asks(query.probes, i, lane_of(value) * block_size + position)
    }
  }
}

// ## What a sieve holds

pub spec fn has_slot(row: Row, slot: Slot) -> Bool { has_bit(row[slot / 64], slot % 64) }

spec fn Sieve.has(self, row: Int, slot: Slot) -> Bool {
  0 <= row < @rows.size and has_slot(@rows[row], slot)
}

spec fn Sieve.has_lane(self, lane: Int, entries: Entries, slot: Slot) -> Bool {
  every position in 0..block_size {
    if has_bit(entries, position) { @has(lane * block_size + position, slot) }
  }
}

// Whether a slot is marked for every answer that a block accepts.
pub spec fn Sieve.covers(self, slot: Slot, block: Block) -> Bool {
  opaque
  has_slot(@occupied, slot)
    and @has_lane(0, block.irrelevant, slot)
    and every column in block.columns { @has_lane(lane_of(column.value), column.entries, slot) }
}

// Whether a slot has all the marks that it had before.
spec fn Sieve.keeps_marks(self, before: Sieve, slot: Slot) -> Bool {
  (has_slot(@occupied, slot) or not has_slot(before.occupied, slot))
    and every row in 0..before.rows.size {
      if before.has(row, slot) { @has(row, slot) }
    }
}

pub spec fn Sieve.keeps_others(self, before: Sieve, slot: Slot) -> Bool {
  every other: Slot { other == slot or @keeps_marks(before, other) }
}

proof fn drops_lowest_bit(word: u64) {
  require word != 0
  claim has_bit(word, word.trailing_zeros())
  claim every bit in 0..64 {
    has_bit(word & (word - 1), bit) == (has_bit(word, bit) and bit != word.trailing_zeros())
  }
}

// ## What a query asks

spec fn row_of(probe: Probe) -> Int { probe & ~ends_entry }
spec fn is_last(probe: Probe) -> Bool { probe & ends_entry != 0 }
spec fn is_closed(probes: [Probe]) -> Bool { probes.size == 0 or is_last(probes[probes.size - 1]) }

// Whether no entry ends from probe `first` to just before `end`.
spec fn are_together(probes: [Probe], first: Int, end: Int) -> Bool {
  0 <= first and end <= probes.size and every i in first..end { not is_last(probes[i]) }
}

// Whether the entry that ends with probe `last` reads a row.
spec fn asks(probes: [Probe], last: Int, row: Int) -> Bool {
  any i, probe in probes {
    i <= last and row_of(probe) == row and are_together(probes, i, last)
  }
}

// Whether each entry that's tested is one that matters, and reads the rows of all of its values.
spec fn are_for(probes: [Probe], block: Block) -> Bool {
  opaque
  is_closed(probes) and every i, probe in probes {
    position = row_of(probe) % block_size
    if is_last(probe) {
      not has_bit(block.irrelevant, position) and every column in block.columns {
        if has_bit(column.entries, position) {
          asks(probes, i, lane_of(column.value) * block_size + position)
        }
      }
    }
  }
}

pub spec fn Query.is_for(self, block: Block) -> Bool { are_for(@probes, block) }

spec fn has_lanes(lanes: [u64; block_size], irrelevant: Entries, columns: [Column]) -> Bool {
  every position in 0..block_size {
    (lanes[position] == 0 or not has_bit(irrelevant, position)) and every column in columns {
      if has_bit(column.entries, position) { has_bit(lanes[position], lane_of(column.value) - 1) }
    }
  }
}

spec fn adds_entry(probes: [Probe], before: [Probe], position: Position, lanes: u64) -> Bool {
  before.is_prefix_of(probes)
    and probes.size > before.size
    and are_together(probes, before.size, probes.size - 1)
    and is_closed(probes)
    and row_of(probes[probes.size - 1]) % block_size == position
    and every bit in 0..64 {
      if has_bit(lanes, bit) {
        any i in before.size..probes.size { row_of(probes[i]) == (bit + 1) * block_size + position }
      }
    }
}

proof fn one_more_entry(
  probes: [Probe],
  before: [Probe],
  block: Block,
  lanes: [u64; block_size],
  position: Position,
) {
  require are_for(before, block), has_lanes(lanes, block.irrelevant, block.columns)
  require if lanes[position] == 0 {
    probes == before
  } else {
    adds_entry(probes, before, position, lanes[position])
  }

  claim are_for(probes, block)

  if lanes[position] != 0 {
    prove every i in 0..before.size {
      every row: Int {
        if asks(before, i, row) { asks(probes, i, row) }
      }
    }
  }
}

// ## A search

// Whether a slot is in a row that's read before probe `end`, for the entry that probe `last` is in.
spec fn Sieve.is_accepting(self, slot: Slot, probes: [Probe], end: Int, last: Int) -> Bool {
  any i, probe in probes {
    i < end and @has(row_of(probe), slot) and are_together(probes, i, last)
  }
}

// Whether a slot is in use, and for each entry of a query is irrelevant or has one of its values.
pub spec fn Sieve.passes(self, slot: Slot, query: Query) -> Bool {
  has_slot(@occupied, slot) and every i, probe in query.probes {
    if is_last(probe) {
      @has(row_of(probe) % block_size, slot) or @is_accepting(slot, query.probes, i + 1, i)
    }
  }
}
