// Finds which of 1,024 stored blocks could be compatible with a new one, by testing all at once.
//
// For each position and value, a row has a bit for each block that lists that value there. A search
// goes through the new block's entries, and combines their rows to strike out the blocks that
// conflict. A few entries usually strike them all out.
//
// Large values share rows, so a block that's left may still conflict. But a compatible one is never
// struck out.
part sieve_proof

import ./block { Block, Column, Entries, Position, block_size, each_position }

pub const row_words = 16
pub const capacity = 64 * row_words

// Which of the sieve's blocks is meant.
pub type Slot = Int where 0 <= it < capacity

// A bit for each slot.
pub type Row = [u64; row_words]

pub const empty_row: Row = [0; row_words]

// A lane is a row for each position. Lane 0 is for irrelevant entries, and the rest are for values.
const value_lanes = 64

type Lane = Int where 0 <= it <= value_lanes

// Small values have a lane each, and the others are hashed.
inline fn lane_of(value: u32) -> Lane {
  claim result > 0

  1 + Int(if value < value_lanes { value } else { (value *% 0x9e37_79b9) >> 26 })
}

// Lanes are added when they're first needed, so a table with few values has a small sieve.
pub type Sieve { rows: List<Row>, occupied: Row } where rows.size >= block_size

pub fn Sieve.new() -> Sieve {
  Sieve { rows: List.filled(block_size, empty_row), occupied: empty_row }
}

pub fn Sieve.add(edit self, slot: Slot, block: Block) {
  claim @covers(slot, block) and @keeps_others(old self, slot)

  @mark(slot, block, is_present: true)
}

// Replaces the block that was added in this slot.
pub fn Sieve.change(edit self, slot: Slot, before: Block, after: Block) {
  claim if (old self).covers(slot, before) { @covers(slot, after) }
  claim @keeps_others(old self, slot)

  if before == after { return }
  @mark(slot, before, is_present: false)
  @mark(slot, after, is_present: true)
}

inline fn Sieve.mark(edit self, slot: Slot, block: Block, is_present: Bool) {
  claim @keeps_others(old self, slot) and (not is_present or @covers(slot, block))

  set_bit(edit @occupied, slot, is_present)
  @mark_lane(0, block.irrelevant, slot, is_present)
  for column in block.columns {
    @mark_lane(lane_of(column.value), column.entries, slot, is_present)
  }
}

inline fn Sieve.mark_lane(edit self, lane: Lane, entries: Entries, slot: Slot, is_present: Bool) {
  claim @occupied == old @occupied and @keeps_others(old self, slot)
  claim if is_present {
    @has_lane(lane, entries, slot) and @keeps_marks(old self, slot)
  }

  first = lane * block_size
  if first >= @rows.size { @rows.grow_to(first + block_size, empty_row) }
  var left = entries
  while left != 0 {
    invariant not is_present
      or @keeps_marks(old self, slot) and every position in 0..block_size {
        has_bit(left, position) or not has_bit(entries, position) or @has(first + position, slot)
      }

    proof drops_lowest_bit(left)
    set_bit(edit @rows[first + left.trailing_zeros()], slot, is_present)
    left &= left - 1
  }
}

pub inline fn set_bit(edit row: Row, slot: Slot, is_set: Bool) {
  claim every other: Slot {
    has_slot(row, other) == if other == slot { is_set } else { has_slot(old row, other) }
  }

  bit = u64(1) << (slot % 64)
  if is_set { row[slot / 64] |= bit } else { row[slot / 64] &= ~bit }
}

// A block as the rows that a search for it reads, one entry after another. It suits any sieve.
pub type Query { probes: List<Probe> }

// The number of a row, plus `ends_entry` if it's the last for its entry.
type Probe = u16

const ends_entry: u16 = 0x8000

// Neighbors tend to agree, so going through the entries in strides strikes blocks out sooner. The
// stride is odd, so that it reaches every position.
pub const stride = 39

pub fn Query.new(block: Block) -> Query {
  claim result.is_for(block)

  lanes = lanes_of(block)

  // The entries with the fewest values go first, since they strike out the most for the least work.
  var steps_by_count = [u64(0); value_lanes + 1], total = 0, most = 0
  for step in 0..block_size {
    count = lanes[step * stride % block_size].count_ones()
    steps_by_count[count] |= u64(1) << step
    total += count
    most = max(most, count)
  }

  var probes = List<Probe>()
  probes.reserve(total)
  for count in 1..=most {
    invariant are_for(probes, block)

    each_position(steps_by_count[count], step => {
      position = step * stride % block_size
      spec before = probes
      push_entry(edit probes, position, lanes[position])
      proof one_more_entry(probes, before, block, lanes, position)
    })
  }

  Query { probes }
}

// Returns the lanes of each entry's values. Bit 0 stands for lane 1.
inline fn lanes_of(block: Block) -> [u64; block_size] {
  claim has_lanes(result, block.irrelevant, block.columns)

  var lanes = [u64(0); block_size]
  for column in block.columns {
    bit = u64(1) << (lane_of(column.value) - 1)
    spec before = lanes
    var left = column.entries
    while left != 0 {
      invariant left & ~column.entries == 0
      invariant every position in 0..block_size {
        lanes[position]
          == if has_bit(column.entries, position) and not has_bit(left, position) {
            before[position] | bit
          } else {
            before[position]
          }
      }

      proof drops_lowest_bit(left)
      lanes[left.trailing_zeros()] |= bit
      left &= left - 1
    }
  }

  lanes
}

// Adds a probe for each of an entry's lanes, of which there has to be at least one.
inline fn push_entry(edit probes: List<Probe>, position: Position, lanes: u64) {
  claim if lanes != 0 { adds_entry(probes, old probes, position, lanes) }
  claim if lanes == 0 and is_closed(old probes) { probes == old probes }

  var left = lanes
  while left != 0 {
    invariant every i in old probes.size..probes.size {
      probes[i] < ends_entry and probes[i] % block_size == position
    }

    invariant every bit in 0..64 {
      has_bit(left, bit)
        or not has_bit(lanes, bit)
        or any i in old probes.size..probes.size { probes[i] == (bit + 1) * block_size + position }
    }

    probes.push(u16((left.trailing_zeros() + 1) * block_size + position))
    left &= left - 1
  }

  probes[probes.size - 1] |= ends_entry
}

// Fetches the first two cache lines of probes, which are all that most searches read.
pub fn Query.prefetch(self) {
  @probes.prefetch(0)
  @probes.prefetch(32)
}

// Returns the slots whose blocks may be compatible, or none if there are none.
pub simd fn Sieve.candidates(self, query: Query) -> Row? {
  claim every slot: Slot {
    if @passes(slot, query) { result is some(row) and has_slot(row, slot) }
  }

  var left = @occupied, accepting = empty_row
  for done, probe in query.probes {
    invariant every slot: Slot {
      if @passes(slot, query) { has_slot(left, slot) }
    }

    invariant every slot: Slot {
      if @is_accepting(slot, query.probes, done, done) { has_slot(accepting, slot) }
    }

    spec (was_left, was_accepting) = (left, accepting)
    row = Int(probe & ~ends_entry)
    if row < @rows.size {
      for k in 0..row_words { accepting[k] |= @rows[row][k] }
    }

    prove every slot: Slot {
      has_slot(accepting, slot) == (has_slot(was_accepting, slot) or @has(row, slot))
    }

    if probe & ends_entry == 0 { continue }
    spec accepted = accepting
    var any_left: u64 = 0
    for k in 0..row_words {
      invariant every j in 0..row_words {
        if j < k {
          left[j] == was_left[j] & (accepted[j] | @rows[row % block_size][j])
            and (any_left != 0 or left[j] == 0)
        } else {
          left[j] == was_left[j] and accepting[j] == accepted[j]
        }
      }

      left[k] &= accepting[k] | @rows[row % block_size][k]
      accepting[k] = 0
      any_left |= left[k]
    }

    prove every slot: Slot {
      has_slot(left, slot)
        == (has_slot(was_left, slot) and (has_slot(accepted, slot) or @has(row % block_size, slot)))
    }

    if any_left == 0 { return none }
  }

  left
}

// A row's slots, in rising order.
pub type Slots { row: Row, word: Size }

pub fn slots(row: Row) -> Slots {
  claim every slot: Slot { result.has(slot) == has_slot(row, slot) }

  Slots { row, word: 0 }
}

// Whether a slot is still to come.
pub spec fn Slots.has(self, slot: Slot) -> Bool { slot / 64 >= @word and has_slot(@row, slot) }

pub Slots is Iterator {
  fn next(edit self) -> Slot? {
    claim every slot: Slot { (old self).has(slot) == (@has(slot) or result == slot) }
    claim if result is none {
      every slot: Slot { not @has(slot) }
    }

    while @word < row_words {
      left = @row[@word]
      if left != 0 {
        @row[@word] = left & (left - 1)
        return 64 * @word + left.trailing_zeros()
      }

      @word += 1
    }

    none
  }
}
