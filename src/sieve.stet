// Finds which of 1,024 stored blocks could be compatible with a new one, by testing all at once.
//
// For each position and value, a row has a bit for each block that lists that value there. A search
// goes through the new block's entries, and combines their rows to strike out the blocks that
// conflict. A few entries usually strike them all out.
//
// Large values share rows, so a block that's left may still conflict. But a compatible one is never
// struck out.
import ./block { Block, Entries, Position, block_size }

const row_words = 16
pub const capacity = 64 * row_words

// Which of the sieve's blocks is meant.
pub type Slot = Int where 0 <= it < capacity

// A bit for each slot.
pub type Row = [u64; row_words]

pub const empty_row: Row = [0; row_words]

// A lane is a row for each position. Lane 0 is for irrelevant entries, and the rest are for values.
const value_lanes = 64

type Lane = Int where 0 <= it <= value_lanes

// Small values have a lane each, and the others are hashed.
inline fn lane_of(value: u32) -> Lane {
  1 + Int(if value < value_lanes { value } else { (value *% 0x9e37_79b9) >> 26 })
}

// Lanes are added when they're first needed, so a table with few values has a small sieve.
pub type Sieve { rows: List<Row>, occupied: Row } where rows.size >= block_size

pub fn Sieve.new() -> Sieve {
  Sieve { rows: List.filled(block_size, empty_row), occupied: empty_row }
}

pub fn Sieve.add(edit self, slot: Slot, block: Block) { @mark(slot, block, is_present: true) }

// Replaces the block that was added in this slot.
pub fn Sieve.change(edit self, slot: Slot, before: Block, after: Block) {
  if before == after { return }
  @mark(slot, before, is_present: false)
  @mark(slot, after, is_present: true)
}

inline fn Sieve.mark(edit self, slot: Slot, block: Block, is_present: Bool) {
  set_bit(edit @occupied, slot, is_present)
  each_position(block.irrelevant, position => set_bit(edit @rows[position], slot, is_present))
  for column in block.columns {
    first = lane_of(column.value) * block_size
    if first >= @rows.size { @rows.grow_to(first + block_size, empty_row) }
    each_position(
      column.entries,
      position => set_bit(edit @rows[first + position], slot, is_present),
    )
  }
}

inline fn set_bit(edit row: Row, slot: Slot, is_set: Bool) {
  bit = u64(1) << (slot % 64)
  if is_set { row[slot / 64] |= bit } else { row[slot / 64] &= ~bit }
}

inline fn each_position(entries: Entries, visit: fn(Position)) {
  var left = entries
  while left != 0 {
    visit(left.trailing_zeros())
    left &= left - 1
  }
}

// A block as the rows that a search for it reads, one entry after another. It suits any sieve.
pub type Query { probes: List<Probe> }

// The number of a row, plus `ends_entry` if it's the last for its entry.
type Probe = u16

const ends_entry: u16 = 0x8000

// Neighbors tend to agree, so going through the entries in strides strikes blocks out sooner. The
// stride is odd, so that it reaches every position.
const stride = 39

pub fn Query.new(block: Block) -> Query {
  var lanes = [u64(0); block_size]
  for column in block.columns {
    bit = u64(1) << (lane_of(column.value) - 1)
    each_position(column.entries, position => { lanes[position] |= bit })
  }

  // The entries with the fewest values go first, since they strike out the most for the least work.
  var steps_by_count = [u64(0); value_lanes + 1], total = 0, most = 0
  for step in 0..block_size {
    count = lanes[step * stride % block_size].count_ones()
    steps_by_count[count] |= u64(1) << step
    total += count
    most = max(most, count)
  }

  var probes = List<Probe>()
  probes.reserve(total)
  for count in 1..=most {
    each_position(steps_by_count[count], step => {
      position = step * stride % block_size
      each_position(lanes[position], bit => probes.push(u16((bit + 1) * block_size + position)))
      probes[probes.size - 1] |= ends_entry
    })
  }

  Query { probes }
}

// Fetches the first two cache lines of probes, which are all that most searches read.
pub fn Query.prefetch(self) {
  @probes.prefetch(0)
  @probes.prefetch(32)
}

// Returns the slots whose blocks may be compatible, or none if there are none.
pub simd fn Sieve.candidates(self, query: Query) -> Row? {
  var left = @occupied, accepting = empty_row
  for probe in query.probes {
    row = Int(probe & ~ends_entry)
    if row < @rows.size {
      for k in 0..row_words { accepting[k] |= @rows[row][k] }
    }

    if probe & ends_entry == 0 { continue }
    var any_left: u64 = 0
    for k in 0..row_words {
      left[k] &= accepting[k] | @rows[row % block_size][k]
      accepting[k] = 0
      any_left |= left[k]
    }

    if any_left == 0 { return none }
  }

  left
}

// A row's slots, in rising order.
pub type Slots { row: Row, word: Size }

pub fn slots(row: Row) -> Slots { Slots { row, word: 0 } }

pub Slots is Iterator {
  fn next(edit self) -> Slot? {
    while @word < row_words {
      left = @row[@word]
      if left != 0 {
        @row[@word] = left & (left - 1)
        return 64 * @word + left.trailing_zeros()
      }

      @word += 1
    }

    none
  }
}
