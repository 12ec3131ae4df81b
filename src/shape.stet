// How one block is stored. Every field is written lowest bit first.
//
// A block's shape is its number of runs and the width of its values. It has no header, since its
// group gives its shape. It says where its runs start, and then has each run's value. The first run
// always starts at entry 0, and the others are given in the shorter way:
//
//   1 to 11 runs    listed: 6 bits for each
//   12 to 63 runs   bitmap: a bit for each of entries 1 to 63
//   64 runs         plain: nothing, since each entry has a value of its own
part plan_proof, format_proof

import cursor/low_bits { number_at }

import ./block {
  Block, Column, Draft, Entries, Position, all_entries, block_size, is_fillable, is_listed,
}
import ./fields { written }
import ./runs

const position_bits = 6
const max_listed = 10

pub type RunCount = Int where 1 <= it <= block_size
pub type Width = Int where 0 <= it <= 32

// The size of a field that is shorter than a word.
type BitCount = Int where 0 <= it < 64

pub data Shape { runs: RunCount, width: Width }

type Layout = listed | bitmap | plain

fn Shape.layout(self) -> Layout {
  if @runs == block_size { :plain } else if @runs - 1 <= max_listed { :listed } else { :bitmap }
}

fn Shape.start_bits(self) -> BitCount {
  match @layout() {
    :listed => (@runs - 1) * position_bits
    :bitmap => block_size - 1
    :plain => 0
  }
}

pub fn Shape.bits(self) -> Int { @start_bits() + @runs * @width }

// A way to store a block: where its runs start, and a width that each has a value within.
pub data Plan { starts: Entries where it & 1 == 1, width: Width }

pub fn Plan.shape(self) -> Shape { Shape { runs: @starts.count_ones(), width: @width } }

// Whether each run has a value that all of its entries accept, and that's no wider than the plan.
pub spec fn Plan.fits(self, block: Block) -> Bool {
  runs.are_enough(block.irrelevant, block.columns, @starts, @width)
}

// The value that a plan gives an entry.
pub spec fn Plan.value(self, block: Block, position: Position) -> u32 {
  runs.picked_value(block.irrelevant, block.columns, @starts, position)
}

pub spec fn Plan.values(self, block: Block) -> [u32; block_size] {
  opaque

  claim every position in 0..block_size { result[position] == @value(block, position) }

  var values = [u32(0); block_size]
  for position in 0..block_size {
    invariant every done in 0..position { values[done] == @value(block, done) }

    values[position] = @value(block, position)
  }

  values
}

// A plan's values are acceptable, and lose no bits when they're written.
pub proof fn values_fit(block: Block, plan: Plan) {
  require plan.fits(block)
  claim every position in 0..block_size {
    block.accepts(position, plan.value(block, position))
      and plan.value(block, position).bit_width() <= plan.width
  } by {
    runs.picked_value_fits(block, plan.starts, plan.width, position)
  }
}

// Returns the fewest runs, with values as narrow as those allow, or a plain block if that's
// smaller.
pub fn best_plan(block: Block) -> Plan {
  claim result.starts == all_entries or has_fewest_runs(block, result)
  claim is_smallest(block, result)
  claim result.fits(block)
  claim never panics

  plain = Plan { starts: all_entries, width: narrowest_width(block) }
  in_runs = plan_in_runs(block, plain.width)
  proof smaller_plan_is_smallest(block, plain, in_runs)
  if plain.shape().bits() < in_runs.shape().bits() { plain } else { in_runs }
}

spec fn is_filling(block: Block, values: [u32]) -> Bool {
  runs.is_filling(block.irrelevant, block.columns, values)
}

spec fn are_within(values: [u32], width: Int) -> Bool {
  every value in values { value.bit_width() <= width }
}

// Whether no acceptable values for a block make fewer runs than a plan has.
pub spec fn has_fewest_runs(block: Block, plan: Plan) -> Bool {
  needs_runs(block, plan.starts.count_ones())
}

spec fn needs_runs(block: Block, count: Int) -> Bool {
  every values: [u32; block_size] {
    if is_filling(block, values) { count <= runs.count_runs(values) }
  }
}

// Whether no acceptable values would take less room than a plan, either plain or in the fewest
// runs. If the two take the same room, the plan has to be the one in runs.
pub spec fn is_smallest(block: Block, plan: Plan) -> Bool {
  opaque
  every values: [u32; block_size] {
    every other: Shape {
      if is_filling(block, values) and are_within(values, other.width) {
        is_in_fewest = runs.count_runs(values) == other.runs and needs_runs(block, other.runs)
        plan.shape().bits() <= block_size * other.width
          and (not is_in_fewest
            or plan.shape().bits() < other.bits()
            or plan.shape().runs == other.runs and plan.width <= other.width)
      }
    }
  }
}

// Returns the least width at which every entry has a value.
fn narrowest_width(block: Block) -> Width {
  claim runs.are_enough(block.irrelevant, block.columns, all_entries, result)
  claim is_narrowest(block, block_size, result)

  var served = block.irrelevant, largest: u32 = 0
  for at, column in block.columns {
    invariant at == 0 or largest == block.columns[at - 1].value
    invariant every position in 0..block_size {
      has_bit(served, position)
        == (has_bit(block.irrelevant, position)
          or any done in block.columns[..at] { has_bit(done.entries, position) })
    }

    // Each column is taken for an entry that no smaller value suits.
    invariant is_narrowest(block, block_size, largest.bit_width())

    if served == all_entries { break }
    served |= column.entries
    largest = column.value
  }

  proof runs.plain_is_enough(block.irrelevant, block.columns, largest)
  largest.bit_width()
}

fn plan_in_runs(block: Block, min_width: Width) -> Plan {
  proved require is_narrowest(block, block_size, min_width)
  claim has_fewest_runs(block, result) and result.fits(block)
  claim is_narrowest(block, result.starts.count_ones(), result.width)

  starts = runs.fewest_runs(block.irrelevant, block.columns) else panic("an entry has no value")
  prove every values: [u32; block_size] {
    if is_filling(block, values) { starts.count_ones() <= runs.count_runs(values) }
  } by {
    runs.nothing_has_fewer_runs(block.irrelevant, block.columns, starts, values)
  }

  var plan = Plan { starts, width: width_of(block.columns) }
  proof runs.fits_largest_value(block, block.columns.size, starts, plan.width)

  // Drop the widest values for as long as that doesn't take another run.
  while plan.width > min_width {
    invariant plan.fits(block) and plan.starts.count_ones() <= starts.count_ones()

    narrower = block.columns[..block.columns.partition_point(c => c.value.bit_width() < plan.width)]
    narrower_starts = runs.fewest_runs(block.irrelevant, narrower) else {
      proof narrower_values_fail(block, narrower.size, plan, none)
      break
    }

    if narrower_starts.count_ones() > starts.count_ones() { break }

    plan = Plan { starts: narrower_starts, width: width_of(narrower) }
  }

  plan
}

fn width_of(columns: [Column]) -> Width {
  if columns.last() is some(largest) { largest.value.bit_width() } else { 0 }
}

// Whether each entry of a block accepts one of these values, in order, and no other.
pub spec fn is_only(block: Block, values: [u32; block_size]) -> Bool {
  opaque
  every position in 0..block_size {
    every value: u32 {
      block.accepts(position, value) == (value == values[position])
    }
  }
}

// Returns the values that a plan gives, as a block in which each entry accepts only its own.
pub fn filling(block: Block, plan: Plan) -> Block {
  proved require plan.fits(block)
  claim is_only(result, plan.values(block))

  values = runs.run_values(block.irrelevant, block.columns, plan.starts)
  var draft = Draft.new(), run = -1
  for position in 0..block_size {
    invariant run
      == if position == 0 { -1 } else { runs.runs_through(plan.starts, position - 1) - 1 }
    invariant every at in 0..block_size { draft.is_blank(at) == (at >= position) }
    invariant every at in 0..block_size {
      every value: u32 {
        draft.lists(at, value) == (at < position and value == plan.value(block, at))
      }
    }

    proof runs.counts_starts(plan.starts, position)
    run += Int((plan.starts >> position) & 1)
    draft.allow(position, values[run])
  }

  draft.take_block()
}

pub fn write(block: Block, plan: Plan, edit out: low_bits.Writer) {
  proved require plan.fits(block)

  spec at = (old out).position()
  claim is_written(written(out), at, block, plan)
  claim fields.follows(out, old out) and out.position() == at + plan.shape().bits()

  write_starts(plan, edit out)
  spec with_starts = out
  values = runs.run_values(block.irrelevant, block.columns, plan.starts)
  proof values_fit(block, plan)
  fields.put_all(edit out, values, plan.width)
  proof copy_has_runs(written(out), 0, written(with_starts), 0, with_starts.position(), at, plan)
  proof runs_and_values_are_written(written(out), at, block, plan, values)
}

inline fn write_starts(plan: Plan, edit out: low_bits.Writer) {
  spec at = (old out).position()
  claim has_runs(written(out), at, plan)
  claim fields.follows(out, old out) and out.position() == at + plan.shape().start_bits()

  match plan.shape().layout() {
    :listed => {
      var unwritten = plan.starts - 1
      proof nothing_is_listed(out)
      while unwritten != 0 {
        invariant unwritten & ~plan.starts == 0 and has_bit(plan.starts & ~unwritten, 0)
        invariant fields.follows(out, old out) and has_listed(out, at, plan.starts & ~unwritten)

        spec before = out
        fields.put(edit out, unwritten.trailing_zeros(), position_bits)
        proof one_more_is_listed(out, before, at, plan.starts, unwritten)
        unwritten &= unwritten - 1
      }
    }
    :bitmap => {
      fields.put(edit out, Int(u32.wrap(plan.starts >> 1)), 32)
      fields.put(edit out, Int(plan.starts >> 33), 31)
      proof bitmap_has_runs(written(out), at, plan)
    }
    :plain => {
      proof plain_has_runs(written(out), at, plan)
    }
  }
}

// Returns one entry's value, from the block that starts at bit `at`.
pub inline fn read(bytes: [u8], at: Size, shape: Shape, position: Position) -> u32 {
  claim result == value_at(bytes, at, shape, position)

  proof if shape.layout() is :listed { word_has_list(bytes, at, shape.runs - 1, position) }
  run = match shape.layout() {
    :listed => count_listed(read_starts(bytes, at, shape), shape.runs - 1, position)
    :bitmap => (read_starts(bytes, at, shape) & low_mask(position)).count_ones()
    :plain => position
  }

  prove run == run_at(bytes, at, shape, position)
  read_number(bytes, at + shape.start_bits() + run * shape.width, shape.width)
}

// Whether `read` would stay inside each of a series of blocks. Only a bitmap could take it outside,
// by marking more runs than the block has values for.
pub fn are_sound(bytes: [u8], at: Size, shape: Shape, count: Size) -> Bool {
  claim result == every block in 0..count { is_sound(bytes, at, shape, block) }

  if shape.layout() is not :bitmap { return true }
  for block in 0..count {
    marked = read_starts(bytes, at + block * shape.bits(), shape).count_ones()
    prove is_sound(bytes, at, shape, block) == (marked == shape.runs - 1)
    if marked != shape.runs - 1 { return false }
  }

  true
}

// Whether every value in a series of blocks is less than a limit.
pub fn are_below(bytes: [u8], at: Size, shape: Shape, count: Size, limit: Size) -> Bool {
  require at <= 1 << 52 and count <= 1 << 32
  claim result == every block in 0..count { is_below(bytes, at, shape, block, limit) }

  // Values of no width take no bytes however many there are, so they mustn't be read through.
  if shape.width == 0 { return count == 0 or limit > 0 }

  for block in 0..count {
    values_at = at + block * shape.bits() + shape.start_bits()
    for run in 0..shape.runs {
      if read_number(bytes, values_at + run * shape.width, shape.width) >= limit {
        prove not is_below(bytes, at, shape, block, limit)
        return false
      }
    }
  }

  true
}

pub inline fn read_number(bytes: [u8], at: Size, width: Width) -> u32 {
  claim result == number_at(bytes, at, width)

  proof low_bits.buffer_has_number(low_bits.peek_at(bytes, at), bytes, at, 64 - (at & 7), width)
  u32.wrap(low_bits.peek_at(bytes, at) & low_mask(width))
}

// One peek gives only 57 bits for certain, so this takes two.
inline fn read_starts(bytes: [u8], at: Size, shape: Shape) -> u64 {
  claim result == low_bits.word_at(bytes, at) & low_bits.low_mask(shape.start_bits())

  proof {
    peek_has_word(bytes, at + 32)
    low_bits.shift_advances_word(bytes, at, 32)
    two_peeks_have_word(low_bits.word_at(bytes, at), low_bits.word_at(bytes, at + 32), at & 7)
  }

  word = low_bits.peek_at(bytes, at) | (low_bits.peek_at(bytes, at + 32) <<% 32)
  word & low_mask(shape.start_bits())
}

inline fn low_mask(bits: BitCount) -> u64 { (u64(1) << bits) - 1 }

// Counts the listed starts that are at or before a position, with no branch. Taking every other
// field leaves a spare bit above each, so one subtraction compares five of them.
inline fn count_listed(list: u64, size: Int, position: Position) -> Int {
  proved require 0 <= size <= max_listed and list >> (size * position_bits) == 0
  claim never panics
  claim 0 <= result <= size
  claim result == count_one_by_one(list, size, position) by bits

  ones: u64 = 0x001_001_001_001_001
  positions = u64(position + 64) * ones
  even = (positions - (list & (63 * ones))) & (64 * ones)
  odd = (positions - ((list >> position_bits) & (63 * ones))) & (64 * ones)

  // The fields past the list's end are zero, and so have been counted.
  (even | (odd >> 1)).count_ones() - (max_listed - size)
}
