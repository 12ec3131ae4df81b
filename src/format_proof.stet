// The proof that reading a block gives back what was written. Nothing here is compiled.
part of shape

// Which run an entry is in, counting from 0, as the format has it.
spec fn run_at(bytes: [u8], at: Int, shape: Shape, position: Position) -> Int {
  match shape.layout() {
    :listed => listed_through(bytes, at, shape.runs - 1, position)
    :bitmap => (bitmap_at(bytes, at) & low_bits.low_mask(position)).count_ones()
    :plain => position
  }
}

// How many of the first `count` listed starts are at or before a position.
spec fn listed_through(bytes: [u8], at: Int, count: Int, position: Position) -> Int {
  decreases count
  claim 0 <= result <= max(count, 0)

  if count <= 0 { return 0 }
  start = number_at(bytes, at + position_bits * (count - 1), position_bits)
  listed_through(bytes, at, count - 1, position) + Int(start <= position)
}

spec fn bitmap_at(bytes: [u8], at: Int) -> u64 {
  low_bits.word_at(bytes, at) & low_bits.low_mask(63)
}

// An entry's value, as the format has it.
pub spec fn value_at(bytes: [u8], at: Int, shape: Shape, position: Position) -> Int {
  number_at(
    bytes,
    at + shape.start_bits() + run_at(bytes, at, shape, position) * shape.width,
    shape.width,
  )
}

// Whether the block at bit `at` starts its runs just where a plan does.
spec fn has_runs(bytes: [u8], at: Int, plan: Plan) -> Bool {
  opaque
  every position in 0..block_size {
    run_at(bytes, at, plan.shape(), position) == runs.runs_through(plan.starts, position) - 1
  }
}

// Whether the block at bit `at` has a plan's runs, and its values.
pub spec fn is_written(bytes: [u8], at: Int, block: Block, plan: Plan) -> Bool {
  opaque
  has_runs(bytes, at, plan) and every position in 0..block_size {
    value_at(bytes, at, plan.shape(), position) == plan.value(block, position)
  }
}

// Whether a block, of the series that starts at bit `at`, has a value for each run that it marks.
pub spec fn is_sound(bytes: [u8], at: Int, shape: Shape, block: Int) -> Bool {
  opaque
  shape.layout() is not :bitmap
    or bitmap_at(bytes, at + block * shape.bits()).count_ones() == shape.runs - 1
}

// Whether a block, of the series that starts at bit `at`, has only values less than a limit.
pub spec fn is_below(bytes: [u8], at: Int, shape: Shape, block: Int, limit: Int) -> Bool {
  opaque
  values_at = at + block * shape.bits() + shape.start_bits()
  every run in 0..shape.runs {
    number_at(bytes, values_at + run * shape.width, shape.width) < limit
  }
}

pub proof fn written_is_sound(bytes: [u8], at: Int, count: Int, block: Block, plan: Plan) {
  spec start = at + count * plan.shape().bits()

  require is_written(bytes, start, block, plan)

  claim is_sound(bytes, at, plan.shape(), count)

  prove run_at(bytes, start, plan.shape(), 63) == plan.starts.count_ones() - 1
}

pub proof fn written_is_below(
  bytes: [u8],
  at: Int,
  count: Int,
  block: Block,
  plan: Plan,
  limit: Int,
) {
  spec shape = plan.shape()
  spec start = at + count * shape.bits()

  require is_written(bytes, start, block, plan), plan.fits(block), limit > 0, block.is_below(limit)

  claim is_below(bytes, at, shape, count, limit)

  prove every position in 0..block_size { plan.value(block, position) < limit } by {
    runs.picked_value_is_below(block, plan.starts, position, limit)
  }

  prove every run in 0..shape.runs {
    number_at(bytes, start + shape.start_bits() + run * shape.width, shape.width) < limit
  } by {
    position = last_in_run(plan.starts, run, 63)
    prove run_at(bytes, start, shape, position) == run
    prove value_at(bytes, start, shape, position) < limit
  }
}

// The last entry of a run, of those up to a position.
spec fn last_in_run(starts: Entries, run: Int, position: Position) -> Position {
  require has_bit(starts, 0), 0 <= run < runs.runs_through(starts, position)
  decreases position
  claim runs.runs_through(starts, result) == run + 1

  proof runs.counts_starts(starts, position)

  if runs.runs_through(starts, position) == run + 1 { return position }
  last_in_run(starts, run, position - 1)
}

// ## Copying a block

pub proof fn copy_is_written(
  duplicate: [u8],
  to: Int,
  original: [u8],
  from: Int,
  size: Int,
  at: Int,
  block: Block,
  plan: Plan,
) {
  require fields.is_copy(duplicate, to, original, from, size), is_written(original, at, block, plan)
  require from <= at, at + plan.shape().bits() <= from + size
  claim is_written(duplicate, at - from + to, block, plan)

  shape = plan.shape()
  copy_has_runs(duplicate, to, original, from, size, at, plan)
  prove every position in 0..block_size {
    value_at(duplicate, at - from + to, shape, position) == value_at(original, at, shape, position)
  } by {
    run = runs.runs_through(plan.starts, position) - 1
    prove run_at(original, at, shape, position) == run
    fields.copy_has_number(
      duplicate,
      to,
      original,
      from,
      size,
      at + shape.start_bits() + run * shape.width,
      shape.width,
    )
  }
}

proof fn copy_has_runs(
  duplicate: [u8],
  to: Int,
  original: [u8],
  from: Int,
  size: Int,
  at: Int,
  plan: Plan,
) {
  require fields.is_copy(duplicate, to, original, from, size), has_runs(original, at, plan)
  require from <= at, at + plan.shape().start_bits() <= from + size
  claim has_runs(duplicate, at - from + to, plan)

  shape = plan.shape()
  prove every position in 0..block_size {
    run_at(duplicate, at - from + to, shape, position) == run_at(original, at, shape, position)
  } by {
    if shape.layout() is :listed {
      copy_has_list(duplicate, to, original, from, size, at, shape.runs - 1, position)
    } else if shape.layout() is :bitmap {
      fields.copy_has_number(duplicate, to, original, from, size, at, 63)
      low_bits.number_is_in_word(original, at, 0, 63)
      low_bits.number_is_in_word(duplicate, at - from + to, 0, 63)
    }
  }
}

proof fn copy_has_list(
  duplicate: [u8],
  to: Int,
  original: [u8],
  from: Int,
  size: Int,
  at: Int,
  count: Int,
  position: Position,
) {
  require fields.is_copy(duplicate, to, original, from, size)
  require 0 <= count, from <= at, at + position_bits * count <= from + size
  claim listed_through(duplicate, at - from + to, count, position)
    == listed_through(original, at, count, position)
  decreases count

  if count > 0 {
    copy_has_list(duplicate, to, original, from, size, at, count - 1, position)
  }
}

// ## Writing

// Whether the starts in `done` have been listed from bit `at` on. The first, entry 0, never is.
spec fn has_listed(out: low_bits.Writer, at: Int, done: Entries) -> Bool {
  out.position() == at + position_bits * (done.count_ones() - 1)
    and every position in 0..block_size {
      listed_through(written(out), at, done.count_ones() - 1, position)
        == runs.runs_through(done, position) - 1
    }
}

proof fn nothing_is_listed(out: low_bits.Writer) { claim has_listed(out, out.position(), 1) }

proof fn one_more_is_listed(
  out: low_bits.Writer,
  before: low_bits.Writer,
  at: Int,
  starts: Entries,
  unwritten: Entries,
) {
  require 0 <= at, unwritten != 0, unwritten & ~starts == 0, has_bit(starts & ~unwritten, 0)
  require has_listed(before, at, starts & ~unwritten), fields.follows(out, before)
  require out.position() == before.position() + position_bits
  require number_at(written(out), before.position(), position_bits) == unwritten.trailing_zeros()
  claim has_listed(out, at, starts & ~(unwritten & (unwritten - 1)))

  done = starts & ~unwritten
  start = unwritten.trailing_zeros()
  prove starts & ~(unwritten & (unwritten - 1)) == done | (u64(1) << start)
    and not has_bit(done, start) by bits
  runs.one_more_start(done, start, 63)
  prove done.count_ones() >= 1
  prove every position in 0..block_size {
    listed_through(written(out), at, done.count_ones(), position)
      == runs.runs_through(done | (u64(1) << start), position) - 1
  } by {
    copy_has_list(
      written(out),
      0,
      written(before),
      0,
      before.position(),
      at,
      done.count_ones() - 1,
      position,
    )
    runs.one_more_start(done, start, position)
  }
}

proof fn bitmap_has_runs(bytes: [u8], at: Int, plan: Plan) {
  require plan.shape().layout() is :bitmap
  require number_at(bytes, at, 32) == u32.wrap(plan.starts >> 1),
    number_at(bytes, at + 32, 31) == plan.starts >> 33
  claim has_runs(bytes, at, plan)

  low_bits.number_is_in_word(bytes, at, 0, 32)
  low_bits.number_is_in_word(bytes, at, 32, 31)
  halves_join(low_bits.word_at(bytes, at), plan.starts)
  prove every position in 0..block_size {
    ((plan.starts >> 1) & low_bits.low_mask(position)).count_ones()
      == runs.runs_through(plan.starts, position) - 1
  } by {
    bitmap_counts_runs(plan.starts, position)
  }
}

proof fn halves_join(word: u64, starts: Entries) {
  claim if word & low_bits.low_mask(32) == u32.wrap(starts >> 1)
      and (word >> 32) & low_bits.low_mask(31) == starts >> 33 {
    word & low_bits.low_mask(63) == starts >> 1
  }
}

proof fn bitmap_counts_runs(starts: Entries, position: Position) {
  require starts & 1 == 1
  claim ((starts >> 1) & low_bits.low_mask(position)).count_ones()
    == runs.runs_through(starts, position) - 1 by bits
}

proof fn plain_has_runs(bytes: [u8], at: Int, plan: Plan) {
  require plan.shape().layout() is :plain
  claim has_runs(bytes, at, plan)

  prove plan.starts == all_entries
  prove every position in 0..block_size {
    runs.runs_through(all_entries, position) == position + 1
  } by bits
}

proof fn runs_and_values_are_written(
  bytes: [u8],
  at: Int,
  block: Block,
  plan: Plan,
  values: [u32],
) {
  require has_runs(bytes, at, plan),
    fields.are_at(bytes, at + plan.shape().start_bits(), plan.width, values)
  require values.size == plan.starts.count_ones()
  require every position in 0..block_size {
    values.get(runs.runs_through(plan.starts, position) - 1) == plan.value(block, position)
  }

  claim is_written(bytes, at, block, plan)
}

// ## Reading

// Whether one of the first `size` fields of a word is a start at or before a position.
spec fn is_counted(list: u64, size: Int, field: Int, position: Position) -> Int {
  require 0 <= field < max_listed

  Int(field < size and (list >> (position_bits * field)) & 63 <= u64(position))
}

spec fn count_one_by_one(list: u64, size: Int, position: Position) -> Int {
  opaque
  var count = 0
  for field in 0..max_listed { count += is_counted(list, size, field, position) }
  count
}

proof fn word_has_list(bytes: [u8], at: Int, size: Int, position: Position) {
  require 0 <= size <= max_listed

  spec list = low_bits.word_at(bytes, at) & low_bits.low_mask(size * position_bits)
  claim count_one_by_one(list, size, position) == listed_through(bytes, at, size, position)

  prove every field in 0..max_listed {
    is_counted(list, size, field, position) == Int(
      field < size and number_at(bytes, at + position_bits * field, position_bits) <= position
    )
  } by {
    low_bits.number_is_in_word(bytes, at, position_bits * field, position_bits)
    mask_keeps_field(low_bits.word_at(bytes, at), size, field)
  }

  prove count_one_by_one(list, size, position) == listed_through(bytes, at, size, position) by {
    cases size
    unfold listed_through(bytes, at, size, position) 11
  }
}

proof fn mask_keeps_field(word: u64, size: Int, field: Int) {
  require 0 <= field < max_listed, 0 <= size <= max_listed
  claim if field < size {
    ((word & low_bits.low_mask(size * position_bits)) >> (position_bits * field)) & 63
      == (word >> (position_bits * field)) & low_bits.low_mask(position_bits)
  } by bits
}

// A peek has at least the first 57 bits, and only zeros in place of the rest.
proof fn peek_has_word(bytes: [u8], at: Int) {
  require 0 <= at < 1 << 60
  claim low_bits.word_at(bytes, 8 * (at >> 3)) >> (at & 7)
    == low_bits.word_at(bytes, at) & low_bits.low_mask(64 - (at & 7))

  low_bits.shift_advances_word(bytes, 8 * (at >> 3), at & 7)
}

proof fn two_peeks_have_word(word: u64, later: u64, skipped: Int) {
  require 0 <= skipped < 8, word >> 32 == later & low_bits.low_mask(32)
  claim (word & low_bits.low_mask(64 - skipped))
      | ((later & low_bits.low_mask(64 - skipped)) <<% 32)
    == word
}
