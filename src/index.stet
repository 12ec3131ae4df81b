// An index that takes no more room for a long stretch of blocks than for one.
//
// Each block that matters has a slot, which is where the number of its stored block is kept.
// Irrelevant blocks have none, and the blocks of a stretch all have the same one.
import ./block { block_size }
import ./shape { Shape, Width }

// The blocks from `start` up to `end` have the slots from `first` to `last` in turn, and any that
// are left over have the last one too.
pub data Span { start: Size, end: Size, first: Size, last: Size }

spec fn Span.slot(self, block: Int) -> Int { min(@first + block - @start, @last) }

// Says which slot each block has.
pub type Spans {
  // The number of blocks.
  pub readonly size: Size = 0,
  pub readonly slot_count: Size = 0,
  pub readonly list: List<Span> = [],
  pub readonly slots: ProofOnly<List<Size?>> = proof_only([]),
}
  claim @slots.size == @size
  claim every each in @slots {
    if each is some(slot) { slot < @slot_count }
  }
  claim @list.is_empty() or @list[@list.size - 1].last == @slot_count - 1
  claim every i, span in @list {
    end_before(@list, i) <= span.start < span.end <= @size
      and span.first <= span.last < min(@slot_count, span.first + span.end - span.start)
      and (every block in end_before(@list, i)..span.start { @slots[block] is none })
      and every block in span.start..span.end { @slots[block] == span.slot(block) }
  }
  claim every block in end_before(@list, @list.size)..@size { @slots[block] is none }

pub spec fn Spans.end_before(self, i: Int) -> Int { end_before(@list, i) }

spec fn end_before(spans: [Span], i: Int) -> Int {
  if 0 < i <= spans.size { spans[i - 1].end } else { 0 }
}

// Whether these are the blocks that there were before, and then `count` that have one slot or none.
pub spec fn Spans.extends(self, before: Spans, count: Int, slot: Size?) -> Bool {
  @size == before.size + count and every block, each in @slots {
    each == if block < before.size { before.slots[block] } else { slot }
  }
}

pub fn Spans.new() -> Spans {
  claim result.size == 0 and result.slot_count == 0

  Spans {}
}

// Adds blocks that are irrelevant.
pub fn Spans.skip(edit self, count: Size) {
  claim @extends(old self, count, none) and @slot_count == old @slot_count

  @size += count
  @slots = proof_only(@slots + range_list(0, count).map(_ => none))
}

// Adds a block that has a new slot.
pub fn Spans.push(edit self) {
  claim @extends(old self, 1, old @slot_count) and @slot_count == old @slot_count + 1

  if edit @list.last() is some(span) and span.start + span.last - span.first == @size - 1 {
    span.end += 1
    span.last += 1
  } else {
    @list.push(Span { start: @size, end: @size + 1, first: @slot_count, last: @slot_count })
  }

  @slots = proof_only(@slots + [some(@slot_count)])
  @size += 1
  @slot_count += 1
}

// Adds blocks that have the same slot as the one before them.
pub fn Spans.repeat(edit self, count: Size) {
  proved require @size > 0 and @slots[@size - 1] is not none
  claim @extends(old self, count, (old @slots)[old @size - 1]) and @slot_count == old @slot_count

  @list[@list.size - 1].end += count
  @slots = proof_only(@slots + range_list(0, count).map(_ => @slots[@size - 1]))
  @size += count
}

// Whether each 64 blocks that have any slots have at least 32, on average.
fn Spans.is_dense(self) -> Bool {
  var parts = 0, last_part = -1
  for span in @list {
    first_part = max(span.start / block_size, last_part + 1)
    last_part = (span.start + span.last - span.first) / block_size
    parts += last_part + 1 - first_part
  }

  @slot_count >= 32 * parts
}

// `numbers` has a stored block's number for each slot.
pub data Index { spans: Spans, numbers: List<u32> } where numbers.size == spans.slot_count

// A block's number, or none if any will do.
pub spec fn Index.number(self, block: Int) -> u32? {
  @numbers.get(try (try @spans.slots.get(block)))
}

pub spec fn Index.is_below(self, limit: Int) -> Bool {
  every number in @numbers { number < limit }
}

// Whether to try packing the index like a table. One that would save less than a 32nd stays flat,
// which is far quicker to write and to read.
pub fn Index.is_worth_packing(self) -> Bool {
  if @spans.size < block_size { return false }
  if @spans.size - @numbers.size >= block_size { return true }

  numbers = @flat()
  32 * estimate_bits(numbers) <= 31 * numbers.size * width_of(numbers)
}

// `order` has the stored blocks' numbers, and `ranks` has each slot's place in that.
pub data Ranking { order: List<u32>, ranks: List<u32> }

// Puts the stored blocks in order of use, with the most used first. Returns none unless the index
// is dense, and numbering them that way would save enough to matter.
pub fn Index.ranking(self, stored_blocks: Size) -> Ranking? {
  proved require @is_below(stored_blocks)
  claim if result is some(Ranking { order, ranks }) {
    order.size == stored_blocks
      and (every number in order { number < stored_blocks })
      and ranks.size == @numbers.size > 0
      and every slot, rank in ranks { rank < order.size and order[rank] == @numbers[slot] }
  }

  if @numbers.size < block_size or not @spans.is_dense() { return none }
  var uses = List.filled(stored_blocks, 0)
  for number in @numbers { uses[number] += 1 }

  var order = List.filled_by(stored_blocks, number => u32(number))
  order.sort_by_int(number => -uses[number])
  prove every number in 0..stored_blocks { order.has(u32(number)) }

  var rank_of = List.filled(stored_blocks, u32(0))
  for rank, number in order {
    invariant every done in order[..rank] { rank_of[done] < rank and order[rank_of[done]] == done }

    rank_of[number] = u32(rank)
  }

  ranks = @numbers.map(number => rank_of[number])
  bits = estimate_bits(@numbers)

  // A stretch may cost 24 bits for each 64 numbers. If the index could be flat without the stretch,
  // the layer above it takes most of those.
  spare_bits = if bits >= @numbers.size * (width_of(@numbers) - 2) { 4 } else { 22 }
  if (bits - estimate_bits(ranks)) * block_size < spare_bits * @numbers.size { return none }
  Ranking { order, ranks }
}

// Returns about the room that these numbers would take as the stored blocks of a layer.
fn estimate_bits(numbers: [u32]) -> Int {
  var seen = Set<[u32]>(), bits = 0
  for chunk in numbers.chunks(block_size) {
    if not seen.add(chunk) { continue }
    (runs, width) = (chunk.chunks_by(number => number).size, width_of(chunk))
    bits += min(Shape { runs, width }.bits(), chunk.size * width)
  }

  bits
}

fn width_of(numbers: [u32]) -> Width { (numbers.max() else 0).bit_width() }

// Returns a number for every block. An irrelevant one gets 0.
pub fn Index.flat(self) -> List<u32> {
  claim result.size == @spans.size
  claim every block, number in result { number == (@number(block) else 0) }

  var flat = List<u32>()
  flat.reserve(@spans.size)
  for i, span in @spans.list {
    invariant flat.size == end_before(@spans.list, i)

    flat.grow_to(span.start, 0)
    flat.extend(@numbers[span.first..span.last])
    flat.grow_to(span.end, @numbers[span.last])
  }

  flat.grow_to(@spans.size, 0)
  flat
}
