// An index that takes no more room for a long stretch of blocks than for one.
//
// Each block that matters has a cell in the index, where the number of its stored block is kept.
// Irrelevant blocks have none, and the blocks of a stretch all have the same one.
import ./block { block_size }
import ./shape { Shape, Width }

// The blocks from `start` up to `end` have the cells from `first` to `last` in turn, and any that
// are left over have the last one too.
pub data Span { start: Size, end: Size, first: Size, last: Size }

spec fn Span.cell(self, block: Int) -> Int { min(@first + block - @start, @last) }

// Says which cell each block has.
pub type Spans {
  // The number of blocks.
  pub readonly size: Size = 0,
  pub readonly cell_count: Size = 0,
  pub readonly list: List<Span> = [],
  pub readonly cells: ProofOnly<List<Size?>> = proof_only([]),
}
  claim @cells.size == @size
  claim every each in @cells {
    if each is some(cell) { cell < @cell_count }
  }
  claim @list.is_empty() or @list[@list.size - 1].last == @cell_count - 1
  claim every i, span in @list {
    end_before(@list, i) <= span.start < span.end <= @size
      and span.first <= span.last < min(@cell_count, span.first + span.end - span.start)
      and (every block in end_before(@list, i)..span.start { @cells[block] is none })
      and every block in span.start..span.end { @cells[block] == span.cell(block) }
  }
  claim every block in end_before(@list, @list.size)..@size { @cells[block] is none }

pub spec fn Spans.end_before(self, i: Int) -> Int { end_before(@list, i) }

spec fn end_before(spans: [Span], i: Int) -> Int {
  if 0 < i <= spans.size { spans[i - 1].end } else { 0 }
}

// Whether these are the blocks that there were before, and then `count` that have one cell or none.
pub spec fn Spans.extends(self, before: Spans, count: Int, cell: Size?) -> Bool {
  @size == before.size + count and every block, each in @cells {
    each == if block < before.size { before.cells[block] } else { cell }
  }
}

pub fn Spans.new() -> Spans {
  claim result.size == 0 and result.cell_count == 0

  Spans {}
}

// Adds blocks that are irrelevant.
pub fn Spans.skip(edit self, count: Size) {
  claim @extends(old self, count, none) and @cell_count == old @cell_count

  @size += count
  @cells = proof_only(@cells + range_list(0, count).map(_ => none))
}

// Adds a block that has a new cell.
pub fn Spans.push(edit self) {
  claim @extends(old self, 1, old @cell_count) and @cell_count == old @cell_count + 1

  if edit @list.last() is some(span) and span.start + span.last - span.first == @size - 1 {
    span.end += 1
    span.last += 1
  } else {
    @list.push(Span { start: @size, end: @size + 1, first: @cell_count, last: @cell_count })
  }

  @cells = proof_only(@cells + [some(@cell_count)])
  @size += 1
  @cell_count += 1
}

// Adds blocks that have the same cell as the one before them.
pub fn Spans.repeat(edit self, count: Size) {
  proved require @size > 0 and @cells[@size - 1] is not none
  claim @extends(old self, count, (old @cells)[old @size - 1]) and @cell_count == old @cell_count

  @list[@list.size - 1].end += count
  @cells = proof_only(@cells + range_list(0, count).map(_ => @cells[@size - 1]))
  @size += count
}

// Whether at least half of the blocks have cells of their own. It goes by parts of 64 blocks, and
// leaves out the parts that have none, so a long gap or stretch makes no difference.
pub fn Spans.is_dense(self) -> Bool {
  var parts = 0, last_part = -1
  for span in @list {
    first_part = max(span.start / block_size, last_part + 1)
    last_part = (span.start + span.last - span.first) / block_size
    parts += last_part + 1 - first_part
  }

  2 * @cell_count >= block_size * parts
}

// `numbers` has a stored block's number for each cell.
pub data Index { spans: Spans, numbers: List<u32> } where numbers.size == spans.cell_count

// A block's number, or none if any will do.
pub spec fn Index.number(self, block: Int) -> u32? {
  @numbers.get(try (try @spans.cells.get(block)))
}

pub spec fn Index.is_below(self, limit: Int) -> Bool {
  every number in @numbers { number < limit }
}

// A flat index is far quicker to write and to read, so packing has to save one bit in this many.
const flat_bits_per_saved_bit = 32

// Whether to try packing the index like a table.
pub fn Index.is_worth_packing(self) -> Bool {
  if @spans.size < block_size { return false }
  if @spans.size - @numbers.size >= block_size { return true }

  numbers = @flat()
  flat_bits = numbers.size * width_of(numbers)
  (flat_bits - estimate_bits(numbers)) * flat_bits_per_saved_bit >= flat_bits
}

// Returns about the room that these numbers would take as the stored blocks of a layer.
pub fn estimate_bits(numbers: [u32]) -> Int {
  var seen = Set<[u32]>(), bits = 0
  for chunk in numbers.chunks(block_size) {
    if not seen.add(chunk) { continue }
    (runs, width) = (chunk.chunks_by(number => number).size, width_of(chunk))
    bits += min(Shape { runs, width }.bits(), chunk.size * width)
  }

  bits
}

pub fn width_of(numbers: [u32]) -> Width { (numbers.max() else 0).bit_width() }

// Returns a number for every block. An irrelevant one gets 0.
pub fn Index.flat(self) -> List<u32> {
  claim result.size == @spans.size
  claim every block, number in result { number == (@number(block) else 0) }

  var flat = List<u32>()
  flat.reserve(@spans.size)
  for i, span in @spans.list {
    invariant flat.size == end_before(@spans.list, i)

    flat.grow_to(span.start, 0)
    flat.extend(@numbers[span.first..span.last])
    flat.grow_to(span.end, @numbers[span.last])
  }

  flat.grow_to(@spans.size, 0)
  flat
}
