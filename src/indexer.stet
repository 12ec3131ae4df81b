// Takes a table's blocks in order, and makes its index.
//
// The store sees neither irrelevant blocks nor the repeats in a stretch, so those take no time. And
// it sees the same blocks however a stretch is cut into pieces, so the table is the same.
import ./block { Block, all_entries, block_size }
import ./index { Index, Spans }
import ./packed { Writer }
import ./store { Store }

pub type Indexer {
  // It has been given a block for each cell.
  store: Store,
  spans: Spans,
  // The last block, if a stretch could go on from it.
  stretch: Block? = none,
}
  claim @store.is_valid() and @store.given.size == @spans.cell_count
  claim @spans.size == 0 or @spans.cell_count > 0
  claim if @stretch is some(block) { @spans.size > 0 and @given(@spans.size - 1) == block }

// The number of blocks so far.
pub fn Indexer.size(self) -> Size { @spans.size }

// A block that has been added, or none if it was left out as irrelevant.
pub spec fn Indexer.given(self, at: Int) -> Block? {
  @store.given.get(try (try @spans.cells.get(at)))
}

pub spec fn Indexer.accepts(self, at: Int, position: Int, value: u32) -> Bool {
  if @given(at) is some(block) { block.accepts(position, value) } else { true }
}

pub spec fn Indexer.is_below(self, limit: Int) -> Bool { @store.is_below(limit) }

pub fn Indexer.new(window: Size?, patience: Size) -> Indexer {
  claim result.size() == 0 and every limit: Int { result.is_below(limit) }

  Indexer { store: Store.new(window, patience), spans: Spans.new() }
}

// Adds the table's next block, `count` times. Only a stretch's block comes more than once.
pub fn Indexer.add(edit self, take block: Block, count: Size) {
  proved require count > 0
  claim @size() == (old self).size() + count
  claim every at in 0..(old self).size() { @given(at) == (old self).given(at) }
  claim every at in (old self).size()..@size() {
    @given(at) == old block or @given(at) is none and (old block).irrelevant == all_entries
  }

  claim every limit: Int {
    if (old self).is_below(limit) and (old block).is_below(limit) { @is_below(limit) }
  }

  is_irrelevant = block.irrelevant == all_entries
  var left = count

  // The first block is stored even if it's irrelevant, so that every entry has one to read.
  if @spans.size == 0 or not (is_irrelevant or @stretch == block) {
    @stretch = if block.is_uniform() { block } else { none }
    @store.add(block)
    @spans.push()
    left -= 1
  }

  if is_irrelevant {
    @stretch = none
    @spans.skip(left)
  } else {
    @store.note_repeats(left)
    @spans.repeat(left)
  }
}

// Whether an index has only stored blocks' numbers, and leads each block to one that serves it.
pub spec fn Indexer.is_served(self, writer: Writer, index: Index) -> Bool {
  index.spans.size == @size()
    and index.is_below(writer.stored_blocks())
    and (@size() == 0 or writer.stored_blocks() > 0)
    and every at in 0..@size() {
      if @given(at) is some(block) {
        index.number(at) is some(number) and writer.serves(number, block)
      }
    }
}

// Returns the stored blocks, and the index that leads to them.
pub fn Indexer.finish(take self) -> (Writer, Index) {
  claim (old self).is_served(result.0, result.1)
  claim every limit: Int {
    if (old self).is_below(limit) { result.0.is_below(limit) }
  }

  (writer, numbers) = @store.finish()
  (writer, Index { spans: @spans, numbers })
}
