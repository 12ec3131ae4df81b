// Packs a huge lookup table whose entries may have several acceptable values, or not matter at all.
//
// Give a Packer the entries in order, and it returns a Table that answers any lookup from one small
// block. It picks the values that make the table pack small.

pub module

import ./src/block { Draft, block_size }
import ./src/packed
import ./src/store { Store }

pub type Table = packed.Table
pub type LoadError = packed.LoadError

// An entry was given an empty set of values, so no answer could be right.
pub data NoAcceptableValue { entry: Size }

NoAcceptableValue is Shown {
  fn text(self) -> Text { "entry {@entry} has no acceptable value" }
}

pub const default_patience = 16

// Takes a table's entries in order, starting with entry 0.
pub type Packer {
  // The number of entries so far.
  pub readonly size: Size,
  draft: Draft,
  store: Store,
}
  claim @store.is_valid()

// By default each block is compared with every stored one, so if few can be shared, the time grows
// with the square of the table's size. With a `window`, only about that many of the newest stored
// blocks are kept open for sharing. That takes linear time and less memory, and packs less tightly.
//
// `patience` is how many compatible blocks may turn out too costly to share, before a block settles
// for one whose values already suit it, or is stored by itself. A block with over 256 different
// values counts some of the blocks that conflict with it too.
pub fn Packer.new(window: Size? = none, patience: Size = default_patience) -> Packer {
  claim result.size == 0

  Packer { size: 0, draft: Draft.new(), store: Store.new(window, patience) }
}

// Adds an entry that may be answered with any of these values. Their order doesn't matter.
pub fn Packer.add_one_of(edit self, values: [u32]) fails NoAcceptableValue {
  claim fails == values.is_empty()
  claim if fails { identical(self, old self) } else { @size == old @size + 1 }

  if values.is_empty() { fail NoAcceptableValue { entry: @size } }
  for value in values { @draft.allow(@size % block_size, value) }
  @advance(1)
}

// Adds an entry that has only one right answer.
pub fn Packer.add_exact(edit self, value: u32) {
  claim @size == old @size + 1

  @draft.allow(@size % block_size, value)
  @advance(1)
}

// Adds entries that nobody will ask for. Looking one up gives an arbitrary value.
pub fn Packer.add_irrelevant(edit self, count: Size = 1) {
  claim @size == old @size + count

  end = @size + count
  while @size < end { @advance(min(end - @size, block_size - @size % block_size)) }
}

// Moves past some entries of the current block, and hands it on if that completes it.
inline fn Packer.advance(edit self, count: Size) {
  @size += count
  if @size % block_size == 0 { @store.add(@draft.take_block()) }
}

pub fn Packer.finish(take self) -> Table {
  // The entries that a last, short block lacks are irrelevant.
  if @size % block_size != 0 { @store.add(@draft.take_block()) }
  Table.from_bytes(@store.finish(@size)) catch e { panic("a new table didn't load: {e}") }
}
