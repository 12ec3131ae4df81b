// Packs a huge lookup table whose entries may have several acceptable values, or not matter at all.
//
// Give a Packer the entries in order, and it returns a Table that answers any lookup from one small
// block. It picks the values that make the table pack small.

pub module

part src/adding, src/adding_proof, src/list, src/list_proof, src/stacking, src/stacking_proof

import ./src/block { Draft, block_size, entries_from }
import ./src/index { Index }
import ./src/indexer { Indexer }
import ./src/packed { SavedLayer, Writer }

pub type Table = packed.Table
pub type LoadError = packed.LoadError

// An entry was given an empty set of values, so no answer could be right.
pub data NoAcceptableValue { entry: Size }

NoAcceptableValue is Shown {
  fn text(self) -> Text { "entry {@entry} has no acceptable value" }
}

// An entry's number, counted from the start of the table, and its acceptable values.
pub data Item { entry: Int, values: List<u32> }

// Why a list was refused. Each case but the first has the lowest number of a refused item.
pub type ListError =
  | size_too_small
  | negative(Int)
  | already_added(Int)
  | not_below_size(Int)
  | no_values(Int)
  | items_disagree(Int)

ListError is Shown {
  fn text(self) -> Text {
    match self {
      :size_too_small => "the size is less than the table already has"
      :negative(entry) => "entry {entry} has a negative number"
      :already_added(entry) => "entry {entry} has already been added"
      :not_below_size(entry) => "entry {entry} isn't below the size"
      :no_values(entry) => "entry {entry} has no acceptable value"
      :items_disagree(entry) => "entry {entry} has items that disagree"
    }
  }
}

// A sparse table soon stores a block of one run for each value. Those are compatible with nearly
// any newcomer, but too costly to share, so it takes a little more patience than there are values
// to get past them. This is enough for 256. More would slow the tables that have little to share.
pub const default_patience = 320

// Takes a table's entries in order, starting with entry 0. Adding more than 2^56 is a panic.
pub type Packer {
  // The number of entries so far.
  pub readonly size: Size,
  draft: Draft,
  blocks: Indexer,
}
  claim @blocks.size() == @size / block_size
  claim every position in @size % block_size..block_size { @draft.is_blank(position) }

// By default each block is compared with every stored one, so if few can be shared, the time grows
// with the square of the table's size. With a `window`, only about that many of the newest stored
// blocks are kept open for sharing. That takes linear time and less memory, and packs less tightly.
//
// `patience` is how many compatible blocks may turn out too costly to share, before a block settles
// for one whose values already suit it, or is stored by itself.
pub fn Packer.new(window: Size? = none, patience: Size = default_patience) -> Packer {
  claim result.size == 0 and every limit: Int { result.is_below(limit) }

  Packer { size: 0, draft: Draft.new(), blocks: Indexer.new(window, patience) }
}

// Adds an entry that may be answered with any of these values. Their order doesn't matter.
pub fn Packer.add_one_of(edit self, values: [u32]) fails NoAcceptableValue {
  claim fails == values.is_empty()
  claim if fails { identical(self, old self) } else { @size == old @size + 1 }
  claim @keeps(old self)
  claim if succeeds {
    every value: u32 { @accepts(old @size, value) == values.has(value) }
  }

  if values.is_empty() { fail NoAcceptableValue { entry: @size } }
  @draft.allow_each(entries_from(@size % block_size, 1), values)
  @size += 1
  hand_on_if_full(edit @draft, edit @blocks, @size)
}

// Adds an entry that has only one right answer.
pub fn Packer.add_exact(edit self, value: u32) {
  claim @size == old @size + 1 and @keeps(old self)
  claim every other: u32 { @accepts(old @size, other) == (other == value) }

  @draft.allow(@size % block_size, value)
  @size += 1
  hand_on_if_full(edit @draft, edit @blocks, @size)
}

// Adds entries that nobody will ask for. Looking one up gives an arbitrary value.
pub fn Packer.add_irrelevant(edit self, count: Size = 1) {
  claim @size == old @size + count and @keeps(old self)
  claim every entry in old @size..@size {
    every value: u32 { @accepts(entry, value) }
  }

  @add_alike(count, :anything)
}

// Adds `count` entries, each of which may be answered with any of these values. It's the same as
// adding them one at a time, but takes no longer for a trillion than for a hundred.
pub fn Packer.add_stretch(edit self, count: Size, values: [u32]) fails NoAcceptableValue {
  claim fails == values.is_empty()
  claim if fails { identical(self, old self) } else { @size == old @size + count }
  claim @keeps(old self)
  claim every entry in old @size..@size {
    every value: u32 { @accepts(entry, value) == values.has(value) }
  }

  if values.is_empty() { fail NoAcceptableValue { entry: @size } }
  @add_alike(count, :one_of(values))
}

// Brings the table up to `size` entries. A listed entry accepts only the values that all of its
// items do, and the other new entries are irrelevant. The items may come in any order, but can't
// name an entry that the table already has. A refused call changes nothing.
pub fn Packer.add_listed(edit self, size: Int, take items: List<Item>) fails ListError {
  spec start = old @size
  spec given = old items
  claim fails == (size < start or any item in given { item.is_refused(start, size, given) })
  claim if fails { identical(self, old self) } else { @size == size }
  claim if fails e { is_right_refusal(e, start, size, given) }
  claim @keeps(old self)
  claim every entry in start..@size {
    every value: u32 { @accepts(entry, value) == list_accepts(given, entry, value) }
  }

  if size < @size { fail :size_too_small }
  @add_merged(check_and_merge(items, @size, size), size)
}

// Chooses every entry's value, and returns the packed table.
pub fn Packer.finish(take self) -> Table {
  claim result.size == old @size
  claim every entry in 0..result.size {
    result.get(entry) is some(value) and (old self).accepts(entry, value)
  }

  // The table is just what loading its bytes gives.
  claim Table.from_bytes(result.bytes) == result

  saved = @into_layers()
  Table.from_bytes(packed.save(saved)) catch e { panic("a new table didn't load: {e}") }
}
