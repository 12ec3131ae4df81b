// Packs a huge lookup table whose entries may have several acceptable values, or not matter at all.
//
// Give a Packer the entries in order, and it returns a Table that answers any lookup from one small
// block. It picks the values that make the table pack small.

pub module

import ./src/block { Draft, block_size, entries_from }
import ./src/index { Index }
import ./src/indexer { Indexer }
import ./src/packed { SavedLayer, Writer }

pub type Table = packed.Table
pub type LoadError = packed.LoadError

// An entry was given an empty set of values, so no answer could be right.
pub data NoAcceptableValue { entry: Size }

NoAcceptableValue is Shown {
  fn text(self) -> Text { "entry {@entry} has no acceptable value" }
}

// An entry's number, counted from the start of the table, and its acceptable values.
pub data Item { entry: Int, values: List<u32> }

// Why a list was refused. Each case but the first has the lowest number of a refused item.
pub type ListError =
  | size_too_small
  | negative(Int)
  | already_added(Int)
  | not_below_size(Int)
  | no_values(Int)
  | items_disagree(Int)

ListError is Shown {
  fn text(self) -> Text {
    match self {
      :size_too_small => "the size is less than the table already has"
      :negative(entry) => "entry {entry} has a negative number"
      :already_added(entry) => "entry {entry} has already been added"
      :not_below_size(entry) => "entry {entry} isn't below the size"
      :no_values(entry) => "entry {entry} has no acceptable value"
      :items_disagree(entry) => "entry {entry} has items that disagree"
    }
  }
}

// A sparse table soon stores a block of one run for each value. Those are compatible with nearly
// any newcomer, but too costly to share, so it takes a little more patience than there are values
// to get past them. This is enough for 256. More would slow the tables that have little to share.
pub const default_patience = 320

// An index is packed with these, whatever the caller's options are. More patience makes it only a
// little smaller, and can take longer than all of the table's own blocks.
const index_window = 4096
const index_patience = 16

// Takes a table's entries in order, starting with entry 0. Adding more than 2^56 is a panic.
pub type Packer {
  // The number of entries so far.
  pub readonly size: Size,
  draft: Draft,
  blocks: Indexer,
}
  claim @blocks.size() == @size / block_size
  claim every position in @size % block_size..block_size { @draft.is_blank(position) }

// Whether an entry that has been added may be answered with a value. The claims of the methods
// that add entries say which values those are.
pub spec fn Packer.accepts(self, entry: Int, value: u32) -> Bool {
  accepts(@draft, @blocks, entry, value)
}

spec fn accepts(draft: Draft, blocks: Indexer, entry: Int, value: u32) -> Bool {
  position = entry % block_size
  if 0 <= entry and entry / block_size < blocks.size() {
    blocks.accepts(entry / block_size, position, value)
  } else {
    draft.is_blank(position) or draft.lists(position, value)
  }
}

// Whether every value that has been added is less than a limit.
pub spec fn Packer.is_below(self, limit: Int) -> Bool {
  @draft.is_below(limit) and @blocks.is_below(limit)
}

// Whether the entries of an earlier state accept just what they did.
pub spec fn Packer.keeps(self, before: Packer) -> Bool {
  every entry in 0..before.size {
    every value: u32 { @accepts(entry, value) == before.accepts(entry, value) }
  }
}

// By default each block is compared with every stored one, so if few can be shared, the time grows
// with the square of the table's size. With a `window`, only about that many of the newest stored
// blocks are kept open for sharing. That takes linear time and less memory, and packs less tightly.
//
// `patience` is how many compatible blocks may turn out too costly to share, before a block settles
// for one whose values already suit it, or is stored by itself.
pub fn Packer.new(window: Size? = none, patience: Size = default_patience) -> Packer {
  claim result.size == 0 and every limit: Int { result.is_below(limit) }

  Packer { size: 0, draft: Draft.new(), blocks: Indexer.new(window, patience) }
}

// Adds an entry that may be answered with any of these values. Their order doesn't matter.
pub fn Packer.add_one_of(edit self, values: [u32]) fails NoAcceptableValue {
  claim fails == values.is_empty()
  claim if fails { identical(self, old self) } else { @size == old @size + 1 }
  claim @keeps(old self)
  claim if succeeds {
    every value: u32 { @accepts(old @size, value) == values.has(value) }
  }

  if values.is_empty() { fail NoAcceptableValue { entry: @size } }
  @draft.allow_each(entries_from(@size % block_size, 1), values)
  @size += 1
  hand_on_if_full(edit @draft, edit @blocks, @size)
}

// Adds an entry that has only one right answer.
pub fn Packer.add_exact(edit self, value: u32) {
  claim @size == old @size + 1 and @keeps(old self)
  claim every other: u32 { @accepts(old @size, other) == (other == value) }

  @draft.allow(@size % block_size, value)
  @size += 1
  hand_on_if_full(edit @draft, edit @blocks, @size)
}

// Adds entries that nobody will ask for. Looking one up gives an arbitrary value.
pub fn Packer.add_irrelevant(edit self, count: Size = 1) {
  claim @size == old @size + count and @keeps(old self)
  claim every entry in old @size..@size {
    every value: u32 { @accepts(entry, value) }
  }

  @add_alike(count, [])
}

// Adds `count` entries, each of which may be answered with any of these values. It's the same as
// adding them one at a time, but takes no longer for a trillion than for a hundred.
pub fn Packer.add_stretch(edit self, count: Size, values: [u32]) fails NoAcceptableValue {
  claim fails == values.is_empty()
  claim if fails { identical(self, old self) } else { @size == old @size + count }
  claim @keeps(old self)
  claim every entry in old @size..@size {
    every value: u32 { @accepts(entry, value) == values.has(value) }
  }

  if values.is_empty() { fail NoAcceptableValue { entry: @size } }
  @add_alike(count, values)
}

// Brings the table up to `size` entries. A listed entry accepts only the values that all of its
// items do, and the other new entries are irrelevant. The items may come in any order, but can't
// name an entry that the table already has. A refused call changes nothing.
pub fn Packer.add_listed(edit self, size: Int, take items: List<Item>) fails ListError {
  spec start = old @size
  spec given = old items
  claim fails == (size < start or any item in given { item.is_refused(start, size, given) })
  claim if fails { identical(self, old self) } else { @size == size }
  claim if fails e { is_right_refusal(e, start, size, given) }
  claim @keeps(old self)
  claim every entry in start..@size {
    every value: u32 { @accepts(entry, value) == list_accepts(given, entry, value) }
  }

  if size < @size { fail :size_too_small }
  items.sort_by_int(item => item.entry)
  prove every entry: Int { agree(items, entry) == agree(given, entry) } by {
    agree_alike(items, given, entry)
  }

  merged = merge(items, @size, size)
  for i, item in merged {
    invariant @size == (if i == 0 { start } else { merged[i - 1].entry + 1 }) and @keeps(old self)
    invariant every entry in start..@size {
      every value: u32 { @accepts(entry, value) == list_accepts(merged, entry, value) }
    }

    @add_irrelevant(item.entry - @size)
    @add_alike(1, item.values)
  }

  @add_irrelevant(size - @size)
}

// Returns one item for each number in a sorted list, with the values that all of its items accept.
fn merge(take items: List<Item>, start: Size, end: Int) -> List<Item> fails ListError {
  spec given = old items
  proved require start <= end and every i, item in items {
    every earlier in items[..i] { earlier.entry <= item.entry }
  }

  claim fails == any item in given { item.is_refused(start, end, given) }
  claim if fails e { is_right_refusal(e, start, end, given) }
  claim if succeeds {
    every i, item in result {
      item.fits(start, end) and every earlier in result[..i] { earlier.entry < item.entry }
    }
  }

  claim if succeeds { accept_the_same(result, given) }

  var merged = List<Item>()
  for i, item in take items {
    invariant accept_the_same(merged, given[..i])
    invariant every done in given[..i] {
      done.fits(start, end) and (done.entry == given[i - 1].entry or agree(given, done.entry))
    }

    invariant if merged.last() is some(last) { last.sums_up(given[..i]) }
    invariant if i == 0 { merged.is_empty() } else { merged.last()?.entry == given[i - 1].entry }
    invariant every j, done in merged {
      start <= done.entry < end
        and every earlier in merged[..j] { earlier.entry < done.entry and earlier.fits(start, end) }
    }

    if edit merged.last() is some(last) and last.entry == item.entry {
      item.check(start, end)
      so_far = Set.of(last.values)
      last.values = item.values.filter(value => so_far.has(value))
    } else {
      proof if merged.last() is some(last) { agree_if_any_is_left(last, given, i) }
      check_last_agrees(merged)
      item.check(start, end)
      merged.push(item)
    }
  }

  proof if merged.last() is some(last) { agree_if_any_is_left(last, given, given.size) }
  check_last_agrees(merged)
  merged
}

// This waits until all of a number's items are in, since any other reason to refuse it comes first.
fn check_last_agrees(merged: [Item]) fails ListError {
  if merged.last() is some(last) and last.values.is_empty() { fail :items_disagree(last.entry) }
}

// Whether an entry that's added from a list may be answered with a value.
pub spec fn list_accepts(items: [Item], entry: Int, value: u32) -> Bool {
  every item in items { item.entry != entry or item.values.has(value) }
}

spec fn accept_the_same(a: [Item], b: [Item]) -> Bool {
  every entry: Int {
    every value: u32 {
      list_accepts(a, entry, value) == list_accepts(b, entry, value)
    }
  }
}

// Whether an item, by itself, suits a call that adds the entries from `start` up to `end`.
pub spec fn Item.fits(self, start: Int, end: Int) -> Bool {
  start <= @entry < end and not @values.is_empty()
}

// Whether an item doesn't fit, or no value suits all of the items that have its number.
pub spec fn Item.is_refused(self, start: Int, end: Int, items: [Item]) -> Bool {
  not (@fits(start, end) and agree(items, @entry))
}

pub spec fn agree(items: [Item], entry: Int) -> Bool {
  opaque
  any value: u32 { list_accepts(items, entry, value) }
}

// Whether a list's items agree doesn't depend on their order, or on those with other numbers.
proof fn agree_alike(a: [Item], b: [Item], entry: Int) {
  require every value: u32 {
    list_accepts(a, entry, value) == list_accepts(b, entry, value)
  }

  claim agree(a, entry) == agree(b, entry)
}

// Whether an item has just the values that all of a list's items for its entry accept.
spec fn Item.sums_up(self, items: [Item]) -> Bool {
  every value: u32 { @values.has(value) == list_accepts(items, @entry, value) }
}

proof fn agree_if_any_is_left(merged: Item, items: [Item], done: Int) {
  require 0 <= done <= items.size, merged.sums_up(items[..done])
  require every later in items[done..] { later.entry > merged.entry }
  claim agree(items, merged.entry) == not merged.values.is_empty()
}

// Whether a refusal is about the size if that's too small, and otherwise gives the first thing
// that's wrong with the lowest number that's refused.
pub spec fn is_right_refusal(error: ListError, start: Int, end: Int, items: [Item]) -> Bool {
  match error {
    :size_too_small => end < start
    :negative(entry) => entry < 0 and is_lowest_refused(entry, start, end, items)
    :already_added(entry) => 0 <= entry < start and is_lowest_refused(entry, start, end, items)
    :not_below_size(entry) => entry >= end and is_lowest_refused(entry, start, end, items)
    :no_values(entry) => {
      start <= entry < end
        and (any item in items { item.entry == entry and item.values.is_empty() })
        and is_lowest_refused(entry, start, end, items)
    }
    :items_disagree(entry) => {
      (every item in items { item.entry != entry or item.fits(start, end) })
        and is_lowest_refused(entry, start, end, items)
    }
  }
}

spec fn is_lowest_refused(entry: Int, start: Int, end: Int, items: [Item]) -> Bool {
  start <= end
    and (any item in items { item.entry == entry and item.is_refused(start, end, items) })
    and every item in items {
      item.entry >= entry or not item.is_refused(start, end, items)
    }
}

// Fails unless the item suits a call that adds the entries from `start` up to `end`. The number is
// checked first, so that items with the same number can't be refused for different reasons.
fn Item.check(self, start: Size, end: Int) fails ListError {
  if @entry < 0 { fail :negative(@entry) }
  if @entry < start { fail :already_added(@entry) }
  if @entry >= end { fail :not_below_size(@entry) }
  if @values.is_empty() { fail :no_values(@entry) }
}

// Adds entries that all accept these values, or are irrelevant if there are none.
inline fn Packer.add_alike(edit self, count: Size, values: [u32]) {
  claim @size == old @size + count and @keeps(old self)
  claim every entry in old @size..@size {
    every value: u32 {
      @accepts(entry, value) == (values.is_empty() or values.has(value))
    }
  }

  claim every limit: Int {
    if (old self).is_below(limit) and every value in values { value < limit } { @is_below(limit) }
  }

  end: Size = @size + count
  while @size < end {
    invariant old @size <= @size <= end and @blocks.size() == @size / block_size
    invariant every entry in 0..@size {
      every value: u32 {
        accepts(@draft, @blocks, entry, value)
          == if entry < old @size {
            (old self).accepts(entry, value)
          } else {
            values.is_empty() or values.has(value)
          }
      }
    }

    invariant every position in @size % block_size..block_size { @draft.is_blank(position) }
    invariant every limit: Int {
      if (old self).is_below(limit) and every value in values { value < limit } {
        @draft.is_below(limit) and @blocks.is_below(limit)
      }
    }

    left = end - @size
    position = @size % block_size
    in_block = min(left, block_size - position)
    @draft.allow_each(entries_from(position, in_block), values)

    // A draft that the stretch fills stands for all of the whole blocks that are left.
    @size += if in_block == block_size { left - left % block_size } else { in_block }
    hand_on_if_full(edit @draft, edit @blocks, @size)
  }
}

// If the table's first `size` entries end a block, hands the draft on as each block that's missing.
inline fn hand_on_if_full(edit draft: Draft, edit blocks: Indexer, size: Size) {
  proved require if size % block_size == 0 {
    blocks.size() < size / block_size
  } else {
    blocks.size() == size / block_size
      and every position in size % block_size..block_size { draft.is_blank(position) }
  }

  claim blocks.size() == size / block_size
  claim every position in size % block_size..block_size { draft.is_blank(position) }
  claim every entry in 0..size {
    every value: u32 {
      accepts(draft, blocks, entry, value) == accepts(old draft, old blocks, entry, value)
    }
  }

  claim every limit: Int {
    if (old draft).is_below(limit) and (old blocks).is_below(limit) {
      draft.is_below(limit) and blocks.is_below(limit)
    }
  }

  if size % block_size == 0 {
    blocks.add(draft.take_block(), size / block_size - blocks.size())
  }
}

pub fn Packer.finish(take self) -> Table {
  claim result.size == old @size
  claim every entry in 0..result.size {
    result.get(entry) is some(value) and (old self).accepts(entry, value)
  }

  // The table is just what loading its bytes gives.
  claim Table.from_bytes(result.bytes) == result

  saved = @into_layers(is_index: false)
  Table.from_bytes(packed.save(saved)) catch e { panic("a new table didn't load: {e}") }
}

// Whether layers have an acceptable value for an entry, unless any will do.
spec fn Packer.is_answered_by(self, layers: [SavedLayer], entry: Int) -> Bool {
  (every value: u32 { @accepts(entry, value) }) or any value: u32 {
    packed.has_value(layers, entry, value) and @accepts(entry, value)
  }
}

// An index is itself a table, whose entries are exact or irrelevant. So wherever it takes less room
// that way, it's packed as one, and so is that one's index in turn.
// allow(may-not-terminate): each index has a 64th of the entries, and one under 64 isn't packed.
fn Packer.into_layers(take self, is_index: Bool) -> List<SavedLayer> {
  claim packed.are_stacked(result) and result[result.size - 1].head.size == old @size
  claim every entry in 0..old @size { (old self).is_answered_by(result, entry) }
  claim every limit: Int {
    if limit > 0 and (old self).is_below(limit) { result[result.size - 1].is_below(limit) }
  }

  // The entries that a last, short block lacks are irrelevant.
  if @size % block_size != 0 { @blocks.add(@draft.take_block(), 1) }
  spec blocks = @blocks
  prove every entry in 0..@size {
    every value: u32 {
      (old self).accepts(entry, value)
        == blocks.accepts(entry / block_size, entry % block_size, value)
    }
  }

  (writer, index) = @blocks.finish()

  // An index's own blocks are left in order, or each layer would double the time.
  by_use = if is_index { none } else { writer.in_order_of_use(index) }
  var layers = stack(writer, index, @size, proof_only(blocks))
  if take by_use is some((reordered, renumbered)) {
    other = stack(reordered, renumbered, @size, proof_only(blocks))
    if room(other) < room(layers) { layers = other }
  }

  layers
}

// Returns a layer of `size` entries that has these stored blocks, after any that have its index.
// allow(may-not-terminate): as for `into_layers`.
fn stack(
  take writer: Writer,
  take index: Index,
  size: Size,
  blocks: ProofOnly<Indexer>,
) -> List<SavedLayer> {
  proved require blocks.size() == size.ceil_div(block_size) and blocks.is_served(writer, index)
  claim packed.are_stacked(result) and result[result.size - 1].head.size == size
  claim every entry in 0..size {
    if blocks.given(entry / block_size) is some(given) {
      any value: u32 {
        packed.has_value(result, entry, value) and given.accepts(entry % block_size, value)
      }
    }
  }

  claim every limit: Int {
    if limit > 0 and (old writer).is_below(limit) { result[result.size - 1].is_below(limit) }
  }

  var layers = List<SavedLayer>()
  if index.is_worth_packing() {
    packer = index_packer(index)
    spec numbers = packer
    layers = packer.into_layers(is_index: true)
    proof has_numbers(layers, numbers, index)
    if room(layers) >= writer.index_size(size) { layers.clear() }
  }

  spec above = layers
  spec stored = writer
  spec numbered = index
  layers.push(writer.finish(size, if layers.is_empty() { index } else { none }))

  // The new layer has each block's number, in its own index or in the layers above.
  proof packed.one_more_layer(layers, above, numbered)
  prove every entry in 0..size {
    if blocks.given(entry / block_size) is some(given) {
      any value: u32 {
        packed.has_value(layers, entry, value) and given.accepts(entry % block_size, value)
      }
    }
  } by {
    if blocks.given(entry / block_size) is some(given)
        and numbered.number(entry / block_size) is some(number) {
      packed.served_entry_is_accepted(layers, stored, number, given, entry)
    }
  }

  layers
}

fn room(layers: [SavedLayer]) -> Int { layers.sum(layer => layer.bytes.size) }

// Whether each entry so far accepts only its block's number, if that has one.
spec fn Packer.follows(self, index: Index) -> Bool {
  (every at in 0..@size {
    every value: u32 {
      if index.number(at) is some(number) { @accepts(at, value) == (value == number) }
    }
  })
    and every limit: Int {
      if index.is_below(limit) { @is_below(limit) }
    }
}

proof fn has_numbers(layers: [SavedLayer], packer: Packer, index: Index) {
  require packer.follows(index), every at in 0..packer.size { packer.is_answered_by(layers, at) }
  claim every at in 0..packer.size {
    if index.number(at) is some(number) { packed.has_value(layers, at, number) }
  } by {
    prove not (packer.accepts(at, 0) and packer.accepts(at, 1))
  }
}

// Returns a packer that has an entry for each block of an index.
fn index_packer(index: Index) -> Packer {
  claim result.size == index.spans.size and result.follows(index)

  var packer = Packer.new(index_window, index_patience)
  for i, span in index.spans.list {
    invariant packer.size == index.spans.end_before(i) and packer.follows(index)

    packer.add_alike(span.start - packer.size, [])
    for slot in span.first..span.last {
      invariant packer.size == span.start + slot - span.first and packer.follows(index)

      packer.add_alike(1, [index.numbers[slot]])
    }

    packer.add_alike(span.end - packer.size, [index.numbers[span.last]])
  }

  packer.add_alike(index.spans.size - packer.size, [])
  packer
}
