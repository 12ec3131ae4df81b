// The acceptable values of 64 neighboring entries.
//
// They're kept by value and not by entry: each value has a mask of the entries that accept it. So
// one word operation asks a question of a whole block.

pub const block_size = 64

// A set of a block's entries, in which bit i stands for entry i.
pub type Entries = u64

pub const all_entries: Entries = 0xffff_ffff_ffff_ffff

pub type Position = Int where 0 <= it < block_size

// Returns the `count` entries from `first` on.
pub inline fn entries_from(first: Position, count: Size) -> Entries {
  require 0 < count <= block_size - first
  claim every at in 0..block_size { has_bit(result, at) == (first <= at < first + count) }

  (all_entries >> (block_size - count)) <<% first
}

pub inline fn each_position(entries: Entries, visit: fn(Position)) {
  var left = entries
  while left != 0 {
    visit(left.trailing_zeros())
    left &= left - 1
  }
}

pub data Column { value: u32, entries: Entries }

// An irrelevant entry accepts any value, and each other entry accepts the values of the columns
// that have it. The columns are in rising order of value.
pub type Block { pub readonly irrelevant: Entries, pub readonly columns: List<Column> }
  claim are_rising(@columns)
  claim every column in @columns { column.entries & @irrelevant == 0 }
  claim is_fillable(@irrelevant, @columns)

pub spec fn are_rising(columns: [Column]) -> Bool {
  every i in 0..columns.size {
    every j in 0..i { columns[j].value < columns[i].value }
  }
}

// Whether the entry at a position may be answered with a value.
pub spec fn Block.accepts(self, position: Int, value: u32) -> Bool {
  has_bit(@irrelevant, position) or is_listed(@columns, position, value)
}

pub spec fn is_listed(columns: [Column], position: Int, value: u32) -> Bool {
  any column in columns { column.value == value and has_bit(column.entries, position) }
}

// Whether every value that this block lists is less than a limit.
pub spec fn Block.is_below(self, limit: Int) -> Bool {
  opaque
  every position in 0..block_size {
    every value: u32 {
      if is_listed(@columns, position, value) { value < limit }
    }
  }
}

pub proof fn intersection_is_below(both: Block, a: Block, b: Block) {
  require both.is_within(a), both.is_within(b), both.irrelevant == a.irrelevant & b.irrelevant
  claim every limit: Int {
    if a.is_below(limit) and b.is_below(limit) { both.is_below(limit) }
  }
}

// Whether every answer that this block allows is one that the other allows too.
pub spec fn Block.is_within(self, other: Block) -> Bool {
  opaque
  every position in 0..block_size {
    every value: u32 {
      if @accepts(position, value) { other.accepts(position, value) }
    }
  }
}

// Whether this block allows every answer that the other two agree on.
pub spec fn Block.keeps_common(self, a: Block, b: Block) -> Bool {
  every position in 0..block_size {
    every value: u32 {
      if a.accepts(position, value) and b.accepts(position, value) { @accepts(position, value) }
    }
  }
}

// Whether each entry has an answer that both blocks accept.
pub spec fn Block.is_compatible(self, other: Block) -> Bool {
  every position in 0..block_size {
    any value: u32 { @accepts(position, value) and other.accepts(position, value) }
  }
}

// Whether every entry has an answer.
pub spec fn is_fillable(irrelevant: Entries, columns: [Column]) -> Bool {
  every position in 0..block_size {
    has_bit(irrelevant, position) or any column in columns { has_bit(column.entries, position) }
  }
}

// Whether all of the entries accept the same values, as those of a stretch do.
pub fn Block.is_uniform(self) -> Bool { @columns.all(column => column.entries == all_entries) }

// Returns this block with some more of its entries made irrelevant.
pub fn Block.without(self, ignored: Entries) -> Block {
  claim @is_within(result)

  var draft = Draft.new()
  for i, column in @columns {
    invariant every position in 0..block_size {
      if has_bit(ignored | @irrelevant, position) { draft.is_blank(position) }
    }

    invariant every position in 0..block_size {
      every value: u32 {
        if is_listed(@columns[..i], position, value) and not has_bit(ignored, position) {
          draft.lists(position, value)
        }
      }
    }

    if column.entries & ~ignored != 0 { draft.allow_all(column.entries & ~ignored, column.value) }
  }

  draft.take_block()
}

// Returns a block in which each entry accepts just the values that it does in both of these, or
// none if that would leave some entry with no value.
pub fn Block.intersection(self, other: Block) -> Block? {
  claim if result is some(both) { both.is_within(self) and both.is_within(other) }
  claim if result is some(both) { both.keeps_common(self, other) }
  claim if result is some(both) { both.irrelevant == @irrelevant & other.irrelevant }
  claim if result is none {
    any position in 0..block_size {
      every value: u32 {
        not (@accepts(position, value) and other.accepts(position, value))
      }
    }
  }

  irrelevant = @irrelevant & other.irrelevant
  var columns = List<Column>(), served = irrelevant
  var mine: Size = 0, theirs: Size = 0
  while mine < @columns.size or theirs < other.columns.size {
    // An entry is served once it has a value in common.
    invariant every position in 0..block_size {
      if has_bit(served, position) {
        has_bit(irrelevant, position) or any column in columns { has_bit(column.entries, position) }
      }
    }

    invariant mine <= @columns.size and theirs <= other.columns.size and irrelevant & ~served == 0

    // Until then, none of the values that have been passed suits it in both blocks.
    invariant every position in 0..block_size {
      has_bit(served, position)
        or (every i in 0..mine {
          not (has_bit(@columns[i].entries, position)
            and other.accepts(position, @columns[i].value))
        })
          and (every i in 0..theirs {
            not (has_bit(other.columns[i].entries, position)
              and @accepts(position, other.columns[i].value))
          })
    }

    // A value that has been passed is kept wherever both blocks accept it.
    invariant every position in 0..block_size {
      every value: u32 {
        if (is_listed(@columns[..mine], position, value) and other.accepts(position, value))
            or (is_listed(other.columns[..theirs], position, value) and @accepts(position, value)) {
          has_bit(irrelevant, position) or is_listed(columns, position, value)
        }
      }
    }

    // The values that are still to come are larger.
    invariant every column in columns {
      (mine >= @columns.size or column.value < @columns[mine].value)
        and (theirs >= other.columns.size or column.value < other.columns[theirs].value)
    }

    value = min(@value_at(mine), other.value_at(theirs))
    in_mine = @read_entries(edit mine, value)
    in_theirs = other.read_entries(edit theirs, value)
    entries = in_mine & in_theirs & ~irrelevant
    if entries != 0 { columns.push(Column { value, entries }) }
    served |= entries
  }

  if served == all_entries { Block { irrelevant, columns } } else { none }
}

// Past the last column this is the largest value, so that the other block's columns go first.
inline fn Block.value_at(self, at: Size) -> u32 {
  if at < @columns.size { @columns[at].value } else { u32.max_value() }
}

// Returns the entries that accept a value, and moves `at` past its column if it has one.
inline fn Block.read_entries(self, edit at: Size, value: u32) -> Entries {
  proved require at <= @columns.size and value <= @value_at(at)
  proved require every i in 0..at { @columns[i].value < value }
  claim at
    == old at + if old at < @columns.size and @columns[old at].value == value { 1 } else { 0 }
  claim every position in 0..block_size { has_bit(result, position) == @accepts(position, value) }

  if at >= @columns.size or @columns[at].value != value { return @irrelevant }
  at += 1
  @irrelevant | @columns[at - 1].entries
}

// Whether each entry accepts every value that the other block lists for it. It stops at the first
// that isn't accepted, so it's quick however many values this block has.
pub fn Block.allows(self, other: Block) -> Bool {
  claim result == every column in other.columns { @accepts_column(column) }

  for column in other.columns {
    if column.entries & ~@entries_accepting(column.value) != 0 { return false }
  }

  true
}

pub spec fn Block.accepts_column(self, column: Column) -> Bool {
  every position in 0..block_size {
    if has_bit(column.entries, position) { @accepts(position, column.value) }
  }
}

pub inline fn Block.entries_accepting(self, value: u32) -> Entries {
  claim every position in 0..block_size { has_bit(result, position) == @accepts(position, value) }

  at = @columns.partition_point(column => column.value < value)
  if @columns.get(at) is some(column) and column.value == value {
    @irrelevant | column.entries
  } else {
    @irrelevant
  }
}

// Values below this are collected in a table, and the others by sorting.
const small_values = 256

// A block whose entries are still arriving. An entry is irrelevant until it's given a value.
pub type Draft {
  relevant: Entries = 0,
  small: [Entries; small_values] = [0; small_values],
  small_end: Int where 0 <= it <= small_values = 0,
  large: List<Column> = [],
}
  claim every column in @large {
    column.value >= small_values and column.entries & ~@relevant == 0
  }
  claim every value in 0..small_values { @small[value] & ~@relevant == 0 }
  claim every value in @small_end..small_values { @small[value] == 0 }
  // An entry that matters has a value, so the block that's taken can be filled.
  claim every position in 0..block_size {
    if has_bit(@relevant, position) {
      any value: u32 { has_value(@small, @large, position, value) }
    }
  }

spec fn has_value(
  small: [Entries; small_values],
  large: [Column],
  position: Int,
  value: u32,
) -> Bool {
  if value < small_values {
    has_bit(small[value], position)
  } else {
    is_listed(large, position, value)
  }
}

// Whether an entry has been given a value.
pub spec fn Draft.lists(self, position: Int, value: u32) -> Bool {
  has_value(@small, @large, position, value)
}

// Whether an entry has been given no values.
pub spec fn Draft.is_blank(self, position: Int) -> Bool { not has_bit(@relevant, position) }

pub spec fn Draft.is_below(self, limit: Int) -> Bool {
  every position in 0..block_size {
    every value: u32 {
      if @lists(position, value) { value < limit }
    }
  }
}

pub fn Draft.new() -> Draft {
  claim every position in 0..block_size { result.is_blank(position) }

  Draft {}
}

pub inline fn Draft.allow(edit self, position: Position, value: u32) {
  claim every at in 0..block_size {
    @is_blank(at) == ((old self).is_blank(at) and at != position)
  }

  claim every at in 0..block_size {
    every other: u32 {
      @lists(at, other) == ((old self).lists(at, other) or at == position and other == value)
    }
  }

  @allow_all(u64(1) << position, value)
}

pub inline fn Draft.allow_all(edit self, entries: Entries, value: u32) {
  claim every at in 0..block_size {
    @is_blank(at) == ((old self).is_blank(at) and not has_bit(entries, at))
  }

  claim every at in 0..block_size {
    every other: u32 {
      @lists(at, other) == ((old self).lists(at, other) or has_bit(entries, at) and other == value)
    }
  }

  @relevant |= entries
  if value < small_values {
    @small[value] |= entries
    @small_end = max(@small_end, Int(value) + 1)
  } else {
    @large.push(Column { value, entries })
  }

  prove every at in 0..block_size {
    every other: u32 {
      has_value(@small, @large, at, other)
        == ((old self).lists(at, other) or has_bit(entries, at) and other == value)
    }
  }
}

pub inline fn Draft.allow_each(edit self, entries: Entries, values: [u32]) {
  claim every at in 0..block_size {
    @is_blank(at) == ((old self).is_blank(at) and (values.is_empty() or not has_bit(entries, at)))
  }

  claim every at in 0..block_size {
    every other: u32 {
      @lists(at, other)
        == ((old self).lists(at, other) or has_bit(entries, at) and values.has(other))
    }
  }

  for i, value in values {
    invariant every at in 0..block_size {
      every other: u32 {
        @lists(at, other)
          == ((old self).lists(at, other) or has_bit(entries, at) and values[..i].has(other))
      }
    }

    @allow_all(entries, value)
  }
}

// Returns the block, and leaves the draft ready for the next one.
pub fn Draft.take_block(edit self) -> Block {
  claim every position in 0..block_size {
    every value: u32 {
      result.accepts(position, value)
        == ((old self).is_blank(position) or (old self).lists(position, value))
    }
  }

  claim every position in 0..block_size { @is_blank(position) }
  claim every limit: Int {
    if (old self).is_below(limit) { result.is_below(limit) }
  }

  var columns = List<Column>()
  for value in 0..@small_end {
    invariant every other in 0..small_values {
      @small[other] == if other < value { 0 } else { (old @small)[other] }
    }

    invariant every column in columns { column.entries == (old @small)[column.value] }
    invariant every other in 0..value {
      (old @small)[other] == 0 or any column in columns { column.value == other }
    }

    entries = replace(edit @small[value], 0)
    if entries != 0 { columns.push(Column { value: u32(value), entries }) }
  }

  @large.sort_by(column => column.value)
  for at, column in @large {
    invariant every done in columns {
      done.value < small_values or at > 0 and done.value <= @large[at - 1].value
    }

    invariant every done in columns { done.entries & ~@relevant == 0 }
    invariant every position in 0..block_size {
      every value: u32 {
        is_listed(columns, position, value) == has_value(old @small, @large[..at], position, value)
      }
    }

    if edit columns.last() is some(last) and last.value == column.value {
      last.entries |= column.entries
    } else {
      columns.push(column)
    }
  }

  prove every position in 0..block_size {
    every value: u32 {
      is_listed(columns, position, value) == (old self).lists(position, value)
    }
  }

  @small_end = 0
  @large.clear()
  Block { irrelevant: ~replace(edit @relevant, 0), columns }
}
