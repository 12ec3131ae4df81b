// Finds just those of a shelf's blocks that are compatible with a new one.
//
// It searches as a sieve does, but no two values share a lane. That makes it slower than a sieve,
// and with many different values it's larger too.
part catalog_proof

import ./block { Block, Entries, Position, all_entries, block_size }
import ./sieve { Row, Slot, empty_row, has_slot, row_words }

// ## A lane

// Which entries of each slot list one value. A rare value is kept by slot, which is small, and a
// common one as a row for each position, which is quick.
type Lane = rare(List<Listing>) | common(Rows)

data Listing { slot: Slot, entries: Entries }
type Rows = List<Row> where it.size == block_size

// A lane's rows take 8 KB, so this keeps them to 128 bytes for each slot that uses them.
const max_rare = 64

fn Lane.add(edit self, slot: Slot, entries: Entries) {
  claim every position: Position {
    every other: Slot {
      @has(position, other)
        == ((old self).has(position, other) or other == slot and has_bit(entries, position))
    }
  }

  if self is :rare(listings) and listings.size >= max_rare { self = :common(rows_of(listings)) }
  match edit self {
    :rare(listings) => listings.push(Listing { slot, entries })
    :common(rows) => mark(edit rows, slot, entries)
  }
}

fn Lane.remove(edit self, slot: Slot) {
  claim every position: Position {
    every other: Slot {
      @has(position, other) == ((old self).has(position, other) and other != slot)
    }
  }

  match edit self {
    :rare(listings) => listings.retain(listing => listing.slot != slot)
    :common(rows) => {
      for edit row in rows { sieve.set_bit(edit row, slot, false) }
    }
  }
}

fn rows_of(listings: [Listing]) -> Rows {
  claim every position: Position {
    every slot: Slot {
      has_slot(result[position], slot) == is_listed(listings, position, slot)
    }
  }

  var rows: Rows = List.filled(block_size, empty_row)
  for listing in listings { mark(edit rows, listing.slot, listing.entries) }
  rows
}

fn mark(edit rows: Rows, slot: Slot, entries: Entries) {
  claim every position: Position {
    every other: Slot {
      has_slot(rows[position], other)
        == (has_slot((old rows)[position], other) or other == slot and has_bit(entries, position))
    }
  }

  for position, edit row in rows {
    if (entries >> position) & 1 == 1 { sieve.set_bit(edit row, slot, true) }
  }
}

// Adds to a row the slots that list this lane's value at a position.
inline fn Lane.read(self, position: Position, edit row: Row) {
  claim every slot: Slot {
    has_slot(row, slot) == (has_slot(old row, slot) or @has(position, slot))
  }

  match self {
    :rare(listings) => {
      for listing in listings {
        if (listing.entries >> position) & 1 == 1 { sieve.set_bit(edit row, listing.slot, true) }
      }
    }
    :common(rows) => {
      for k in 0..row_words { row[k] |= rows[position][k] }
    }
  }
}

// ## The catalog

pub type Catalog { occupied: Row, irrelevant: Lane, lanes: Map<u32, Lane> }

// Returns a catalog that has these blocks in its first slots.
pub fn Catalog.of(blocks: [Block]) -> Catalog {
  proved require blocks.size <= sieve.capacity
  claim every slot, block in blocks { result.covers(slot, block) }

  var catalog = Catalog { occupied: empty_row, irrelevant: :common(rows_of([])), lanes: Map() }
  for slot, block in blocks {
    invariant every done in 0..slot { catalog.covers(done, blocks[done]) }

    catalog.add(slot, block)
  }

  catalog
}

pub fn Catalog.add(edit self, slot: Slot, block: Block) {
  claim @covers(slot, block) and @keeps_others(old self, slot)

  sieve.set_bit(edit @occupied, slot, true)
  @irrelevant.add(slot, block.irrelevant)
  for column in block.columns {
    @lanes.get_or_insert(column.value, :rare([])).add(slot, column.entries)
  }
}

// Replaces the block that was added in this slot.
pub fn Catalog.change(edit self, slot: Slot, before: Block, after: Block) {
  claim if (old self).covers(slot, before) { @covers(slot, after) }
  claim @keeps_others(old self, slot)

  if before == after { return }
  @irrelevant.remove(slot)
  for column in before.columns { @lanes[column.value].remove(slot) }
  @add(slot, after)
}

// Returns the slots whose blocks are compatible, or none if there are none.
pub inline fn Catalog.candidates(self, block: Block) -> Row? {
  claim every slot: Slot {
    if @passes(slot, block) { result is some(row) and has_slot(row, slot) }
  }

  @strike_out(@occupied, block, all_entries)
}

// Returns those of a row's slots that are compatible with a block in these entries, if any are.
pub simd fn Catalog.strike_out(self, slots: Row, block: Block, entries: Entries) -> Row? {
  claim every slot: Slot {
    if has_slot(slots, slot) and @passes(slot, block) {
      result is some(row) and has_slot(row, slot)
    }
  }

  var left = slots
  for step in 0..block_size {
    invariant every slot: Slot {
      if has_slot(slots, slot) and @passes(slot, block) { has_slot(left, slot) }
    }

    position = step * sieve.stride % block_size
    if ((block.irrelevant | ~entries) >> position) & 1 == 1 { continue }
    keep_only(edit left, @accepting(block, position))
    if left == empty_row { return none }
  }

  left
}

inline fn keep_only(edit row: Row, kept: Row) {
  claim every slot: Slot {
    has_slot(row, slot) == (has_slot(old row, slot) and has_slot(kept, slot))
  }

  for k in 0..row_words { row[k] &= kept[k] }
}

// Returns the slots that accept one of the values that a block lists at a position.
inline fn Catalog.accepting(self, block: Block, position: Position) -> Row {
  claim every slot: Slot {
    if @has_answer(slot, block, position) { has_slot(result, slot) }
  }

  var row = empty_row
  @irrelevant.read(position, edit row)
  for column in block.columns {
    if (column.entries >> position) & 1 == 1 and @lanes.get(column.value) is some(lane) {
      lane.read(position, edit row)
    }
  }

  row
}
