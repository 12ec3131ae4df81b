// Finds the blocks of a shelf that may be compatible with a new one, by a sieve or a catalog.
import ./block { Block }
import ./catalog { Catalog }
import ./sieve { Query, Row, Sieve, Slot, has_slot }

pub type Finder = rough(Sieve) | exact(Catalog)

// Whether a slot is marked for every answer that a block accepts.
pub spec fn Finder.covers(self, slot: Slot, block: Block) -> Bool {
  match self {
    :rough(rough) => rough.covers(slot, block)
    :exact(exact) => exact.covers(slot, block)
  }
}

pub spec fn Finder.keeps_others(self, before: Finder, slot: Slot) -> Bool {
  every other: Slot {
    every block: Block {
      if other != slot and before.covers(other, block) { @covers(other, block) }
    }
  }
}

pub fn Finder.add(edit self, slot: Slot, block: Block) {
  claim @covers(slot, block) and @keeps_others(old self, slot)

  match edit self {
    :rough(rough) => rough.add(slot, block)
    :exact(exact) => exact.add(slot, block)
  }
}

// Replaces the block that was added in this slot.
pub fn Finder.change(edit self, slot: Slot, before: Block, after: Block) {
  claim if (old self).covers(slot, before) { @covers(slot, after) }
  claim @keeps_others(old self, slot)

  match edit self {
    :rough(rough) => rough.change(slot, before, after)
    :exact(exact) => exact.change(slot, before, after)
  }
}

// Whether a search for a block has to leave this slot.
pub spec fn Finder.passes(self, slot: Slot, block: Block, query: Query) -> Bool {
  match self {
    :rough(rough) => rough.passes(slot, query)
    :exact(exact) => exact.passes(slot, block)
  }
}

// Returns the slots whose blocks may be compatible, or none if there are none.
pub inline fn Finder.candidates(self, block: Block, query: Query) -> Row? {
  claim every slot: Slot {
    if @passes(slot, block, query) { result is some(row) and has_slot(row, slot) }
  }

  match self {
    :rough(rough) => rough.candidates(query)
    :exact(exact) => exact.candidates(block)
  }
}

pub proof fn compatible_block_passes(
  finder: Finder,
  slot: Slot,
  stored: Block,
  query: Query,
  block: Block,
) {
  require finder.covers(slot, stored), query.is_for(block), stored.is_compatible(block)
  claim finder.passes(slot, block, query)

  if finder is :rough(rough) {
    sieve.compatible_block_passes(rough, slot, stored, query, block)
  }
}
