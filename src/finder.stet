// Finds the blocks of a shelf that may be compatible with a new one, by a sieve or a catalog.
import ./block { Block, block_size }
import ./catalog { Catalog }
import ./sieve { Query, Row, Sieve, Slot, has_slot }
import ./stored { Stored }

pub type Finder = rough(Sieve) | exact(Catalog, Detail)

// How much a finder knows of the blocks that have wide entries, whose values are slow to list.
pub type Detail = sketches | whole_blocks

// A catalog can look up about this many values in the time that it takes to follow a false lead,
// which is a block that a search leaves though it conflicts.
const lookups_per_lead = 8

pub fn Detail.of(self, stored: Stored) -> read Block {
  match self {
    :sketches => stored.sketch()
    :whole_blocks => stored.block
  }
}

pub fn Finder.detail(self) -> Detail {
  match self {
    :rough(_) => :sketches
    :exact(_, detail) => detail
  }
}

// Whether a slot is marked for every answer that a block accepts.
pub spec fn Finder.covers(self, slot: Slot, block: Block) -> Bool {
  match self {
    :rough(rough) => rough.covers(slot, block)
    :exact(exact, _) => exact.covers(slot, block)
  }
}

pub spec fn Finder.covers_stored(self, slot: Slot, stored: Stored) -> Bool {
  @covers(slot, @detail().of(stored))
}

pub spec fn Finder.keeps_others(self, before: Finder, slot: Slot) -> Bool {
  @detail() == before.detail() and every other: Slot {
    every block: Block {
      if other != slot and before.covers(other, block) { @covers(other, block) }
    }
  }
}

pub fn Finder.add(edit self, slot: Slot, block: Block) {
  claim @covers(slot, block) and @keeps_others(old self, slot)

  match edit self {
    :rough(rough) => rough.add(slot, block)
    :exact(exact, _) => exact.add(slot, block)
  }
}

// Replaces the block that was added in this slot.
pub fn Finder.change(edit self, slot: Slot, before: Block, after: Block) {
  claim if (old self).covers(slot, before) { @covers(slot, after) }
  claim @keeps_others(old self, slot)

  match edit self {
    :rough(rough) => rough.change(slot, before, after)
    :exact(exact, _) => exact.change(slot, before, after)
  }
}

// Adds as much of a stored block as this finder's detail calls for.
pub fn Finder.add_stored(edit self, slot: Slot, stored: Stored) { @add(slot, @detail().of(stored)) }

pub fn Finder.change_stored(edit self, slot: Slot, before: Stored, after: Stored) {
  @change(slot, @detail().of(before), @detail().of(after))
}

// Whether a search for a newcomer has to leave this slot.
pub spec fn Finder.passes(self, slot: Slot, newcomer: Stored, query: Query) -> Bool {
  match self {
    :rough(rough) => rough.passes(slot, query)
    :exact(exact, _) => exact.passes(slot, newcomer.sketch()) and exact.passes(slot, newcomer.block)
  }
}

// Returns the slots whose blocks may be compatible with a newcomer, or none if there are none.
pub inline fn Finder.candidates(self, newcomer: Stored, query: Query) -> Row? {
  claim every slot: Slot {
    if @passes(slot, newcomer, query) { result is some(row) and has_slot(row, slot) }
  }

  match self {
    :rough(rough) => rough.candidates(query)
    :exact(exact, detail) => search_catalog(exact, detail, newcomer)
  }
}

// The values of a newcomer's wide entries are looked up if the catalog has whole blocks, or if
// that's likely to be quicker than following the leads that its sketch leaves.
inline fn search_catalog(exact: Catalog, detail: Detail, newcomer: Stored) -> Row? {
  left = try exact.candidates(newcomer.sketch())
  if newcomer.outline is some(outline) {
    leads = left.sum(word => word.count_ones())
    if detail is :whole_blocks or newcomer.block.columns.size <= leads * lookups_per_lead {
      return exact.strike_out(left, newcomer.block, outline.unlike)
    }
  }

  left
}

// A search leaves any block that accepts some values that the newcomer does.
pub proof fn common_values_pass(
  finder: Finder,
  slot: Slot,
  block: Block,
  newcomer: Stored,
  query: Query,
  values: [u32; block_size],
) {
  require finder.covers(slot, block), query.is_for(newcomer.sketch())
  require every position, value in values {
    block.accepts(position, value) and newcomer.block.accepts(position, value)
  }

  claim finder.passes(slot, newcomer, query)

  sketch = newcomer.sketch()
  prove every position in 0..block_size { sketch.accepts(position, values[position]) }
  if finder is :rough(rough) {
    sieve.compatible_block_passes(rough, slot, block, query, sketch)
  }
}
