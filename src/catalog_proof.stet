// The terms in which claims say that a catalog finds every compatible block. Nothing here is
// compiled.
part of catalog

spec fn Lane.has(self, position: Position, slot: Slot) -> Bool {
  match self {
    :rare(listings) => is_listed(listings, position, slot)
    :common(rows) => has_slot(rows[position], slot)
  }
}

spec fn is_listed(listings: [Listing], position: Position, slot: Slot) -> Bool {
  any listing in listings { listing.slot == slot and has_bit(listing.entries, position) }
}

spec fn Catalog.lists(self, slot: Slot, position: Position, value: u32) -> Bool {
  @lanes.get(value) is some(lane) and lane.has(position, slot)
}

// Whether a slot is marked for every answer that a block accepts.
pub spec fn Catalog.covers(self, slot: Slot, block: Block) -> Bool {
  has_slot(@occupied, slot) and every position: Position {
    (not has_bit(block.irrelevant, position) or @irrelevant.has(position, slot))
      and every column in block.columns {
        if has_bit(column.entries, position) { @lists(slot, position, column.value) }
      }
  }
}

// Whether every slot but one has all the marks that it had before.
pub spec fn Catalog.keeps_others(self, before: Catalog, slot: Slot) -> Bool {
  every other: Slot { other == slot or @keeps_marks(before, other) }
}

spec fn Catalog.keeps_marks(self, before: Catalog, slot: Slot) -> Bool {
  (has_slot(@occupied, slot) or not has_slot(before.occupied, slot)) and every position: Position {
    (@irrelevant.has(position, slot) or not before.irrelevant.has(position, slot))
      and every value: u32 {
        if before.lists(slot, position, value) { @lists(slot, position, value) }
      }
  }
}

// Whether a slot is irrelevant at a position, or has one of the values that a block lists there.
spec fn Catalog.has_answer(self, slot: Slot, block: Block, position: Position) -> Bool {
  @irrelevant.has(position, slot) or any column in block.columns {
    has_bit(column.entries, position) and @lists(slot, position, column.value)
  }
}

// Whether a slot is in use, and has an answer for each entry of a block that matters.
pub spec fn Catalog.passes(self, slot: Slot, block: Block) -> Bool {
  has_slot(@occupied, slot) and every position: Position {
    has_bit(block.irrelevant, position) or @has_answer(slot, block, position)
  }
}
