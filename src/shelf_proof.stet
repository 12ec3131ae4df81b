// The proof that a shelf finds any block whose values already suit a newcomer. Nothing here is
// compiled.
part of shelf

pub spec fn Shelf.is_below(self, limit: Int) -> Bool {
  every stored in @blocks { stored.block.is_below(limit) }
}

spec fn is_fill_for(filling: Block, stored: Stored) -> Bool {
  shape.is_only(filling, stored.plan.values(stored.block))
}

// Whether a search for a newcomer has to leave this slot.
spec fn passes(finder: Finder, slot: Slot, newcomer: Newcomer) -> Bool {
  finder.passes(slot, newcomer.alone.sketch(), newcomer.query)
    and if finder is :exact(catalog) { catalog.passes(slot, newcomer.alone.block) }
}

proof fn common_values_pass(
  searched: Finder,
  slot: Slot,
  block: Block,
  newcomer: Newcomer,
  values: [u32; block_size],
) {
  require searched.covers(slot, block)
  require every position, value in values {
    block.accepts(position, value) and newcomer.alone.block.accepts(position, value)
  }

  claim passes(searched, slot, newcomer)

  sketch = newcomer.alone.sketch()
  prove every position in 0..block_size { sketch.accepts(position, values[position]) }
  finder.compatible_block_passes(searched, slot, block, newcomer.query, sketch)
}

// Neither search strikes out a block that suits.
proof fn suitable_blocks_pass(shelf: Shelf, newcomer: Newcomer) {
  spec wanted = newcomer.alone.block
  claim every slot, stored in shelf.blocks {
    if stored.suits(wanted) {
      passes(shelf.block_finder, slot, newcomer) and passes(shelf.filling_finder, slot, newcomer)
    }
  } by {
    filling = shelf.fillings[slot]
    shape.values_fit(stored.block, stored.plan)

    values = stored.plan.values(stored.block)
    known = listed(stored, shelf.has_whole_blocks)
    common_values_pass(shelf.block_finder, slot, known, newcomer, values)
    common_values_pass(shelf.filling_finder, slot, filling, newcomer, values)
  }
}

proof fn allowed_filling_suits(block: Block, filling: Block, stored: Stored) {
  require is_fill_for(filling, stored)
  claim stored.suits(block) == every column in filling.columns { block.accepts_column(column) }

  values = stored.plan.values(stored.block)
  prove every position in 0..block_size {
    filling.accepts(position, values[position])
      and not filling.accepts(position, values[position] ^ 1)
  }

  prove every column in filling.columns {
    every position in 0..block_size {
      if has_bit(column.entries, position) { filling.accepts(position, column.value) }
    }
  }
}
