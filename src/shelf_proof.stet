// The proof that a shelf finds any block whose values already suit a newcomer. Nothing here is
// compiled.
part of shelf

pub spec fn Shelf.is_below(self, limit: Int) -> Bool {
  every stored in @blocks { stored.block.is_below(limit) }
}

spec fn is_fill_for(filling: Block, stored: Stored) -> Bool {
  shape.is_only(filling, stored.plan.values(stored.block))
}

// Neither search strikes out a block that suits.
proof fn suitable_blocks_pass(shelf: Shelf, newcomer: Newcomer) {
  spec alone = newcomer.alone
  spec query = newcomer.query
  claim every slot, stored in shelf.blocks {
    if stored.suits(alone.block) {
      shelf.block_finder.passes(slot, alone, query)
        and shelf.filling_finder.passes(slot, alone, query)
    }
  } by {
    filling = shelf.fillings[slot]
    shape.values_fit(stored.block, stored.plan)

    values = stored.plan.values(stored.block)
    known = shelf.block_finder.detail().of(stored)
    finder.common_values_pass(shelf.block_finder, slot, known, alone, query, values)
    finder.common_values_pass(shelf.filling_finder, slot, filling, alone, query, values)
  }
}

proof fn allowed_filling_suits(block: Block, filling: Block, stored: Stored) {
  require is_fill_for(filling, stored)
  claim stored.suits(block) == every column in filling.columns { block.accepts_column(column) }

  values = stored.plan.values(stored.block)
  prove every position in 0..block_size {
    filling.accepts(position, values[position])
      and not filling.accepts(position, values[position] ^ 1)
  }

  prove every column in filling.columns {
    every position in 0..block_size {
      if has_bit(column.entries, position) { filling.accepts(position, column.value) }
    }
  }
}
