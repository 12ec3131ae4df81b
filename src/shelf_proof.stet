// The proof that a shelf finds any block whose values already suit a newcomer. Nothing here is
// compiled.
part of shelf

spec fn is_fill_for(filling: Block, stored: Stored) -> Bool {
  shape.is_only(filling, stored.plan.values(stored.block))
}

// Neither sieve strikes out a block that suits.
proof fn suitable_blocks_pass(shelf: Shelf, newcomer: Newcomer) {
  spec wanted = newcomer.alone.block
  claim every slot, stored in shelf.blocks {
    if stored.suits(wanted) {
      shelf.block_sieve.passes(slot, newcomer.query)
        and shelf.filling_sieve.passes(slot, newcomer.query)
    }
  } by {
    filling = shelf.fillings[slot]
    shape.values_fit(stored.block, stored.plan)
    prove every position in 0..block_size {
      filling.accepts(position, stored.plan.value(stored.block, position))
    }

    sieve.compatible_block_passes(shelf.block_sieve, slot, stored.block, newcomer.query, wanted)
    sieve.compatible_block_passes(shelf.filling_sieve, slot, filling, newcomer.query, wanted)
  }
}

proof fn allowed_filling_suits(block: Block, filling: Block, stored: Stored) {
  require is_fill_for(filling, stored)
  claim stored.suits(block) == every column in filling.columns { block.accepts_column(column) }

  values = stored.plan.values(stored.block)
  prove every position in 0..block_size {
    filling.accepts(position, values[position])
      and not filling.accepts(position, values[position] ^ 1)
  }

  prove every column in filling.columns {
    every position in 0..block_size {
      if has_bit(column.entries, position) { filling.accepts(position, column.value) }
    }
  }
}

proof fn other_slots_stay_covered(
  block_sieve: Sieve,
  filling_sieve: Sieve,
  before: Shelf,
  changed: Slot,
) {
  require block_sieve.keeps_others(before.block_sieve, changed),
    filling_sieve.keeps_others(before.filling_sieve, changed)
  claim every slot, stored in before.blocks {
    if slot != changed {
      block_sieve.covers(slot, stored.block) and filling_sieve.covers(slot, before.fillings[slot])
    }
  } by {
    sieve.others_stay_covered(block_sieve, before.block_sieve, changed, slot, stored.block)
  }
}
