// The proof that the pipeline loses no block, and gives each the number of a stored block that
// suits it. Nothing here is compiled.
part of store

// ## A stage

spec fn is_waiting(waiting: [Waiting], at: Int) -> Bool {
  any each in waiting { each.at == at }
}

spec fn is_placed(placed: [Placed], at: Int) -> Bool {
  any each in placed { each.at == at }
}

spec fn Stage.has(self, at: Int) -> Bool { is_waiting(@waiting, at) or is_placed(@placed, at) }
spec fn Stage.is_full(self) -> Bool { @shelf.blocks.size == @shelf.capacity }

// Only a full shelf turns a block away.
spec fn Stage.is_settled(self) -> Bool { @waiting.size == 0 or @is_full() }

// Whether the stored block with this number is here, and gives only answers that a block accepts.
spec fn Stage.serves(self, number: Int, block: Block) -> Bool {
  @first <= number < @first + @shelf.blocks.size
    and @shelf.blocks[number - @first].block.is_within(block)
}

spec fn are_given(waiting: [Waiting], given: [Block]) -> Bool {
  every each in waiting {
    each.at < given.size and each.newcomer.alone.block == given[each.at]
  }
}

spec fn Stage.is_right(self, given: [Block]) -> Bool {
  are_given(@waiting, given) and every each in @placed {
    each.at < given.size and @serves(each.number, given[each.at])
  }
}

spec fn Stage.has_narrowed(self, before: Stage) -> Bool {
  @first == before.first
    and @shelf.capacity == before.shelf.capacity
    and @shelf.blocks.size >= before.shelf.blocks.size
    and every slot, stored in before.shelf.blocks {
      @shelf.blocks[slot].block.is_within(stored.block)
    }
}

// Whether a stage has all the blocks that it had before, and has spoiled no answer.
spec fn Stage.follows(self, before: Stage) -> Bool {
  @has_narrowed(before) and every at: Size {
    if before.has(at) { @has(at) }
  }
}

spec fn Stage.has_shelf_of(self, other: Stage) -> Bool {
  @first == other.first and @shelf == other.shelf and @placed == other.placed
}

spec fn Stage.is_in(self, added: [Stored]) -> Bool {
  @first + @shelf.blocks.size <= added.size
    and every slot, stored in @shelf.blocks { added[@first + slot] == stored }
}

// ## The store

// What holds between rounds.
pub spec fn Store.is_valid(self) -> Bool { @is_consistent([]) and @is_at_rest() }

spec fn Store.is_at_rest(self) -> Bool {
  every stage in @stages { stage.is_settled() and stage.placed.size == 0 }
}

// What holds throughout, where `batch` is on its way to the first shelf.
spec fn Store.is_consistent(self, batch: [Waiting]) -> Bool {
  @numbers.size == @given.size
    and @is_numbered()
    and (every stage in @kept { stage.is_in(@writer.added) })
    and are_given(batch, @given)
    and (every each in @arrivals { each.at < @given.size and each.block == @given[each.at] })
    and (every stage in @stages { stage.is_right(@given) })
    and every at in 0..@numbers.size {
      @is_served(at)
        or @has_arrived(at)
        or is_waiting(batch, at)
        or any stage in @stages { stage.has(at) }
    }
}

// Whether the shelves' numbers carry on from the closed ones', with no gaps.
spec fn Store.is_numbered(self) -> Bool {
  @next_first == @first_of(@stages.size) and every i, stage in @stages {
    stage.first == @first_of(i) and (i == @stages.size - 1 or stage.is_full())
  }
}

spec fn Store.first_of(self, i: Int) -> Int {
  if 0 < i <= @stages.size {
    @stages[i - 1].first + @stages[i - 1].shelf.capacity
  } else {
    @writer.added.size
  }
}

spec fn Store.has_arrived(self, at: Int) -> Bool {
  any each in @arrivals { each.at == at }
}

// Whether this block has the number of a stored one that suits it.
spec fn Store.is_served(self, at: Int) -> Bool {
  0 <= at < min(@numbers.size, @given.size)
    and is_served_by(@writer.added, @stages, @numbers[at], @given[at])
}

spec fn is_served_by(closed: [Stored], stages: [Stage], number: u32, block: Block) -> Bool {
  number < closed.size and closed[number].block.is_within(block)
    or any stage in stages { stage.serves(number, block) }
}

// ## No value is made up

spec fn are_below(waiting: [Waiting], limit: Int) -> Bool {
  every each in waiting { each.newcomer.alone.block.is_below(limit) }
}

spec fn Stage.is_below(self, limit: Int) -> Bool {
  @shelf.is_below(limit) and are_below(@waiting, limit)
}

// Whether every value that a block lists, anywhere in the pipeline, is less than a limit.
pub spec fn Store.is_below(self, limit: Int) -> Bool {
  @writer.is_below(limit)
    and (every each in @arrivals { each.block.is_below(limit) })
    and every stage in @stages { stage.is_below(limit) }
}

pub spec fn Store.stays_below(self, before: Store) -> Bool {
  every limit: Int {
    if before.is_below(limit) { @is_below(limit) }
  }
}

// ## The steps of a round

// The batch that stage `i` gets next.
spec fn passed_to(stages: [Stage], batch: [Waiting], i: Int) -> [Waiting] {
  if 0 < i <= stages.size { stages[i - 1].waiting } else { batch }
}

proof fn nothing_is_dropped(after: Store, before: Store, batch: [Waiting]) {
  spec count = before.stages.size

  require before.is_consistent(batch),
    before.is_at_rest(),
    after.has_lists_of(before),
    after.numbers == before.numbers
  require after.stages.size
    == count + if passed_to(before.stages, batch, count).size > 0 { 1 } else { 0 }
  require every i, stage in after.stages { stage.waiting == passed_to(before.stages, batch, i) }
  require every i, stage in before.stages { after.stages[i].has_shelf_of(stage) }
  require after.stages.size == count
    or after.stages[count].first == before.next_first and after.stages[count].placed == []
  require after.next_first == after.first_of(after.stages.size)

  claim after.is_consistent([])

  prove every at in 0..before.numbers.size {
    if before.is_served(at) { after.is_served(at) }
  }

  prove every at in 0..before.numbers.size {
    if is_waiting(batch, at) or any stage in before.stages { stage.has(at) } {
      any stage in after.stages { stage.has(at) }
    }
  } by {
    prove if is_waiting(batch, at) { after.stages[0].has(at) }
  }
}

spec fn Store.has_lists_of(self, other: Store) -> Bool {
  @given == other.given
    and @kept == other.kept
    and @arrivals == other.arrivals
    and @writer.added == other.writer.added
}

proof fn placing_keeps_track(after: Store, before: Store) {
  require before.is_consistent([]), after.has_lists_of(before), after.numbers == before.numbers
  require after.next_first == before.next_first, after.stages.size == before.stages.size
  require every i, stage in after.stages {
    stage.follows(before.stages[i]) and stage.is_right(after.given)
  }

  claim after.is_consistent([])

  prove every at in 0..before.numbers.size {
    if before.is_served(at) { after.is_served(at) }
  } by {
    prove every i, stage in before.stages {
      if stage.serves(before.numbers[at], before.given[at]) {
        after.stages[i].serves(before.numbers[at], before.given[at])
      }
    }
  }
}

// Once nothing is waiting and every shelf has been written, every block has a number that suits it.
proof fn all_are_served(store: Store, added: [Stored]) {
  require store.is_valid(), store.arrivals.size == 0, store.writer.added.is_prefix_of(added)
  require every stage in store.stages { stage.waiting.size == 0 and stage.is_in(added) }
  claim every at, number in store.numbers {
    number < added.size and added[number].block.is_within(store.given[at])
  }
}
