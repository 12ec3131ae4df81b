// As many stored blocks as one sieve or catalog can search.
//
// A newcomer looks first for a block whose present values suit it, which costs nothing to share,
// and then for one that can be narrowed to suit it.
part shelf_proof

import ./block { Block, block_size }
import ./catalog { Catalog }
import ./finder { Detail, Finder }
import ./packed
import ./shape
import ./sieve { Query, Row, Sieve, Slot, has_slot }
import ./stored { Outline, Stored }

// A block that's looking for a place. It has its own plan, in case it can't share.
//
// In a sparse table, most blocks can be compatible and yet too costly to share, which only planning
// each pair would show. So `patience` is how many more of those it will try.
pub type Newcomer { pub readonly alone: Stored, query: Query, patience: Size }
  claim @query.is_for(@alone.sketch())

pub fn Newcomer.new(take block: Block, patience: Size) -> Newcomer {
  claim result.alone.block == old block

  // If the query is made from `alone`, the prover loses sight of the claims about its plan.
  outline = Outline.of(block)
  query = Query.new(if outline is some(known) { known.sketch } else { block })
  Newcomer { query, alone: Stored.new(outline, block), patience }
}

pub fn Newcomer.prefetch(self) { @query.prefetch() }

// A sieve is quicker than a catalog so long as a search has no more than about this many false
// leads, which are blocks that it leaves though they conflict.
const tolerated_leads = 4

// How far a shelf's false leads may run over that, before it gives up its sieves.
const max_excess_leads = 256

// What a search wasted: its false leads, and the values that were tried for those with wide
// entries.
data Waste { leads: Size = 0, steps: Size = 0 }

// The steps count only if the host has wide entries, since listing those is what would save them.
fn Waste.add_conflict(edit self, host: Stored, steps: Size) {
  @leads += 1
  if host.outline is not none { @steps += steps }
}

// A slot that a newcomer can share, and what that does to its block.
data Host { slot: Slot, change: Change }
type Change = unchanged | becomes(Stored)

pub type Capacity = Int where 1 <= it <= sieve.capacity

// A block's filling is the values that it would be written with now.
pub type Shelf {
  pub readonly capacity: Capacity,
  pub readonly blocks: List<Stored> = [],
  block_finder: Finder,
  fillings: List<Block> = [],
  filling_finder: Finder,
  excess_leads: Size = 0,
  wasted_steps: Size = 0,
}
  claim @blocks.size <= @capacity and @fillings.size == @blocks.size <= sieve.capacity
  // The fillings and the finders are never out of date.
  claim every slot, stored in @blocks {
    is_fill_for(@fillings[slot], stored)
      and @block_finder.covers_stored(slot, stored)
      and @filling_finder.covers(slot, @fillings[slot])
  }

pub fn Shelf.new(capacity: Capacity) -> Shelf {
  claim result.capacity == capacity and result.blocks == []

  Shelf { capacity, block_finder: :rough(Sieve.new()), filling_finder: :rough(Sieve.new()) }
}

// Returns the slot that now serves the newcomer, which is a shared one or else a new one. Returns
// none if it can't share and the shelf is full.
pub fn Shelf.place(edit self, edit newcomer: Newcomer) -> Slot? {
  // Every answer that a slot can give now is one that all of its earlier users accepted.
  claim @blocks.size >= old @blocks.size
  claim every slot, before in old @blocks { @blocks[slot].block.is_within(before.block) }
  claim if result is some(slot) {
    slot < @blocks.size and @blocks[slot].block.is_within(old newcomer.alone.block)
  }

  // No block gives up an answer unless its new user refuses it.
  claim every slot, before in old @blocks {
    if result == slot {
      @blocks[slot].block.keeps_common(before.block, old newcomer.alone.block)
    } else {
      @blocks[slot].block == before.block
    }
  }

  claim if result is some(slot) and slot >= old @blocks.size {
    @blocks[slot].block == old newcomer.alone.block
  }

  claim newcomer.alone.block == old newcomer.alone.block
  claim @capacity == old @capacity and (result is not none or @blocks.size == @capacity)

  claim every limit: Int {
    if (old self).is_below(limit) and newcomer.alone.block.is_below(limit) { @is_below(limit) }
  }

  // If any block's values already suit the newcomer, it shares such a block, whatever its patience.
  claim if any stored in old @blocks { stored.suits(old newcomer.alone.block) } {
    result is some(slot)
      and slot < old @blocks.size
      and (old @blocks)[slot].suits(old newcomer.alone.block)
  }

  var waste = Waste {}
  host = @find_host(edit newcomer, edit waste)
  @count_waste(waste)
  if take host is some(Host { slot, change }) {
    if take change is :becomes(narrowed) { @narrow(slot, narrowed) }
    return slot
  }

  slot = @blocks.size
  if slot == @capacity { return none }
  filling = shape.filling(newcomer.alone.block, newcomer.alone.plan)
  @block_finder.add_stored(slot, newcomer.alone)
  @filling_finder.add(slot, filling)
  @blocks.push(newcomer.alone)
  @fillings.push(filling)
  slot
}

// Looks for a block whose filling suits the newcomer, and then for one to narrow.
fn Shelf.find_host(self, edit newcomer: Newcomer, edit waste: Waste) -> Host? {
  claim newcomer.alone.block == old newcomer.alone.block
  claim if result is some(Host { slot, change: :unchanged }) {
    slot < @blocks.size and @blocks[slot].block.is_within(newcomer.alone.block)
  }

  claim if result is some(Host { slot, change: :becomes(narrowed) }) {
    slot < @blocks.size
      and narrowed.block.is_within(@blocks[slot].block)
      and narrowed.block.is_within(newcomer.alone.block)
      and narrowed.block.keeps_common(@blocks[slot].block, newcomer.alone.block)
      and every limit: Int {
        if @is_below(limit) and newcomer.alone.block.is_below(limit) {
          narrowed.block.is_below(limit)
        }
      }
  }

  claim if any stored in @blocks { stored.suits(old newcomer.alone.block) } {
    result is some(Host { slot, .. }) and @blocks[slot].suits(old newcomer.alone.block)
  }

  proof suitable_blocks_pass(self, newcomer)

  // If nothing is compatible then no filling is either, so most shelves take just this one search.
  compatible = if newcomer.patience > 0 {
    try @block_finder.candidates(newcomer.alone, newcomer.query)
  } else {
    sieve.empty_row
  }

  if @find_filling(newcomer, edit waste) is some(slot) {
    return Host { slot, change: change_to_share(@blocks[slot], newcomer.alone) }
  }

  @find_narrowable(compatible, edit newcomer, edit waste)
}

// Returns what sharing does to a block whose filling suits a newcomer. Going through a wide entry's
// values is slow, so that's skipped where its sketch shows that it would keep them all.
fn change_to_share(host: Stored, newcomer: Stored) -> Change {
  if host.outline is not none and host.is_sketch_within(newcomer) { return :unchanged }
  :becomes(host.shared_with(newcomer) catch _ { panic("a filling that suits is free") })
}

// Returns the first of these slots that's worth narrowing, unless the newcomer's patience runs out.
fn Shelf.find_narrowable(self, slots: Row, edit newcomer: Newcomer, edit waste: Waste) -> Host? {
  for slot in sieve.slots(slots) {
    var steps: Size = 0
    narrowed = @blocks[slot].quickly_shared_with(newcomer.alone, edit steps) catch refusal {
      match refusal {
        :conflict => waste.add_conflict(@blocks[slot], steps)
        :too_costly => newcomer.patience -= 1
      }

      if newcomer.patience == 0 { break }
      continue
    }

    return Host { slot, change: :becomes(narrowed) }
  }

  none
}

// Returns a slot that serves the newcomer with no narrowing, if the first that suits it does.
pub fn Shelf.find_ready(self, newcomer: Newcomer) -> Slot? {
  claim if result is some(slot) {
    slot < @blocks.size and @blocks[slot].block.is_within(newcomer.alone.block)
  }

  var waste = Waste {}
  slot = try @find_filling(newcomer, edit waste)
  if @blocks[slot].is_sketch_within(newcomer.alone) { slot } else { none }
}

// Returns the first slot whose present values suit the newcomer.
fn Shelf.find_filling(self, newcomer: Newcomer, edit waste: Waste) -> Slot? {
  claim if result is some(slot) {
    slot < @blocks.size and @blocks[slot].suits(newcomer.alone.block)
  }

  claim if result is none {
    every stored in @blocks { not stored.suits(newcomer.alone.block) }
  }

  proof suitable_blocks_pass(self, newcomer)
  for slot in sieve.slots(try @filling_finder.candidates(newcomer.alone, newcomer.query)) {
    invariant every other, stored in @blocks {
      if stored.suits(newcomer.alone.block) { _rest.has(other) }
    }

    proof if slot < @blocks.size {
      allowed_filling_suits(newcomer.alone.block, @fillings[slot], @blocks[slot])
    }

    if newcomer.alone.block.allows(@fillings[slot]) { return slot }
    waste.leads += 1
  }

  none
}

// Counts one search's waste. Changing the finders saves time, and changes no block's place.
inline fn Shelf.count_waste(edit self, waste: Waste) {
  @wasted_steps += waste.steps
  @excess_leads = max(@excess_leads + waste.leads - tolerated_leads, 0)
  if @excess_leads <= max_excess_leads { return }

  @excess_leads = 0
  match @block_finder {
    :rough(_) => @use_catalogs(:sketches)
    :exact(_, :sketches) => {
      // Listing wide entries takes a step for each value, so it waits until more have been wasted.
      values = @blocks.sum(stored => stored.block.columns.size)
      if @wasted_steps > values { @use_catalogs(:whole_blocks) }
    }
    :exact(_, :whole_blocks) => {}
  }
}

fn Shelf.use_catalogs(edit self, detail: Detail) {
  @block_finder = :exact(Catalog.of(@blocks.map(stored => detail.of(stored))), detail)
  @filling_finder = :exact(Catalog.of(@fillings), detail)
}

fn Shelf.narrow(edit self, slot: Slot, take narrowed: Stored) {
  if narrowed.block == @blocks[slot].block { return }
  filling = shape.filling(narrowed.block, narrowed.plan)
  @block_finder.change_stored(slot, @blocks[slot], narrowed)
  @filling_finder.change(slot, @fillings[slot], filling)
  @blocks[slot] = narrowed
  @fillings[slot] = filling
}

pub fn Shelf.write(self, edit writer: packed.Writer) {
  claim writer.added == old writer.added + @blocks

  for each in @blocks { writer.add(each) }
}
