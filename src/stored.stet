// A stored block, which any number of the table's blocks may share.
//
// Its values aren't chosen until it's written. Till then it keeps the values that all of its users
// accept, so a newcomer can use whatever freedom they've left, and can never overrule them.
part outline

import ./block { Block, Column, Draft, Entries, all_entries, block_size, each_position }
import ./shape { Plan }

pub type Stored {
  pub readonly block: Block,
  pub readonly plan: Plan,
  // Only a block that has wide entries has an outline.
  pub readonly outline: Frozen<Outline>?,
}
  claim if @outline is some(outline) { outline.is_for(@block) }
  // However it has been narrowed, a block is plain or has the fewest runs that it can.
  claim @plan.starts == all_entries or shape.has_fewest_runs(@block, @plan)
  // Its plan can be carried out, and is plain only if that's smaller.
  claim @plan.fits(@block) and shape.is_smallest(@block, @plan)

pub fn Stored.new(take known: Frozen<Outline>?, take block: Block) -> Stored {
  proved require if known is some(outline) { outline.is_for(block) }
  claim result.block == old block and result.outline == old known

  Stored { plan: shape.best_plan(block), outline: known, block }
}

// The block, with any wide entries made irrelevant.
pub fn Stored.sketch(self) -> read Block {
  claim @block.is_within(result)

  if @outline is some(outline) { outline.sketch } else { @block }
}

fn Stored.bits(self) -> Int { @plan.shape().bits() }

// Whether the values that this block would be written with now are acceptable to another.
pub spec fn Stored.suits(self, other: Block) -> Bool {
  every position in 0..block_size { other.accepts(position, @plan.value(@block, position)) }
}

pub type Refusal = conflict | too_costly

// Returns this block, narrowed so that it serves the newcomer too. It fails if the two conflict, or
// if they'd take more room together than apart.
pub fn Stored.shared_with(self, newcomer: Stored) -> Stored fails Refusal {
  claim if succeeds {
    result.block.is_within(@block) and result.block.is_within(newcomer.block)
  }

  claim if succeeds { result.block.keeps_common(@block, newcomer.block) }
  claim if succeeds { result.bits() <= @bits() + newcomer.bits() }

  claim every limit: Int {
    if succeeds and @block.is_below(limit) and newcomer.block.is_below(limit) {
      result.block.is_below(limit)
    }
  }

  // Values that already suit the newcomer are never refused.
  claim if @suits(newcomer.block) { succeeds }

  proof shape.values_fit(@block, @plan)
  both = @block.intersection(newcomer.block) else fail :conflict
  proof block.intersection_is_below(both, @block, newcomer.block)
  plan = if both == @block { @plan } else { shape.best_plan(both) }
  proof if @suits(newcomer.block) { shape.kept_values_cost_no_more(@block, @plan, both, plan) }
  @check_cost(newcomer, plan)
  Stored { plan, outline: Outline.of(both), block: both }
}

// Gives the same answer as `shared_with`. But if either block has wide entries, their outlines are
// compared first, so that a refusal is quick. It adds how many values it tried to `steps`.
pub inline fn Stored.quickly_shared_with(self, newcomer: Stored, edit steps: Size) -> Stored
    fails Refusal {
  if @outline is not none or newcomer.outline is not none {
    both = stand_in(self, newcomer, edit steps) else fail :conflict
    @check_cost(newcomer, shape.best_plan(both))
  }

  @shared_with(newcomer)
}

fn Stored.check_cost(self, newcomer: Stored, together: Plan) fails Refusal {
  if together.shape().bits() > @bits() + newcomer.bits() { fail :too_costly }
}

// Whether this block's sketch shows that a newcomer would leave it as it is.
pub fn Stored.is_sketch_within(self, newcomer: Stored) -> Bool {
  claim if result { @block.is_within(newcomer.block) }

  @sketch().intersection(newcomer.block) == @sketch()
}
