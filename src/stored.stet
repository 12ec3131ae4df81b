// A stored block, which any number of the table's blocks may share.
//
// Its values aren't chosen until it's written. Till then it keeps the values that all of its users
// accept, so a newcomer can use whatever freedom they've left, and can never overrule them.
import ./block { Block, all_entries }
import ./shape { Plan }

pub type Stored { pub readonly block: Block, pub readonly plan: Plan }
  // However it has been narrowed, a block is plain or has the fewest runs that it can.
  claim @plan.starts == all_entries or shape.has_fewest_runs(@block, @plan)

pub fn Stored.new(take block: Block) -> Stored {
  claim result.block == old block

  Stored { plan: shape.best_plan(block), block }
}

fn Stored.bits(self) -> Int { @plan.shape().bits() }

// Returns this block, narrowed so that it serves the newcomer too. Returns none if the two
// conflict, or if they'd take more room together than apart.
pub fn Stored.shared_with(self, newcomer: Stored) -> Stored? {
  claim if result is some(narrowed) {
    narrowed.block.is_within(@block) and narrowed.block.is_within(newcomer.block)
  }

  claim if result is some(narrowed) { narrowed.block.is_fillable() }
  claim if result is some(narrowed) { narrowed.bits() <= @bits() + newcomer.bits() }

  both = try @block.intersection(newcomer.block)
  together = if both == @block { Stored { block: both, plan: @plan } } else { Stored.new(both) }
  if together.bits() <= @bits() + newcomer.bits() { together } else { none }
}
