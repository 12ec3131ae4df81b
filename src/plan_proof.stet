// The proof that a block's plan is its smallest. Nothing here is compiled.
part of shape

// Whether all acceptable values that make at most this many runs need this width.
spec fn is_narrowest(block: Block, max_runs: Int, width: Int) -> Bool {
  every values: [u32; block_size] {
    if is_filling(block, values) and runs.count_runs(values) <= max_runs {
      width <= 0 or not are_within(values, width - 1)
    }
  }
}

// `starts` is the fewest runs of the first `count` columns, which are all that are narrower than
// the plan.
proof fn narrower_values_fail(block: Block, count: Int, plan: Plan, starts: Entries?) {
  require 0 <= count <= block.columns.size
  require count == block.columns.size or block.columns[count].value.bit_width() >= plan.width

  spec narrower = block.columns[..count]

  require if starts is some(more) {
    has_bit(more, 0)
      and runs.are_needed(block.irrelevant, narrower, more)
      and more.count_ones() > plan.starts.count_ones()
  } else {
    not is_fillable(block.irrelevant, narrower)
  }

  claim is_narrowest(block, plan.starts.count_ones(), plan.width)

  prove every at in count..block.columns.size { block.columns[at].value.bit_width() >= plan.width }
  prove every values: [u32; block_size] {
    if is_filling(block, values) and are_within(values, plan.width - 1) {
      runs.count_runs(values) > plan.starts.count_ones()
    }
  } by {
    if starts is some(more) {
      runs.nothing_has_fewer_runs(block.irrelevant, narrower, more, values)
    }
  }
}

proof fn smaller_plan_is_smallest(block: Block, plain: Plan, in_runs: Plan) {
  require plain.starts == all_entries, is_narrowest(block, block_size, plain.width)
  require in_runs.fits(block), has_fewest_runs(block, in_runs)
  require is_narrowest(block, in_runs.starts.count_ones(), in_runs.width)
  claim is_smallest(
    block,
    if plain.shape().bits() < in_runs.shape().bits() { plain } else { in_runs },
  )

  values_make_its_runs(block, in_runs)

  prove every values: [u32; block_size] {
    every other: Shape {
      if is_filling(block, values) and are_within(values, other.width) {
        plain.width <= other.width
          and (runs.count_runs(values) > in_runs.shape().runs or in_runs.width <= other.width)
      }
    }
  }
}

// A plan's values are acceptable, and change only where its runs start.
pub proof fn values_make_its_runs(block: Block, plan: Plan) {
  require plan.fits(block)
  claim is_filling(block, plan.values(block))
  claim runs.count_runs(plan.values(block)) <= plan.starts.count_ones()

  values_fit(block, plan)
  runs.picked_values_keep_runs(block.irrelevant, block.columns, plan.starts, plan.values(block), 63)
}

// If a block is narrowed and still accepts its plan's values, its new plan is no larger.
pub proof fn kept_values_cost_no_more(block: Block, plan: Plan, narrowed: Block, new_plan: Plan) {
  require plan.fits(block), plan.starts == all_entries or has_fewest_runs(block, plan)
  require narrowed.is_within(block), is_smallest(narrowed, new_plan)
  require every position in 0..block_size {
    narrowed.accepts(position, plan.value(block, position))
  }

  claim new_plan.shape().bits() <= plan.shape().bits()

  kept = plan.values(block)
  values_fit(block, plan)
  values_make_its_runs(block, plan)
  prove is_filling(narrowed, kept) and are_within(kept, plan.shape().width)
  if plan.starts != all_entries {
    prove every values: [u32; block_size] {
      if is_filling(narrowed, values) { is_filling(block, values) }
    }

    prove needs_runs(narrowed, plan.shape().runs) and runs.count_runs(kept) == plan.shape().runs
  }
}
