// Decides which stored block serves each block of the table: the earliest that can, or else a new
// one.
//
// The shelves form a pipeline. In each round, every shelf places what it can of a batch of blocks,
// and passes the rest to the next. So the shelves work on separate cores, and each sieve stays in
// the cache for a whole batch. No block overtakes another, so the table is the same as if they'd
// been placed one at a time.
import parallel

import ./block { Block, all_entries }
import ./packed
import ./shelf { Newcomer, Shelf }
import ./sieve

const prefetch_distance = 4

// These only affect speed. Tests make them small, to fill many shelves with few blocks.
pub data Tuning { batch_size: Size = 1024, shelf_capacity: shelf.Capacity = sieve.capacity }

// `at` is the block's place in the index.
type Arrival { at: Size, block: Block }
type Waiting { at: Size, newcomer: Newcomer }
type Placed { at: Size, number: u32 }

// `first` is the number of the shelf's first block.
type Stage { shelf: Shelf, first: Size, waiting: List<Waiting> = [], placed: List<Placed> = [] }

pub type Store {
  tuning: Tuning,
  index: List<u32> = [],
  arrivals: List<Arrival> = [],
  stages: List<Stage> = [],
}

pub fn Store.new(tuning: Tuning = Tuning {}) -> Store { Store { tuning } }

// Adds the table's next block.
pub fn Store.add(edit self, take block: Block) {
  at = @index.size
  @index.push(0)

  // Any stored block suits one that's all irrelevant, and the first block is always stored as 0.
  if at > 0 and block.irrelevant == all_entries { return }
  @arrivals.push(Arrival { at, block })
  if @arrivals.size >= @tuning.batch_size { @run_round() }
}

fn Store.run_round(edit self) {
  var passed_on = parallel.map(@arrivals, arrival => {
    Waiting { at: arrival.at, newcomer: Newcomer.new(arrival.block) }
  })

  @arrivals.clear()
  for edit stage in @stages { swap(edit stage.waiting, edit passed_on) }
  if not passed_on.is_empty() {
    first = @stages.size * @tuning.shelf_capacity
    @stages.push(Stage { shelf: Shelf.new(@tuning.shelf_capacity), first, waiting: passed_on })
  }

  @stages.parallel_each((_, edit stage) => stage.place_waiting())
  for edit stage in @stages {
    for placed in stage.placed { @index[placed.at] = placed.number }
    stage.placed.clear()
  }
}

fn Stage.place_waiting(edit self) {
  var unplaced = 0
  for i in 0..@waiting.size {
    // The batch was last on another core, so each search would start with a cache miss.
    if @waiting.get(i + prefetch_distance) is some(later) { later.newcomer.prefetch() }
    if @shelf.place(@waiting[i].newcomer) is some(slot) {
      @placed.push(Placed { at: @waiting[i].at, number: u32(@first + slot) })
    } else {
      if unplaced < i { @waiting.swap(unplaced, i) }
      unplaced += 1
    }
  }

  @waiting.truncate(unplaced)
}

// Returns the bytes of a table of `size` entries.
pub fn Store.finish(take self, size: Size) -> List<u8> {
  while not (@arrivals.is_empty() and @stages.all(stage => stage.waiting.is_empty())) {
    @run_round()
  }

  var writer = packed.Writer.new()
  for stage in @stages { stage.shelf.write(edit writer) }
  writer.finish(size, @index)
}
