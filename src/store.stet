// Decides which stored block serves each block of the table: one from the earliest shelf that can,
// or else a new one.
//
// The shelves form a pipeline. In each round, every shelf places what it can of a batch of blocks,
// and passes the rest to the next. So the shelves work on separate cores, and each sieve stays in
// the cache for a whole batch. No block overtakes another, so the table is the same as if they'd
// been placed one at a time.
import parallel

import ./block { Block, all_entries }
import ./packed
import ./shelf { Newcomer, Shelf }
import ./sieve

const prefetch_distance = 4

type BatchSize = Size where it > 0

// Tests make these small, to fill many shelves with few blocks.
pub data Tuning { batch_size: BatchSize = 1024, shelf_capacity: shelf.Capacity = sieve.capacity }

// `at` is the block's place in the index.
type Arrival { at: Size, block: Block }
type Waiting { at: Size, newcomer: Newcomer }
type Placed { at: Size, number: u32 }

// `first` is the number of the shelf's first block.
type Stage { shelf: Shelf, first: Size, waiting: List<Waiting> = [], placed: List<Placed> = [] }

pub type Store {
  // How many of the newest stored blocks have to stay open for sharing, or none for all of them.
  window: Size?,
  patience: Size,
  tuning: Tuning,
  index: List<u32> = [],
  arrivals: List<Arrival> = [],
  stages: List<Stage> = [],
  next_first: Size = 0,
  // The shelves that have been closed.
  writer: packed.Writer,
}

pub fn Store.new(window: Size?, patience: Size, tuning: Tuning = Tuning {}) -> Store {
  Store { window, patience, tuning, writer: packed.Writer.new() }
}

// Adds the table's next block.
pub fn Store.add(edit self, take block: Block) {
  at = @index.size
  @index.push(0)

  // Any stored block suits one that's all irrelevant, and the first block is always stored as 0.
  if at > 0 and block.irrelevant == all_entries { return }
  @arrivals.push(Arrival { at, block })
  while @arrivals.size >= @tuning.batch_size { @run_round() }
}

fn Store.run_round(edit self) {
  // A round does just one of these, or two batches would merge and load the cores unevenly.
  var passed_on = if @is_past_window() { @close_oldest_shelf() } else { @admit_arrivals() }
  for edit stage in @stages { swap(edit stage.waiting, edit passed_on) }
  if not passed_on.is_empty() {
    capacity = @tuning.shelf_capacity
    @stages.push(Stage { shelf: Shelf.new(capacity), first: @next_first, waiting: passed_on })
    @next_first += capacity
  }

  @stages.parallel_each((_, edit stage) => stage.place_waiting())
  for edit stage in @stages {
    for placed in stage.placed { @index[placed.at] = placed.number }
    stage.placed.clear()
  }
}

// Whether the window would be full without the oldest shelf. The newest may be nearly empty, so it
// isn't counted either.
fn Store.is_past_window(self) -> Bool {
  @window is some(window) and (@stages.size - 2) * @tuning.shelf_capacity >= window
}

// Chooses the values of the oldest shelf's blocks, and returns the blocks that it couldn't place.
fn Store.close_oldest_shelf(edit self) -> List<Waiting> {
  oldest = @stages.remove(0)
  oldest.shelf.write(edit @writer)
  oldest.waiting
}

fn Store.admit_arrivals(edit self) -> List<Waiting> {
  parallel.map(replace(edit @arrivals, []), arrival => {
    Waiting { at: arrival.at, newcomer: Newcomer.new(arrival.block, @patience) }
  })
}

fn Stage.place_waiting(edit self) {
  var unplaced = 0
  for i in 0..@waiting.size {
    // The batch was last on another core, so each search would start with a cache miss.
    if @waiting.get(i + prefetch_distance) is some(later) { later.newcomer.prefetch() }
    if @shelf.place(edit @waiting[i].newcomer) is some(slot) {
      @placed.push(Placed { at: @waiting[i].at, number: u32(@first + slot) })
    } else {
      if unplaced < i { @waiting.swap(unplaced, i) }
      unplaced += 1
    }
  }

  @waiting.truncate(unplaced)
}

// Returns the bytes of a table of `size` entries.
pub fn Store.finish(take self, size: Size) -> List<u8> {
  while not (@arrivals.is_empty() and @stages.all(stage => stage.waiting.is_empty())) {
    @run_round()
  }

  for stage in @stages { stage.shelf.write(edit @writer) }
  @writer.finish(size, @index)
}
