// Decides which stored block serves each block that it's given: one from the earliest shelf that
// can, or else a new one. It isn't given a table's irrelevant blocks or repeats (see indexer.stet).
//
// The shelves form a pipeline. In each round, every shelf places what it can of a batch of blocks,
// and passes the rest to the next. So the shelves work on separate cores, and each sieve stays in
// the cache for a whole batch. No block overtakes another, so the table is the same as if they'd
// been placed one at a time.
part store_proof

import parallel

import ./batch { BatchMeter, BatchSize }
import ./block { Block }
import ./packed
import ./shelf { Newcomer, Shelf }
import ./sieve
import ./stored { Stored }

const prefetch_distance = 4

// A table's commonest blocks are on its first shelves. If a window dropped those, they'd be stored
// again on the newest, and every use would search the whole window. So up to this many closed
// shelves are kept for searching, if they were busy.
const max_kept = 16

// A busy shelf has served one in this many of all the blocks, and this many for each of its own.
const busy_one_in = 16
const busy_uses_each = 4

// Tests make these small, to fill many shelves with few blocks.
pub data Tuning { batch_size: BatchSize = 1024, shelf_capacity: shelf.Capacity = sieve.capacity }

// `at` counts the blocks that were given before this one.
type Arrival { at: Size, block: Block }
type Waiting { at: Size, newcomer: Newcomer }
type Placed { at: Size, number: u32 }

// `first` is the number of the shelf's first block, and `served` counts all that it has placed.
type Stage {
  shelf: Shelf,
  first: Size,
  waiting: List<Waiting> = [],
  placed: List<Placed> = [],
  served: Size = 0,
}

pub type Store {
  // How many of the newest stored blocks have to stay open for sharing, or none for all of them.
  window: Size?,
  patience: Size,
  tuning: Tuning,
  // For each block that was given, the number of its stored block, or 0 until it has been placed.
  numbers: List<u32> = [],
  arrivals: List<Arrival> = [],
  meter: BatchMeter,
  stages: List<Stage> = [],
  next_first: Size = 0,
  // The shelves that have been closed.
  writer: packed.Writer,
  // The closed shelves that are still searched.
  kept: List<Stage> = [],
  // The blocks that have been added, in order.
  pub readonly given: ProofOnly<List<Block>> = proof_only([]),
}

pub fn Store.new(window: Size?, patience: Size, tuning: Tuning = Tuning {}) -> Store {
  claim result.is_valid() and result.given == []
  claim every limit: Int { result.is_below(limit) }

  Store {
    window,
    patience,
    tuning,
    meter: BatchMeter.new(tuning.batch_size),
    writer: packed.Writer.new(),
  }
}

// Adds the next block that needs a place.
pub fn Store.add(edit self, take block: Block) {
  proved require @is_valid()
  claim @is_valid() and @given == old @given + [old block]
  claim every limit: Int {
    if (old self).is_below(limit) and (old block).is_below(limit) { @is_below(limit) }
  }

  at = @numbers.size
  @numbers.push(0)
  @given = proof_only(@given + [block])
  @arrivals.push(Arrival { at, block })
  @meter.count_block()
  @send_full_batches()
}

// Notes that the last block came `count` more times, which matters only to when shelves close.
pub fn Store.note_repeats(edit self, count: Size) {
  proved require @is_valid()
  claim @is_valid() and @given == old @given and @stays_below(old self)

  if @window is none { return }
  @meter.count_repeats(count)
  @send_full_batches()
}

fn Store.send_full_batches(edit self) {
  proved require @is_valid()
  claim @is_valid() and @given == old @given and @stays_below(old self)

  while @meter.is_full() { @run_round() }
}

fn Store.run_round(edit self) {
  proved require @is_valid()
  claim @is_valid() and @given == old @given and @stays_below(old self)

  // A round does just one of these, or two batches would merge and load the cores unevenly.
  @pass_on(if @is_past_window() { @close_oldest_shelf() } else { @try_kept(@admit_arrivals()) })
  @place_waiting()
  @record_placed()
}

// Gives a batch to the first shelf, and what each shelf couldn't place to the next.
fn Store.pass_on(edit self, take batch: List<Waiting>) {
  proved require @is_consistent(batch) and @is_at_rest()
  claim @is_consistent([]) and @given == old @given
  claim every limit: Int {
    if (old self).is_below(limit) and are_below(old batch, limit) { @is_below(limit) }
  }

  for i, edit stage in @stages {
    invariant @stages.size == old @stages.size and batch == passed_to(old @stages, old batch, i)
    invariant every j, each in @stages {
      each.has_shelf_of((old @stages)[j])
        and each.waiting
          == if j < i { passed_to(old @stages, old batch, j) } else { (old @stages)[j].waiting }
    }

    swap(edit stage.waiting, edit batch)
  }

  if not batch.is_empty() {
    capacity = @tuning.shelf_capacity
    @stages.push(Stage { shelf: Shelf.new(capacity), first: @next_first, waiting: batch })
    @next_first += capacity
  }

  proof nothing_is_dropped(self, old self, old batch)
}

fn Store.place_waiting(edit self) {
  proved require @is_consistent([])
  claim @is_consistent([]) and @given == old @given
  claim every stage in @stages { stage.is_settled() }
  claim @stays_below(old self)

  given = @given
  @stages.parallel_each((_, edit stage) => stage.place_waiting(given))
  proof placing_keeps_track(self, old self)
}

fn Store.record_placed(edit self) {
  proved require @is_consistent([]) and every stage in @stages { stage.is_settled() }
  claim @is_valid() and @given == old @given and @stays_below(old self)

  for i, stage in @stages {
    for j, placed in stage.placed {
      invariant every at in 0..@numbers.size {
        @is_served(at)
          or not (old self).is_served(at)
            and not is_placed(stage.placed[..j], at)
            and every done in @stages[..i] { not is_placed(done.placed, at) }
      }

      @numbers[placed.at] = placed.number
    }
  }

  for edit stage in @stages {
    stage.served += stage.placed.size
    stage.placed.clear()
  }
}

// Whether the window would be full without the oldest shelf. The newest may be nearly empty, so it
// isn't counted either.
fn Store.is_past_window(self) -> Bool {
  claim if result { @stages.size >= 2 }

  @window is some(window) and (@stages.size - 2) * @tuning.shelf_capacity >= window
}

// Chooses the values of the oldest shelf's blocks, and returns the blocks that it couldn't place.
fn Store.close_oldest_shelf(edit self) -> List<Waiting> {
  proved require @is_valid() and @stages.size >= 2
  claim @is_consistent(result) and @is_at_rest() and @given == old @given
  claim every limit: Int {
    if (old self).is_below(limit) { @is_below(limit) and are_below(result, limit) }
  }

  var oldest = @stages.remove(0)
  oldest.shelf.write(edit @writer)
  unplaced = replace(edit oldest.waiting, [])
  if oldest.is_busy(@numbers.size) and @kept.size < max_kept { @kept.push(oldest) }
  unplaced
}

fn Stage.is_busy(self, all_blocks: Size) -> Bool {
  @served >= all_blocks / busy_one_in and @served >= busy_uses_each * @shelf.capacity
}

// Places the blocks that a kept shelf serves as it was written, and returns the others.
fn Store.try_kept(edit self, take batch: List<Waiting>) -> List<Waiting> {
  proved require @is_consistent(batch) and @is_at_rest()
  claim @is_consistent(result) and @is_at_rest() and @given == old @given and @stays_below(old self)
  claim every limit: Int {
    if are_below(old batch, limit) { are_below(result, limit) }
  }

  if @kept.is_empty() { return batch }
  found = parallel.map(batch, each => find_kept(@kept, each.newcomer))
  var unplaced = List<Waiting>()
  for i, each in take batch {
    invariant every at in 0..@numbers.size {
      @is_served(at)
        or not (old self).is_served(at)
          and (is_waiting(unplaced, at) or not is_waiting((old batch)[..i], at))
    }

    if found[i] is some(number) { @numbers[each.at] = number } else { unplaced.push(each) }
  }

  unplaced
}

fn find_kept(kept: [Stage], newcomer: Newcomer) -> u32? {
  claim if result is some(number) {
    any stage in kept { stage.serves(number, newcomer.alone.block) }
  }

  for stage in kept {
    if stage.shelf.find_ready(newcomer) is some(slot) { return u32(stage.first + slot) }
  }

  none
}

fn Store.admit_arrivals(edit self) -> List<Waiting> {
  proved require @is_valid()
  claim @is_consistent(result) and @is_at_rest() and @given == old @given
  claim every limit: Int {
    if (old self).is_below(limit) { @is_below(limit) and are_below(result, limit) }
  }

  @meter.start_next()
  batch = parallel.map(replace(edit @arrivals, []), arrival => {
    Waiting { at: arrival.at, newcomer: Newcomer.new(arrival.block, @patience) }
  })

  prove every i, arrival in old @arrivals {
    batch[i].at == arrival.at and batch[i].newcomer.alone.block == arrival.block
  }

  prove every at in 0..@numbers.size {
    if (old self).has_arrived(at) { is_waiting(batch, at) }
  }

  batch
}

fn Stage.place_waiting(edit self, given: ProofOnly<List<Block>>) {
  claim if (old self).is_right(given) { @is_right(given) }
  claim @follows(old self) and @is_settled()
  claim every limit: Int {
    if (old self).is_below(limit) { @is_below(limit) }
  }

  var unplaced = 0
  for i in 0..@waiting.size {
    invariant 0 <= unplaced <= i and @waiting.size == old @waiting.size
    invariant if (old self).is_right(given) { @is_right(given) }
    invariant every limit: Int {
      if (old self).is_below(limit) { @is_below(limit) }
    }

    invariant @has_narrowed(old self) and (unplaced == 0 or @is_full())
    invariant every at: Size {
      if (old self).has(at) {
        is_placed(@placed, at)
          or any j, each in @waiting { each.at == at and (j < unplaced or j >= i) }
      }
    }

    // The batch was last on another core, so each search would start with a cache miss.
    if @waiting.get(i + prefetch_distance) is some(later) { later.newcomer.prefetch() }
    if @shelf.place(edit @waiting[i].newcomer) is some(slot) {
      @placed.push(Placed { at: @waiting[i].at, number: u32(@first + slot) })
    } else {
      if unplaced < i { @waiting.swap(unplaced, i) }
      unplaced += 1
    }
  }

  @waiting.truncate(unplaced)
}

// Returns the stored blocks, and for each block that was added, the saved number of its stored one.
pub fn Store.finish(take self) -> (packed.Writer, List<u32>) {
  proved require @is_valid()
  claim result.1.size == old @given.size
  claim every at, block in old @given {
    result.0.serves(result.1[at], block) and result.1[at] < result.0.stored_blocks()
  }

  claim every limit: Int {
    if (old self).is_below(limit) { result.0.is_below(limit) }
  }

  while not (@arrivals.is_empty() and @stages.all(stage => stage.waiting.is_empty())) {
    @run_round()
  }

  spec placed = self
  for i, stage in @stages {
    invariant i == @stages.size or @writer.added.size == @stages[i].first
    invariant every done in @stages[..i] { done.is_in(@writer.added) }
    invariant @stays_below(old self)

    stage.shelf.write(edit @writer)
  }

  proof all_are_served(placed, @writer.added)
  saved_numbers = @writer.renumber(@numbers)
  (@writer, saved_numbers)
}
