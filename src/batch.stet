// Counts how full the store's next batch is.
//
// A stretch's repeated blocks needn't be placed. But a window closes its shelves between batches,
// so repeats still take room in one, or a short stretch would change what other blocks can share.
// Nearly empty batches are slow, so there are two limits on that room.

pub type BatchSize = Size where it > 0

pub type BatchMeter {
  batch_size: BatchSize,
  // The room that has been taken, which may run over into later batches.
  taken: Size = 0,
  // The room that the last block's repeats may still take. A long stretch takes just one batch.
  left_for_stretch: Size,
  // The room that any repeats may still take. After one batch, they get no more than the blocks.
  left_for_all: Size,
}

pub fn BatchMeter.new(batch_size: BatchSize) -> BatchMeter {
  BatchMeter { batch_size, left_for_stretch: batch_size, left_for_all: batch_size }
}

pub fn BatchMeter.count_block(edit self) {
  @taken += 1
  @left_for_stretch = @batch_size
  @left_for_all += 1
}

// Counts that many more of the last block.
pub fn BatchMeter.count_repeats(edit self, count: Size) {
  allowed = min(@left_for_stretch, @left_for_all)
  counted = min(count, allowed)
  @taken += counted
  @left_for_stretch -= counted
  @left_for_all -= counted
}

pub fn BatchMeter.is_full(self) -> Bool { @taken >= @batch_size }

// Notes that a batch has been sent. The table's last one may not be full.
pub fn BatchMeter.start_next(edit self) { @taken = max(@taken - @batch_size, 0) }
