test "repeats take at most a batch for each stretch, and then no more room than the blocks" {
  var meter = BatchMeter.new(10)
  meter.count_block()
  meter.count_repeats(4)
  expect not meter.is_full()
  meter.count_repeats(1 << 50)
  expect meter.is_full() and meter.taken == 1 + 10

  meter.start_next()
  meter.count_block()
  meter.count_repeats(1 << 50)
  expect meter.taken == 1 + 1 + 2
}
