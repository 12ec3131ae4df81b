import ./helpers { stored_of }
import ./plain { Entry, SparseSample, block_of }

type Few = Int where 1 <= it <= 5
type Patience = Int where 0 <= it <= 20

fn finish(take store: Store, size: Size) -> List<u8> {
  (writer, numbers) = store.finish()
  plain.flat_table(writer, size, numbers)
}

fn pack(entries: [Entry], window: Size?, patience: Size, tuning: Tuning) -> List<u8> {
  var store = Store.new(window, patience, tuning)
  for chunk in entries.chunks(64) { store.add(block_of(chunk)) }
  finish(store, entries.size)
}

test "the pipeline gives the plain version's table, whatever its batches" (
  sample: SparseSample,
  patience: Patience,
  batch_size: Few,
  shelf_capacity: Few,
) {
  entries = sample.entries(20 * 64)
  expected = plain.share(entries, shelf_capacity, patience)
  var writer = packed.Writer.new()
  for block in expected.stored.map(host => block_of(host.users)) { writer.add(stored_of(block)) }

  expect pack(entries, none, patience, Tuning { batch_size, shelf_capacity })
    == plain.flat_table(writer, entries.size, writer.renumber(expected.index.map(n => u32(n))))
}

test "a block is found again after several full shelves" {
  distinct = 3 * sieve.capacity + 7
  var store = Store.new(none, 16)
  for _ in 0..2 {
    for n in 0..distinct {
      store.add(block_of([some([u32(n % 60)]), some([u32(n / 60)])]))
    }
  }

  hints = packed.Table.from_bytes(finish(store, 2 * 64 * distinct))
  expect hints.stored_blocks == distinct
  for n in 0..2 * distinct {
    expect hints.get(64 * n) == u32(n % distinct % 60)
      and hints.get(64 * n + 1) == u32(n % distinct / 60)
  }
}

test "closing shelves spoils no answer" (
  sample: SparseSample,
  window: Few,
  batch_size: Few,
  shelf_capacity: Few,
) {
  entries = sample.entries(40 * 64)
  hints =
    packed.Table.from_bytes(pack(entries, window - 1, 2, Tuning { batch_size, shelf_capacity }))
  for i, entry in entries {
    expect hints.get(i) is some(value) and plain.is_acceptable(entry, value)
  }
}

// Stores `distinct` different blocks and then one of them again, and counts the stored blocks.
fn stored_after_repeat(distinct: Size, repeated: Size, window: Size, tuning: Tuning) -> Int {
  var store = Store.new(window, 0, tuning)
  for n in 0..distinct { store.add(block_of([some([u32(n)])])) }
  store.add(block_of([some([u32(repeated)])]))
  packed.Table.from_bytes(finish(store, 64 * (distinct + 1))).stored_blocks
}

test "a block in the window is found, and one far outside it isn't" {
  tuning = Tuning { batch_size: each(1, 2, 5), shelf_capacity: each(1, 3) }
  for distinct in 100..107 {
    expect stored_after_repeat(distinct, distinct - 6, 6, tuning) == distinct
    expect stored_after_repeat(distinct, 0, 6, tuning) == distinct + 1
  }
}

test "a closed shelf is still searched if it was busy, but never narrowed" {
  var store = Store.new(6, 0, Tuning { batch_size: each(1, 5), shelf_capacity: 3 })
  either = block_of([some([u32(1000), 1001])])
  for _ in 0..20 { store.add(either) }
  for n in 0..100 { store.add(block_of([some([u32(n)])])) }
  store.add(either)
  store.add(block_of([some([u32(1001)])]))

  hints = packed.Table.from_bytes(finish(store, 64 * 122))
  expect hints.stored_blocks == 102 and hints.get(64 * 121) == 1001
}

type Window = Int where 1 <= it <= 12
type Distinct = Int where 12 <= it <= 60

test "the oldest block in any window is found" (
  window: Window,
  distinct: Distinct,
  batch_size: Few,
  shelf_capacity: Few,
) {
  tuning = Tuning { batch_size, shelf_capacity }
  expect stored_after_repeat(distinct, distinct - window, window, tuning) == distinct
}

fn stored_blocks(entries: [Entry], patience: Size, tuning: Tuning) -> Int {
  packed.Table.from_bytes(pack(entries, none, patience, tuning)).stored_blocks
}

// This doesn't rely on the plain version's idea of sharing.
test "entries that are given a second time store nothing more" (
  sample: plain.Sample,
  patience: Patience,
  batch_size: Few,
  shelf_capacity: Few,
) {
  tuning = Tuning { batch_size, shelf_capacity }
  entries = sample.entries(12 * 64)
  expect stored_blocks(entries + entries, patience, tuning)
    == stored_blocks(entries, patience, tuning)
}

test "repeats give the same table whether they're noted together or one by one" (
  sample: SparseSample,
  window: Few,
  batch_size: Few,
  shelf_capacity: Few,
) {
  var together = Store.new(window - 1, 2, Tuning { batch_size, shelf_capacity })
  var apart = copy together
  for i, chunk in sample.entries(30 * 64).chunks(64).list() {
    together.add(block_of(chunk))
    apart.add(block_of(chunk))
    together.note_repeats(i % 8)
    for _ in 0..i % 8 { apart.note_repeats(1) }
  }

  expect finish(together, 30 * 64) == finish(apart, 30 * 64)
}

// Each batch takes every shelf through the cache, so a search is only quick if many blocks share
// one.
test "whatever the stretches, a window makes at most twice as many batches as none" (
  repeats: List<u16>,
  window: Few,
  batch_size: Distinct,
) {
  var store = Store.new(window, 0, Tuning { batch_size, shelf_capacity: 4 }), batches = 0
  for n, count in repeats {
    store.add(block_of([some([u32(n)])]))
    store.note_repeats(count)
    if store.arrivals.is_empty() { batches += 1 }
  }

  expect batches <= 2 * repeats.size / batch_size + 1
}
