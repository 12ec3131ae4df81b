import ./plain { Entry, SparseSample, block_of }
import ./shape

type Few = Int where 1 <= it <= 5

fn pack(entries: [Entry], tuning: Tuning) -> List<u8> {
  var store = Store.new(tuning)
  for chunk in entries.chunks(64) { store.add(block_of(chunk)) }
  store.finish(entries.size)
}

test "the pipeline gives the plain version's table, whatever its tuning" (
  sample: SparseSample,
  batch_size: Few,
  shelf_capacity: Few,
) {
  entries = sample.entries(20 * 64)
  expected = plain.share(entries)
  var writer = packed.Writer.new()
  for block in expected.stored.map(users => block_of(users)) {
    writer.add(block, shape.best_plan(block))
  }

  expect pack(entries, Tuning { batch_size, shelf_capacity })
    == writer.finish(entries.size, expected.index.map(number => u32(number)))
}

test "a block is found again after several full shelves" {
  distinct = 3 * sieve.capacity + 7
  var store = Store.new()
  for _ in 0..2 {
    for n in 0..distinct {
      store.add(block_of([some([u32(n % 60)]), some([u32(n / 60)])]))
    }
  }

  hints = packed.Table.from_bytes(store.finish(2 * 64 * distinct))
  expect hints.stored_blocks == distinct
  for n in 0..2 * distinct {
    expect hints.get(64 * n) == u32(n % distinct % 60)
      and hints.get(64 * n + 1) == u32(n % distinct / 60)
  }
}
