// What the scripts need to pack a drawn table, time that, and check its answers.
import hintpack { Packer, Table }
import unix

// The numbers that the tickets' cases are drawn from.
pub data Draws { x: Int = 1 }

pub fn Draws.next(edit self) -> Int {
  @x = @x * 48_271 % 2_147_483_647
  @x
}

// Entries that all accept the same values, which are in rising order. With none, they're
// irrelevant.
pub data Stretch { count: Size, values: Frozen<List<u32>> }

pub fn exactly(count: Size, value: Int) -> Stretch {
  Stretch { count, values: Frozen.of([u32(value)]) }
}

pub fn irrelevant(count: Size) -> Stretch { Stretch { count, values: Frozen.of([]) } }

pub data Usage { processor_time: Duration, peak_memory: Int }

// Scripts run side by side, so the time on the clock would say little.
pub fn usage() -> Usage {
  :ok(user, system, peak_memory) = Process.resource_usage() else panic("there's no usage")
  Usage { processor_time: 1us * (user + system), peak_memory }
}

pub data Trial { hints: Table, processor_time: Duration }

// Packs a table, and checks both ends and the middle of each stretch once it has been loaded.
pub fn pack(name: Str, stretches: [Stretch], take packer: Packer = Packer.new()) -> Trial {
  before = usage().processor_time
  for Stretch { count, values } in stretches {
    if values.is_empty() { packer.add_irrelevant(count) } else { packer.add_stretch(count, values) }
  }

  hints = Table.from_bytes(packer.finish().bytes)
  processor_time = usage().processor_time - before
  Console.print("{name}: {hints.bytes.size} bytes in {processor_time}")

  var start = 0
  for Stretch { count, values } in stretches {
    for entry in [start, start + count / 2, start + count - 1] {
      hint = hints.get(entry) else panic("{name} lacks entry {entry}")
      if not values.is_empty() and values.get(values.partition_point(v => v < hint)) != hint {
        panic("{name} has a bad hint for entry {entry}")
      }
    }

    start += count
  }

  if hints.size != start { panic("{name} has the wrong size") }
  Trial { hints, processor_time }
}
