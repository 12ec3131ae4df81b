// What the scripts need to pack a table, measure that, and check its answers.
import hintpack { Packer, Table }
import unix

import ./tables { Stretch }

data Usage { processor_time: Duration, peak_memory: Int }

fn usage() -> Usage {
  :ok(user, system, peak_memory) = Process.resource_usage() else panic("there's no usage")
  Usage { processor_time: 1us * (user + system), peak_memory }
}

pub data Trial {
  hints: Table,
  // Scripts run side by side, so close comparisons use the processor's time and not the clock's.
  processor_time: Duration,
  clock_time: Duration,
  // The most that the script has used so far, for this table or an earlier one.
  peak_memory: Int,
}

// Packs a table, saves and loads it, and checks its answers as `tables.check_answers` does.
pub fn pack(
  name: Str,
  stretches: [Stretch],
  take packer: Packer = Packer.new(),
  drawn: Size = 0,
) -> Trial {
  (before, start) = (usage(), Clock.monotonic())
  hints = Table.from_bytes(tables.pack_stretches(stretches, packer).bytes)
  (after, clock_time) = (usage(), Clock.monotonic() - start)
  processor_time = after.processor_time - before.processor_time
  Console.print("{name}: {hints.bytes.size} bytes in {processor_time}")
  tables.check_answers(hints, stretches, drawn)
  Trial { hints, processor_time, clock_time, peak_memory: after.peak_memory }
}
