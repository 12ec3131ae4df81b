import random

import ./helpers { stored_of }
import ./index { Spans }
import ./plain { Sample, block_of }

test "blocks that are put in order of use keep their values, and the most used come first" (
  samples: [Sample; 5],
) {
  var writer = Writer.new(), spans = Spans.new()
  for sample in samples { writer.add(stored_of(block_of(sample.entries(64)))) }

  // Saved numbers 3 and 4 are used in no pattern, and the others once each.
  var rng = random.new(1)
  numbers = [u32(0), 1, 2] + List.filled_by(317, _ => u32(3 + rng.below(2)))
  for _ in numbers { spans.push() }
  (reordered, renumbered) = writer.in_order_of_use(Index { spans, numbers }) else panic("it gains")
  expect renumbered.numbers[3..].all(number => number < 2)

  before = Table.from_bytes(plain.flat_table(writer, 64 * 320, numbers))
  after = Table.from_bytes(plain.flat_table(reordered, 64 * 320, renumbered.numbers))
  expect after.stored_blocks == 5
  for entry in 0..64 * 16 { expect after.get(entry) == before.get(entry) }
}
