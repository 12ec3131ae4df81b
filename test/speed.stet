// Packs pairs of tables that differ only in the numbers that stand for their hints. One mustn't
// take far longer than the other. The times are only compared, so a slow machine doesn't matter.
import hintpack { Packer }
import random

// The slower of a pair takes up to 7 times as long, and comparing blocks pair by pair makes
// that 90.
const max_slowdown = 25

// Returns the best of three times, unless one is already within `enough`.
fn time_to_pack(size: Size, hints_each: Size, values: [u32], enough: Duration) -> Duration {
  var best = 24h
  for _ in 0..3 {
    start = Clock.monotonic()
    var packer = Packer.new(), rng = random.new(1), hints = List<u32>()
    for _ in 0..size {
      hints.clear()
      for _ in 0..hints_each { hints.push(values[rng.below(values.size)]) }
      packer.add_one_of(hints)
    }

    _ = packer.finish()
    best = min(best, Clock.monotonic() - start)
    if best <= enough { break }
  }

  best
}

// Returns whether a table of `values` is about as quick to pack as one of `usual_values`.
fn keeps_up(size: Size, hints_each: Size, usual_values: [u32], values: [u32]) -> Bool {
  usual = time_to_pack(size, hints_each, usual_values, enough: 0s)
  took = time_to_pack(size, hints_each, values, enough: usual * max_slowdown)
  Console.print("{hints_each} of {values.size} values for each entry: {took}, against {usual}")
  took <= usual * max_slowdown
}

fn first_values(count: Size) -> List<u32> { List.filled_by(count, value => u32(value)) }

fn main() {
  with_two_hints = keeps_up(3_000_000, 1, [0, 1], [0, 233])
  with_many_hints = keeps_up(400_000, 20, first_values(64), first_values(256))
  if not (with_two_hints and with_many_hints) { panic("packing is far slower for some values") }
}
