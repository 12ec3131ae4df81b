// Packs tables of stretches with a window and with none. A window mustn't take much longer, and has
// to save memory.
import cores
import hintpack { Packer }

import ./tables { Draws, Stretch, exactly }
import ./trial { Trial }

fn long_stretches() -> List<Stretch> {
  var draws = Draws {}
  List.filled_by(150_000, _ => {
    count = 100_000 + draws.next() % 100_000
    exactly(count, draws.next() % 256)
  })
}

data Pair { windowed: Trial, whole: Trial }

// Panics if a window takes more than half as long again as none. The machine is shared, so a pair
// that's too far apart is tried again. Returns the first pair, since peak memory never comes down.
fn check_speed(name: Str, stretches: [Stretch], window: Size) -> Pair {
  var pairs = List<Pair>()
  for _ in 0..3 {
    windowed = trial.pack("{name}, with a window of {window}", stretches, Packer.new(window))
    whole = trial.pack(name, stretches)
    pairs.push(Pair { windowed, whole })
    if windowed.processor_time * 2 <= whole.processor_time * 3 { return pairs[0] }
  }

  panic("a window is too slow for {name}")
}

// Stretches of a few common values, whose blocks are on the first shelf. The early ones have blocks
// between them that are all different, and that fill a window.
fn mostly_common(window: Size, longest: Size) -> List<Stretch> {
  var draws = Draws {}, stretches = List<Stretch>()
  for n in 0..600_000 {
    stretches.push(exactly(64 * (1 + draws.next() % longest), draws.next() % 16))
    if n > window * 9 / 8 { continue }
    for digit in 0..4 { stretches.push(exactly(16, (n >> (5 * digit)) % 32)) }
  }

  stretches
}

fn main() {
  // Idle cores spin for a while, which would count as processor time.
  cores.at_most(1)

  Pair { windowed, whole } = check_speed("long stretches", long_stretches(), 65_536)
  if windowed.hints.size != 22_495_124_371 { panic("this isn't the table that the limit is for") }
  if windowed.hints.bytes.size > 2_830_000 { panic("the table with a window is too large") }
  if windowed.peak_memory > whole.peak_memory * 9 / 10 { panic("a window saves no memory") }

  for longest in [1, 30] {
    name = "common stretches of up to {longest} blocks"
    _ = check_speed(name, mostly_common(131_072, longest), 131_072)
  }
}
