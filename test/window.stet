// Packs tables of stretches with a window and with none. A window mustn't take much longer, and has
// to save memory.
import cores
import hintpack { Packer }

import ./trial { Draws, Stretch, Trial, exactly }

fn long_stretches() -> List<Stretch> {
  var draws = Draws {}
  List.filled_by(150_000, _ => {
    count = 100_000 + draws.next() % 100_000
    exactly(count, draws.next() % 256)
  })
}

fn is_close(windowed: Trial, whole: Trial) -> Bool {
  windowed.processor_time * 2 <= whole.processor_time * 3
}

// The machine is shared, so a pair that's too far apart is tried again.
fn keeps_up(name: Str, stretches: [Stretch], window: Size) -> Bool {
  for _ in 0..3 {
    windowed = trial.pack("{name}, with a window of {window}", stretches, Packer.new(window))
    whole = trial.pack(name, stretches)
    if is_close(windowed, whole) { return true }
  }

  false
}

// Stretches of a few common values, whose blocks are on the first shelf. The early ones have blocks
// between them that are all different, and that fill a window.
fn mostly_common(window: Size, longest: Size) -> List<Stretch> {
  var draws = Draws {}, stretches = List<Stretch>()
  for n in 0..600_000 {
    stretches.push(exactly(64 * (1 + draws.next() % longest), draws.next() % 16))
    if n > window * 9 / 8 { continue }
    for digit in 0..4 { stretches.push(exactly(16, (n >> (5 * digit)) % 32)) }
  }

  stretches
}

fn main() {
  // Idle cores spin for a while, which would count as processor time.
  cores.at_most(1)

  stretches = long_stretches()
  windowed = trial.pack("long stretches, with a window", stretches, Packer.new(window: 65_536))
  hints = windowed.hints
  if hints.size != 22_495_124_371 { panic("this isn't the table that the limit is for") }
  if hints.bytes.size > 2_830_000 { panic("the table with a window is too large") }

  windowed_memory = trial.usage().peak_memory
  whole = trial.pack("long stretches", stretches)
  if windowed_memory > trial.usage().peak_memory * 9 / 10 { panic("a window saves no memory") }
  if not (is_close(windowed, whole) or keeps_up("long stretches", stretches, 65_536)) {
    panic("a window is too slow")
  }

  for longest in [1, 30] {
    name = "common stretches of up to {longest} blocks"
    if not keeps_up(name, mostly_common(131_072, longest), 131_072) {
      panic("a window is too slow")
    }
  }
}
