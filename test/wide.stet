// Packs tables in which some entries accept thousands of values, or a million. That should take
// seconds at most.
import cores

import ./trial { Draws, Stretch, exactly, irrelevant }

type Values = Frozen<List<u32>>

fn any_of(first: Int, last: Int) -> Values {
  Frozen.of(List.filled_by(last + 1 - first, i => u32(first + i)))
}

fn dense() -> List<Stretch> {
  var draws = Draws {}
  List.filled_by(100_000, _ => exactly(100, draws.next() % 100))
}

fn sparse() -> List<Stretch> {
  var draws = Draws {}
  List.filled_by(2_000_000, _ => {
    x = draws.next()
    if x % 50 == 0 { exactly(1, x / 50 % 200) } else { irrelevant(1) }
  })
}

fn many_stretches(values: Values) -> List<Stretch> {
  var draws = Draws {}, stretches = List<Stretch>()
  for _ in 0..300 {
    stretches.push(Stretch { count: 1000 + draws.next() % 1000, values })
    for _ in 0..100 { stretches.push(exactly(1, draws.next() % 100)) }
  }

  stretches
}

fn check(name: Str, stretches: [Stretch], size: Size, max_bytes: Size, max_time: Duration) {
  packed = trial.pack(name, stretches)
  if packed.hints.size != size { panic("{name} isn't the table that the limits are for") }
  if packed.hints.bytes.size > max_bytes { panic("{name} takes more than {max_bytes} bytes") }
  if packed.processor_time >= max_time { panic("{name} is too slow") }
}

fn main() {
  // Idle cores spin for a while, which would count as processor time.
  cores.at_most(1)

  unsolved = Stretch { count: 64, values: any_of(1000, 999_999) }
  check("a wide stretch first", [unsolved] + dense(), 10_000_064, 495_261, 5s)
  check("a wide stretch last", dense() + [unsolved], 10_000_064, 495_261, 5s)

  anything = Stretch { count: 1, values: any_of(0, 999_999) }
  check("a wide entry in a sparse table", [anything] + sparse(), 2_000_001, 63_268, 5s)
  check("300 wide stretches", many_stretches(any_of(1000, 65_535)), 479_092, 40_490, 10s)
}
