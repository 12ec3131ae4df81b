// Packs tables in which some entries accept thousands of values, or a million. That should take
// seconds at most.
import cores
import random

import ./tables { Draws, Stretch, Values, any_of, exactly, irrelevant, one_of }
import ./trial

fn dense() -> List<Stretch> {
  var draws = Draws {}
  List.filled_by(100_000, _ => exactly(100, draws.next() % 100))
}

fn sparse() -> List<Stretch> {
  var draws = Draws {}
  List.filled_by(2_000_000, _ => {
    x = draws.next()
    if x % 50 == 0 { exactly(1, x / 50 % 200) } else { irrelevant(1) }
  })
}

fn many_stretches(values: Values) -> List<Stretch> {
  var draws = Draws {}, stretches = List<Stretch>()
  for _ in 0..300 {
    stretches.push(Stretch { count: 1000 + draws.next() % 1000, values })
    for _ in 0..100 { stretches.push(exactly(1, draws.next() % 100)) }
  }

  stretches
}

fn check(name: Str, stretches: [Stretch], size: Size, max_bytes: Size, max_time: Duration) {
  packed = trial.pack(name, stretches)
  if packed.hints.size != size { panic("{name} isn't the table that the limits are for") }
  if packed.hints.bytes.size > max_bytes { panic("{name} takes more than {max_bytes} bytes") }
  if packed.processor_time >= max_time { panic("{name} is too slow") }
}

// ## Any wide set, in any table

const set_size = 100_000

table Kind  | title: Str {
  above     | "values above the others"
  around    | "values that include the others"
  spaced    | "every third value"
  scattered | "scattered values"
}

fn Kind.draw(self, edit rng: random.Rng) -> Values {
  first = rng.below(1000)
  var values = List.filled_by(set_size, i => {
    u32(match self {
      :above => 1_000_000 + first + i
      :around => i
      :spaced => first + 3 * i
      :scattered => rng.below(1 << 32)
    })
  })

  values.sort()
  Frozen.of(values)
}

// Draws 20,000 stretches of one value, with or without gaps between. A few wide ones go anywhere.
fn drawn(kind: Kind, edit rng: random.Rng) -> List<Stretch> {
  (values, longest, gap) = ([2, 200, 50_000][rng.below(3)], [1, 200][rng.below(2)], rng.below(2))
  var stretches = List<Stretch>()
  for _ in 0..20_000 {
    stretches.push(exactly(1 + rng.below(longest), rng.below(values)))
    if gap == 1 { stretches.push(irrelevant(1 + rng.below(100))) }
  }

  usual = kind.draw(edit rng)
  for i in 0..[1, 4, 16][rng.below(3)] {
    at = if i == 0 { 0 } else { rng.below(stretches.size + 1) }
    wide = if rng.below(2) == 0 { usual } else { kind.draw(edit rng) }
    stretches.insert(at, Stretch { count: 1 + rng.below(longest), values: wide })
  }

  stretches
}

// A value that's listed costs a little time once, and not for each block that it's compared with.
// So the table has to keep up with one whose wide entries have only their first values.
fn keeps_up(name: Str, stretches: [Stretch], second: Duration) -> Bool {
  narrow = stretches.map(each => {
    if each.values is some(values) { one_of(each.count, values[..1]) } else { each }
  })

  usual = trial.pack("{name}, narrowed", narrow).processor_time
  listed = stretches.sum(each => each.values?.size else 0)
  trial.pack(name, stretches).processor_time <= usual * 4 + second / 2 + second * listed / 500_000
}

fn check_drawn(second: Duration) {
  var rng = random.new(1), slow = 0
  for kind in Kind.all {
    for _ in 0..6 {
      if not keeps_up(kind.title, drawn(kind, edit rng), second) { slow += 1 }
    }
  }

  if slow > 0 {
    panic("wide entries make {slow} of the drawn tables far slower to pack")
  }
}

fn main() {
  // Idle cores spin for a while, which would count as processor time.
  cores.at_most(1)

  // The limits are for a build that packs these exact entries in half a second on one core. Scripts
  // aren't optimized, and the machine may be slow.
  second = trial.pack("exact entries", dense()).processor_time * 2
  check_drawn(second)

  unsolved = Stretch { count: 64, values: any_of(1000, 999_999) }
  check("a wide stretch first", [unsolved] + dense(), 10_000_064, 495_261, second * 5)
  check("a wide stretch last", dense() + [unsolved], 10_000_064, 495_261, second * 5)

  anything = Stretch { count: 1, values: any_of(0, 999_999) }
  check("a wide entry in a sparse table", [anything] + sparse(), 2_000_001, 63_268, second * 5)
  check("300 wide stretches", many_stretches(any_of(1000, 65_535)), 479_092, 40_490, second * 10)
}
