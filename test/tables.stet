// How the tests and the scripts describe a table, pack it and check its answers.
import hintpack { Item, Packer, Table }
import random

// Numbers that look random, and that are simple to draw again in any other language.
pub data Draws { x: Int = 1 }

pub fn Draws.next(edit self) -> Int {
  @x = @x * 48_271 % 2_147_483_647
  @x
}

// Many stretches can have the same million values, so they aren't copied.
pub type Values = Frozen<List<u32>>

pub fn any_of(first: Int, last: Int) -> Values {
  Frozen.of(List.filled_by(last + 1 - first, i => u32(first + i)))
}

// Entries that all accept the same values, or that are irrelevant if `values` is none.
pub data Stretch { count: Size, values: Values? }

pub fn one_of(count: Size, values: [u32]) -> Stretch {
  Stretch { count, values: Frozen.of(copy values) }
}

pub fn exactly(count: Size, value: Int) -> Stretch { one_of(count, [u32(value)]) }
pub fn irrelevant(count: Size) -> Stretch { Stretch { count, values: none } }

// Returns a table in which only these items' entries matter. No two may have the same number.
pub fn from_items(size: Size, items: [Item]) -> List<Stretch> {
  var stretches = List<Stretch>(), end = 0
  for Item { entry, values } in items.sorted_by(item => item.entry) {
    stretches.extend([irrelevant(entry - end), one_of(1, values)])
    end = entry + 1
  }

  stretches.push(irrelevant(size - end))
  stretches
}

// Draws the entries that matter in a sparse table. Each is exact, and has one of so many values.
pub fn drawn_items(size: Size, one_in: Size, values: Size) -> List<Item> {
  var draws = Draws {}, items = List<Item>()
  for entry in 0..size {
    x = draws.next()
    if x % one_in == 0 {
      items.push(Item { entry, values: [u32(x / one_in % values)] })
    }
  }

  items
}

// Draws blocks of two kinds, in no order: 32 zeros and then 32 ones, or the other way around.
pub fn drawn_halves(blocks: Size) -> List<Stretch> {
  var draws = Draws {}, stretches = List<Stretch>()
  for _ in 0..blocks {
    first = draws.next() % 2
    stretches.extend([exactly(32, first), exactly(32, 1 - first)])
  }

  stretches
}

pub fn pack_stretches(stretches: [Stretch], take packer: Packer = Packer.new()) -> Table {
  for Stretch { count, values } in stretches {
    if values is some(listed) {
      packer.add_stretch(count, listed)
    } else {
      packer.add_irrelevant(count)
    }
  }

  packer.finish()
}

pub fn pack_listed(size: Int, items: [Item]) -> Table {
  var packer = Packer.new()
  packer.add_listed(size, items)
  packer.finish()
}

pub fn answer(hints: Table, entry: Int) -> u32 {
  hints.get(entry) else panic("entry {entry} is missing")
}

// Panics unless a table has just these stretches' entries, and is right about a sample of each.
pub fn check_answers(hints: Table, stretches: [Stretch], drawn: Size = 10) {
  var rng = random.new(1), start = 0
  for Stretch { count, values } in stretches {
    each_sample(start, start + count, drawn, edit rng, entry => {
      hint = answer(hints, entry)
      if values is some(listed) and not listed.has(hint) { panic("entry {entry} has a bad hint") }
    })

    start += count
  }

  if hints.size != start or hints.get(start) is not none { panic("the table has the wrong size") }
}

// Visits a stretch's ends and middle, each side of the first and last edge of a block in every
// layer, and `drawn` entries at random. If it's no longer than that, it visits every entry.
fn each_sample(start: Size, end: Size, drawn: Size, edit rng: random.Rng, visit: fn(Int)) {
  if end - start <= drawn + 3 {
    for entry in start..end { visit(entry) }
    return
  }

  for entry in [start, (start + end) / 2, end - 1] { visit(entry) }
  for _ in 0..drawn { visit(start + rng.below(end - start)) }
  for bits in 6..56 by 6 {
    (first, last) = (start.round_up(1 << bits), end - end % (1 << bits))
    if first > last { break }
    for entry in [first - 1, first, last - 1, last] {
      if start < entry < end - 1 { visit(entry) }
    }
  }
}
