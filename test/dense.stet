// Packs large, regular tables in which nearly every entry is exact, and checks their sizes and
// answers. They store so few blocks that their size is mostly that of the index.
import cores
import hintpack { Packer, Table }
import random

import ./trial { Draws, Stretch, exactly, irrelevant }

fn check(name: Str, take packer: Packer, max_bytes: Size, value_of: fn(Int) -> Int?) -> Bool {
  hints = Table.from_bytes(packer.finish().bytes)
  for entry in 0..hints.size by 7 {
    if value_of(entry) is some(value) and hints.get(entry) != u32(value) {
      panic("{name} has a bad hint for entry {entry}")
    }
  }

  Console.print("{name}: {hints.bytes.size} bytes, against a limit of {max_bytes}")
  hints.bytes.size <= max_bytes
}

fn nim_sum(entry: Int) -> Int { (entry >> 16) ^ ((entry >> 8) % 256) ^ (entry % 256) }

fn nim_fits() -> Bool {
  var packer = Packer.new()
  for entry in 0..1 << 24 { packer.add_exact(u32(nim_sum(entry))) }
  check("Nim", packer, 36_000, entry => nim_sum(entry))
}

const blocks = 1_000_000

// A table whose blocks each follow one of `k` patterns, with a stretch before the entry `at`. The
// stretch accepts only `value`, or is irrelevant.
data Dense { k: Int, at: Size, count: Size, value: Int? }

// A stretch may add 3 bytes for each 4,096 entries to the table's size without it.
fn Dense.fits(self, bytes_without: Size, take packer: Packer = Packer.new()) -> Bool {
  var draws = Draws {}
  offsets = List.filled_by(blocks, _ => draws.next())
  for entry in 0..@at { packer.add_exact(u32(@dense_value(offsets, entry))) }
  if @value is some(value) {
    packer.add_stretch(@count, [u32(value)])
  } else {
    packer.add_irrelevant(@count)
  }

  for entry in @at..64 * blocks { packer.add_exact(u32(@dense_value(offsets, entry))) }
  check("{@k} patterns, and {@count} at {@at}", packer, bytes_without + 47_000, entry => {
    if @at <= entry < @at + @count { return @value }
    some(@dense_value(offsets, if entry < @at { entry } else { entry - @count }))
  })
}

fn Dense.dense_value(self, offsets: [Int], entry: Int) -> Int {
  (offsets[entry / 64] + entry % 64) % @k
}

// ## Any stretch, in any dense table

const drawn_blocks = 16_384

// Draws blocks of a few kinds in no order, where the later ones may be of more kinds. Each is two
// stretches.
fn drawn_table(edit rng: random.Rng) -> List<Stretch> {
  early_kinds = max((1 << rng.below(7)) - rng.below(2), 2)
  kinds = List.filled_by(early_kinds + rng.below(2) * rng.below(300), _ => {
    cut = 1 + rng.below(63)
    [exactly(cut, rng.below(16)), exactly(64 - cut, rng.below(16))]
  })

  var stretches = List<Stretch>()
  for block in 0..drawn_blocks {
    stretches.extend(kinds[rng.below(if block < 15_000 { early_kinds } else { kinds.size })])
  }

  stretches
}

// The stretches are whole blocks long, but may begin inside a block. Each may take 100 bytes.
fn drawn_fits(edit rng: random.Rng) -> Bool {
  var stretches = drawn_table(edit rng)
  (window, patience) = ([none, some(0)][rng.below(2)], [0, 320][rng.below(2)])
  without = trial.pack("dense", stretches, Packer.new(window, patience)).hints.bytes.size
  added = 1 + rng.below(3)
  for _ in 0..added {
    at = [0, 1, rng.below(stretches.size), stretches.size][rng.below(4)]
    count = 64 * (1 + rng.below(1 << rng.below(13)))
    stretches.insert(
      at,
      if rng.below(4) == 0 { irrelevant(count) } else { exactly(count, rng.below(32)) },
    )
  }

  hints = trial.pack("with stretches", stretches, Packer.new(window, patience)).hints
  hints.bytes.size <= without + 3 * drawn_blocks / 64 + 100 * added
}

fn main() {
  // These tables have one shelf, so more cores would only wait for those that other scripts have.
  cores.at_most(1)

  var rng = random.new(1)
  misfits = List.filled_by(200, _ => drawn_fits(edit rng)).count(fits => not fits)
  Console.print("stretches cost too much in {misfits} of the drawn tables")

  var verdicts: List<Bool> = [misfits == 0, nim_fits()]
  for (k, bytes_without) in [(2, 125_032), (4, 250_080), (16, 500_528)] {
    for count in [64, 6400] {
      for at in [0, 64 * blocks] {
        verdicts.push(Dense { k, at, count, value: k }.fits(bytes_without))
      }
    }
  }

  verdicts.push(
    Dense { k: 2, at: 0, count: 6400, value: none }.fits(125_032, Packer.new(patience: 0))
  )
  if verdicts.has(false) { panic("a dense table is too large") }
}
