// Packs large, regular tables in which nearly every entry is exact, and checks their sizes and
// answers. They store so few blocks that their size is mostly that of the index.
import codec
import cores
import hintpack { Packer, Table }
import random

import ./tables { Stretch, exactly, irrelevant }
import ./trial

fn nim_sum(entry: Int) -> u32 { u32((entry >> 16) ^ ((entry >> 8) % 256) ^ (entry % 256)) }

fn check_nim() {
  var packer = Packer.new()
  for entry in 0..1 << 24 { packer.add_exact(nim_sum(entry)) }
  hints = Table.from_bytes(packer.finish().bytes)
  for entry in 0..1 << 24 {
    if hints.get(entry) != nim_sum(entry) { panic("Nim has a bad hint for entry {entry}") }
  }

  if hints.bytes.size > 36_000 { panic("Nim has grown to {hints.bytes.size} bytes") }
}

// ## Tables whose bytes are known

fn check_known(name: Str, stretches: [Stretch], size: Size, stored_blocks: Size, checksum: Str) {
  hints = trial.pack(name, stretches, drawn: 32).hints
  found = (hints.bytes.size, hints.stored_blocks, codec.hex(hints.bytes.last_items(4)))
  if found != (size, stored_blocks, checksum) { panic("the table of {name} has changed: {found}") }
}

fn check_halves() {
  halves = tables.drawn_halves(100_000)
  check_known("halves", halves, 12_518, 2, "cd765ab1")

  between = [exactly(6400, 2)] + halves + [exactly(1_000_000_000_000, 3)]
  check_known("halves between stretches", between, 14_601, 4, "2f76ee0d")
  check_known("halves moved by 1", [exactly(1, 2)] + halves, 27_045, 5, "ac597b4c")

  padded = [exactly(1, 2), irrelevant(63)] + halves
  check_known("halves moved by 64", padded, 14_500, 3, "f350fbc7")
}

// ## Any stretch, in any dense table

const drawn_blocks = 16_384

// Draws blocks of a few kinds in no order, where the later ones may be of more kinds. Each is two
// stretches.
fn drawn_table(edit rng: random.Rng) -> List<Stretch> {
  early_kinds = max((1 << rng.below(7)) - rng.below(2), 2)
  kinds = List.filled_by(early_kinds + rng.below(2) * rng.below(300), _ => {
    cut = 1 + rng.below(63)
    [exactly(cut, rng.below(16)), exactly(64 - cut, rng.below(16))]
  })

  var stretches = List<Stretch>()
  for block in 0..drawn_blocks {
    stretches.extend(kinds[rng.below(if block < 15_000 { early_kinds } else { kinds.size })])
  }

  stretches
}

// The stretches are whole blocks long, but may begin inside a block. Each may take 100 bytes.
fn drawn_fits(edit rng: random.Rng) -> Bool {
  var stretches = drawn_table(edit rng)
  (window, patience) = ([none, some(0)][rng.below(2)], [0, 320][rng.below(2)])
  without = trial.pack("dense", stretches, Packer.new(window, patience)).hints.bytes.size
  added = 1 + rng.below(3)
  for _ in 0..added {
    at = [0, 1, rng.below(stretches.size), stretches.size][rng.below(4)]
    count = 64 * (1 + rng.below(1 << rng.below(13)))
    stretches.insert(
      at,
      if rng.below(4) == 0 { irrelevant(count) } else { exactly(count, rng.below(32)) },
    )
  }

  hints = trial.pack("with stretches", stretches, Packer.new(window, patience)).hints
  hints.bytes.size <= without + 3 * drawn_blocks / 64 + 100 * added
}

fn main() {
  // These tables have one shelf, so more cores would only wait for those that other scripts have.
  cores.at_most(1)

  var rng = random.new(1)
  misfits = List.filled_by(200, _ => drawn_fits(edit rng)).count(fits => not fits)
  if misfits > 0 {
    panic("stretches cost too much in {misfits} of the drawn tables")
  }

  check_nim()
  check_halves()
}
