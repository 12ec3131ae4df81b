// Packs tables of 64 million entries that have one stretch, and checks their sizes and every
// answer.
//
//   stet build slow/dense.stet -o tmp/dense && tmp/dense
import hintpack { Packer, Table }

import ../test/tables { Draws }

const blocks = 1_000_000

// A table whose blocks each follow one of `k` patterns, with a stretch before the entry `at`. The
// stretch accepts only `value`, or is irrelevant.
data Dense { k: Int, at: Size, count: Size, value: Int? }

// A stretch may add 3 bytes for each 4,096 entries to the table's size without it.
fn Dense.fits(self, bytes_without: Size, take packer: Packer = Packer.new()) -> Bool {
  var draws = Draws {}
  offsets = List.filled_by(blocks, _ => draws.next())
  for entry in 0..@at { packer.add_exact(u32(@dense_value(offsets, entry))) }
  if @value is some(value) {
    packer.add_stretch(@count, [u32(value)])
  } else {
    packer.add_irrelevant(@count)
  }

  for entry in @at..64 * blocks { packer.add_exact(u32(@dense_value(offsets, entry))) }
  hints = Table.from_bytes(packer.finish().bytes)
  name = "{@k} patterns, and {@count} at {@at}"
  for entry in 0..64 * blocks + @count {
    expected = if @at <= entry < @at + @count {
      @value else continue
    } else {
      @dense_value(offsets, if entry < @at { entry } else { entry - @count })
    }

    if hints.get(entry) != u32(expected) { panic("{name} has a bad hint for entry {entry}") }
  }

  Console.print("{name}: {hints.bytes.size} bytes, against {bytes_without} without the stretch")
  hints.bytes.size <= bytes_without + 47_000
}

fn Dense.dense_value(self, offsets: [Int], entry: Int) -> Int {
  (offsets[entry / 64] + entry % 64) % @k
}

fn main() {
  var verdicts = List<Bool>()
  for (k, bytes_without) in [(2, 125_032), (4, 250_080), (16, 500_528)] {
    for count in [64, 6400] {
      for at in [0, 64 * blocks] {
        verdicts.push(Dense { k, at, count, value: k }.fits(bytes_without))
      }
    }
  }

  verdicts.push(
    Dense { k: 2, at: 0, count: 6400, value: none }.fits(125_032, Packer.new(patience: 0))
  )
  if verdicts.has(false) { panic("a dense table is too large") }
}
