// Packs large, regular tables in which nearly every entry is exact, and checks their sizes and
// every answer. They store so few blocks that their size is mostly that of the index.
import hintpack { Packer, Table }

fn check(name: Str, take packer: Packer, max_bytes: Size, value_of: fn(Int) -> Int?) -> Bool {
  hints = Table.from_bytes(packer.finish().bytes)
  for entry in 0..hints.size {
    if value_of(entry) is some(value) and hints.get(entry) != u32(value) {
      panic("{name} has a bad hint for entry {entry}")
    }
  }

  Console.print("{name}: {hints.bytes.size} bytes, against a limit of {max_bytes}")
  hints.bytes.size <= max_bytes
}

fn nim_sum(entry: Int) -> Int { (entry >> 16) ^ ((entry >> 8) % 256) ^ (entry % 256) }

fn nim_fits() -> Bool {
  var packer = Packer.new()
  for entry in 0..1 << 24 { packer.add_exact(u32(nim_sum(entry))) }
  check("Nim", packer, 36_000, entry => nim_sum(entry))
}

fn main() {
  if not nim_fits() { panic("a dense table is too large") }
}
