// Packs a large table, checks every entry of it, and times lookups.
//
//   bench sliding ROWS COLUMNS   a sliding puzzle of up to 12 cells
//   bench lights-out             all 2^25 boards of Lights Out
//   bench regions ENTRIES        long stretches of impossible boards and of similar hints
//   bench sparse ENTRIES VALUES  few entries matter, and neighbors have the same one of many values
//   bench noise ENTRIES          random hints, half of them irrelevant: the hardest kind to search
//   bench vast HINTS             that many entries matter among 2^56, and only those are checked
//
// Set WINDOW to pack with a window of that many blocks.
import hintpack { Packer, Table }
import random

import ../demo/sliding { Puzzle }

data Usage {}

Usage is Shown {
  fn text(self) -> Text {
    "usage: bench sliding ROWS COLUMNS | lights-out | regions N | sparse N VALUES | noise N | vast N"
  }
}

fn main() {
  args = Env.args()
  numbers = args[min(1, args.size)..].map(arg => arg.to_int() else -1)
  [kind, ..] = args else fail Usage {}
  match numbers {
    [rows, columns] if kind == "sliding" and 2 <= rows <= 6 and 2 <= columns <= 12 / rows => {
      moves = Puzzle { rows, columns }.best_moves()
      measure(moves.size, entry => Hints { mask: moves[entry] })
    }
    [] if kind == "lights-out" => {
      presses = lights_out()
      measure(presses.size, entry => Hints { mask: presses[entry] })
    }
    [size] if kind == "regions" and size > 0 => measure(size, region_hints)
    [size, values] if kind == "sparse" and size > 0 and 0 < values <= 1 << 32 => {
      measure(size, entry => sparse_hints(entry, u64(values)))
    }
    [size] if kind == "noise" and size > 0 => measure(size, noise_hints)
    [count] if kind == "vast" and 0 < count <= vast_size => measure_vast(count)
    else => fail Usage {}
  }
}

// An entry accepts `base + i` for each bit i of the mask, and is irrelevant if there are none.
data Hints { mask: u32, base: u32 = 0 }

fn Hints.accepts(self, value: u32) -> Bool {
  bit = Int(value) - @base
  @mask == 0 or 0 <= bit < 32 and (@mask >> bit) & 1 == 1
}

fn new_packer() -> Packer {
  Packer.new(Env.get("WINDOW").map(text => Size.of(text.to_int() else -1) else fail Usage {}))
}

fn finish(take packer: Packer, start: MonotonicTime) -> Table {
  packed = packer.finish()
  Console.print("{packed.size.with_commas()} entries packed in {Clock.monotonic() - start}")
  bits = (8.0 * F64(packed.bytes.size) / F64(packed.size)).to_fixed(3)
  Console.print("{packed.bytes.size.with_commas()} bytes, or {bits} bits for each entry")
  Console.print("{packed.stored_blocks.with_commas()} stored blocks")
  packed
}

fn measure(size: Size, hints_for: fn(Int) -> Hints) {
  start = Clock.monotonic()
  var packer = new_packer(), values = List<u32>()
  for entry in 0..size {
    var hints = hints_for(entry)
    values.clear()
    while hints.mask != 0 {
      values.push(hints.base + u32(hints.mask.trailing_zeros()))
      hints.mask &= hints.mask - 1
    }

    if values.is_empty() { packer.add_irrelevant() } else { packer.add_one_of(values) }
  }

  packed = finish(packer, start)
  for entry in 0..size {
    if not hints_for(entry).accepts(answer(packed, entry)) { panic("entry {entry} is wrong") }
  }

  Console.print("every answer is acceptable")
  time_lookups(packed)
}

const vast_size = 1 << 56

// One entry matters in each of `count` equal parts of the table, and has one of 16 values.
fn measure_vast(count: Size) {
  part = vast_size / count
  hints = List.filled_by(count, i => {
    (i * part + Int(scrambled(i, 0) % u64(part)), u32(scrambled(i, 1 << 40) % 16))
  })

  start = Clock.monotonic()
  var packer = new_packer()
  for (entry, hint) in hints {
    packer.add_irrelevant(entry - packer.size)
    packer.add_exact(hint)
  }

  packer.add_irrelevant(vast_size - packer.size)
  packed = finish(packer, start)
  for (entry, hint) in hints {
    if answer(packed, entry) != hint { panic("entry {entry} is wrong") }
  }

  Console.print("every answer is acceptable")
  time_lookups(packed)
}

fn answer(packed: Table, entry: Int) -> u32 {
  packed.get(entry) else panic("entry {entry} is missing")
}

fn time_lookups(packed: Table) {
  var rng = random.new(1), total = 0
  entries = List.filled_by(5_000_000, _ => rng.below(packed.size))
  start = Clock.monotonic()
  for entry in entries { total += answer(packed, entry) }
  nanoseconds = (Clock.monotonic() - start).micros() * 1000 / entries.size
  Console.print("{nanoseconds} ns for a random lookup (the answers add up to {total})")
}

// For each board, the buttons that are in one of its shortest solutions.
fn lights_out() -> List<u32> {
  toggles = List.filled_by(25, button => {
    var lights = (u32(1) << button) | (u32(1) << button >> 5) | (u32(1) << (button + 5))
    if button % 5 > 0 { lights |= u32(1) << (button - 1) }
    if button % 5 < 4 { lights |= u32(1) << (button + 1) }
    lights & 0x1ff_ffff
  })

  var fewest = List.filled(1 << 25, u8(255)), buttons = List.filled(1 << 25, u32(0))
  var presses: u32 = 0, board: u32 = 0
  for step in 1..1 << 25 {
    // This goes through every set of presses, by changing one at a time.
    presses ^= u32(1) << step.trailing_zeros()
    board ^= toggles[step.trailing_zeros()]
    count = u8(presses.count_ones())
    if count < fewest[board] { (fewest[board], buttons[board]) = (count, 0) }
    if count == fewest[board] { buttons[board] |= presses }
  }

  buttons[0] = 0
  buttons
}

fn scrambled(n: Int, salt: u64) -> u64 {
  first = (u64(n) +% salt) *% 0x9e37_79b9_7f4a_7c15
  second = (first ^ (first >> 32)) *% 0xd6e8_feb8_6659_fd93
  second ^ (second >> 32)
}

const irrelevant = Hints { mask: 0 }

fn region_hints(entry: Int) -> Hints {
  noise = scrambled(entry, 0)
  if scrambled(entry / 1000, 1 << 40) % 4 != 0 or noise % 2 == 0 { return irrelevant }
  usual = scrambled(entry / 23, 2 << 40) % 8
  Hints { mask: (u32(1) << usual) | (u32(1) << ((noise >> 8) % 8)) }
}

fn sparse_hints(entry: Int, values: u64) -> Hints {
  if scrambled(entry, 0) % 16 != 0 { return irrelevant }
  Hints { mask: 1, base: u32(scrambled(entry / 200, 1 << 40) % values) }
}

fn noise_hints(entry: Int) -> Hints {
  noise = scrambled(entry, 0)
  if noise % 2 == 0 { irrelevant } else { Hints { mask: u32(1) << ((noise >> 8) % 4) } }
}
