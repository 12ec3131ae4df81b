// Packs tables in which few entries matter and there are many hints, and checks their sizes and
// every answer. Most of their blocks are compatible with many others that are too costly to share.
import cores
import hintpack { Item, Packer, Table }

import ./tables
import ./trial

// Only the entries that have items matter.
data Sparse { name: Text, size: Size, items: List<Item> }

fn Sparse.pack(self, take packer: Packer) -> Table {
  trial.pack(@name, tables.from_items(@size, @items), packer).hints
}

fn drawn(size: Size, one_in: Size, values: Size) -> Sparse {
  name = "one in {one_in} of {size}, with {values} values"
  Sparse { name, size, items: tables.drawn_items(size, one_in, values) }
}

// ## Peg solitaire

const rows = 6
const board_count = 1 << (rows * (rows + 1) / 2)

// A board has a bit for each hole. A jump empties two holes and fills one.
data Jump { emptied: Int, filled: Int }

fn hole(row: Int, column: Int) -> Int { 1 << (row * (row + 1) / 2 + column) }

fn all_jumps() -> List<Jump> {
  var jumps = List<Jump>()
  for row in 0..rows {
    for column in 0..=row {
      for (down, right) in [(0, 1), (0, -1), (1, 0), (-1, 0), (1, 1), (-1, -1)] {
        if not (0 <= column + 2 * right <= row + 2 * down < rows) { continue }
        emptied = hole(row, column) | hole(row + down, column + right)
        jumps.push(Jump { emptied, filled: hole(row + 2 * down, column + 2 * right) })
      }
    }
  }

  jumps
}

// Records the winning jumps of this board, and of every board that it leads to.
// allow(may-not-terminate): each jump takes a peg off the board.
fn can_win(board: Int, jumps: [Jump], edit winning: Map<Int, List<u32>>) -> Bool {
  if board.count_ones() == 1 { return true }
  if not winning.has(board) {
    var found = List<u32>()
    for number, jump in jumps {
      changed = jump.emptied | jump.filled
      if board & changed != jump.emptied { continue }
      if can_win(board ^ changed, jumps, edit winning) { found.push(u32(number)) }
    }

    winning[board] = found
  }

  not winning[board].is_empty()
}

// A game starts with only hole 0 empty.
fn peg_solitaire() -> Sparse {
  var winning = Map<Int, List<u32>>()
  _ = can_win((board_count - 1) ^ hole(0, 0), all_jumps(), edit winning)
  winning.retain((_, jumps) => not jumps.is_empty())
  items = winning.map((board, jumps) => Item { entry: board, values: jumps })
  Sparse { name: "peg solitaire", size: board_count, items }
}

// ## The checks

// Returns whether a table that's packed with no options is small enough.
fn fits(sparse: Sparse, max_bytes: Size) -> Bool {
  size = sparse.pack(Packer.new()).bytes.size
  Console.print("{sparse.name}: {size} bytes, against a limit of {max_bytes}")
  size <= max_bytes
}

fn main() {
  pegs = peg_solitaire()
  many_values = drawn(2_000_000, one_in: 50, values: 200)
  few_entries = drawn(2_000_000, one_in: 200, values: 64)
  counts = [pegs.items.size, many_values.items.size, few_entries.items.size]
  if counts != [194_459, 40_016, 9896] { panic("these aren't the tables that the limits are for") }

  verdicts = [
    fits(pegs, 44_300),
    fits(many_values, 72_000),
    fits(few_entries, 34_500),
    fits(drawn(20_000_000, one_in: 200, values: 200), 429_000),
    fits(drawn(2_000_000, one_in: 10, values: 4), 76_800),
  ]

  impatient = many_values.pack(Packer.new(patience: 0))
  if impatient.bytes.size != 83_505 or impatient.stored_blocks != 11_171 {
    panic("a patience of 0 gives a different table")
  }

  // This one fills several shelves, and many of its blocks run out of patience.
  crowded = drawn(2_000_000, one_in: 50, values: 1000)
  bytes = crowded.pack(Packer.new()).bytes
  cores.at_most(1)
  if crowded.pack(Packer.new()).bytes != bytes { panic("the table is different on one core") }
  if verdicts.has(false) { panic("a sparse table is too large") }
}
