// Packs all 3,628,800 boards of the 2 by 5 sliding puzzle on real threads, and checks every hint.
// Then it packs them on fewer cores, which has to give the same bytes.
import cores
import hintpack { Packer, Table }

import ../demo/sliding { Puzzle }

fn pack(best_moves: [u8], window: Size?) -> List<u8> {
  var packer = Packer.new(window), moves = List<u32>()
  for mask in best_moves {
    sliding.list_moves(mask, edit moves)
    if moves.is_empty() { packer.add_irrelevant() } else { packer.add_one_of(moves) }
  }

  packer.finish().bytes
}

// Returns the table's bytes.
fn check(best_moves: [u8], window: Size?, max_bytes: Size) -> List<u8> {
  hints = Table.from_bytes(pack(best_moves, window))
  for board, mask in best_moves {
    hint = hints.get(board) else panic("board {board} is missing")
    if mask != 0 and (mask >> hint) & 1 == 0 { panic("board {board} has a bad hint") }
  }

  if hints.bytes.size > max_bytes { panic("the table has grown to {hints.bytes.size} bytes") }
  hints.bytes
}

fn main() {
  best_moves = Puzzle { rows: 2, columns: 5 }.best_moves()
  whole = check(best_moves, window: none, max_bytes: 382_000)
  windowed = check(best_moves, window: 4096, max_bytes: 400_000)
  for count in [2, 1] {
    cores.at_most(count)
    if pack(best_moves, none) != whole or pack(best_moves, 4096) != windowed {
      panic("the table is different on {count.with_noun("core", "cores")}")
    }
  }
}
