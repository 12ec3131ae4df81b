// Packs a hint for every board of the 8-puzzle, and then solves its hardest board from the hints.
import hintpack { Packer, Table }

import ./sliding { Board, Move, Puzzle }

const puzzle = Puzzle { rows: 3, columns: 3 }

// 8 6 7
// 2 5 4
// 3 . 1
const hardest = Board { gap: 7, tiles: [7, 5, 6, 1, 4, 3, 2, 0, 8, 9, 10, 11] }

// The studio does this once, and ships the bytes.
fn pack_hints() -> List<u8> {
  var packer = Packer.new(), moves = List<u32>()
  for mask in puzzle.best_moves() {
    sliding.list_moves(mask, edit moves)
    if moves.is_empty() { packer.add_irrelevant() } else { packer.add_one_of(moves) }
  }

  packer.finish().bytes
}

// The game asks for one hint at a time.
fn solve(hints: Table, start: Board) -> List<Move> {
  var board = start, moves = List<Move>()
  while board != puzzle.solved() {
    hint = hints.get(puzzle.number(board)) else panic("every board has an entry")
    board = puzzle.after(board, Move.all[hint]) else panic("a hint is a legal move")
    moves.push(Move.all[hint])
  }

  moves
}

fn main() {
  hints = Table.from_bytes(pack_hints())
  Console.print("{hints.size.with_commas()} boards take {hints.bytes.size.with_commas()} bytes.")
  Console.print("At two bits each, they'd take {(hints.size / 4).with_commas()}.")

  moves = solve(hints, hardest)
  Console.print("The hardest is solved in {moves.size} moves of the gap:")
  Console.print(moves.map(move => move.name).join(" "))
}
