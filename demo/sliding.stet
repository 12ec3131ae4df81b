// Works out every best move of a sliding-tile puzzle, such as the 8-puzzle.

// The way that the gap moves.
pub table Move | rows: Int | columns: Int {
  up           | -1        | 0
  down         | 1         | 0
  left         | 0         | -1
  right        | 0         | 1
}

table opposite(move: Move) -> Move {
  :up    => :down
  :down  => :up
  :left  => :right
  :right => :left
}

const max_cells = 12

pub data Puzzle { rows: Size, columns: Size } where 2 <= rows <= 6 and 2 <= columns <= 6

// The tiles are numbered from 0, and are in reading order with the gap left out.
pub data Board { gap: Size, tiles: [u8; max_cells] }

fn Puzzle.tile_count(self) -> Int { @rows * @columns - 1 }

// The number of ways to lay out the tiles. Only half of them can be solved.
pub fn Puzzle.board_count(self) -> Int {
  var count = 1
  for cells in 1..=@rows * @columns { count *= cells }
  count
}

pub fn Puzzle.solved(self) -> Board {
  Board { gap: @tile_count(), tiles: [0, 1, 2, 3, 4, 5, 6, 7, 8, 9, 10, 11] }
}

// Numbers the boards by where the gap is, and then by the tiles in dictionary order.
pub fn Puzzle.number(self, board: Board) -> Int {
  var number: Int = board.gap, unused: u32 = 0xffff
  for i, tile in board.tiles[..@tile_count()] {
    number = number * (@tile_count() - i) + (unused & ((u32(1) << tile) - 1)).count_ones()
    unused ^= u32(1) << tile
  }

  number
}

// Returns the board after a move, or none if the gap would leave the frame.
pub fn Puzzle.after(self, board: Board, move: Move) -> Board? {
  row = board.gap / @columns + move.rows
  column = board.gap % @columns + move.columns
  if not (0 <= row < @rows and 0 <= column < @columns) { return none }

  var next = Board { ..board, gap: row * @columns + column }

  // A tile that slides up or down passes others in reading order.
  for i in reverse board.gap + 1..next.gap { next.tiles.swap(i - 1, i) }
  for i in next.gap + 1..board.gap { next.tiles.swap(i - 1, i) }
  next
}

// For each board's number, a bit for each move that starts a shortest solution. There are none for
// a board that's solved, or can't be.
pub fn Puzzle.best_moves(self) -> List<u8> {
  unreached: u8 = 255
  var distances = List.filled(@board_count(), unreached), moves = List.filled(@board_count(), u8(0))
  var frontier: List<Board> = [@solved()], distance: u8 = 0
  distances[@number(@solved())] = 0
  while not frontier.is_empty() {
    distance += 1
    for board in replace(edit frontier, []) {
      for move in Move.all {
        farther = @after(board, move) else continue
        number = @number(farther)
        if distances[number] == unreached {
          distances[number] = distance
          frontier.push(farther)
        }

        if distances[number] == distance { moves[number] |= u8(1) << Int(opposite(move)) }
      }
    }
  }

  moves
}

// Lists the moves in one of the masks that `best_moves` returns.
pub fn list_moves(mask: u8, edit moves: List<u32>) {
  moves.clear()
  for move in Move.all {
    if (mask >> Int(move)) & 1 == 1 { moves.push(u32(Int(move))) }
  }
}
