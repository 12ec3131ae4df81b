// Packs tables in which nearly every entry is irrelevant or part of a long stretch. It checks their
// sizes and answers once they've been saved and loaded, and that packing and lookups are quick.
import hintpack { Item, Packer, Table }
import random

import ./tables { Draws, Stretch, answer, exactly, pack_listed }
import ./trial { Trial }

fn check(
  name: Str,
  stretches: [Stretch],
  max_bytes: Size,
  take packer: Packer = Packer.new(),
) -> Table {
  Trial { hints, clock_time, .. } = trial.pack(name, stretches, packer, drawn: 8)
  lookup = time_lookup(hints)
  Console.print("{name}: {clock_time} on the clock, and {lookup} ns for a lookup")
  if hints.bytes.size > max_bytes { panic("{name} takes more than {max_bytes} bytes") }
  if clock_time >= 5s or lookup >= 2000 { panic("{name} is too slow") }
  hints
}

// Returns the nanoseconds for a random lookup in the best of many rounds, as the machine is shared.
fn time_lookup(hints: Table) -> Int {
  var rng = random.new(1), best = 24h, total = 0
  for _ in 0..100 {
    start = Clock.monotonic()
    for _ in 0..1000 { total += answer(hints, rng.below(hints.size)) }
    best = min(best, Clock.monotonic() - start)
  }

  if total < 0 { panic("the answers are used, so that they're worked out") }
  best.micros()
}

// ## Rush Hour

const grid = "GBB.L.GHI.LMGHIAAMCCCK.M..JKDDEEJFF."

// `line` is the row of a car that lies across, and the column of any other.
data Car { is_across: Bool, line: Int, length: Int }

// A board is each car's place.
type Board = List<Int>

// Returns a bit for each cell that the car covers.
fn Car.cells(self, place: Int) -> Int {
  var cells = 0
  for along in place..place + @length {
    cells |= 1 << if @is_across { 6 * @line + along } else { 6 * along + @line }
  }

  cells
}

fn read_grid() -> (List<Car>, Board) {
  var cars = List<Car>(), board = Board()
  for letter in "ABCDEFGHIJKLM".bytes {
    cell = grid.find(letter) else panic("a car is missing")
    is_across = grid[cell + 1] == letter
    (line, place) = if is_across { (cell / 6, cell % 6) } else { (cell % 6, cell / 6) }
    cars.push(Car { is_across, line, length: grid.bytes.count(each => each == letter) })
    board.push(place)
  }

  (cars, board)
}

// Returns each step that can be made, with the board that it leads to.
fn steps(cars: [Car], board: Board) -> Map<u32, Board> {
  var taken = 0, found = Map<u32, Board>()
  for i, car in cars { taken |= car.cells(board[i]) }
  for step in 0..2 * cars.size {
    (car, from) = (cars[step / 2], board[step / 2])
    to = from + if step % 2 == 0 { -1 } else { 1 }
    if 0 <= to <= 6 - car.length and car.cells(to) & ~car.cells(from) & taken == 0 {
      var next = copy board
      next[step / 2] = to
      found[u32(step)] = next
    }
  }

  found
}

// Returns how many steps each board is from the nearest of these.
fn distances(cars: [Car], starts: [Board]) -> Map<Board, Int> {
  var found = Map.of(starts, board => (board, 0)), queue = Deque<Board>()
  for board in starts { queue.push_back(board) }
  while queue.pop_front() is some(board) {
    for _, next in steps(cars, board) {
      if found.has(next) { continue }
      found[next] = found[board] + 1
      queue.push_back(next)
    }
  }

  found
}

fn entry_of(board: Board, base: Int) -> Int {
  var entry = 0
  for place in reverse board { entry = entry * base + place }
  entry
}

fn check_rush_hour(base: Int, start_entry: Int) -> Table {
  (cars, start) = read_grid()
  boards = distances(cars, [start]).keys()
  to_go = distances(cars, boards.filter(board => board[0] == 4))
  var items = List<Item>()  // These are in the order of the search.
  for board in boards {
    best = steps(cars, board)
      .filter_map((step, next) => if to_go[next] < to_go[board] { step } else { none })
    if board[0] != 4 {
      items.push(Item { entry: entry_of(board, base), values: best })
    }
  }

  if (boards.size, items.size, entry_of(start, base)) != (4780, 4581, start_entry) {
    panic("this isn't the puzzle that the limit is for")
  }

  name = "Rush Hour in base {base}"
  size = base.pow(cars.size)
  hints = check(name, tables.from_items(size, items), max_bytes: 5000)
  if pack_listed(size, items).bytes != hints.bytes { panic("{name} differs as a list") }
  var board = start
  for _ in 0..81 {
    board = steps(cars, board)[answer(hints, entry_of(board, base))]
  }

  if board[0] != 4 or answer(hints, start_entry) is not 11 | 24 {
    panic("the hints don't solve it")
  }

  hints
}

// ## Drawn tables

fn far_apart() -> List<Stretch> {
  var draws = Draws {}, entry = 0
  items = List.filled_by(100_000, _ => {
    x = draws.next()
    entry += x
    Item { entry, values: [u32(x % 16)] }
  })

  if entry != 107_208_507_058_350 { panic("this isn't the table that the limit is for") }
  tables.from_items(1 << 48, items)
}

fn one_in_200() -> List<Stretch> {
  size = 20_000_000
  tables.from_items(size, tables.drawn_items(size, one_in: 200, values: 200))
}

fn long_stretches() -> List<Stretch> {
  var draws = Draws {}
  stretches = List.filled_by(10_000, _ => {
    x = draws.next()
    exactly(x, x % 16)
  })

  if stretches.sum(stretch => stretch.count) != 10_732_550_104_125 {
    panic("this isn't the table that the limit is for")
  }

  stretches
}

fn check_million_listed() {
  var draws = Draws {}
  items = List.filled_by(1_000_000, _ => {
    x = draws.next()
    Item { entry: x << 25, values: [u32(x % 16)] }
  })

  if items[items.size - 1] != (Item { entry: 42_399_588_212_015_104, values: [5] }) {
    panic("this isn't the list that the size is for")
  }

  start = Clock.monotonic()
  hints = Table.from_bytes(pack_listed(1 << 56, items).bytes)
  took = Clock.monotonic() - start
  Console.print("a list of a million: {hints.bytes.size} bytes in {took}")
  in_order = tables.from_items(1 << 56, items)
  tables.check_answers(hints, in_order, drawn: 0)
  if hints.bytes != tables.pack_stretches(in_order).bytes {
    panic("a list of a million differs from its entries in order")
  }

  if hints.bytes.size != 853_640 { panic("a list of a million has a different size") }
  if took >= 10s { panic("a list of a million is too slow") }
}

// Random entries that fill many windows, with a stretch now and then, added in pieces of a size.
fn windowed(stretch: Size, piece: Size) -> List<u8> {
  var packer = Packer.new(window: 2048), rng = random.new(2)
  for i in 0..1_500_000 {
    if i % 20_000 == 1000 {
      for _ in 0..stretch / piece { packer.add_stretch(piece, [1]) }
    }

    if rng.below(100) < 60 { packer.add_irrelevant() } else { packer.add_exact(u32(rng.below(4))) }
  }

  packer.finish().bytes
}

fn check_windowed() {
  // Stretches this short have nothing to gain, but skipping their repeated blocks mustn't cost more
  // than 16 bytes. The table takes 299,565 if each repeat is placed like any other block.
  if windowed(200, piece: 200).size > 299_565 + 16 { panic("a table with a window has grown") }
  if windowed(100_000, piece: 100_000) != windowed(100_000, piece: 1) {
    panic("with a window, a stretch differs from its entries")
  }
}

fn main() {
  check_windowed()
  check_million_listed()
  rush_hour = check_rush_hour(5, start_entry: 281_728_633)
  if rush_hour.stored_blocks != 48 { panic("Rush Hour has different stored blocks") }
  if rush_hour.bytes.size != 2731 { panic("Rush Hour has a different size") }

  _ = check_rush_hour(8, start_entry: 72_496_547_851)
  _ = check("entries that are far apart", far_apart(), max_bytes: 200_000)
  _ = check("one entry in 200", one_in_200(), max_bytes: 220_000)
  _ = check("long stretches", long_stretches(), max_bytes: 400_000)

  // It needs no option, and no option spoils it.
  for (window, patience) in [(some(0), 0), (none, 1_000_000)] {
    _ = check("entries that are far apart", far_apart(), 200_000, Packer.new(window, patience))
    _ = check("long stretches", long_stretches(), 400_000, Packer.new(window, patience))
  }
}
