// Packs tables in which nearly every entry is irrelevant or part of a long stretch. It checks their
// sizes and answers once they've been saved and loaded, and that packing and lookups are quick.
import hintpack { Item, Packer, Table }
import random

// The entries from `start` up to `end` all accept these values.
data Stretch { start: Size, end: Size, values: List<u32> }

// The stretches are in order, and all other entries are irrelevant.
data Vast { name: Text, size: Size = 0, stretches: List<Stretch> = [] }

fn Vast.add(edit self, start: Size, count: Size, values: [u32]) {
  @stretches.push(Stretch { start, end: start + count, values })
  @size = max(@size, start + count)
}

fn Vast.pack(self, take packer: Packer) -> List<u8> {
  for Stretch { start, end, values } in @stretches {
    packer.add_irrelevant(start - packer.size)
    packer.add_stretch(end - start, values)
  }

  packer.add_irrelevant(@size - packer.size)
  packer.finish().bytes
}

fn Vast.of_items(name: Str, size: Size, items: [Item]) -> Vast {
  var vast = Vast { name, size }
  for item in items.sorted_by(item => item.entry) { vast.add(item.entry, 1, item.values) }
  vast
}

fn pack_listed(size: Size, items: [Item]) -> List<u8> {
  var packer = Packer.new()
  packer.add_listed(size, items)
  packer.finish().bytes
}

// Returns both ends, each side of the first and last edge of a block, and some entries between.
fn Stretch.samples(self, edit rng: random.Rng) -> List<Int> {
  (first_edge, last_edge) = (@start.round_up(64), @end - @end % 64)
  var entries: List<Int> = [@start, @end - 1, first_edge - 1, first_edge, last_edge - 1, last_edge]
  for _ in 0..min(@end - @start - 1, 8) { entries.push(@start + rng.below(@end - @start)) }
  entries.filter(entry => @start <= entry < @end)
}

fn answer(hints: Table, entry: Int) -> u32 {
  hints.get(entry) else panic("entry {entry} is missing")
}

fn Vast.check(self, max_bytes: Size, take packer: Packer = Packer.new()) -> Table {
  start = Clock.monotonic()
  hints = Table.from_bytes(@pack(packer))
  took = Clock.monotonic() - start
  var rng = random.new(1)
  for stretch in @stretches {
    for entry in stretch.samples(edit rng) {
      if not stretch.values.has(answer(hints, entry)) { panic("{@name} has a bad entry {entry}") }
    }
  }

  lookup = time_lookup(hints)
  Console.print("{@name}: {hints.bytes.size} bytes in {took}, and {lookup} ns for a lookup")
  if hints.size != @size or hints.get(@size) is not none { panic("{@name} has the wrong size") }
  if hints.bytes.size > max_bytes { panic("{@name} takes more than {max_bytes} bytes") }
  if took >= 5s or lookup >= 2000 { panic("{@name} is too slow") }
  hints
}

// Returns the nanoseconds for a random lookup in the best of many rounds, as the machine is shared.
fn time_lookup(hints: Table) -> Int {
  var rng = random.new(1), best = 24h, total = 0
  for _ in 0..100 {
    start = Clock.monotonic()
    for _ in 0..1000 { total += answer(hints, rng.below(hints.size)) }
    best = min(best, Clock.monotonic() - start)
  }

  if total < 0 { panic("the answers are used, so that they're worked out") }
  best.micros()
}

// ## Rush Hour

const grid = "GBB.L.GHI.LMGHIAAMCCCK.M..JKDDEEJFF."

// `line` is the row of a car that lies across, and the column of any other.
data Car { is_across: Bool, line: Int, length: Int }

// A board is each car's place.
type Board = List<Int>

// Returns a bit for each cell that the car covers.
fn Car.cells(self, place: Int) -> Int {
  var cells = 0
  for along in place..place + @length {
    cells |= 1 << if @is_across { 6 * @line + along } else { 6 * along + @line }
  }

  cells
}

fn read_grid() -> (List<Car>, Board) {
  var cars = List<Car>(), board = Board()
  for letter in "ABCDEFGHIJKLM".bytes {
    cell = grid.find(letter) else panic("a car is missing")
    is_across = grid[cell + 1] == letter
    (line, place) = if is_across { (cell / 6, cell % 6) } else { (cell % 6, cell / 6) }
    cars.push(Car { is_across, line, length: grid.bytes.count(each => each == letter) })
    board.push(place)
  }

  (cars, board)
}

// Returns each step that can be made, with the board that it leads to.
fn steps(cars: [Car], board: Board) -> Map<u32, Board> {
  var taken = 0, found = Map<u32, Board>()
  for i, car in cars { taken |= car.cells(board[i]) }
  for step in 0..2 * cars.size {
    (car, from) = (cars[step / 2], board[step / 2])
    to = from + if step % 2 == 0 { -1 } else { 1 }
    if 0 <= to <= 6 - car.length and car.cells(to) & ~car.cells(from) & taken == 0 {
      var next = copy board
      next[step / 2] = to
      found[u32(step)] = next
    }
  }

  found
}

// Returns how many steps each board is from the nearest of these.
fn distances(cars: [Car], starts: [Board]) -> Map<Board, Int> {
  var found = Map.of(starts, board => (board, 0)), queue = Deque<Board>()
  for board in starts { queue.push_back(board) }
  while queue.pop_front() is some(board) {
    for _, next in steps(cars, board) {
      if found.has(next) { continue }
      found[next] = found[board] + 1
      queue.push_back(next)
    }
  }

  found
}

fn entry_of(board: Board, base: Int) -> Int {
  var entry = 0
  for place in reverse board { entry = entry * base + place }
  entry
}

fn check_rush_hour(base: Int, start_entry: Int) -> Table {
  (cars, start) = read_grid()
  boards = distances(cars, [start]).keys()
  to_go = distances(cars, boards.filter(board => board[0] == 4))
  var items = List<Item>()  // These are in the order of the search.
  for board in boards {
    best = steps(cars, board)
      .filter_map((step, next) => if to_go[next] < to_go[board] { step } else { none })
    if board[0] != 4 {
      items.push(Item { entry: entry_of(board, base), values: best })
    }
  }

  vast = Vast.of_items("Rush Hour in base {base}", base.pow(cars.size), items)
  if (boards.size, vast.stretches.size, entry_of(start, base)) != (4780, 4581, start_entry) {
    panic("this isn't the puzzle that the limit is for")
  }

  hints = vast.check(max_bytes: 5000)
  if pack_listed(vast.size, items) != hints.bytes { panic("{vast.name} differs as a list") }
  var board = start
  for _ in 0..81 {
    board = steps(cars, board)[answer(hints, entry_of(board, base))]
  }

  if board[0] != 4 or answer(hints, start_entry) is not 11 | 24 {
    panic("the hints don't solve it")
  }

  hints
}

// ## Drawn tables

fn draws(count: Size) -> List<Int> {
  var x = 1, all = List<Int>()
  for _ in 0..count {
    x = x * 48_271 % 2_147_483_647
    all.push(x)
  }

  all
}

fn far_apart() -> Vast {
  var vast = Vast { name: "entries that are far apart", size: 1 << 48 }, entry = 0
  for x in draws(100_000) {
    entry += x
    vast.add(entry, 1, [u32(x % 16)])
  }

  if entry != 107_208_507_058_350 { panic("this isn't the table that the limit is for") }
  vast
}

fn one_in_200() -> Vast {
  var vast = Vast { name: "one entry in 200", size: 20_000_000 }
  for entry, x in draws(vast.size) {
    if x % 200 == 0 { vast.add(entry, 1, [u32(x / 200 % 200)]) }
  }

  vast
}

fn long_stretches() -> Vast {
  var vast = Vast { name: "long stretches" }
  for x in draws(10_000) { vast.add(vast.size, x, [u32(x % 16)]) }
  if vast.size != 10_732_550_104_125 { panic("this isn't the table that the limit is for") }
  vast
}

fn check_million_listed() {
  items = draws(1_000_000).map(x => Item { entry: x << 25, values: [u32(x % 16)] })
  if items[items.size - 1] != (Item { entry: 42_399_588_212_015_104, values: [5] }) {
    panic("this isn't the list that the size is for")
  }

  start = Clock.monotonic()
  hints = Table.from_bytes(pack_listed(1 << 56, items))
  took = Clock.monotonic() - start
  Console.print("a list of a million: {hints.bytes.size} bytes in {took}")
  for Item { entry, values } in items {
    if answer(hints, entry) != values[0] { panic("a list of a million has a bad entry {entry}") }
  }

  in_order = Vast.of_items("a million in order", 1 << 56, items).pack(Packer.new())
  if hints.bytes != in_order {
    panic("a list of a million differs from its entries in order")
  }

  if hints.bytes.size != 853_640 { panic("a list of a million has a different size") }
  if took >= 10s { panic("a list of a million is too slow") }
}

// Random entries that fill many windows, with a stretch now and then, added in pieces of a size.
fn windowed(stretch: Size, piece: Size) -> List<u8> {
  var packer = Packer.new(window: 2048), rng = random.new(2)
  for i in 0..1_500_000 {
    if i % 20_000 == 1000 {
      for _ in 0..stretch / piece { packer.add_stretch(piece, [1]) }
    }

    if rng.below(100) < 60 { packer.add_irrelevant() } else { packer.add_exact(u32(rng.below(4))) }
  }

  packer.finish().bytes
}

fn check_windowed() {
  // Stretches this short have nothing to gain, and it took 299,565 bytes before there were any.
  if windowed(200, piece: 200).size > 299_565 + 16 { panic("a table with a window has grown") }
  if windowed(100_000, piece: 100_000) != windowed(100_000, piece: 1) {
    panic("with a window, a stretch differs from its entries")
  }
}

fn main() {
  check_windowed()
  check_million_listed()
  rush_hour = check_rush_hour(5, start_entry: 281_728_633)
  if rush_hour.stored_blocks != 48 { panic("Rush Hour has different stored blocks") }
  if rush_hour.bytes.size != 2731 { panic("Rush Hour has a different size") }

  _ = check_rush_hour(8, start_entry: 72_496_547_851)
  _ = far_apart().check(max_bytes: 200_000)
  _ = one_in_200().check(max_bytes: 220_000)
  _ = long_stretches().check(max_bytes: 400_000)

  // It needs no option, and no option spoils it.
  for (window, patience) in [(some(0), 0), (none, 1_000_000)] {
    _ = far_apart().check(200_000, Packer.new(window, patience))
    _ = long_stretches().check(400_000, Packer.new(window, patience))
  }
}
