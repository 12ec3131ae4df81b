import codec
import crc
import random
import sim
import tasks

import ./src/helpers
import ./src/plain { Entry, Sample, is_acceptable }
import ./test/tables {
  Stretch, answer, any_of, check_answers, exactly, irrelevant, one_of, pack_listed, pack_stretches,
}

fn pack(entries: [Entry], patience: Size = default_patience, window: Size? = none) -> Table {
  var packer = Packer.new(window, patience)
  for entry in entries {
    match entry {
      none => packer.add_irrelevant()
      some([value]) => packer.add_exact(value)
      some(values) => packer.add_one_of(values)
    }
  }

  packer.finish()
}

fn answers(hints: Table) -> List<u32> { List.filled_by(hints.size, entry => answer(hints, entry)) }

fn is_faithful(hints: Table, entries: [Entry]) -> Bool {
  values = answers(hints)
  values.size == entries.size and every i, entry in entries { is_acceptable(entry, values[i]) }
}

test "free choices go to make a run" {
  var packer = Packer.new()
  packer.add_one_of([2, 7])
  packer.add_irrelevant(3)
  packer.add_exact(7)
  expect answers(packer.finish()) == [7, 7, 7, 7, 7]
}

test "every answer is acceptable, and the same after saving" (sample: Sample, size: u8) {
  entries = sample.entries(3 * Int(size))
  hints = pack(entries)
  expect is_faithful(hints, entries)
  expect answers(Table.from_bytes(hints.bytes)) == answers(hints)
}

test "exact entries come back exactly, wherever the table ends" {
  for size in [0, 1, 63, 64, 65, 128, 129] {
    values = List.filled_by(size, i => u32.wrap(i * 0x9e37_79b9))
    hints = pack(values.map(value => some([value])))
    expect answers(hints) == values and hints.get(size) is none
  }
}

type Gaps = List<u8> where it.size <= 16

test "irrelevant entries can be added in bulk" (gaps: Gaps) {
  var packer = Packer.new(), entries = List<Entry>()
  for i, gap in gaps {
    packer.add_irrelevant(gap)
    packer.add_exact(u32(i))
    entries.grow_by(gap, none)
    entries.push([u32(i)])
  }

  expect packer.finish().bytes == pack(entries).bytes
}

test "an entry with no values is refused, and the packer carries on" {
  var packer = Packer.new()
  packer.add_exact(4)
  expect packer.add_one_of([]) fails NoAcceptableValue { entry: 1 }
  packer.add_exact(5)
  expect answers(packer.finish()) == [4, 5]
}

fn blocks(texts: [Text]) -> List<Entry> { texts.flat_map(text => plain.parse_block(text)) }

test "a later block uses the freedom that an earlier one left" {
  hints = pack(blocks(["12 . 3", "2 2 ."]))
  expect hints.stored_blocks == 1
  expect answers(hints)[..3] == [2, 2, 3] and answers(hints)[64..67] == [2, 2, 3]
}

test "a block that suits the first user but not the second is stored apart" {
  entries = blocks(["12 3", "1 3", "2 3"])
  hints = pack(entries)
  expect hints.stored_blocks == 2 and is_faithful(hints, entries)
}

test "compatible blocks stay apart if they'd break up each other's runs" {
  expect pack(blocks(["8 . ".repeat(32), ". 9 ".repeat(32)])).stored_blocks == 2
}

test "a block that has run out of patience shares only the values that are there" {
  costly = "8 . ".repeat(32)
  to_narrow = blocks([costly, "79 ".repeat(64), ". 9 ".repeat(32)])
  expect pack(to_narrow, patience: 2).stored_blocks == 2
  expect pack(to_narrow, patience: 1).stored_blocks == 3

  ready = blocks([costly, "9 ".repeat(64), ". 9 ".repeat(32)])
  expect pack(ready, patience: 0).stored_blocks == 2
}

// Whether a block shares one that it has to narrow, when this many costly ones come before that.
fn shares_behind(costly: Size, patience: Size) -> Bool {
  entries: List<Entry> = List.filled_by(64 * costly, entry => {
    if entry % 2 == 0 { some([u32(10 + entry / 64)]) } else { none }
  })

  pack(entries + blocks(["79 ".repeat(64), ". 9 ".repeat(32)]), patience).stored_blocks
    == costly + 1
}

test "a block gives up after just as many costly blocks as its patience" {
  patience = each(1, 16, default_patience, 1100)
  expect shares_behind(patience - 1, patience)
  expect not shares_behind(patience, patience)
}

test "values that already suit are preferred to narrowing an earlier block" {
  expect answers(pack(blocks(["12 1", "2 3", "2"])))[128..130] == [2, 3]
}

test "blocks are shared as the plain version shares them" (sample: plain.SparseSample) {
  entries = sample.entries(12 * 64 - 5)
  expected = plain.share(entries, 1024, default_patience)
  hints = pack(entries)
  expect is_faithful(hints, entries)
  expect hints.stored_blocks == expected.stored.size

  // Each block has the fewest runs that suit all of its users, unless it's smaller plain.
  for i, values in answers(hints)[..11 * 64].chunks(64).list() {
    users = expected.stored[expected.index[i]].users
    expect values == expected.stored[expected.index[i]].filling
    expect every position, value in values { is_acceptable(users[position], value) }
    width = values.map(value => value.bit_width()).max() else 0
    expect plain.count_runs(values) == plain.fewest_runs(users)
      or plain.smallest_bits(users) == 64 * width
  }
}

// A block whose first entry accepts 300 large values, which is enough to fill every lane of a
// sieve.
fn varied_block(first: u32) -> List<Entry> {
  var entries = plain.parse_block("")
  entries[0] = List.filled_by(300, i => first + u32(i))
  entries
}

test "a block with hundreds of values spends no patience on conflicts" {
  entries = varied_block(1000) + varied_block(2000) + varied_block(2100)
  expect pack(entries, patience: 2).stored_blocks == 2
  expect pack(entries, patience: 1).stored_blocks == 2
  expect is_faithful(pack(entries, patience: each(1, 2)), entries)
}

test "a compatible block is shared, however many conflicting ones come before it" {
  var entries = List<Entry>()
  count = each(1..25)
  for n in 1..=count { entries.extend(varied_block(1000 * u32(n))) }
  entries.extend(varied_block(1000 * u32(count) + 100))
  hints = pack(entries)
  expect hints.stored_blocks == count and is_faithful(hints, entries)
}

test "an entry with hundreds of values shares a block only if one of them suits" {
  (last, stored_blocks, first_answer) = each((1255, 2, 1000), (1256, 1, 1256))
  var packer = Packer.new()
  packer.add_one_of(any_of(1000, last))
  packer.add_irrelevant(63)
  packer.add_exact(1256)
  hints = packer.finish()
  expect hints.stored_blocks == stored_blocks
  expect hints.get(0) == u32(first_answer) and hints.get(64) == 1256
}

// Counts the stored blocks when a common block comes back, as `last`, after 9,000 different ones.
// In each block, only the first entry matters.
fn stored_after_return(last: [u32], window: Size?) -> Size {
  var firsts = List.filled(5000, one_of(1, [10_000, 10_001]))
  for value in 0..9000 { firsts.push(exactly(1, value)) }
  firsts.push(one_of(1, last))
  stretches = firsts.flat_map(first => [first, irrelevant(63)])
  hints = pack_stretches(stretches, Packer.new(window))
  check_answers(hints, stretches, drawn: 0)
  expect hints.get(0) == 10_000 and hints.get(896_000) == 10_000
  hints.stored_blocks
}

test "a common block from before the window is shared only if it needs no narrowing" {
  expect stored_after_return([10_000, 10_001], window: 1024) == 9001
  expect stored_after_return([10_000], window: 1024) == 9002
  expect stored_after_return([10_000], window: none) == 9001
}

// A recipe for a sparse table whose hints each fit in a byte.
data Scatter {
  seed: u32,
  max_gap: Int where 10 <= it <= 400,
  largest_value: u8,
  max_values_each: Int where 1 <= it <= 3,
}

fn Scatter.pack(self, take packer: Packer) -> Table {
  var rng = random.new(@seed)
  for _ in 0..1000 {
    packer.add_irrelevant(rng.below(@max_gap + 1))
    count = 1 + rng.below(@max_values_each)
    packer.add_one_of(List.filled_by(count, _ => u32(rng.below(Int(@largest_value) + 1))))
  }

  packer.finish()
}

test "with no options, a sparse table is about as small as with endless patience" (
  scatter: Scatter,
) {
  usual = scatter.pack(Packer.new()).bytes.size
  endless = scatter.pack(Packer.new(patience: 1_000_000)).bytes.size
  expect usual <= endless * 103 / 100
}

// The proofs would still hold if the writer and the reader changed together, but tables that have
// been shipped would be misread. This one has blocks of 1, 2, 11, 12 and 64 runs, and one is
// shared.
const first_release_table = [
  "48504b319003050220010b04020c0401400301010001c82814a8ffffffffffffff3f",
  "0623611ea9c2368f89898989890623611ea9c2369f98989898981042082184104200",
  "4c4c4c4c4c4c0819840c420621839041c8206410320819840c42062183905ac9e725",
]

fn first_release_value(entry: Int) -> u32 {
  position = entry % 64
  u32(match entry / 64 {
    0 | 5 => 0xffff_fffe + position / 40
    1 => 8 + position / 6 % 2
    2 => 8 + min(position / 5, 11) % 2
    3 => position * position % 5
    4 => 8 + (1 + position / 6) % 2
    else => 0
  })
}

test "a table that the first release saved is still read, and written, the same way" {
  saved = codec.from_hex(first_release_table.join("")) else panic("it's hex")
  values = List.filled_by(400, first_release_value)
  expect answers(Table.from_bytes(saved)) == values
  expect pack(values.map(value => some([value]))).bytes == saved
}

test "a table may be empty, or have nothing that matters" {
  var packer = Packer.new()
  size = each(0, 1, 64, 1000)
  packer.add_irrelevant(size)
  hints = packer.finish()
  expect answers(hints).size == size and hints.stored_blocks == min(size, 1)
}

test "a table in which nothing matters can have 2^56 entries" {
  var packer = Packer.new()
  packer.add_irrelevant(3)
  packer.add_irrelevant((1 << 56) - 3)
  hints = packer.finish()
  expect hints.size == 1 << 56 and hints.bytes.size < 30 and hints.get(hints.size - 1) is not none
}

test "a refusal says what's wrong" {
  expect "{NoAcceptableValue { entry: 7 }}" == "entry 7 has no acceptable value"
  expect "{LoadError.not_a_table}".contains("isn't a packed table")
  expect "{LoadError.bad_checksum}".contains("damaged or cut short")
  expect "{LoadError.malformed}".contains("don't fit together")
}

// ## Stretches

fn stretch_of(count: Size, entry: Entry) -> Stretch {
  if entry is some(values) { one_of(count, values) } else { irrelevant(count) }
}

fn entries_in(stretches: [Stretch]) -> List<Entry> {
  stretches.flat_map(each => List.filled(each.count, each.values.map(listed => copy listed[..])))
}

// A window is drawn as a byte, so that it's small.
fn packer_with(window: u8?, patience: Size) -> Packer {
  Packer.new(window.map(blocks => Int(blocks)), patience)
}

test "a stretch with no values is refused, and one of no entries adds nothing" {
  var packer = Packer.new()
  packer.add_exact(4)
  expect packer.add_stretch(each(5, 0), []) fails NoAcceptableValue { entry: 1 }
  packer.add_stretch(0, [9])
  packer.add_stretch(100_000, [6, 4])
  hints = packer.finish()
  expect answers(hints) == List.filled(100_001, u32(4))

  expect hints.bytes == pack([some([u32(4)])] + List.filled(100_000, some([u32(6), 4]))).bytes
  expect hints.bytes
    == pack_stretches([exactly(1, 4), one_of(63, [4, 6, 4]), one_of(99_937, [4, 6, 4])]).bytes
}

// Returns a stretch for each of a sample's entries. Their lengths are of every size up to 2^bits,
// and many are whole blocks.
fn stretches_of(sample: Sample, count: Size, bits: Size) -> List<Stretch> {
  var rng = random.new(sample.seed)
  sample.entries(count).map(entry => {
    length = rng.below(1 << rng.below(bits + 1))
    stretch_of(if rng.below(3) == 0 { length - length % 64 } else { length }, entry)
  })
}

test "stretches give the same bytes as their entries one at a time" (
  sample: Sample,
  patience: u8,
  window: u8?,
) {
  stretches = stretches_of(sample, 12, bits: 12)
  entries = entries_in(stretches)
  hints = pack_stretches(stretches, packer_with(window, patience))
  expect is_faithful(hints, entries)
  expect hints.bytes == pack(entries, patience, window.map(blocks => Int(blocks))).bytes
}

test "the blocks of stretches are shared as the plain version shares them" (sample: Sample) {
  stretches = stretches_of(sample, 10, bits: 9)
  entries = entries_in(stretches)
  expected = plain.share(entries, 1024, default_patience)
  hints = pack_stretches(stretches)
  expect hints.stored_blocks == expected.stored.size
  for i, value in answers(hints) {
    expect entries[i] is none or value == expected.stored[expected.index[i / 64]].filling[i % 64]
  }
}

test "adding more than 2^56 entries stops the program" {
  var packer = Packer.new()
  packer.add_stretch((1 << 56) - 1, [7])
  packer.add_exact(7)
  expect packer.finish().get((1 << 56) - 1) == 7

  call = each(0..5)
  sim.allow_panics(1)
  expect tasks.isolated(() => {
    var full = copy packer
    match call {
      0 => full.add_exact(7)
      1 => full.add_one_of([7, 8])
      2 => full.add_irrelevant(1 << 56)
      3 => full.add_stretch(1, [7])
      else => full.add_listed((1 << 56) + 1, [])
    }
  }) fails tasks.StopReport { .. }
}

// ## Vast tables

fn largest_table() -> List<u8> {
  var packer = Packer.new()
  packer.add_exact(1)
  packer.add_irrelevant((1 << 56) - 2)
  packer.add_exact(2)
  packer.finish().bytes
}

test "the largest table is small, and has both of its ends" {
  hints = Table.from_bytes(largest_table())
  expect hints.get(0) == 1 and hints.get((1 << 56) - 1) == 2 and hints.get(1 << 56) is none
  expect hints.bytes.size <= 1000
}

test "the largest table is refused if it's cut short or has any bit flipped" {
  helpers.expect_any_damage_is_refused(largest_table())
}

// A release that knows only of one layer refuses any table that doesn't begin with HPK1.
test "only a table that gains by layers has the new format" {
  expect largest_table().starts_with("HPK2")
  expect pack_stretches([exactly(1 << 56, 7)]).bytes.starts_with("HPK1")
  expect pack(List.filled_by(70 * 64, entry => some([u32(entry / 3)]))).bytes.starts_with("HPK1")
}

test "a table can have layers once it has more than 63 blocks" {
  (size, byte_count, magic) = each((4032, 27, "HPK1"), (4033, 25, "HPK2"))
  entries: List<Entry> =
    List.filled_by(size, entry => some([u32(if entry < 2048 { 1 } else { 2 })]))
  hints = pack(entries)
  expect hints.bytes.size == byte_count and hints.bytes.starts_with(magic)
  expect is_faithful(hints, entries)
}

// As with the first release's table, this stops the writer and the reader from changing together.
const first_layered_table = [
  "48504b3281080201000101010100000101818004020100010101010184808002020201010102",
  "018102f681808001030201010101010202018101b503d8fa8080400402010101010101020102",
  "02018101029703caabbd808020040209010109010102010202014100962c0102890310f0fd2f",
]

test "a layered table that has been saved is still read, and written, the same way" {
  saved = codec.from_hex(first_layered_table.join("")) else panic("it's hex")
  stretches = [
    exactly(1, 1),
    exactly(1_000_000, 300),
    irrelevant(1 << 40),
    exactly(5000, 2),
    exactly(1, 3),
  ]

  check_answers(Table.from_bytes(saved), stretches)
  expect pack_stretches(stretches).bytes == saved
}

test "the blocks at the ends of vast stretches have the fewest runs" {
  trillion = 1_000_000_000_000
  stretches = [
    one_of(100, [3, 5]),
    one_of(trillion, [5, 8]),
    exactly(1, 8),
    irrelevant(1000 * trillion),
    exactly(trillion, 7),
  ]

  hints = Table.from_bytes(pack_stretches(stretches).bytes)
  check_answers(hints, stretches)
  expect hints.size == 1_002_000_000_000_101 and hints.get(hints.size - 1) == 7
  expect hints.stored_blocks == 3 and hints.bytes.size <= 1000
  for entry in 64..128 { expect hints.get(entry) == 5 }
  for entry in trillion + 64..=trillion + 100 { expect hints.get(entry) == 8 }
}

test "vast stretches are right, small, and the same in any pieces" (
  sample: Sample,
  patience: u8,
  window: u8?,
) {
  stretches = stretches_of(sample, 16, bits: 52)
  hints = pack_stretches(stretches, packer_with(window, patience))
  check_answers(Table.from_bytes(hints.bytes), stretches)
  expect hints.bytes.size <= 1000

  var rng = random.new(sample.seed), pieces = List<Stretch>()
  for Stretch { count, values } in stretches {
    first = rng.below(count + 1)
    pieces.push(Stretch { count: first, values })
    pieces.push(stretch_of(count - first, values.map(listed => listed.reversed() + listed[..])))
  }

  expect pack_stretches(pieces, packer_with(window, patience)).bytes == hints.bytes
}

test "blocks are shared across a stretch as they are between neighbors" (
  sample: plain.SparseSample,
  patience: u8,
) {
  entries = sample.entries(8 * 64)
  var stretches = entries.map(entry => stretch_of(1, entry))
  gap = 1 << 50
  stretches.insert(4 * 64, irrelevant(gap))
  near = pack(entries, patience, window: 1)
  far = pack_stretches(stretches, packer_with(1, patience))
  expect far.stored_blocks == near.stored_blocks
  for i, entry in entries {
    expect entry is none or far.get(if i < 4 * 64 { i } else { i + gap }) == near.get(i)
  }
}

test "a forged vast table is either refused or answers every lookup" (
  sample: Sample,
  changes: List<(u16, u8)>,
) {
  var bytes = pack_stretches(stretches_of(sample, 6, bits: 52)).bytes
  bytes.truncate(bytes.size - 4)
  for (at, byte) in changes.first_items(2) { bytes[4 + Int(at) % (bytes.size - 4)] = byte }
  bytes.put_le32(crc.crc32(0, bytes))
  hints = Table.from_bytes(bytes) catch e {
    expect e == :malformed
    return
  }

  for entry in 0..hints.size by hints.size / 100 + 1 { expect hints.get(entry) is not none }
}

// ## Dense tables

// A recipe for exact entries whose blocks are of a few kinds, in an order that repeats.
data Pattern {
  seed: u32,
  kinds: Int where 1 <= it <= 20,
  period: Int where 1 <= it <= 128,
  steady: plain.Percent,
}

fn Pattern.stretches(self, blocks: Size) -> List<Stretch> {
  var rng = random.new(@seed)
  kinds: List<List<Stretch>> = List.filled_by(@kinds, _ => {
    cut = 1 + rng.below(63)
    [cut, 64 - cut].map(count => exactly(count, rng.below(8)))
  })

  var kind = 0
  order = List.filled_by(@period, _ => {
    if rng.below(100) >= @steady { kind = rng.below(@kinds) }
    kind
  })

  List.filled_by(blocks, block => block).flat_map(block => kinds[order[block % @period]])
}

test "irrelevant entries at its end never make a table much smaller" (
  pattern: Pattern,
  blocks: u8,
  gap: u16,
) {
  stretches = pattern.stretches(4 * Int(blocks))
  expect pack_stretches(stretches).bytes.size
    <= pack_stretches(stretches + [irrelevant(gap)]).bytes.size + 16
}

// Its last layer has two groups that each have one block of two runs and a width of 1.
const table_numbered_by_use = [
  "48504b32c10102400201400102a452000000104450015104140411410404ca5375",
  "f60c2c906ecf1fdf1398a400d1c0600302010102010101020160a002fa1721f5",
]

test "a table that's numbered by use is still read, and written, the same way" {
  saved = codec.from_hex(table_numbered_by_use.join("")) else panic("it's hex")
  stretches = [exactly(64, 2)] + tables.drawn_halves(192)
  expect is_faithful(Table.from_bytes(saved), entries_in(stretches))
  expect pack_stretches(stretches).bytes == saved
}

// ## Lists

fn item(entry: Int, values: [u32]) -> Item { Item { entry, values } }

test "a list in any order gives the bytes of its entries in order" {
  var items: List<Item> = [item(7, [2]), item(0, [5]), item(3, [5, 2])]
  items.swap(0, each(0..3))
  items.swap(1, each(1..3))
  hints = pack_listed(10, items)
  expect hints.size == 10 and hints.get(0) == 5 and hints.get(7) == 2
  expect hints.get(3) is some(5 | 2)
  expect hints.bytes == pack(plain.parse_block("5 . . 25 . . . 2 . .")[..10]).bytes
}

test "lists can come between and after other calls" {
  var packer = Packer.new()
  packer.add_exact(4)
  packer.add_stretch(99, [6])
  packer.add_listed(300, [item(299, [8]), item(100, [9])])
  packer.add_exact(1)
  packer.add_listed(400, [item(350, [3])])
  values = answers(packer.finish())
  expect values.size == 400
  expect [0, 99, 100, 299, 300, 350].map(entry => values[entry]) == [4, 6, 9, 8, 1, 3]
}

test "an empty list adds irrelevant entries, and can't shrink the table" {
  var packer = Packer.new()
  packer.add_listed(1000, [])
  packer.add_listed(1000, [])
  expect packer.add_listed(each(999, -1), []) fails :size_too_small
  expect packer.add_listed(999, [item(5, [])]) fails :size_too_small
  expect packer.size == 1000
  expect packer.finish().bytes == pack_stretches([irrelevant(1000)]).bytes
}

test "a refused list names its lowest bad number, and changes nothing" {
  var packer = Packer.new()
  expect packer.add_listed(100, [item(5, [1]), item(70, []), item(40, [])]) fails :no_values(40)
  expect packer.add_listed(100, [item(5, [1]), item(100, [2])]) fails :not_below_size(100)
  expect packer.add_listed(100, [item(100, [2]), item(70, [])]) fails :no_values(70)
  packer.add_exact(3)
  hints = packer.finish()
  expect hints.size == 1 and hints.bytes == pack([some([u32(3)])]).bytes
}

test "a number that's far out of range is refused, and doesn't stop the program" {
  (lowest, highest) = (Int.min_value(), Int.max_value())
  expect pack_listed(1 << 56, [item(highest, [1])]) fails e and e == :not_below_size(highest)
  expect pack_listed(9, [item(highest, [1]), item(lowest, [1])]) fails e and e == :negative(lowest)
}

test "an entry that the table already has is refused, even if it was irrelevant" {
  var packer = Packer.new()
  packer.add_exact(4)
  packer.add_irrelevant(99)
  entry = each(0, 1, 99)
  expect packer.add_listed(200, [item(150, []), item(entry, [4])]) fails e
    and e == :already_added(entry)
  expect packer.size == 100
}

// A test that calls this is run with the items in every order.
fn in_any_order(take items: List<Item>) -> List<Item> {
  for i in 1..items.size { items.swap(i, each(0..=i)) }
  items
}

test "an entry that's listed twice accepts only the values of both items" {
  hints = pack_listed(10, in_any_order([item(4, [9]), item(5, [2]), item(5, [2, 9])]))
  expect hints.get(4) == 9 and hints.get(5) == 2
  expect hints.bytes == pack_listed(10, [item(4, [9]), item(5, [2])]).bytes
}

test "a value that one item rules out isn't used to make a run" {
  items = in_any_order([item(4, [1]), item(5, [1, 2]), item(5, [2, 3])])
  expect pack_listed(10, items).get(5) == 2
}

test "items with a million values each come to the one value that they have in common" {
  low = item(5, any_of(0, 999_999))
  hints = pack_listed(10, in_any_order([low, item(5, any_of(999_999, 1_999_999))]))
  expect hints.get(5) == 999_999 and hints.bytes == pack_listed(10, [item(5, [999_999])]).bytes
}

test "items with a million values each are refused if they have none in common" {
  items = in_any_order([item(5, any_of(0, 999_999)), item(5, any_of(1_000_000, 1_999_999))])
  expect pack_listed(10, items) fails :items_disagree(5)
}

test "an item that's given twice counts once" {
  expect pack_listed(10, [item(5, [2]), item(5, [2])]).bytes
    == pack_listed(10, [item(5, [2])]).bytes
}

test "items that disagree are refused, after any other reason" {
  clash: List<Item> = [item(5, [1]), item(5, [2])]
  cases: List<(List<Item>, Text)> = [
    (clash, "entry 5 has items that disagree"),
    ([item(5, [1, 2]), item(5, [2, 3]), item(5, [1, 3])], "entry 5 has items that disagree"),
    (clash + [item(7, [])], "entry 5 has items that disagree"),
    (clash + [item(3, [])], "entry 3 has no acceptable value"),
    (clash + [item(5, [])], "entry 5 has no acceptable value"),
    ([item(10, [1]), item(10, [2])], "entry 10 isn't below the size"),
  ]

  var packer = Packer.new()
  (items, refusal) = cases[each(0..cases.size)]
  expect packer.add_listed(10, in_any_order(items)) fails e and "{e}" == refusal
  packer.add_exact(3)
  hints = packer.finish()
  expect hints.size == 1 and hints.bytes == pack([some([u32(3)])]).bytes
}

test "items with the same number are refused the same way in either order" {
  var values: List<List<u32>> = [[2], []]
  values.swap(0, each(0, 1))
  expect pack_listed(100, values.map(listed => item(5, listed))) fails :no_values(5)
  expect pack_listed(5, values.map(listed => item(5, listed))) fails :not_below_size(5)
}

test "a list can reach both ends of the largest table" {
  hints = pack_listed(1 << 56, [item((1 << 56) - 1, [2]), item(0, [1])])
  expect hints.get(0) == 1 and hints.get((1 << 56) - 1) == 2
  expect hints.bytes == largest_table()
}

test "a list's refusal says what's wrong" {
  expect "{ListError.size_too_small}" == "the size is less than the table already has"
  expect "{ListError.negative(-1)}" == "entry -1 has a negative number"
  expect "{ListError.already_added(3)}" == "entry 3 has already been added"
  expect "{ListError.not_below_size(100)}" == "entry 100 isn't below the size"
  expect "{ListError.no_values(40)}" == "entry 40 has no acceptable value"
}

test "shuffled lists give the same bytes as their entries one at a time" (
  sample: Sample,
  patience: u8,
  window: u8?,
) {
  entries = sample.entries(600)
  var packer = packer_with(window, patience)
  var rng = random.new(sample.seed)
  while packer.size < entries.size {
    size = min(packer.size + rng.below(300), entries.size)
    var items = List<Item>()
    for at in packer.size..size {
      values = entries[at] else continue

      // Some entries have two items, each with a value that the other rules out.
      if rng.below(2) == 0 {
        items.push(item(at, values))
      } else {
        items.extend([item(at, values + [6]), item(at, [u32(7)] + values)])
      }
    }

    // A refusal comes first, and has to leave no trace.
    rng.shuffle(edit items)
    expect packer.add_listed(size, items + [item(size, [1])]) fails e and e == :not_below_size(size)
    packer.add_listed(size, items)
  }

  expect packer.finish().bytes == pack(entries, patience, window.map(blocks => Int(blocks))).bytes
}

// There are so few numbers and values that items often share them.
data Clash { entry: Int where 0 <= it < 4, values: List<u8> where 1 <= it.size <= 6 }

test "every item accepts its entry's answer, unless no value suits them all" (
  clashes: List<Clash>,
) {
  items = clashes.first_items(8).map(c => item(c.entry, c.values.map(value => u32(value % 3))))
  agreed = List.filled_by(4, entry => {
    [u32(0), 1, 2].filter(value => items.all(i => i.entry != entry or i.values.has(value)))
  })

  if agreed.find_where(values => values.is_empty()) is some(entry) {
    expect pack_listed(4, items) fails e and "{e}" == "entry {entry} has items that disagree"
  } else {
    values = answers(pack_listed(4, items))
    expect every listed in items { listed.values.has(values[listed.entry]) }
  }
}
