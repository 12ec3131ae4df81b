// Slow and obvious versions of the package's rules, and blocks to try them on.
import random

import ./block { Block, Draft }
import ./index { Index, Spans }
import ./packed

// An entry's acceptable values, or none if it's irrelevant.
pub type Entry = List<u32>?

pub fn is_acceptable(entry: Entry, value: u32) -> Bool {
  if entry is some(values) { values.has(value) } else { true }
}

// The sets of values that samples draw from. They reach both ends of a u32.
pub table Alphabet | values: List<u32> {
  zero             | [0]
  two              | [0, 1]
  four             | [0, 1, 2, 3]
  scattered        | [0, 1, 5, 63, 64, 255, 256, 257, 70_000, 0xffff_ffff]
  large            | [0x8000_0000, 0xffff_fffe, 0xffff_ffff]
}

pub type Percent = Int where 0 <= it <= 100

// A recipe for random entries. An entry's values come in any order, and may repeat.
pub data Sample {
  seed: u32,
  alphabet: Alphabet,
  irrelevant: Percent,
  // How often an entry accepts the same first value as the one before, which makes for long runs.
  steady: Percent,
  extra_values: Int where 0 <= it <= 3,
}

pub fn Sample.entries(self, count: Size) -> List<Entry> {
  values = @alphabet.values
  var rng = random.new(@seed), entries = List<Entry>()
  var first = values[rng.below(values.size)]
  for _ in 0..count {
    if rng.below(100) >= @steady { first = values[rng.below(values.size)] }
    var acceptable: List<u32> = [first]
    for _ in 0..rng.below(@extra_values + 1) { acceptable.push(values[rng.below(values.size)]) }
    entries.push(if rng.below(100) < @irrelevant { none } else { acceptable })
  }

  entries
}

// Reads entries such as "1 . 23", where "." is irrelevant and "23" accepts 2 or 3. It's padded to a
// whole block with irrelevant ones.
pub fn parse_block(text: Str) -> List<Entry> {
  var entries = List<Entry>()
  for word in text.words() {
    entries.push(if word == "." { none } else { word.bytes.map(digit => u32(digit - '0')) })
  }

  entries.grow_to(64, none)
  entries
}

pub fn block_of(entries: [Entry]) -> Block {
  var draft = Draft.new()
  for position, entry in entries {
    for value in entry else [] { draft.allow(position, value) }
  }

  draft.take_block()
}

// Returns a table of one layer, whose index has these saved numbers.
pub fn flat_table(writer: packed.Writer, size: Size, numbers: [u32]) -> List<u8> {
  var spans = Spans.new()
  for _ in numbers { spans.push() }
  packed.save([writer.finish(size, Index { spans, numbers })])
}

// Returns a block's entries, each with its values in the order of the columns.
pub fn entries_of(block: Block) -> List<Entry> {
  List.filled_by(64, position => {
    if (block.irrelevant >> position) & 1 == 1 { return none }
    some(block.columns.filter(column => (column.entries >> position) & 1 == 1).map(c => c.value))
  })
}

pub fn tidied(entries: [Entry]) -> List<Entry> {
  entries.map(entry => entry.map(values => Set.of(values).keys().sorted()))
}

// The textbook table: the fewest runs that fill the entries so far and end with each value. It only
// uses values below `limit`, and returns none if those won't do.
pub fn fewest_runs(entries: [Entry], limit: Int = 1 << 32) -> Int? {
  var values = Set.of([u32(0)])
  for entry in entries {
    values.extend((entry else []).filter(value => value < limit))
  }

  var runs: List<Int?> = List.filled(values.size, some(1)), best = 1
  for entry in entries {
    for i, value in values.keys() {
      runs[i] = if not is_acceptable(entry, value) {
        none
      } else if runs[i] is some(continuing) {
        min(continuing, best + 1)
      } else {
        best + 1
      }
    }

    best = try runs.filter_map(count => count).min()
  }

  best
}

pub fn count_runs(values: [u32]) -> Int { values.chunks_by(value => value).size }

// The bits that the format takes for a block, where `runs` is 64 for a plain one.
fn stored_bits(runs: Int, width: Int) -> Int {
  runs * width + if runs == 64 { 0 } else { min((runs - 1) * 6, 63) }
}

// The least width at which the entries can be filled with this many runs.
fn narrowest(entries: [Entry], runs: Int) -> Int {
  var widths = Set.of([0])
  for entry in entries {
    widths.extend((entry else []).map(value => value.bit_width()))
  }

  widths.keys().sorted().first_where(width => {
    fewest_runs(entries, 1 << width) is some(needed) and needed <= runs
  }) else panic("no width will do")
}

// A block's runs and width: its fewest runs, or 64 if it's smaller plain.
fn smallest_shape(entries: [Entry]) -> (Int, Int) {
  fewest = fewest_runs(entries) else panic("an entry has no value")
  (width, plain_width) = (narrowest(entries, fewest), narrowest(entries, 64))
  if stored_bits(64, plain_width) < stored_bits(fewest, width) {
    (64, plain_width)
  } else {
    (fewest, width)
  }
}

pub fn smallest_bits(entries: [Entry]) -> Int {
  (runs, width) = smallest_shape(entries)
  stored_bits(runs, width)
}

// The values that a block is stored with. Each run is as long as it can be, and has the least
// value.
pub fn filling(entries: [Entry]) -> List<u32> {
  (runs, width) = smallest_shape(entries)
  var values = List<u32>()
  while values.size < 64 {
    rest = if runs == 64 { entries[values.size..values.size + 1] } else { entries[values.size..] }
    choices = (rest.filter_map(entry => entry).first() else [0]).sorted()
    var best: u32 = 0, longest = 0
    for value in choices.filter(value => value.bit_width() <= width) {
      length = rest.find_where(entry => not is_acceptable(entry, value)) else rest.size
      if length > longest { (best, longest) = (value, length) }
    }

    values.grow_by(longest, best)
  }

  values
}

// The values that each entry has in common, or none if some entry has none.
pub fn intersection(a: [Entry], b: [Entry]) -> List<Entry>? {
  var both = List<Entry>()
  for i, entry in a {
    common = if entry is some(values) {
      some(values.filter(v => is_acceptable(b[i], v)))
    } else {
      b[i]
    }

    if common is some([]) { return none }
    both.push(common)
  }

  both
}

// `users` is the values that all of a stored block's users accept.
pub data Host { users: List<Entry>, filling: List<u32> }
pub data Sharing { stored: List<Host>, index: List<Int> }

// Places the blocks one at a time, by trying each stored block in turn.
pub fn share(entries: [Entry], shelf_capacity: Size, patience: Size) -> Sharing {
  var stored = List<Host>(), index = List<Int>()
  for chunk in entries.chunks(64) {
    var users = copy chunk
    users.grow_to(64, none)
    number = find_host(stored, users, shelf_capacity, patience) else stored.size
    index.push(number)
    if number < stored.size {
      users = intersection(stored[number].users, users) else panic("they're compatible")
      stored[number] = Host { filling: filling(users), users }
    } else {
      stored.push(Host { filling: filling(users), users })
    }
  }

  Sharing { stored, index }
}

fn find_host(stored: [Host], block: [Entry], shelf_capacity: Size, patience: Size) -> Int? {
  var too_costly = 0
  for first in 0..stored.size by shelf_capacity {
    shelf = stored[first..min(first + shelf_capacity, stored.size)]
    for slot, host in shelf {
      if every i, entry in block { is_acceptable(entry, host.filling[i]) } { return first + slot }
    }

    for slot, host in shelf {
      if too_costly == patience { break }
      both = intersection(host.users, block) else continue
      if smallest_bits(both) <= smallest_bits(host.users) + smallest_bits(block) {
        return first + slot
      }

      too_costly += 1
    }
  }

  none
}

// A sample in which so few entries matter that its blocks are often compatible.
pub type SparseSample = Sample where it.irrelevant >= 60

// A recipe for blocks that mix wide entries with narrow and irrelevant ones. Its wide sets overlap,
// interleave or lie apart, and the narrow values are in some of them.
pub data Mix { seed: u32, irrelevant: Percent, wide: Percent, longest: Int where 1 <= it <= 64 }

pub fn Mix.blocks(self, count: Size) -> List<Block> {
  var rng = random.new(@seed)
  sets = List.filled_by(3, _ => {
    (first, step) = (rng.below(1 << rng.below(12)), 1 + rng.below(3))
    List.filled_by(255 + rng.below(50), i => u32(first + i * step))
  })

  narrow = [u32(rng.below(1 << rng.below(12))), sets[0][rng.below(255)], sets[1][rng.below(255)]]
  List.filled_by(count, _ => {
    var entries = List<Entry>()
    while entries.size < 64 {
      entry: Entry = if rng.below(100) < @irrelevant {
        none
      } else if rng.below(100) < @wide {
        sets[rng.below(3)]
      } else {
        some([narrow[rng.below(3)], narrow[rng.below(3)]])
      }

      entries.grow_by(1 + rng.below(@longest), entry)
    }

    block_of(entries[..64])
  })
}
