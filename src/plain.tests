// Slow and obvious versions of the package's rules, and blocks to try them on.
import random

import ./block { Block, Draft }

// An entry's acceptable values, or none if it's irrelevant.
pub type Entry = List<u32>?

pub fn is_acceptable(entry: Entry, value: u32) -> Bool {
  if entry is some(values) { values.has(value) } else { true }
}

// The sets of values that samples draw from. They reach both ends of a u32.
pub table Alphabet | values: List<u32> {
  zero             | [0]
  two              | [0, 1]
  four             | [0, 1, 2, 3]
  scattered        | [0, 1, 5, 63, 64, 255, 256, 257, 70_000, 0xffff_ffff]
  large            | [0x8000_0000, 0xffff_fffe, 0xffff_ffff]
}

pub type Percent = Int where 0 <= it <= 100

// A recipe for random entries. An entry's values come in any order, and may repeat.
pub data Sample {
  seed: u32,
  alphabet: Alphabet,
  irrelevant: Percent,
  // How often an entry accepts the same first value as the one before, which makes for long runs.
  steady: Percent,
  extra_values: Int where 0 <= it <= 3,
}

pub fn Sample.entries(self, count: Size) -> List<Entry> {
  values = @alphabet.values
  var rng = random.new(@seed), entries = List<Entry>()
  var first = values[rng.below(values.size)]
  for _ in 0..count {
    if rng.below(100) >= @steady { first = values[rng.below(values.size)] }
    var acceptable: List<u32> = [first]
    for _ in 0..rng.below(@extra_values + 1) { acceptable.push(values[rng.below(values.size)]) }
    entries.push(if rng.below(100) < @irrelevant { none } else { acceptable })
  }

  entries
}

// Reads entries such as "1 . 23", where "." is irrelevant and "23" accepts 2 or 3. It's padded to a
// whole block with irrelevant ones.
pub fn parse_block(text: Str) -> List<Entry> {
  var entries = List<Entry>()
  for word in text.words() {
    entries.push(if word == "." { none } else { word.bytes.map(digit => u32(digit - '0')) })
  }

  entries.grow_to(64, none)
  entries
}

pub fn block_of(entries: [Entry]) -> Block {
  var draft = Draft.new()
  for position, entry in entries {
    for value in entry else [] { draft.allow(position, value) }
  }

  draft.take_block()
}

// Returns a block's entries, each with its values in the order of the columns.
pub fn entries_of(block: Block) -> List<Entry> {
  List.filled_by(64, position => {
    if (block.irrelevant >> position) & 1 == 1 { return none }
    some(block.columns.filter(column => (column.entries >> position) & 1 == 1).map(c => c.value))
  })
}

pub fn tidied(entries: [Entry]) -> List<Entry> {
  entries.map(entry => entry.map(values => Set.of(values).keys().sorted()))
}

// The textbook table: the fewest runs that fill the entries so far and end with each value. It only
// uses values below `limit`, and returns none if those won't do.
pub fn fewest_runs(entries: [Entry], limit: Int = 1 << 32) -> Int? {
  var values = Set.of([u32(0)])
  for entry in entries {
    values.extend((entry else []).filter(value => value < limit))
  }

  var runs: List<Int?> = List.filled(values.size, some(1)), best = 1
  for entry in entries {
    for i, value in values.keys() {
      runs[i] = if not is_acceptable(entry, value) {
        none
      } else if runs[i] is some(continuing) {
        min(continuing, best + 1)
      } else {
        best + 1
      }
    }

    best = try runs.filter_map(count => count).min()
  }

  best
}

pub fn count_runs(values: [u32]) -> Int { values.chunks_by(value => value).size }

// The bits that the format takes for a block, where `runs` is 64 for a plain one.
fn stored_bits(runs: Int, width: Int) -> Int {
  runs * width + if runs == 64 { 0 } else { min((runs - 1) * 6, 63) }
}

// The size of a block in its fewest runs or plain, whichever is smaller, at the best width.
pub fn smallest_bits(entries: [Entry]) -> Int {
  fewest = fewest_runs(entries) else panic("an entry has no value")
  var widths = Set.of([0])
  for entry in entries {
    widths.extend((entry else []).map(value => value.bit_width()))
  }

  var smallest = stored_bits(64, 32)
  for width in widths {
    runs = fewest_runs(entries, 1 << width) else continue
    smallest = min(smallest, stored_bits(64, width))
    if runs == fewest { smallest = min(smallest, stored_bits(runs, width)) }
  }

  smallest
}

// The values that each entry has in common, or none if some entry has none.
pub fn intersection(a: [Entry], b: [Entry]) -> List<Entry>? {
  var both = List<Entry>()
  for i, entry in a {
    common = if entry is some(values) {
      some(values.filter(v => is_acceptable(b[i], v)))
    } else {
      b[i]
    }

    if common is some([]) { return none }
    both.push(common)
  }

  both
}

// A stored block is what all of its users accept.
pub data Sharing { stored: List<List<Entry>>, index: List<Int> }

// Gives each block to the first stored one that can take it without costing more than it saves.
pub fn share(entries: [Entry]) -> Sharing {
  var stored = List<List<Entry>>(), index = List<Int>()
  for chunk in entries.chunks(64) {
    var block = copy chunk
    block.grow_to(64, none)
    host = stored.find_where(earlier => {
      intersection(earlier, block) is some(both)
        and smallest_bits(both) <= smallest_bits(earlier) + smallest_bits(block)
    })

    index.push(host else stored.size)
    if host is some(number) {
      stored[number] = intersection(stored[number], block) else panic("they're compatible")
    } else {
      stored.push(block)
    }
  }

  Sharing { stored, index }
}

// A sample in which so few entries matter that its blocks are often compatible.
pub type SparseSample = Sample where it.irrelevant >= 60
