import random

import ./plain { Entry, Percent, block_of }

// A recipe for blocks whose values are anywhere in a u32. A sieve can't tell many of those apart.
data Crowd {
  seed: u32,
  different_values: Int where 2 <= it <= 400,
  values_each: Int where 1 <= it <= 24,
  irrelevant: Percent,
}

fn Crowd.blocks(self, count: Size) -> List<Block> {
  var rng = random.new(@seed)
  values = List.filled_by(@different_values, _ => u32(rng.below(1 << 32)))
  List.filled_by(count, _ => {
    entries: List<Entry> = List.filled_by(64, _ => {
      if rng.below(100) < @irrelevant { return none }
      some(List.filled_by(@values_each, _ => values[rng.below(values.size)]))
    })

    block_of(entries)
  })
}

// Counts the blocks that a shelf's search offers a newcomer, though they conflict with it.
fn false_leads(shelf: Shelf, newcomer: Newcomer) -> Int {
  wanted = newcomer.alone.block
  if newcomer.patience == 0 {
    row = shelf.filling_finder.candidates(wanted, newcomer.query) else return 0
    sieve.slots(row).filter(slot => shelf.fillings[slot].intersection(wanted) is none).size
  } else {
    row = shelf.block_finder.candidates(wanted, newcomer.query) else return 0
    sieve.slots(row).filter(slot => shelf.blocks[slot].block.intersection(wanted) is none).size
  }
}

// Comparing two blocks can cost more than searching a thousand, so it mustn't be done pair by pair.
test "whatever the values, a shelf compares few blocks that turn out to conflict" (crowd: Crowd) {
  count = 120
  patience = each(0, count)
  var shelf = Shelf.new(count), compared = 0
  for block in crowd.blocks(count) {
    var newcomer = Newcomer.new(block, patience)
    (leads, stored) = (false_leads(shelf, newcomer), shelf.blocks.size)

    // A block that's stored by itself has followed every lead.
    if shelf.place(edit newcomer) == stored { compared += leads }
  }

  expect compared <= 8 * count
}

test "blocks are placed as the plain version places them, whenever catalogs take over" (
  sample: plain.SparseSample,
  patience: u8,
  change_at: u8,
) {
  count = 12
  entries = sample.entries(count * 64)
  expected = plain.share(entries, count, patience % 4)
  var shelf = Shelf.new(count)
  for i, chunk in entries.chunks(64).list() {
    if i == change_at % 12 { shelf.use_catalogs() }
    var newcomer = Newcomer.new(block_of(chunk), patience % 4)
    expect shelf.place(edit newcomer) == expected.index[i]
  }
}

fn refusal(host: Stored, newcomer: Stored) -> stored.Refusal? {
  _ = host.shared_with(newcomer) catch e { return e }
  none
}

test "only blocks that are too costly to share can use up a newcomer's patience" (crowd: Crowd) {
  count = 16
  patience = each(1, 3)
  var shelf = Shelf.new(count)
  for block in crowd.blocks(count) {
    var newcomer = Newcomer.new(block, patience)
    refusals = shelf.blocks.map(host => refusal(host, newcomer.alone))
    costly = refusals.count(each => each == :too_costly)
    is_shared = shelf.place(edit newcomer) != refusals.size
    expect patience - newcomer.patience <= costly
    if costly < patience { expect is_shared == refusals.has(none) }
  }
}
