import random

import ./helpers { stored_of }
import ./plain { Entry, Percent, block_of }

// A recipe for blocks whose values are anywhere in a u32. A sieve can't tell many of those apart.
data Crowd {
  seed: u32,
  different_values: Int where 2 <= it <= 400,
  values_each: Int where 1 <= it <= 24,
  irrelevant: Percent,
}

fn Crowd.blocks(self, count: Size) -> List<Block> {
  var rng = random.new(@seed)
  values = List.filled_by(@different_values, _ => u32(rng.below(1 << 32)))
  List.filled_by(count, _ => {
    entries: List<Entry> = List.filled_by(64, _ => {
      if rng.below(100) < @irrelevant { return none }
      some(List.filled_by(@values_each, _ => values[rng.below(values.size)]))
    })

    block_of(entries)
  })
}

// Counts the blocks that a shelf's search offers a newcomer, though they conflict with it.
fn false_leads(shelf: Shelf, newcomer: Newcomer) -> Int {
  wanted = newcomer.alone.block
  if newcomer.patience == 0 {
    row = shelf.filling_finder.candidates(newcomer.alone, newcomer.query) else return 0
    sieve.slots(row).filter(slot => shelf.fillings[slot].intersection(wanted) is none).size
  } else {
    row = shelf.block_finder.candidates(newcomer.alone, newcomer.query) else return 0
    sieve.slots(row).filter(slot => shelf.blocks[slot].block.intersection(wanted) is none).size
  }
}

// Comparing two blocks can cost more than searching a thousand, so it mustn't be done pair by pair.
test "whatever the values, a shelf compares few blocks that turn out to conflict" (crowd: Crowd) {
  count = 120
  patience = each(0, count)
  var shelf = Shelf.new(count), compared = 0
  for block in crowd.blocks(count) {
    var newcomer = Newcomer.new(block, patience)
    (leads, stored) = (false_leads(shelf, newcomer), shelf.blocks.size)

    // A block that's stored by itself has followed every lead.
    if shelf.place(edit newcomer) == stored { compared += leads }
  }

  expect compared <= 8 * count
}

test "blocks are placed as the plain version places them, whenever catalogs take over" (
  sample: plain.SparseSample,
  patience: u8,
  change_at: u8,
) {
  count = 12
  entries = sample.entries(count * 64)
  expected = plain.share(entries, count, patience % 4)
  var shelf = Shelf.new(count)
  for i, chunk in entries.chunks(64).list() {
    if i == change_at % 12 { shelf.use_catalogs(:sketches) }
    var newcomer = Newcomer.new(block_of(chunk), patience % 4)
    expect shelf.place(edit newcomer) == expected.index[i]
  }
}

fn refusal(host: Stored, newcomer: Stored) -> stored.Refusal? {
  _ = host.shared_with(newcomer) catch e { return e }
  none
}

test "only blocks that are too costly to share can use up a newcomer's patience" (crowd: Crowd) {
  count = 16
  patience = each(1, 3)
  var shelf = Shelf.new(count)
  for block in crowd.blocks(count) {
    var newcomer = Newcomer.new(block, patience)
    refusals = shelf.blocks.map(host => refusal(host, newcomer.alone))
    costly = refusals.count(each => each == :too_costly)
    is_shared = shelf.place(edit newcomer) != refusals.size
    expect patience - newcomer.patience <= costly
    if costly < patience { expect is_shared == refusals.has(none) }
  }
}

// Places a block by comparing the whole of it with each stored one in turn.
fn place_plainly(edit hosts: List<Stored>, newcomer: Stored, patience: Size) -> Slot {
  var host = hosts.find_where(each => newcomer.block.allows(shape.filling(each.block, each.plan)))
  var too_costly = 0
  for slot, each in hosts {
    if host is not none or too_costly == patience { break }
    match refusal(each, newcomer) {
      none => host = slot
      some(:too_costly) => too_costly += 1
      some(:conflict) => {}
    }
  }

  if host is some(slot) {
    hosts[slot] = hosts[slot].shared_with(newcomer)
    return slot
  }

  hosts.push(newcomer)
  hosts.size - 1
}

test "outlines change no block's place or values, whatever the finders' detail" (
  mix: plain.Mix,
  patience: u8,
  change_at: [u8; 2],
) {
  count = 8
  var shelf = Shelf.new(count), hosts = List<Stored>()
  for i, block in mix.blocks(count) {
    if i == change_at[0] % 8 { shelf.use_catalogs(:sketches) }
    if i == change_at[1] % 12 { shelf.use_catalogs(:whole_blocks) }
    var newcomer = Newcomer.new(block, patience % 4)
    expect shelf.place(edit newcomer) == place_plainly(edit hosts, stored_of(block), patience % 4)
  }

  expect shelf.blocks.map(each => each.block) == hosts.map(each => each.block)
}

test "a shelf lists wide entries in full only once their false leads have cost as much" {
  var shelf = Shelf.new(sieve.capacity)
  for n in 0..400 {
    var newcomer = Newcomer.new(block_of([some(List.filled_by(300, i => u32(300 * n + i)))]), 1)
    expect shelf.place(edit newcomer) == n
    if n == 100 { expect shelf.block_finder is :exact(_, :sketches) }
  }

  expect shelf.block_finder is :exact(_, :whole_blocks)
}
