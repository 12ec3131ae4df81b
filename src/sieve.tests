import ./plain { SparseSample, block_of, parse_block }

fn is_candidate(sieve: Sieve, block: Block, slot: Slot) -> Bool {
  sieve.candidates(Query.new(block)) is some(row) and (row[slot / 64] >> (slot % 64)) & 1 == 1
}

test "a conflict at any one position strikes a block out" {
  for position in 0..64 {
    before = ". ".repeat(position)
    var sieve = Sieve.new()
    sieve.add(capacity - 1, block_of(parse_block(before + "12")))
    expect is_candidate(sieve, block_of(parse_block(before + "29")), capacity - 1)
    expect sieve.candidates(Query.new(block_of(parse_block(before + "039")))) is none
  }
}

test "no compatible block is missed, and with small values no other is left" (
  sample: SparseSample,
) {
  blocks = sample.entries(12 * 64).chunks(64).map(entries => copy entries)
  var sieve = Sieve.new()
  for i, entries in blocks {
    // What was in the slot before must leave no trace.
    sieve.add(93 * i, block_of(blocks[0]))
    sieve.change(93 * i, block_of(blocks[0]), block_of(entries))
  }

  has_small_values = sample.alphabet.values.all(value => value < 64)
  for wanted in blocks {
    expect not is_candidate(sieve, block_of(wanted), 1)
    for i, entries in blocks {
      is_compatible = plain.intersection(entries, wanted) is not none
      if is_compatible or has_small_values {
        expect is_candidate(sieve, block_of(wanted), 93 * i) == is_compatible
      }
    }
  }
}
