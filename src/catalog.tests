import ./plain { SparseSample, block_of }

// There are enough blocks for a value to start rare and become common.
test "a catalog leaves just the compatible blocks" (sample: SparseSample) {
  count = max_rare + 10
  blocks = sample.entries(count * 64).chunks(64).map(entries => copy entries)
  var catalog = Catalog.of([])
  for i, entries in blocks {
    // What was in the slot before must leave no trace.
    before = block_of(blocks[count - 1 - i])
    catalog.add(14 * i, before)
    catalog.change(14 * i, before, block_of(entries))
  }

  for wanted in [blocks[0], blocks[count - 1], plain.parse_block("")] {
    var expected = List<Slot>()
    for i, entries in blocks {
      if plain.intersection(entries, wanted) is not none { expected.push(14 * i) }
    }

    expect sieve.slots(catalog.candidates(block_of(wanted)) else empty_row).list() == expected
  }
}

test "a conflict at any one position strikes a block out" {
  for position in 0..64 {
    before = ". ".repeat(position)
    var catalog = Catalog.of([])
    catalog.add(sieve.capacity - 1, block_of(plain.parse_block(before + "12")))
    expect catalog.candidates(block_of(plain.parse_block(before + "29"))) is not none
    expect catalog.candidates(block_of(plain.parse_block(before + "039"))) is none
  }
}
