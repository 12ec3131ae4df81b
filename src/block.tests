import ./plain { Sample, block_of, entries_of, parse_block, tidied }

test "a block has a column for each value that's mentioned" {
  expect block_of(parse_block("3 . 31")) == Block {
    irrelevant: ~u64(0b101),
    columns: [Column { value: 1, entries: 0b100 }, Column { value: 3, entries: 0b101 }],
  }
}

test "a block holds just what was allowed, in rising order" (sample: Sample) {
  entries = sample.entries(block_size)
  expect entries_of(block_of(entries)) == tidied(entries)
}

test "a draft keeps nothing of the block before" {
  var draft = Draft.new()
  for value in [u32(0), 255, 256] { draft.allow(63, value) }
  _ = draft.take_block()
  draft.allow(0, 255)
  expect draft.take_block()
    == Block { irrelevant: ~u64(1), columns: [Column { value: 255, entries: 1 }] }
}

test "an intersection has the values in common, if every entry has one" (sample: Sample) {
  entries = sample.entries(2 * block_size)
  (a, b) = (entries[..block_size], entries[block_size..])
  expect block_of(a).intersection(block_of(b)) == plain.intersection(a, b).map(e => block_of(e))
  expect block_of(a).intersection(block_of(a)) == block_of(a)
}

test "a block allows a filling if every entry accepts its value" (sample: plain.SparseSample) {
  entries = sample.entries(2 * block_size)
  wanted = entries[..block_size]
  for values in [plain.filling(wanted), plain.filling(entries[block_size..])] {
    is_acceptable = every i, value in values { plain.is_acceptable(wanted[i], value) }
    expect block_of(wanted).allows(block_of(values.map(value => some([value])))) == is_acceptable
  }
}
