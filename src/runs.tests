import ./plain { Entry, Sample, block_of, is_acceptable, parse_block }

// Returns the value that's chosen for each entry.
fn fill(entries: [Entry]) -> List<u32> {
  block = block_of(entries)
  starts = fewest_runs(block.irrelevant, block.columns) else panic("every entry has a value")
  values = run_values(block.irrelevant, block.columns, starts)
  List.filled_by(64, position => values[(starts <<% (63 - position)).count_ones() - 1])
}

test "a run takes the value that lasts longest" {
  expect fill(parse_block("12 . 123 23 34 4 ."))[..7] == [2, 2, 2, 2, 4, 4, 4]
}

test "irrelevant entries join their neighbors" {
  expect fill(parse_block("")) == List.filled(64, 0)
  expect fill(parse_block(". . 7 . 7")) == List.filled(64, 7)
}

test "every entry can be a run of its own" {
  expect fill(parse_block("5 6 ".repeat(32))) == List.filled_by(64, i => u32(5 + i % 2))
}

test "there are no runs if an entry's values are left out" {
  block = block_of(parse_block("1 . 2"))
  expect fewest_runs(block.irrelevant, block.columns[..1]) is none
}

test "the values are acceptable, and make as few runs as the textbook table" (sample: Sample) {
  entries = sample.entries(64)
  values = fill(entries)
  for position, entry in entries { expect is_acceptable(entry, values[position]) }
  expect plain.count_runs(values) == plain.fewest_runs(entries)
}

// This doesn't rely on any recurrence: it tries every filling of every block of four entries.
test "no filling of a small block has fewer runs" {
  sets = parse_block(". 0 1 2 01 02 12")[..7]
  for choice in 0..7.pow(4) {
    entries = List.filled_by(4, i => sets[choice / 7.pow(i) % 7])
    var fewest = 4
    for filling in 0..3.pow(4) {
      values = List.filled_by(4, i => u32(filling / 3.pow(i) % 3))
      if every i, value in values { is_acceptable(entries[i], value) } {
        fewest = min(fewest, plain.count_runs(values))
      }
    }

    expect plain.count_runs(fill(entries)) == fewest
  }
}
