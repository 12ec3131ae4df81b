import ./src/plain { Entry, Sample, is_acceptable }

fn pack(entries: [Entry]) -> Table {
  var packer = Packer.new()
  for entry in entries {
    match entry {
      none => packer.add_irrelevant()
      some([value]) => packer.add_exact(value)
      some(values) => packer.add_one_of(values)
    }
  }

  packer.finish()
}

fn answers(hints: Table) -> List<u32> {
  List.filled_by(hints.size, entry => hints.get(entry) else panic("entry {entry} is missing"))
}

fn is_faithful(hints: Table, entries: [Entry]) -> Bool {
  values = answers(hints)
  values.size == entries.size and every i, entry in entries { is_acceptable(entry, values[i]) }
}

test "free choices go to make a run" {
  var packer = Packer.new()
  packer.add_one_of([2, 7])
  packer.add_irrelevant(3)
  packer.add_exact(7)
  expect answers(packer.finish()) == [7, 7, 7, 7, 7]
}

test "every answer is acceptable, and the same after saving" (sample: Sample, size: u8) {
  entries = sample.entries(3 * Int(size))
  hints = pack(entries)
  expect is_faithful(hints, entries)
  expect answers(Table.from_bytes(hints.bytes)) == answers(hints)
}

test "exact entries come back exactly, wherever the table ends" {
  for size in [0, 1, 63, 64, 65, 128, 129] {
    values = List.filled_by(size, i => u32.wrap(i * 0x9e37_79b9))
    hints = pack(values.map(value => some([value])))
    expect answers(hints) == values and hints.get(size) is none
  }
}

test "irrelevant entries can be added in bulk" (gaps: List<u8>) {
  var packer = Packer.new(), entries = List<Entry>()
  for i, gap in gaps {
    packer.add_irrelevant(gap)
    packer.add_exact(u32(i))
    entries.grow_by(gap, none)
    entries.push([u32(i)])
  }

  expect packer.finish().bytes == pack(entries).bytes
}

test "an entry with no values is refused, and the packer carries on" {
  var packer = Packer.new()
  packer.add_exact(4)
  expect packer.add_one_of([]) fails NoAcceptableValue { entry: 1 }
  packer.add_exact(5)
  expect answers(packer.finish()) == [4, 5]
}
