import ./plain { Entry, Sample, block_of, is_acceptable, parse_block }

fn shape_of(text: Str) -> Shape { best_plan(block_of(parse_block(text))).shape() }

// Stores a block between bits that are all ones, and reads each entry back.
fn round_trip(entries: [Entry], at: Size) -> List<u32> {
  block = block_of(entries)
  plan = best_plan(block)
  var out = low_bits.Writer.new()
  out.put(-1, at)
  write(block, plan, edit out)
  for _ in 0..3 { out.put(-1, 32) }
  bytes = out.finish()
  expect bytes.size == (at + plan.shape().bits() + 96).ceil_div(8)
  List.filled_by(64, position => read(bytes, at, plan.shape(), position))
}

fn bytes_of(text: Str) -> List<u8> {
  block = block_of(parse_block(text))
  var out = low_bits.Writer.new()
  write(block, best_plan(block), edit out)
  out.finish()
}

test "a listed block, worked by hand" {
  // Runs start at 3 and 4, and the values are 1, 2 and 3.
  expect bytes_of("1 1 . 2 3") == [0b00_000011, 0b10_01_0001, 0b11]
}

test "a bitmap block and a plain one, worked by hand" {
  // Runs start at 1 to 11. The 4-bit values 8 and 9 follow from bit 63, so each byte is 0x98 / 2.
  bitmap: List<u8> = [0xff, 0b111, 0, 0, 0, 0, 0, 0, 0x4c, 0x4c, 0x4c, 0x4c, 0x4c, 0x4c]
  expect bytes_of("8 9 ".repeat(6)) == bitmap
  expect bytes_of("0 1 2 3 ".repeat(16)) == List.filled(16, 0b11_10_01_00)
}

test shape_of {
  ""        => Shape { runs: 1, width: 0 }
  "09 . 90" => Shape { runs: 1, width: 0 }
  // A wide value is taken to save a run, and not otherwise.
  "19 29"   => Shape { runs: 1, width: 4 }
  "1 19 09" => Shape { runs: 2, width: 1 }
}

test "a block is plain only if runs would be larger" {
  expect shape_of("0 1 ".repeat(5)) == Shape { runs: 10, width: 1 }
  expect shape_of("0 1 ".repeat(5) + "0") == Shape { runs: 64, width: 1 }
}

test "every number of runs reads back, at every alignment" {
  for count in 1..=64 {
    values = List.filled_by(64, position => u32(0xffff_ffff - position * count / 64))
    entries: List<Entry> = values.map(value => some([value]))
    for at in 0..8 { expect round_trip(entries, at) == values }
  }
}

test "a stored block is acceptable, and as small as the format allows" (sample: Sample, at: u8) {
  entries = sample.entries(64)
  values = round_trip(entries, at % 8)
  for position, entry in entries { expect is_acceptable(entry, values[position]) }

  shape = best_plan(block_of(entries)).shape()
  expect shape.bits() == plain.smallest_bits(entries)
  if shape.layout() is not :plain {
    expect plain.count_runs(values) == shape.runs and shape.runs == plain.fewest_runs(entries)
  }
}
