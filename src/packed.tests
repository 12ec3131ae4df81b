import leb128

import ./block { Block }
import ./helpers { stored_of }
import ./plain { Sample, block_of, is_acceptable, parse_block }

fn write_table(blocks: [Block], size: Size, index: [u32]) -> List<u8> {
  var writer = Writer.new()
  for block in blocks { writer.add(stored_of(block)) }
  plain.flat_table(writer, size, writer.renumber(index))
}

// A table with a block of each layout, and two of one shape.
fn varied_table() -> List<u8> {
  texts: List<Text> = ["1 2", "8 9 ".repeat(8), "0 1 ".repeat(32), "2 1", ""]
  write_table(texts.map(text => block_of(parse_block(text))), 380, [0, 1, 2, 3, 4, 1])
}

fn sealed(body: [u8], magic: Str = flat_magic) -> List<u8> {
  var bytes = concat([magic, body])
  bytes.put_le32(crc.crc32(0, bytes))
  bytes
}

test "the format, worked by hand" {
  blocks = ["2", "1", "3"].map(text => block_of(parse_block(text)))

  // The blocks of 2 and 3 have one shape, so they're numbered 0 and 1, and the block of 1 is 2.
  expect write_table(blocks, 200, [0, 1, 2, 1])
    == sealed([200, 1, 2, 1, 2, 2, 1, 1, 1, 0b10_01_10_00, 0b11_10, 0b1])
}

test "each entry is read from the block that the index gives" (
  samples: [Sample; 3],
  picks: List<u8>,
) {
  stored = samples.map(sample => sample.entries(64))
  index = picks.map(pick => u32(pick % 3))
  loaded = Table.from_bytes(write_table(stored.map(e => block_of(e)), 64 * index.size, index))
  for entry in 0..loaded.size {
    expect loaded.get(entry) is some(value)
      and is_acceptable(stored[index[entry / 64]][entry % 64], value)
  }
}

test "there's nothing before the first entry or after the last" {
  loaded = Table.from_bytes(varied_table())
  expect loaded.get(0) == 1 and loaded.get(379) == 9
  for entry in [Int.min_value(), -1, 380, Int.max_value()] { expect loaded.get(entry) is none }
}

test "a table that's cut short, extended or has any bit flipped is refused" {
  bytes = varied_table()
  expect Table.from_bytes(bytes + [0]) fails :bad_checksum
  helpers.expect_any_damage_is_refused(bytes)
}

test "parts that don't fit together are refused, even with the right checksum" {
  bodies: List<List<u8>> = [
    [],
    [1, 0],           // An entry has no block.
    [1, 1, 0, 0, 1],  // There are no runs.
    [1, 1, 65, 0, 1],
    [1, 1, 1, 33, 1, 0, 0, 0, 0, 0],
    [1, 1, 1, 8, 1],                                 // The block's value is missing.
    [1, 1, 1, 8, 1, 7, 7],                           // There's a byte too many.
    [1, 1, 1, 0, 3, 0b11],                           // The index has block 3 of 0 to 2.
    [1, 1, 12, 0, 1, 0xff, 0x0f, 0, 0, 0, 0, 0, 0],  // The bitmap has 13 runs, and not 12.
    [0, 1, 1, 0, 0x81, 0x80, 0x80, 0x80, 0x10],      // There are 2^32 + 1 stored blocks.
  ]

  for body in bodies { expect Table.from_bytes(sealed(body)) fails :malformed }
}

test "a few bytes that stand for 2^56 entries load at once" {
  loaded = Table.from_bytes(sealed(concat([List.filled(8, u8(0x80)), [u8(1), 1, 1, 8, 1, 7]])))
  expect loaded.size == 1 << 56 and loaded.get(loaded.size - 1) == 7
}

test "a forged table is either refused or answers every lookup" (changes: List<(u8, u8)>) {
  bytes = varied_table()
  var body = copy bytes[4..bytes.size - 4]
  for (at, byte) in changes.first_items(3) { body[Int(at) % body.size] = byte }
  loaded = Table.from_bytes(sealed(body)) catch e {
    expect e == :malformed
    return
  }

  for entry in 0..loaded.size by 7 { expect loaded.get(entry) is not none }
}

// ## Layers

// Two entries, in one block of two runs: a 2, and then 0 from entry 1 on.
const two_then_zero: List<u8> = [2, 1, 2, 2, 1, 0b10_000001, 0b00]

// 100 entries, and three stored blocks of one run each: 7, 8 and 9.
const seven_eight_nine: List<u8> = [100, 1, 1, 8, 3, 7, 8, 9]

test "a layered table, worked by hand" {
  loaded = Table.from_bytes(sealed(two_then_zero + seven_eight_nine, layered_magic))
  expect loaded.size == 100 and loaded.stored_blocks == 3 and loaded.get(100) is none
  for entry in 0..100 {
    expect loaded.get(entry) == if entry < 64 { 9 } else { 7 }
  }
}

test "layers that don't fit together are refused, even with the right checksum" {
  bodies: List<List<u8>> = [
    [],
    two_then_zero,  // There's only one.
    two_then_zero + seven_eight_nine + [0],  // There's a byte too many.
    two_then_zero + [64, 1, 1, 8, 3, 7, 8, 9],  // The index is too long.
    two_then_zero + [129, 1, 1, 1, 8, 3, 7, 8, 9],  // The index is too short.
    two_then_zero + [100, 1, 1, 8, 2, 7, 8],  // The index has block 2 of 0 to 1.
    [2, 1, 2, 2, 1, 0b10_000001, 0b11] + seven_eight_nine,  // Its last run has block 3 of 0 to 2.
    [2, 1, 1, 0, 1] + [100, 1, 1, 8, 0],  // No block is stored.
    [2, 1, 1, 0, 1] + [100, 1, 12, 0, 1, 0xff, 0x0f, 0, 0, 0, 0, 0, 0],  // A bitmap has 13 runs.
  ]

  for body in bodies {
    expect Table.from_bytes(sealed(body, layered_magic)) fails :malformed
  }

  expect Table.from_bytes(sealed(two_then_zero + seven_eight_nine)) fails :malformed
}

// Returns layers that lead up to 2^56 entries. Each has 2^32 stored blocks that take no room.
fn hollow_layers(count: Size) -> List<u8> {
  var body = List<u8>()
  for above in reverse 0..count {
    leb128.put(edit body, max(u64(1) << 56 >> min(6 * above, 63), 1))
    body.extend([1, 1, 0])
    leb128.put(edit body, if above == count - 1 { 1 } else { 1 << 32 })
  }

  body
}

test "layers that stand for billions of blocks load at once, but there can't be ten" {
  loaded = Table.from_bytes(sealed(hollow_layers(each(2..=9)), layered_magic))
  expect loaded.size == 1 << 56 and loaded.get(loaded.size - 1) == 0
  expect Table.from_bytes(sealed(hollow_layers(each(10, 1000)), layered_magic)) fails :malformed
}
