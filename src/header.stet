// The start of a saved layer, which says how large each of its parts is. The format is described in
// packed.stet.
import cursor
import leb128

import ./block { block_size }
import ./shape { RunCount, Shape, Width }

// A stored block's number has to fit in the index's widest field.
const max_stored = 1 << 32

internal type StoredCount = Int where 0 <= it <= max_stored

// Some stored blocks that have the same shape, and are numbered from `first` on.
pub data Group { shape: Shape, first: StoredCount, count: StoredCount }

pub type Header {
  // The number of entries.
  pub readonly size: Size,
  // Whether the index is written out in this layer. That isn't saved, since only the first has one.
  pub readonly has_index: Bool,
  pub readonly groups: List<Group>,
  pub readonly stored_blocks: StoredCount,
}
  // The groups number their blocks from 0, with no gaps and no overlaps.
  claim every i, group in @groups { group.first == blocks_before(@groups, i) }
  claim @stored_blocks == blocks_before(@groups, @groups.size)
  claim every i, group in @groups {
    group.first + group.count <= @stored_blocks
      and every j in i + 1..@groups.size { group.first + group.count <= @groups[j].first }
  }

spec fn blocks_before(groups: [Group], at: Int) -> Int {
  if 0 < at <= groups.size { groups[at - 1].first + groups[at - 1].count } else { 0 }
}

pub fn Header.new(size: Size, has_index: Bool) -> Header {
  Header { size, has_index, groups: [], stored_blocks: 0 }
}

pub fn Header.add(edit self, shape: Shape, count: StoredCount) {
  require count <= max_stored - @stored_blocks
  claim @size == old @size and @has_index == old @has_index
  claim @groups == old @groups + [Group { shape, first: old @stored_blocks, count }]

  @groups.push(Group { shape, first: @stored_blocks, count })
  @stored_blocks += count
}

pub fn Header.index_width(self) -> Width {
  if @has_index { u32(max(@stored_blocks - 1, 0)).bit_width() } else { 0 }
}

// The bytes that the index takes.
pub fn Header.index_size(self) -> Size { (@size.ceil_div(block_size) * @index_width()).ceil_div(8) }

// The byte at which a group's blocks start. After the last group, that's where the layer ends.
pub spec fn Header.start(self, group: Int) -> Int {
  require 0 <= group <= @groups.size
  decreases group
  claim result >= @encoding().size

  if group == 0 { return @encoding().size + @index_size() }

  @start(group - 1) + (@groups[group - 1].count * @groups[group - 1].shape.bits()).ceil_div(8)
}

pub proof fn starts_rise(head: Header, earlier: Int, later: Int) {
  require 0 <= earlier <= later <= head.groups.size
  claim head.start(earlier) <= head.start(later)
}

spec fn group_bytes(group: Group) -> List<u8> {
  [u8(group.shape.runs), u8(group.shape.width)] + leb128.encoding(group.count)
}

// A header's bytes, as far as its first `count` groups.
spec fn Header.bytes_before(self, count: Int) -> List<u8> {
  require 0 <= count <= @groups.size

  leb128.encoding(@size) + leb128.encoding(@groups.size) + @groups[..count].flat_map(group_bytes)
}

pub spec fn Header.encoding(self) -> List<u8> {
  opaque
  @bytes_before(@groups.size)
}

pub fn Header.bytes(self) -> List<u8> {
  claim result == @encoding()

  var out = List<u8>()
  leb128.put(edit out, u64(@size))
  leb128.put(edit out, u64(@groups.size))
  for i, group in @groups {
    invariant out == @bytes_before(i)

    out.extend([u8(group.shape.runs), u8(group.shape.width)])
    leb128.put(edit out, u64(group.count))
  }

  out
}

pub data Malformed {}

// Reads what `bytes` wrote.
pub fn read(edit input: cursor.Cursor, has_index: Bool) -> Header fails cursor.Error | Malformed {
  claim every header: Header {
    if (old input.rest).starts_with(header.encoding()) and header.has_index == has_index {
      succeeds and result == header and old input.rest == header.encoding() + input.rest
    }
  }

  var found = Header.new(input.varint_size(), has_index)
  count = input.varint_size()
  for i in 0..count {
    // This is the claim, for the groups so far.
    invariant every header: Header {
      if (old input.rest).starts_with(header.encoding()) {
        count == header.groups.size
          and found.size == header.size
          and found.groups == header.groups[..i]
          and old input.rest == header.bytes_before(i) + input.rest
      }
    }

    (shape, blocks) = read_group(edit input)
    if blocks > max_stored - found.stored_blocks { fail Malformed {} }
    found.add(shape, blocks)
  }

  found
}

fn read_group(edit input: cursor.Cursor) -> (Shape, Size) {
  claim every group: Group {
    if (old input.rest).starts_with(group_bytes(group)) {
      succeeds
        and result.0 == group.shape
        and result.1 == group.count
        and old input.rest == group_bytes(group) + input.rest
    }
  }

  runs = RunCount.of(input.u8()) else fail Malformed {}
  width = Width.of(input.u8()) else fail Malformed {}
  (Shape { runs, width }, input.varint_size())
}
