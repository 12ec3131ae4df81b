// A layer of a loaded table: a set of stored blocks, and an index that says which one to read.
part of packed

// `first` is the number of the group's first block, which starts at bit `at`.
type Group { shape: Shape, block_bits: u16, first: StoredCount, count: StoredCount, at: Size }

// A layer is the table's bytes from `from` up to `to`, and counts its bits from there.
type Layer {
  from: Size,
  to: Size,
  size: Size,
  stored_blocks: StoredCount,
  index_at: Size,
  index_width: Width,
  groups: List<Group>,
  // For each range of numbers, the group of its first. A lookup reads several layers in a row, so
  // searching each one's groups would take most of its time.
  likely_groups: List<Size>,
}
  claim every id in @likely_groups { id < @groups.size }
  // Any number leads to a group, and every part starts inside the layer.
  claim @size == 0 or @groups.size > 0 and @groups[0].first == 0
  claim @from <= @to <= 1 << 48 and @index_at <= 8 * (@to - @from)
  claim every group in @groups { group.at <= 8 * (@to - @from) }
  claim every i, group in @groups {
    group.block_bits == group.shape.bits()
      and every j in i + 1..@groups.size { group.first + group.count <= @groups[j].first }
  }

// Reads the header at byte `from`, and works out where each part is.
fn Layer.lay_out(body: [u8], from: Size, has_index: Bool) -> Layer {
  require from <= body.size
  claim if succeeds { result.from == from and result.to <= body.size }
  claim every head: Header {
    if has_parts(body[from..], head) and head.has_index == has_index {
      succeeds and result.is_laid_out(head)
    }
  }

  var input = cursor.new(body[from..])
  found = header.read(edit input, has_index)
  Header { size, stored_blocks, .. } = found
  index_width = found.index_width()
  index_at = 8 * input.position()
  proof header.starts_rise(found, 0, found.groups.size)
  _ = input.bytes(found.index_size())

  var groups = List<Group>()
  for i, group in found.groups {
    invariant groups.size == i and every j, done in groups {
      done.at <= 8 * input.position()
        and done.block_bits == done.shape.bits()
        and done.is_for(found.groups[j])
    }

    invariant if has_parts(body[from..], found) {
      input.position() == found.start(i)
        and every j, done in groups { done.at == 8 * found.start(j) }
    }

    proof header.starts_rise(found, i + 1, found.groups.size)
    block_bits = u16(group.shape.bits())
    at = 8 * input.position()
    groups.push(Group {
      shape: group.shape,
      block_bits,
      first: group.first,
      count: group.count,
      at,
    })

    _ = input.bytes((group.count * block_bits).ceil_div(8))
  }

  if size > 0 and groups.is_empty() { fail LoadError.malformed }
  to = from + input.position()
  likely_groups = list_likely_groups(groups, stored_blocks)
  Layer { from, to, size, stored_blocks, index_at, index_width, groups, likely_groups }
}

// A layer's numbers are cut into at most 1,024 ranges. This is the bits of a place within one.
inline fn range_bits(stored_blocks: StoredCount) -> Int {
  max(u64(stored_blocks).bit_width() - 10, 0)
}

fn list_likely_groups(groups: [Group], stored_blocks: StoredCount) -> List<Size> {
  proved require stored_blocks == 0 or groups.size > 0 and groups[0].first == 0
  claim every id in result { id < groups.size }

  bits = range_bits(stored_blocks)
  List.filled_by(stored_blocks >> bits, range => find_group(groups, range << bits))
}

inline fn find_group(groups: [Group], number: Size) -> Size {
  groups.partition_point(group => group.first <= number) - 1
}

inline fn Layer.group_of(self, number: u32) -> Group {
  proved require @size > 0
  claim @groups.has(result) and result.first <= number
  claim every other in @groups {
    if other.has(number) { other == result }
  }

  if @likely_groups.get(number >> range_bits(@stored_blocks)) is some(id) {
    likely = @groups[id]
    if likely.first <= number < likely.first + likely.count { return likely }
  }

  @groups[find_group(@groups, number)]
}

// Returns the number that the index has for a block.
inline fn Layer.stored_number(self, bytes: [u8], block: Size) -> u32 {
  shape.read_number(bytes[@from..@to], @index_at + block * @index_width, @index_width)
}

// Returns one value of the stored block that has this number.
inline fn Layer.read(self, bytes: [u8], number: u32, position: Position) -> u32 {
  proved require @size > 0 and @to <= bytes.size
  claim @reads(bytes, number, position, result)

  group = @group_of(number)
  at = group.at + (number - group.first) * group.block_bits
  prove every saved: SavedLayer {
    every stored: Stored {
      if @is_for(bytes, saved) and saved.holds(number, stored) {
        group.shape == stored.plan.shape()
          and shape.is_written(bytes[@from..@to], at, stored.block, stored.plan)
      }
    }
  } by {
    is_in_group(self, bytes, saved, number, stored)
  }

  shape.read(bytes[@from..@to], at, group.shape, position)
}

fn Layer.has_sound_index(self, bytes: [u8]) -> Bool {
  proved require @to <= bytes.size
  claim result == @index_is_sound(bytes)

  // An index of no width takes no bytes however long it is, so it mustn't be read through.
  if @index_width == 0 { return @size == 0 or @stored_blocks > 0 }

  for block in 0..@size.ceil_div(block_size) {
    if @stored_number(bytes, block) >= @stored_blocks { return false }
  }

  true
}

fn Layer.has_sound_blocks(self, bytes: [u8]) -> Bool {
  proved require @to <= bytes.size
  claim result == @blocks_are_sound(bytes)

  @groups.all(group => shape.are_sound(bytes[@from..@to], group.at, group.shape, group.count))
}

// Whether this layer has an entry for each block of the next, and names only blocks that it stores.
fn Layer.can_index(self, bytes: [u8], next: Layer) -> Bool {
  proved require @to <= bytes.size
  claim result == @is_index_of(bytes, next)

  @size == next.size.ceil_div(block_size) and @groups.all(group => {
    shape.are_below(bytes[@from..@to], group.at, group.shape, group.count, next.stored_blocks)
  })
}
