// The terms in which claims describe a saved table. Nothing here is compiled.
part of packed

// ## What the format asks of a table's bytes

// Whether the bytes are a whole table that has these layers.
spec fn is_table(bytes: [u8], saved: [SavedLayer]) -> Bool {
  is_sealed(bytes)
    and bytes.starts_with(if saved.size == 1 { flat_magic } else { layered_magic })
    and bytes[magic_size..bytes.size - checksum_size] == joined(saved)
    and saved.size <= max_layers
    and are_stacked(saved)
}

spec fn joined(saved: [SavedLayer]) -> [u8] { saved.flat_map(layer => layer.bytes) }

// Whether the first layer has its own index, and each of the others has the layer before as its.
pub spec fn are_stacked(saved: [SavedLayer]) -> Bool {
  saved.size > 0 and every i, layer in saved {
    layer.head.has_index == (i == 0)
      and (i == 0
        or saved[i - 1].head.size == layer.head.size.ceil_div(block_size)
          and saved[i - 1].is_below(layer.head.stored_blocks))
  }
}

// Whether the bytes start with a magic, and end with their checksum.
spec fn is_sealed(bytes: [u8]) -> Bool {
  end = bytes.size - checksum_size
  end >= magic_size
    and (bytes.starts_with(flat_magic) or bytes.starts_with(layered_magic))
    and bytes.size <= 1 << 48
    and bytes.le32(end) == crc.crc32_of(0, bytes[..end])
}

// Whether the bytes start with this header, and have the room that it says.
spec fn has_parts(bytes: [u8], head: Header) -> Bool {
  bytes.starts_with(head.encoding())
    and bytes.size >= head.start(head.groups.size)
    and (head.size == 0 or head.groups.size > 0)
}

// The number that the index has for one of the table's blocks.
spec fn number_for(bytes: [u8], head: Header, block: Int) -> Int {
  number_at(bytes, 8 * head.encoding().size + block * head.index_width(), head.index_width())
}

spec fn index_is_sound(bytes: [u8], head: Header) -> Bool {
  every block in 0..head.size.ceil_div(block_size) {
    number_for(bytes, head, block) < head.stored_blocks
  }
}

spec fn blocks_are_sound(bytes: [u8], head: Header) -> Bool {
  every i, group in head.groups {
    every block in 0..group.count { shape.is_sound(bytes, 8 * head.start(i), group.shape, block) }
  }
}

// ## A loaded table

spec fn Group.is_for(self, group: header.Group) -> Bool {
  @shape == group.shape and @first == group.first and @count == group.count
}

// Whether the layer's parts are where a header puts them.
spec fn Layer.is_laid_out(self, head: Header) -> Bool {
  @size == head.size
    and @to == @from + head.start(head.groups.size)
    and @stored_blocks == head.stored_blocks
    and @index_at == 8 * head.encoding().size
    and @index_width == head.index_width()
    and @groups.size == head.groups.size
    and every i, group in @groups {
      group.is_for(head.groups[i]) and group.at == 8 * head.start(i)
    }
}

// Whether this layer of a table's bytes is one that was saved.
spec fn Layer.is_for(self, bytes: [u8], saved: SavedLayer) -> Bool {
  @is_laid_out(saved.head) and @to <= bytes.size and bytes[@from..@to] == saved.bytes
}

pub spec fn has_layers(loaded: Table, saved: [SavedLayer]) -> Bool {
  are_for(loaded.bytes, loaded.layers, saved) and loaded.size == saved[saved.size - 1].head.size
}

spec fn are_for(bytes: [u8], layers: [Layer], saved: [SavedLayer]) -> Bool {
  layers.size == saved.size and every i, layer in layers { layer.is_for(bytes, saved[i]) }
}

// Whether each number in the index is that of a stored block.
spec fn Layer.index_is_sound(self, bytes: [u8]) -> Bool {
  @to <= bytes.size and every block in 0..@size.ceil_div(block_size) {
    number_at(bytes[@from..@to], @index_at + block * @index_width, @index_width) < @stored_blocks
  }
}

// Whether each stored block has a value for each of its runs.
spec fn Layer.blocks_are_sound(self, bytes: [u8]) -> Bool {
  @to <= bytes.size and every group in @groups {
    every block in 0..group.count {
      shape.is_sound(bytes[@from..@to], group.at, group.shape, block)
    }
  }
}

// Whether a layer has an entry for each block of the next, and only numbers of its stored blocks.
spec fn Layer.is_index_of(self, bytes: [u8], next: Layer) -> Bool {
  @to <= bytes.size and @size == next.size.ceil_div(block_size) and every group in @groups {
    every block in 0..group.count {
      shape.is_below(bytes[@from..@to], group.at, group.shape, block, next.stored_blocks)
    }
  }
}

spec fn are_sound(bytes: [u8], layers: [Layer]) -> Bool {
  every i, layer in layers {
    layer.index_is_sound(bytes)
      and layer.blocks_are_sound(bytes)
      and (i == 0 or layers[i - 1].is_index_of(bytes, layer))
  }
}

spec fn Group.has(self, number: Int) -> Bool { @first <= number < @first + @count }

// ## What a saved layer holds

// Whether the bits that have this number have a stored block's shape, runs and values.
pub spec fn SavedLayer.holds(self, number: Int, stored: Stored) -> Bool {
  opaque
  any i, group in @head.groups {
    at = 8 * @head.start(i) + (number - group.first) * group.shape.bits()
    group.first <= number < group.first + group.count
      and group.shape == stored.plan.shape()
      and shape.is_written(@bytes, at, stored.block, stored.plan)
  }
}

// Whether every value that a layer stores is less than a limit.
pub spec fn SavedLayer.is_below(self, limit: Int) -> Bool {
  every i, group in @head.groups {
    every block in 0..group.count {
      shape.is_below(@bytes, 8 * @head.start(i), group.shape, block, limit)
    }
  }
}

// Whether these layers lead an entry of the last of them to a stored block that has this value for
// it. With no layer before it, that's by the index that it has written out.
pub spec fn has_value(saved: [SavedLayer], entry: Int, value: u32) -> Bool {
  decreases saved.size

  last = saved.last() else return false
  entry >= 0 and any number: u32 {
    (if saved.size == 1 {
      number == number_for(last.bytes, last.head, entry / block_size)
    } else {
      has_value(saved[..saved.size - 1], entry / block_size, number)
    })
      and any stored: Stored {
        last.holds(number, stored) and value == stored.plan.value(stored.block, entry % block_size)
      }
  }
}

// ## Writing

// Whether these blocks, which have one shape, come one after another from bit `at` on.
spec fn are_written(bytes: [u8], at: Int, group_shape: Shape, members: [Stored]) -> Bool {
  every i, stored in members {
    stored.plan.shape() == group_shape
      and shape.is_written(bytes, at + i * group_shape.bits(), stored.block, stored.plan)
  }
}

proof fn copies_are_written(
  duplicate: [u8],
  to: Int,
  original: [u8],
  group_shape: Shape,
  members: [Stored],
) {
  spec size = members.size * group_shape.bits()

  require fields.is_copy(duplicate, to, original, 0, size),
    are_written(original, 0, group_shape, members)

  claim are_written(duplicate, to, group_shape, members)

  prove every i, stored in members {
    shape.is_written(duplicate, to + i * group_shape.bits(), stored.block, stored.plan)
  } by {
    shape.copy_is_written(
      duplicate,
      to,
      original,
      0,
      size,
      i * group_shape.bits(),
      stored.block,
      stored.plan,
    )
  }
}

spec fn describes(head: Header, groups: [GroupWriter]) -> Bool {
  head.groups.size == groups.size and every i, group in groups {
    head.groups[i].shape == group.shape
      and head.groups[i].first == blocks_before(groups, i)
      and head.groups[i].count == group.count
  }
}

// The number that a block is saved with, given the one that it was added with.
pub spec fn Writer.saved_number(self, number: Int) -> Int {
  place = @places.get(number) else return 0
  blocks_before(@groups, place.group_id) + place.in_group
}

spec fn blocks_before(groups: [GroupWriter], id: Int) -> Int {
  decreases id

  if 0 < id <= groups.size { blocks_before(groups, id - 1) + groups[id - 1].count } else { 0 }
}

// Whether the block that's saved with this number gives only answers that another accepts.
pub spec fn Writer.serves(self, saved: Int, block: Block) -> Bool {
  any number, stored in @added {
    @saved_number(number) == saved and stored.block.is_within(block)
  }
}

pub spec fn Writer.stored_blocks(self) -> Int { blocks_before(@groups, @groups.size) }

proof fn fits_index(head: Header, number: Int) {
  require 0 <= number < head.stored_blocks
  claim number < pow2(head.index_width())
}

// Whether the bytes have the bits of these groups, each where the header puts it.
spec fn has_groups(bytes: [u8], head: Header, groups: [GroupWriter]) -> Bool {
  opaque
  groups.size <= head.groups.size and every i, group in groups {
    8 * head.start(i) + group.bits.position() <= 8 * bytes.size
      and fields.is_copy(bytes, 8 * head.start(i), written(group.bits), 0, group.bits.position())
  }
}

proof fn one_more_group(bytes: [u8], blocks: [u8], head: Header, groups: [GroupWriter], done: Int) {
  require 0 <= done < groups.size, describes(head, groups)
  require has_groups(bytes, head, groups[..done]), bytes.size == head.start(done)

  spec bits = groups[done].bits

  require blocks.size == bits.position().ceil_div(8),
    fields.is_copy(blocks, 0, written(bits), 0, bits.position())

  claim has_groups(bytes + blocks, head, groups[..done + 1])
  claim bytes.size + blocks.size == head.start(done + 1)
}

// The bytes are made in two stages: `start` has the header and the index, and then the groups are
// added.
proof fn is_saved(bytes: [u8], start: [u8], head: Header, writer: Writer, numbers: [u32]) {
  require describes(head, writer.groups), head.size == 0 or head.stored_blocks > 0
  require numbers.size == head.size.ceil_div(block_size) or head.index_width() == 0
  require every number in numbers { number < head.stored_blocks }
  require start.starts_with(head.encoding()), start.size == head.start(0)
  require fields.are_at(start, 8 * head.encoding().size, head.index_width(), numbers)
  require start.is_prefix_of(bytes),
    bytes.size == head.start(head.groups.size),
    has_groups(bytes, head, writer.groups)

  claim has_parts(bytes, head) and index_is_sound(bytes, head) and blocks_are_sound(bytes, head)
  claim every block, number in numbers { number_for(bytes, head, block) == number }
  claim every i, group in writer.groups {
    are_written(bytes, 8 * head.start(i), group.shape, group.members)
  }

  fields.copy_has_numbers(
    bytes,
    0,
    start,
    0,
    8 * start.size,
    8 * head.encoding().size,
    head.index_width(),
    numbers,
  )
  prove every i, group in writer.groups {
    are_written(bytes, 8 * head.start(i), group.shape, group.members)
  } by {
    copies_are_written(bytes, 8 * head.start(i), written(group.bits), group.shape, group.members)
  }

  prove every i, group in head.groups {
    every block in 0..group.count { shape.is_sound(bytes, 8 * head.start(i), group.shape, block) }
  } by {
    members_are_sound(bytes, 8 * head.start(i), group.shape, writer.groups[i].members)
  }
}

proof fn members_are_sound(bytes: [u8], at: Int, group_shape: Shape, members: [Stored]) {
  require are_written(bytes, at, group_shape, members)
  claim every i in 0..members.size { shape.is_sound(bytes, at, group_shape, i) } by {
    shape.written_is_sound(bytes, at, i, members[i].block, members[i].plan)
  }
}
