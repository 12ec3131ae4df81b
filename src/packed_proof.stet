// The terms in which claims describe a saved table. Nothing here is compiled.
part of packed

// ## What the format asks of a table's bytes

// Whether the bytes are a whole table that has this header.
spec fn is_table(bytes: [u8], head: Header) -> Bool {
  is_sealed(bytes)
    and has_parts(bytes[..bytes.size - checksum_size], head)
    and index_is_sound(bytes, head)
    and blocks_are_sound(bytes, head)
}

// Whether the bytes start with the magic, and end with their checksum.
spec fn is_sealed(bytes: [u8]) -> Bool {
  end = bytes.size - checksum_size
  end >= magic.size
    and bytes.starts_with(magic)
    and bytes.size <= 1 << 48
    and bytes.le32(end) == crc.crc32_of(0, bytes[..end])
}

// Whether the bytes before the checksum start with this header, and have just the room that it
// says.
spec fn has_parts(body: [u8], head: Header) -> Bool {
  body.starts_with(head.encoding())
    and body.size == head.start(head.groups.size)
    and (head.size == 0 or head.groups.size > 0)
}

// The number that the index has for one of the table's blocks.
spec fn number_for(bytes: [u8], head: Header, block: Int) -> Int {
  number_at(bytes, 8 * head.encoding().size + block * head.index_width(), head.index_width())
}

spec fn index_is_sound(bytes: [u8], head: Header) -> Bool {
  every block in 0..head.size.ceil_div(block_size) {
    number_for(bytes, head, block) < head.stored_blocks
  }
}

spec fn blocks_are_sound(bytes: [u8], head: Header) -> Bool {
  every i, group in head.groups {
    every block in 0..group.count { shape.is_sound(bytes, 8 * head.start(i), group.shape, block) }
  }
}

// ## A loaded table

spec fn Group.is_for(self, group: header.Group) -> Bool {
  @shape == group.shape and @first == group.first and @count == group.count
}

// Whether the table's parts are where a header puts them.
spec fn Table.is_laid_out(self, head: Header) -> Bool {
  @size == head.size
    and @stored_blocks == head.stored_blocks
    and @index_at == 8 * head.encoding().size
    and @index_width == head.index_width()
    and @groups.size == head.groups.size
    and every i, group in @groups {
      group.is_for(head.groups[i]) and group.at == 8 * head.start(i)
    }
}

spec fn Table.number_for(self, block: Int) -> Int {
  opaque
  number_at(@bytes, @index_at + block * @index_width, @index_width)
}

// Whether each number in the index is that of a stored block.
spec fn Table.index_is_sound(self) -> Bool {
  every block in 0..@size.ceil_div(block_size) { @number_for(block) < @stored_blocks }
}

// Whether each stored block has a value for each of its runs.
spec fn Table.blocks_are_sound(self) -> Bool {
  every group in @groups {
    every block in 0..group.count { shape.is_sound(@bytes, group.at, group.shape, block) }
  }
}

spec fn Group.has(self, number: Int) -> Bool { @first <= number < @first + @count }

// Whether the index leads one of the table's blocks to bits that have a stored block's shape, runs
// and values.
pub spec fn leads_to(loaded: Table, block: Int, stored: Stored) -> Bool {
  opaque
  number = loaded.number_for(block)
  any group in loaded.groups {
    at = group.at + (number - group.first) * group.block_bits
    group.has(number)
      and group.shape == stored.plan.shape()
      and shape.is_written(loaded.bytes, at, stored.block, stored.plan)
  }
}

// Whether a table has `size` entries, and leads each of its blocks to the one of `stored` that
// `index` gives.
pub spec fn has_blocks(loaded: Table, size: Int, index: [u32], stored: [Stored]) -> Bool {
  loaded.size == size and every block, number in index {
    number < stored.size and leads_to(loaded, block, stored[number])
  }
}

// ## Writing

// Whether these blocks, which have one shape, come one after another from bit `at` on.
spec fn are_written(bytes: [u8], at: Int, group_shape: Shape, members: [Stored]) -> Bool {
  every i, stored in members {
    stored.plan.shape() == group_shape
      and shape.is_written(bytes, at + i * group_shape.bits(), stored.block, stored.plan)
  }
}

proof fn copies_are_written(
  duplicate: [u8],
  to: Int,
  original: [u8],
  group_shape: Shape,
  members: [Stored],
) {
  spec size = members.size * group_shape.bits()

  require fields.is_copy(duplicate, to, original, 0, size),
    are_written(original, 0, group_shape, members)

  claim are_written(duplicate, to, group_shape, members)

  prove every i, stored in members {
    shape.is_written(duplicate, to + i * group_shape.bits(), stored.block, stored.plan)
  } by {
    shape.copy_is_written(
      duplicate,
      to,
      original,
      0,
      size,
      i * group_shape.bits(),
      stored.block,
      stored.plan,
    )
  }
}

spec fn describes(head: Header, groups: [GroupWriter]) -> Bool {
  head.groups.size == groups.size and every i, group in groups {
    head.groups[i].shape == group.shape and head.groups[i].count == group.count
  }
}

// The saved index numbers the blocks by group, and not in the order that they were added.
spec fn renumbered(head: Header, places: [Place], index: [u32]) -> [u32] {
  index.map(number => saved_number_of(head, places, number))
}

spec fn saved_number_of(head: Header, places: [Place], number: u32) -> u32 {
  place = places.get(number) else return 0
  group = head.groups.get(place.group_id) else return 0
  u32.wrap(group.first + place.in_group)
}

proof fn fits_index(head: Header, number: Int) {
  require 0 <= number < head.stored_blocks
  claim number < pow2(head.index_width())
}

// Whether the bytes have the bits of these groups, each where the header puts it.
spec fn has_groups(bytes: [u8], head: Header, groups: [GroupWriter]) -> Bool {
  opaque
  groups.size <= head.groups.size and every i, group in groups {
    8 * head.start(i) + group.bits.position() <= 8 * bytes.size
      and fields.is_copy(bytes, 8 * head.start(i), written(group.bits), 0, group.bits.position())
  }
}

proof fn groups_stay(longer: [u8], bytes: [u8], head: Header, groups: [GroupWriter]) {
  require bytes.is_prefix_of(longer), has_groups(bytes, head, groups)
  claim has_groups(longer, head, groups)
}

proof fn one_more_group(bytes: [u8], blocks: [u8], head: Header, groups: [GroupWriter], done: Int) {
  require 0 <= done < groups.size, describes(head, groups)
  require has_groups(bytes, head, groups[..done]), bytes.size == head.start(done)

  spec bits = groups[done].bits

  require blocks.size == bits.position().ceil_div(8),
    fields.is_copy(blocks, 0, written(bits), 0, bits.position())

  claim has_groups(bytes + blocks, head, groups[..done + 1])
  claim bytes.size + blocks.size == head.start(done + 1)
}

// The bytes are made in three stages: `start` has the header and the index, `body` has the groups
// too, and then the checksum is added.
proof fn is_saved(
  bytes: [u8],
  body: [u8],
  start: [u8],
  head: Header,
  writer: Writer,
  index: [u32],
) {
  spec numbers = renumbered(head, writer.places, index)

  require describes(head, writer.groups), index.size == head.size.ceil_div(block_size)
  require every number in index { number < writer.added.size }
  require start.starts_with(head.encoding()), start.size == head.start(0)
  require fields.are_at(start, 8 * head.encoding().size, head.index_width(), numbers)
  require start.is_prefix_of(body),
    body.size == head.start(head.groups.size),
    has_groups(body, head, writer.groups)
  require bytes.size == body.size + checksum_size, body.is_prefix_of(bytes), is_sealed(bytes)

  claim is_table(bytes, head)
  claim every loaded: Table {
    if loaded.bytes == bytes and loaded.is_laid_out(head) {
      has_blocks(loaded, head.size, index, writer.added)
    }
  } by {
    prove every block, number in index { leads_to(loaded, block, writer.added[number]) } by {
      place = writer.places[number]
      leads_to_member(
        loaded,
        head,
        block,
        place.group_id,
        writer.groups[place.group_id].members,
        place.in_group,
      )
    }
  }

  fields.copy_has_numbers(
    bytes,
    0,
    start,
    0,
    8 * start.size,
    8 * head.encoding().size,
    head.index_width(),
    numbers,
  )
  prove every block, number in index {
    place = writer.places[number]
    is_at(writer.groups, place, writer.added[number])
      and number_for(bytes, head, block) == head.groups[place.group_id].first + place.in_group
  }

  prove index_is_sound(bytes, head)

  prove head.size == 0 or index[0] < writer.added.size
  groups_stay(bytes, body, head, writer.groups)
  prove every i, group in writer.groups {
    are_written(bytes, 8 * head.start(i), group.shape, group.members)
  } by {
    copies_are_written(bytes, 8 * head.start(i), written(group.bits), group.shape, group.members)
  }

  prove every i, group in head.groups {
    every block in 0..group.count { shape.is_sound(bytes, 8 * head.start(i), group.shape, block) }
  } by {
    members_are_sound(bytes, 8 * head.start(i), group.shape, writer.groups[i].members)
  }
}

proof fn members_are_sound(bytes: [u8], at: Int, group_shape: Shape, members: [Stored]) {
  require are_written(bytes, at, group_shape, members)
  claim every i in 0..members.size { shape.is_sound(bytes, at, group_shape, i) } by {
    shape.written_is_sound(bytes, at, i, members[i].block, members[i].plan)
  }
}

proof fn leads_to_member(
  loaded: Table,
  head: Header,
  block: Int,
  group_id: Int,
  members: [Stored],
  in_group: Int,
) {
  require loaded.is_laid_out(head), 0 <= group_id < head.groups.size

  spec group = head.groups[group_id]

  require 0 <= in_group < members.size, members.size == group.count
  require are_written(loaded.bytes, 8 * head.start(group_id), group.shape, members)
  require number_for(loaded.bytes, head, block) == group.first + in_group

  claim leads_to(loaded, block, members[in_group])

  found = loaded.groups[group_id]
  number = loaded.number_for(block)
  stored = members[in_group]
  prove shape.is_written(
    loaded.bytes,
    found.at + (number - found.first) * found.block_bits,
    stored.block,
    stored.plan,
  )
}
