// The terms in which claims describe a saved table. Nothing here is compiled.
part of packed

// ## What the format asks of a table's bytes

// Whether the bytes are a whole table that has this header.
spec fn is_table(bytes: [u8], head: Header) -> Bool {
  is_sealed(bytes)
    and has_parts(bytes[..bytes.size - checksum_size], head)
    and index_is_sound(bytes, head)
    and blocks_are_sound(bytes, head)
}

// Whether the bytes start with the magic, and end with their checksum.
spec fn is_sealed(bytes: [u8]) -> Bool {
  end = bytes.size - checksum_size
  end >= magic.size
    and bytes.starts_with(magic)
    and bytes.size <= 1 << 48
    and bytes.le32(end) == crc.crc32_of(0, bytes[..end])
}

// Whether the bytes before the checksum start with this header, and have just the room that it
// says.
spec fn has_parts(body: [u8], head: Header) -> Bool {
  body.starts_with(head.encoding())
    and body.size == head.start(head.groups.size)
    and (head.size == 0 or head.groups.size > 0)
}

// The number that the index has for one of the table's blocks.
spec fn number_for(bytes: [u8], head: Header, block: Int) -> Int {
  number_at(bytes, 8 * head.encoding().size + block * head.index_width(), head.index_width())
}

spec fn index_is_sound(bytes: [u8], head: Header) -> Bool {
  every block in 0..head.size.ceil_div(block_size) {
    number_for(bytes, head, block) < head.stored_blocks
  }
}

spec fn blocks_are_sound(bytes: [u8], head: Header) -> Bool {
  every i, group in head.groups {
    every block in 0..group.count {
      shape.is_sound(bytes, 8 * head.start(i) + block * group.shape.bits(), group.shape)
    }
  }
}

// ## A loaded table

spec fn Group.is_for(self, group: header.Group) -> Bool {
  @shape == group.shape and @first == group.first and @count == group.count
}

// Whether the table's parts are where a header puts them.
spec fn Table.is_laid_out(self, head: Header) -> Bool {
  @size == head.size
    and @stored_blocks == head.stored_blocks
    and @index_at == 8 * head.encoding().size
    and @index_width == head.index_width()
    and @groups.size == head.groups.size
    and every i, group in @groups {
      group.is_for(head.groups[i]) and group.at == 8 * head.start(i)
    }
}

spec fn Group.has(self, number: Int) -> Bool { @first <= number < @first + @count }

// Whether the index leads one of the table's blocks to bits that have a stored block's shape, runs
// and values.
pub spec fn leads_to(loaded: Table, block: Int, stored: Stored) -> Bool {
  opaque
  number = number_at(loaded.bytes, loaded.index_at + block * loaded.index_width, loaded.index_width)
  any group in loaded.groups {
    at = group.at + (number - group.first) * group.block_bits
    group.has(number)
      and group.shape == stored.plan.shape()
      and shape.is_written(loaded.bytes, at, stored.block, stored.plan)
  }
}
