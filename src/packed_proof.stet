// The terms in which claims describe a saved table. Nothing here is compiled.
part of packed

// ## What the format asks of a table's bytes

// Whether the bytes are a whole table that has these layers.
spec fn is_table(bytes: [u8], saved: [SavedLayer]) -> Bool {
  is_sealed(bytes)
    and bytes.starts_with(if saved.size == 1 { flat_magic } else { layered_magic })
    and has_body(bytes[..bytes.size - checksum_size], saved)
}

// Whether the bytes before the checksum have just these layers after their magic.
spec fn has_body(body: [u8], saved: [SavedLayer]) -> Bool {
  body.size >= magic_size
    and body[magic_size..] == joined(saved)
    and saved.size <= max_layers
    and are_stacked(saved)
}

spec fn joined(saved: [SavedLayer]) -> [u8] { saved.flat_map(layer => layer.bytes) }

// Whether the first layer has its own index, and each of the others has the layer before as its.
pub spec fn are_stacked(saved: [SavedLayer]) -> Bool {
  saved.size > 0 and every i, layer in saved {
    layer.head.has_index == (i == 0)
      and (i == 0
        or saved[i - 1].head.size == layer.head.size.ceil_div(block_size)
          and saved[i - 1].is_below(layer.head.stored_blocks))
  }
}

// Whether the bytes start with a magic, and end with their checksum.
spec fn is_sealed(bytes: [u8]) -> Bool {
  end = bytes.size - checksum_size
  end >= magic_size
    and (bytes.starts_with(flat_magic) or bytes.starts_with(layered_magic))
    and bytes.size <= 1 << 48
    and bytes.le32(end) == crc.crc32_of(0, bytes[..end])
}

// Whether the bytes start with this header, and have the room that it says.
spec fn has_parts(bytes: [u8], head: Header) -> Bool {
  bytes.starts_with(head.encoding())
    and bytes.size >= head.start(head.groups.size)
    and (head.size == 0 or head.groups.size > 0)
}

// The number that the index has for one of the table's blocks.
spec fn number_for(bytes: [u8], head: Header, block: Int) -> Int {
  number_at(bytes, 8 * head.encoding().size + block * head.index_width(), head.index_width())
}

spec fn index_is_sound(bytes: [u8], head: Header) -> Bool {
  every block in 0..head.size.ceil_div(block_size) {
    number_for(bytes, head, block) < head.stored_blocks
  }
}

spec fn blocks_are_sound(bytes: [u8], head: Header) -> Bool {
  every i, group in head.groups {
    every block in 0..group.count { shape.is_sound(bytes, 8 * head.start(i), group.shape, block) }
  }
}

// ## A loaded table

spec fn Group.is_for(self, group: header.Group) -> Bool {
  @shape == group.shape and @first == group.first and @count == group.count
}

// Whether the layer's parts are where a header puts them.
spec fn Layer.is_laid_out(self, head: Header) -> Bool {
  @size == head.size
    and @to == @from + head.start(head.groups.size)
    and @stored_blocks == head.stored_blocks
    and @index_at == 8 * head.encoding().size
    and @index_width == head.index_width()
    and @groups.size == head.groups.size
    and every i, group in @groups {
      group.is_for(head.groups[i]) and group.at == 8 * head.start(i)
    }
}

// Whether this layer of a table's bytes is one that was saved.
spec fn Layer.is_for(self, bytes: [u8], saved: SavedLayer) -> Bool {
  @is_laid_out(saved.head) and @to <= bytes.size and bytes[@from..@to] == saved.bytes
}

pub spec fn has_layers(loaded: Table, saved: [SavedLayer]) -> Bool {
  are_for(loaded.bytes, loaded.layers, saved) and loaded.size == saved.last()?.head.size
}

spec fn are_for(bytes: [u8], layers: [Layer], saved: [SavedLayer]) -> Bool {
  layers.size == saved.size and every i, layer in layers { layer.is_for(bytes, saved[i]) }
}

// Whether each number in the index is that of a stored block.
spec fn Layer.index_is_sound(self, bytes: [u8]) -> Bool {
  @to <= bytes.size and every block in 0..@size.ceil_div(block_size) {
    number_at(bytes[@from..@to], @index_at + block * @index_width, @index_width) < @stored_blocks
  }
}

// Whether each stored block has a value for each of its runs.
spec fn Layer.blocks_are_sound(self, bytes: [u8]) -> Bool {
  @to <= bytes.size and every group in @groups {
    every block in 0..group.count {
      shape.is_sound(bytes[@from..@to], group.at, group.shape, block)
    }
  }
}

// Whether a layer has an entry for each block of the next, and only numbers of its stored blocks.
spec fn Layer.is_index_of(self, bytes: [u8], next: Layer) -> Bool {
  @to <= bytes.size and @size == next.size.ceil_div(block_size) and every group in @groups {
    every block in 0..group.count {
      shape.is_below(bytes[@from..@to], group.at, group.shape, block, next.stored_blocks)
    }
  }
}

spec fn are_sound(bytes: [u8], layers: [Layer]) -> Bool {
  every i, layer in layers {
    layer.index_is_sound(bytes)
      and layer.blocks_are_sound(bytes)
      and (i == 0 or layers[i - 1].is_index_of(bytes, layer))
  }
}

spec fn Group.has(self, number: Int) -> Bool { @first <= number < @first + @count }

// ## What a saved layer holds

// Whether the bits that have this number have a stored block's shape, runs and values.
pub spec fn SavedLayer.holds(self, number: Int, stored: Stored) -> Bool {
  opaque
  any i, group in @head.groups {
    at = 8 * @head.start(i) + (number - group.first) * group.shape.bits()
    group.first <= number < group.first + group.count
      and group.shape == stored.plan.shape()
      and shape.is_written(@bytes, at, stored.block, stored.plan)
  }
}

// Whether every value that a layer stores is less than a limit.
pub spec fn SavedLayer.is_below(self, limit: Int) -> Bool {
  opaque
  every i, group in @head.groups {
    every block in 0..group.count {
      shape.is_below(@bytes, 8 * @head.start(i), group.shape, block, limit)
    }
  }
}

// Whether the last of these layers has this number for one of its blocks.
pub spec fn has_number(saved: [SavedLayer], block: Int, number: u32) -> Bool {
  last = saved.last() else return false
  if saved.size == 1 {
    number == number_for(last.bytes, last.head, block)
  } else {
    has_value(saved[..saved.size - 1], block, number)
  }
}

// Whether these layers lead an entry of the last of them to a stored block that has this value for
// it. With no layer before it, that's by the index that it has written out.
pub spec fn has_value(saved: [SavedLayer], entry: Int, value: u32) -> Bool {
  decreases saved.size

  last = saved.last() else return false
  entry >= 0 and any number: u32 {
    (if saved.size == 1 {
      number == number_for(last.bytes, last.head, entry / block_size)
    } else {
      has_value(saved[..saved.size - 1], entry / block_size, number)
    })
      and any stored: Stored {
        last.holds(number, stored) and value == stored.plan.value(stored.block, entry % block_size)
      }
  }
}

// ## Loading and looking up

// Whether these are the first layers that were saved, and the others follow from byte `at`.
spec fn has_read(body: [u8], layers: [Layer], at: Int, saved: [SavedLayer]) -> Bool {
  opaque
  0 <= at <= body.size
    and layers.size <= saved.size
    and (every i, layer in layers { layer.is_for(body, saved[i]) })
    and body[at..] == joined(saved[layers.size..])
}

proof fn next_layer_is_there(body: [u8], layers: [Layer], at: Int, saved: [SavedLayer]) {
  require has_read(body, layers, at, saved)
  claim (at < body.size) == (layers.size < saved.size)
  claim if at < body.size {
    has_parts(body[at..], saved[layers.size].head)
  } else {
    are_for(body, layers, saved)
  }
}

proof fn saved_layers_are_sound(bytes: [u8], end: Int, layers: [Layer], saved: [SavedLayer]) {
  require 0 <= end <= bytes.size, are_for(bytes[..end], layers, saved), are_stacked(saved)
  claim are_for(bytes, layers, saved) and are_sound(bytes, layers)
}

proof fn entries_nest(entry: Size, layers: Int) {
  require 0 <= layers < max_layers
  claim entry_above(entry, layers + 1) == entry_above(entry, layers) / block_size
}

// Whether a lookup that has read `done` layers has the number that was saved, where `at` is its
// entry in the last of those, or its block if there are none.
spec fn is_passed_on(loaded: Table, done: Int, at: Int, number: u32) -> Bool {
  every saved: List<SavedLayer> {
    every value: u32 {
      if has_layers(loaded, saved) and has_passed(saved, done, at, value) { number == value }
    }
  }
}

spec fn has_passed(saved: [SavedLayer], done: Int, at: Int, value: u32) -> Bool {
  0 <= done <= saved.size
    and saved.size > 0
    and if done == 0 {
      value == number_for(saved[0].bytes, saved[0].head, at)
    } else {
      has_value(saved[..done], at, value)
    }
}

proof fn passes_on(loaded: Table, done: Int, at: Int, number: u32, next: u32) {
  require 0 <= done < loaded.layers.size,
    at >= 0,
    is_passed_on(loaded, done, at / block_size, number)
  require loaded.layers[done].reads(loaded.bytes, number, at % block_size, next)
  claim is_passed_on(loaded, done + 1, at, next)

  prove every saved: List<SavedLayer> {
    every value: u32 {
      if has_layers(loaded, saved) and has_value(saved[..done + 1], at, value) { next == value }
    }
  }
}

// Whether this is the value at a position, of whatever block was saved with this number.
spec fn Layer.reads(self, bytes: [u8], number: u32, position: Position, value: u32) -> Bool {
  every saved: SavedLayer {
    every stored: Stored {
      if @is_for(bytes, saved) and saved.holds(number, stored) {
        value == stored.plan.value(stored.block, position)
      }
    }
  }
}

proof fn is_in_group(layer: Layer, bytes: [u8], saved: SavedLayer, number: u32, stored: Stored) {
  require layer.is_for(bytes, saved), saved.holds(number, stored)
  claim any group in layer.groups {
    at = group.at + (number - group.first) * group.block_bits
    group.has(number)
      and group.shape == stored.plan.shape()
      and shape.is_written(saved.bytes, at, stored.block, stored.plan)
  }

  prove every i, group in layer.groups {
    group.is_for(saved.head.groups[i])
      and group.at + (number - group.first) * group.block_bits
        == 8 * saved.head.start(i)
          + (number - saved.head.groups[i].first) * saved.head.groups[i].shape.bits()
  }
}

// ## Writing

// Whether these blocks, which have one shape, come one after another from bit `at` on.
spec fn are_written(bytes: [u8], at: Int, group_shape: Shape, members: [Stored]) -> Bool {
  every i, stored in members {
    stored.plan.shape() == group_shape
      and shape.is_written(bytes, at + i * group_shape.bits(), stored.block, stored.plan)
  }
}

proof fn copies_are_written(
  duplicate: [u8],
  to: Int,
  original: [u8],
  group_shape: Shape,
  members: [Stored],
) {
  spec size = members.size * group_shape.bits()

  require fields.is_copy(duplicate, to, original, 0, size),
    are_written(original, 0, group_shape, members)

  claim are_written(duplicate, to, group_shape, members)

  prove every i, stored in members {
    shape.is_written(duplicate, to + i * group_shape.bits(), stored.block, stored.plan)
  } by {
    shape.copy_is_written(
      duplicate,
      to,
      original,
      0,
      size,
      i * group_shape.bits(),
      stored.block,
      stored.plan,
    )
  }
}

spec fn describes(head: Header, groups: [GroupWriter]) -> Bool {
  head.groups.size == groups.size and every i, group in groups {
    head.groups[i].shape == group.shape
      and head.groups[i].first == blocks_before(groups, i)
      and head.groups[i].count == group.count
  }
}

// The number that a block is saved with, given the one that it was added with.
pub spec fn Writer.saved_number(self, number: Int) -> Int {
  place = @places.get(number) else return 0
  blocks_before(@groups, place.group_id) + place.in_group
}

spec fn blocks_before(groups: [GroupWriter], id: Int) -> Int {
  decreases id

  if 0 < id <= groups.size { blocks_before(groups, id - 1) + groups[id - 1].count } else { 0 }
}

// Whether the block that's saved with this number gives only answers that another accepts.
pub spec fn Writer.serves(self, saved: Int, block: Block) -> Bool {
  any number, stored in @added {
    @saved_number(number) == saved and stored.block.is_within(block)
  }
}

// Whether this block was added, and no other is saved with this number.
spec fn Writer.has_only(self, saved: Int, stored: Stored) -> Bool {
  @added.has(stored) and every number, other in @added {
    if @saved_number(number) == saved { other == stored }
  }
}

proof fn is_only_one(writer: Writer, head: Header, id: Int, saved: Int) {
  require describes(head, writer.groups), 0 <= id < head.groups.size
  require 0 <= saved - head.groups[id].first < head.groups[id].count
  claim writer.has_only(saved, writer.groups[id].members[saved - head.groups[id].first])
}

// Whether a layer has each block that was added, under its saved number.
pub spec fn Writer.is_saved_as(self, saved: SavedLayer) -> Bool {
  saved.head.stored_blocks == @stored_blocks()
    and every number, stored in @added { saved.holds(@saved_number(number), stored) }
}

pub spec fn Writer.is_below(self, limit: Int) -> Bool {
  every stored in @added { stored.block.is_below(limit) }
}

pub spec fn Writer.stored_blocks(self) -> Int { blocks_before(@groups, @groups.size) }

// Whether the bytes have the bits of these groups, each where the header puts it.
spec fn has_groups(bytes: [u8], head: Header, groups: [GroupWriter]) -> Bool {
  opaque
  groups.size <= head.groups.size and every i, group in groups {
    8 * head.start(i) + group.bits.position() <= 8 * bytes.size
      and fields.is_copy(bytes, 8 * head.start(i), written(group.bits), 0, group.bits.position())
  }
}

proof fn one_more_group(bytes: [u8], blocks: [u8], head: Header, groups: [GroupWriter], done: Int) {
  require 0 <= done < groups.size, describes(head, groups)
  require has_groups(bytes, head, groups[..done]), bytes.size == head.start(done)

  spec bits = groups[done].bits

  require blocks.size == bits.position().ceil_div(8),
    fields.is_copy(blocks, 0, written(bits), 0, bits.position())

  claim has_groups(bytes + blocks, head, groups[..done + 1])
  claim bytes.size + blocks.size == head.start(done + 1)
}

// The bytes are made in two stages: `start` has the header and the index, and then the groups are
// added.
proof fn is_saved(bytes: [u8], start: [u8], head: Header, writer: Writer, numbers: [u32]) {
  require describes(head, writer.groups), head.size == 0 or head.stored_blocks > 0
  require numbers.size == head.size.ceil_div(block_size) or head.index_width() == 0
  require every number in numbers { number < head.stored_blocks }
  require start.starts_with(head.encoding()), start.size == head.start(0)
  require fields.are_at(start, 8 * head.encoding().size, head.index_width(), numbers)
  require start.is_prefix_of(bytes),
    bytes.size == head.start(head.groups.size),
    has_groups(bytes, head, writer.groups)

  claim has_parts(bytes, head) and index_is_sound(bytes, head) and blocks_are_sound(bytes, head)
  claim every block, number in numbers { number_for(bytes, head, block) == number }
  claim every i, group in writer.groups {
    are_written(bytes, 8 * head.start(i), group.shape, group.members)
  }

  fields.copy_has_numbers(
    bytes,
    0,
    start,
    0,
    8 * start.size,
    8 * head.encoding().size,
    head.index_width(),
    numbers,
  )
  prove every i, group in writer.groups {
    are_written(bytes, 8 * head.start(i), group.shape, group.members)
  } by {
    copies_are_written(bytes, 8 * head.start(i), written(group.bits), group.shape, group.members)
  }

  prove every i, group in head.groups {
    every block in 0..group.count { shape.is_sound(bytes, 8 * head.start(i), group.shape, block) }
  } by {
    members_are_sound(bytes, 8 * head.start(i), group.shape, writer.groups[i].members)
  }
}

proof fn members_are_sound(bytes: [u8], at: Int, group_shape: Shape, members: [Stored]) {
  require are_written(bytes, at, group_shape, members)
  claim every i in 0..members.size { shape.is_sound(bytes, at, group_shape, i) } by {
    shape.written_is_sound(bytes, at, i, members[i].block, members[i].plan)
  }
}

proof fn members_are_below(
  bytes: [u8],
  at: Int,
  group_shape: Shape,
  members: [Stored],
  limit: Int,
) {
  require are_written(bytes, at, group_shape, members)
  require limit > 0, every stored in members { stored.block.is_below(limit) }
  claim every i in 0..members.size { shape.is_below(bytes, at, group_shape, i, limit) } by {
    shape.written_is_below(bytes, at, i, members[i].block, members[i].plan, limit)
  }
}

// A layer that has a writer's groups has its blocks, and no others.
proof fn groups_are_saved(saved: SavedLayer, writer: Writer) {
  require describes(saved.head, writer.groups)
  require every i, group in writer.groups {
    are_written(saved.bytes, 8 * saved.head.start(i), group.shape, group.members)
  }

  claim writer.is_saved_as(saved)
  claim every limit: Int {
    if limit > 0 and writer.is_below(limit) { saved.is_below(limit) }
  } by {
    prove every i, group in saved.head.groups {
      every block in 0..group.count {
        shape.is_below(saved.bytes, 8 * saved.head.start(i), group.shape, block, limit)
      }
    } by {
      members_are_below(
        saved.bytes,
        8 * saved.head.start(i),
        group.shape,
        writer.groups[i].members,
        limit,
      )
    }
  }

  prove every number, stored in writer.added { saved.holds(writer.saved_number(number), stored) }
}

// A block whose number leads to a stored block that serves it gets only answers that it accepts.
pub proof fn served_entry_is_accepted(
  saved: [SavedLayer],
  writer: Writer,
  number: u32,
  block: Block,
  entry: Int,
) {
  require saved.size > 0, writer.is_saved_as(saved[saved.size - 1]), writer.serves(number, block)
  require entry >= 0, has_number(saved, entry / block_size, number)
  claim any value: u32 {
    has_value(saved, entry, value) and block.accepts(entry % block_size, value)
  }

  prove every i, stored in writer.added {
    if writer.saved_number(i) == number and stored.block.is_within(block) {
      value = stored.plan.value(stored.block, entry % block_size)
      has_value(saved, entry, value) and block.accepts(entry % block_size, value)
    }
  } by {
    shape.values_fit(stored.block, stored.plan)
  }
}

// A layer has an index, whether it has written that out or has the layers above as it.
pub proof fn one_more_layer(saved: [SavedLayer], above: [SavedLayer], index: Index) {
  require saved.size == above.size + 1, above.is_prefix_of(saved)

  spec last = saved[above.size]

  require last.head.has_index == above.is_empty(),
    last.head.size.ceil_div(block_size) == index.spans.size
  require if above.is_empty() {
    every block in 0..index.spans.size {
      number_for(last.bytes, last.head, block) == (index.number(block) else 0)
    }
  } else {
    are_stacked(above)
      and above[above.size - 1].head.size == index.spans.size
      and above[above.size - 1].is_below(last.head.stored_blocks)
      and every block in 0..index.spans.size {
        if index.number(block) is some(number) { has_value(above, block, number) }
      }
  }

  claim are_stacked(saved)
  claim every block in 0..index.spans.size {
    if index.number(block) is some(number) { has_number(saved, block, number) }
  }
}
