// Writes a layer, in the format that's described in packed.stet.
part of packed

// A layer's bytes, which are ready to go in a table.
pub type SavedLayer { pub readonly head: Header, pub readonly bytes: List<u8> }
  claim has_parts(@bytes, @head) and @bytes.size == @head.start(@head.groups.size)
  claim index_is_sound(@bytes, @head) and blocks_are_sound(@bytes, @head)

// Collects stored blocks, which are numbered from 0 in the order that they're added.
pub type Writer {
  groups: List<GroupWriter> = [],
  // The group that the next block of each shape goes in.
  group_ids: Map<Shape, u16> = Map(),
  places: List<Place> = [],
  pub readonly added: ProofOnly<List<Stored>> = proof_only([]),
}
  claim every group_shape, id in @group_ids {
    id < @groups.size and @groups[id].shape == group_shape
  }
  // Each block that was added has a place, which is where its group has written it.
  claim @places.size == @added.size
    and every number, place in @places { is_at(@groups, place, @added[number]) }
  claim every group in @groups {
    every member in group.members { @added.has(member) }
  }

type Place { group_id: u16, in_group: u32 }

spec fn is_at(groups: [GroupWriter], place: Place, stored: Stored) -> Bool {
  place.group_id < groups.size
    and place.in_group < groups[place.group_id].members.size
    and groups[place.group_id].members[place.in_group] == stored
}

type GroupWriter {
  shape: Shape,
  count: StoredCount = 0,
  bits: low_bits.Writer,
  members: ProofOnly<List<Stored>> = proof_only([]),
}
  claim @count == @members.size and @bits.position() == @count * @shape.bits()
  claim are_written(written(@bits), 0, @shape, @members)

pub fn Writer.new() -> Writer {
  claim result.added == []

  Writer {}
}

pub fn Writer.add(edit self, stored: Stored) {
  claim @added == old @added + [stored]

  @add_from(:planned(stored), proof_only(stored))
}

fn Writer.add_from(edit self, source: Source, stored: ProofOnly<Stored>) {
  proved require source.is_for(stored)
  claim @added == old @added + [stored]

  group_id = @group_for(source.shape())
  @places.push(Place { group_id, in_group: u32(@groups[group_id].count) })
  @groups[group_id].add(source, stored)
  @added = proof_only(@added + [stored])
}

inline fn Writer.group_for(edit self, group_shape: Shape) -> u16 {
  claim result < @groups.size and @groups[result].shape == group_shape and @added == old @added

  group_id = @group_ids.get_or_insert(group_shape, u16(@groups.size))
  if group_id == @groups.size { @groups.push(GroupWriter.new(group_shape)) }
  group_id
}

fn GroupWriter.new(group_shape: Shape) -> GroupWriter {
  claim result.shape == group_shape and result.members == []

  GroupWriter { shape: group_shape, bits: low_bits.Writer.new() }
}

fn GroupWriter.add(edit self, source: Source, stored: ProofOnly<Stored>) {
  proved require source.is_for(stored) and stored.plan.shape() == @shape
  claim @shape == old @shape and @members == old @members + [stored]

  source.write(edit @bits, stored)
  proof copies_are_written(written(@bits), 0, written(old @bits), @shape, @members)
  @count += 1
  @members = proof_only(@members + [stored])
}

// Where a stored block's bits come from: its plan, or what another writer wrote for it.
type Source = planned(read Stored) | copied(WrittenBlock)

// A block that starts at bit `at`.
data WrittenBlock { shape: Shape, bytes: [u8], at: Size }

spec fn Source.is_for(self, stored: Stored) -> Bool {
  match self {
    :planned(planned) => planned == stored
    :copied(original) => {
      original.shape == stored.plan.shape()
        and shape.is_written(original.bytes, original.at, stored.block, stored.plan)
    }
  }
}

fn Source.shape(self) -> Shape {
  match self {
    :planned(planned) => planned.plan.shape()
    :copied(original) => original.shape
  }
}

fn Source.write(self, edit out: low_bits.Writer, stored: ProofOnly<Stored>) {
  proved require @is_for(stored)

  spec to = (old out).position()
  claim shape.is_written(written(out), to, stored.block, stored.plan)
  claim fields.follows(out, old out) and out.position() == to + stored.plan.shape().bits()

  match self {
    :planned(planned) => shape.write(planned.block, planned.plan, edit out)
    :copied(WrittenBlock { bytes, at, .. }) => {
      size = @shape().bits()
      fields.put_copy(edit out, bytes, at, size)
      proof shape.copy_is_written(written(out), to, bytes, at, size, at, stored.block, stored.plan)
    }
  }
}

// A saved index numbers the blocks by group, and not in the order that they were added. Returns the
// saved numbers of these blocks, which hold so long as no more are added.
pub fn Writer.renumber(self, take numbers: List<u32>) -> List<u32> {
  claim result.size == old numbers.size
  claim every i, number in old numbers {
    number < @added.size and result[i] == @saved_number(number) < @stored_blocks()
  }

  head = @header(0, has_index: false)
  for edit number in numbers {
    place = @places[number]
    number = u32(head.groups[place.group_id].first + place.in_group)
  }

  numbers
}

// Returns the bytes that the index of a layer of `size` entries would take if it were written out.
pub fn Writer.index_size(self, size: Size) -> Size { @header(size, has_index: true).index_size() }

// Returns a layer of `size` entries. It's given an index, with the saved numbers, unless the layer
// before it is its index.
pub fn Writer.finish(take self, size: Size, take index: Index?) -> SavedLayer {
  proved require if index is some(given) { given.spans.size == size.ceil_div(block_size) }
  proved require size == 0 or @stored_blocks() > 0
  proved require if index is some(given) { given.is_below(@stored_blocks()) }
  claim result.head.size == size and result.head.has_index == (old index is not none)
  claim (old self).is_saved_as(result)
  claim every limit: Int {
    if limit > 0 and (old self).is_below(limit) { result.is_below(limit) }
  }

  claim if old index is some(given) {
    every block in 0..given.spans.size {
      number_for(result.bytes, result.head, block) == (given.number(block) else 0)
    }
  }

  head = @header(size, has_index: index is not none)

  // An index of no width takes no bytes however long it is, so it mustn't be written through.
  numbers = if index is some(given) and head.index_width() > 0 { given.flat() } else { [] }

  spec writer = self
  var bytes = header_and_index(head, numbers)
  spec start = bytes
  append_groups(edit bytes, take @groups, proof_only(head))
  proof is_saved(bytes, start, head, writer, numbers)
  saved = SavedLayer { head, bytes }
  proof groups_are_saved(saved, writer)
  saved
}

fn Writer.header(self, size: Size, has_index: Bool) -> Header {
  claim result.size == size and result.has_index == has_index and describes(result, @groups)

  claim result.stored_blocks == @stored_blocks()

  var head = Header.new(size, has_index)
  for group in @groups { head.add(group.shape, group.count) }

  head
}

fn header_and_index(head: Header, numbers: [u32]) -> List<u8> {
  proved require numbers.size == head.size.ceil_div(block_size) or head.index_width() == 0
  proved require every number in numbers { number.bit_width() <= head.index_width() }

  spec at = 8 * head.encoding().size
  claim result.starts_with(head.encoding()) and result.size == head.start(0)
  claim fields.are_at(result, at, head.index_width(), numbers)

  width = head.index_width()
  var out = low_bits.Writer.append_to(head.bytes())
  fields.put_all(edit out, numbers, width)
  bytes = fields.finish(out)
  bytes
}

fn append_groups(edit bytes: List<u8>, take groups: List<GroupWriter>, head: ProofOnly<Header>) {
  proved require describes(head, groups) and bytes.size == head.start(0)
  claim bytes.starts_with(old bytes) and bytes.size == head.start(head.groups.size)
  claim has_groups(bytes, head, old groups)

  for i, group in take groups {
    // Each group starts on a whole byte, just where a loader will look for it.
    invariant bytes.starts_with(old bytes) and bytes.size == head.start(i)

    spec before = bytes
    blocks = fields.finish(group.bits)
    bytes.extend(blocks)
    proof one_more_group(before, blocks, head, old groups, i)
  }
}
