// A packed table, which is looked up in the same bytes that it's saved as.
//
//   "HPK1"
//   varint   the number of entries
//   varint   the number of groups. A group is all the stored blocks of one shape
//   for each group: a byte for its runs, a byte for its width, and a varint for its blocks
//   index    for each 64 entries, the number of their stored block, counting through the groups
//   for each group: its blocks, one after another (shape.stet)
//   4 bytes  the CRC-32 of everything before, little-endian
//
// Varints are LEB128. The index's numbers are just wide enough for the last stored block. The index
// and each group are written lowest bit first, and padded to a whole byte.
part writer, packed_proof

import crc
import cursor
import cursor/low_bits { number_at }

import ./block { block_size }
import ./fields { written }
import ./header { Header, magic }
import ./shape { Shape, Width }
import ./stored { Stored }

const checksum_size = 4

type StoredCount = Int where 0 <= it <= header.max_stored

// `first` is the number of the group's first block, which starts at bit `at`.
type Group { shape: Shape, block_bits: u16, first: StoredCount, count: StoredCount, at: Size }

pub type Table {
  // The number of entries.
  pub readonly size: Size,
  // What to save, for `from_bytes` to load.
  pub readonly bytes: List<u8>,
  // The number of blocks that are stored, each of which may serve many parts of the table.
  pub readonly stored_blocks: StoredCount,
  index_at: Size,
  index_width: Width,
  groups: List<Group>,
}
  // Any number in the index leads to a group, and every part starts inside the bytes.
  claim @size == 0 or @groups.size > 0 and @groups[0].first == 0
  claim @index_at <= 8 * @bytes.size and every group in @groups { group.at <= 8 * @bytes.size }
  claim every i, group in @groups {
    group.block_bits == group.shape.bits()
      and every j in i + 1..@groups.size { group.first + group.count <= @groups[j].first }
  }

// Returns one of the entry's acceptable values, or none if the table has no such entry.
pub fn Table.get(self, entry: Int) -> u32? {
  claim never panics
  claim (result is not none) == (0 <= entry < @size)
  claim every stored: Stored {
    if 0 <= entry < @size and leads_to(self, entry / block_size, stored) {
      result == stored.plan.value(stored.block, entry % block_size)
    }
  }

  if not (0 <= entry < @size) { return none }
  number = @stored_number(entry / block_size)
  group = @groups[@groups.partition_point(group => group.first <= number) - 1]
  prove every other in @groups {
    if other.has(number) { other == group }
  }

  at = group.at + (number - group.first) * group.block_bits
  shape.read(@bytes, at, group.shape, entry % block_size)
}

inline fn Table.stored_number(self, block: Size) -> Int {
  shape.read_number(@bytes, @index_at + block * @index_width, @index_width)
}

pub type LoadError = not_a_table | bad_checksum | malformed

LoadError is Shown {
  fn text(self) -> Text {
    match self {
      :not_a_table => "this isn't a packed table, or is from a later version of hintpack"
      :bad_checksum => "the table is damaged or cut short: its checksum is wrong"
      :malformed => "the table has the right checksum, but its parts don't fit together"
    }
  }
}

// Loads a table, after checking all that a lookup relies on. It keeps the bytes, and unpacks
// nothing.
pub fn Table.from_bytes(take bytes: List<u8>) -> Table fails LoadError {
  claim never panics
  claim if succeeds { result.bytes == old bytes and is_sealed(old bytes) }
  claim if succeeds { result.index_is_sound() and result.blocks_are_sound() }
  claim every head: Header {
    if is_table(old bytes, head) { succeeds and result.is_laid_out(head) }
  }

  if not bytes.starts_with(magic) { fail :not_a_table }
  end = bytes.size - checksum_size
  if end < magic.size or bytes.le32(end) != crc.crc32(0, bytes[..end]) { fail :bad_checksum }

  loaded = lay_out(bytes, end) catch _ { fail :malformed }
  prove every head: Header {
    if is_table(old bytes, head) { loaded.index_is_sound() and loaded.blocks_are_sound() }
  }

  if not (loaded.has_sound_index() and loaded.has_sound_blocks()) { fail :malformed }
  loaded
}

// Reads the header, and works out where each part is. They have to stop just at byte `end`.
fn lay_out(take bytes: List<u8>, end: Size) -> Table {
  require end <= bytes.size
  claim if succeeds { result.bytes == old bytes }
  claim every head: Header {
    if has_parts((old bytes)[..end], head) { succeeds and result.is_laid_out(head) }
  }

  var input = cursor.new(bytes[..end])
  found = header.read(edit input)
  Header { size, stored_blocks, .. } = found
  index_width = found.index_width()
  index_at = 8 * input.position()
  proof header.starts_rise(found, 0, found.groups.size)
  _ = input.bytes((size.ceil_div(block_size) * index_width).ceil_div(8))

  var groups = List<Group>()
  for i, group in found.groups {
    invariant groups.size == i and every j, done in groups {
      done.at <= 8 * end and done.block_bits == done.shape.bits() and done.is_for(found.groups[j])
    }

    invariant if has_parts(bytes[..end], found) {
      input.position() == found.start(i)
        and every j, done in groups { done.at == 8 * found.start(j) }
    }

    proof header.starts_rise(found, i + 1, found.groups.size)
    block_bits = u16(group.shape.bits())
    at = 8 * input.position()
    groups.push(Group {
      shape: group.shape,
      block_bits,
      first: group.first,
      count: group.count,
      at,
    })

    _ = input.bytes((group.count * block_bits).ceil_div(8))
  }

  if not input.is_at_end() or size > 0 and groups.is_empty() { fail LoadError.malformed }
  Table { size, bytes, stored_blocks, index_at, index_width, groups }
}

fn Table.has_sound_index(self) -> Bool {
  claim result == @index_is_sound()

  // An index of no width takes no bytes however long it is, so it mustn't be read through.
  if @index_width == 0 { return @size == 0 or @stored_blocks > 0 }

  for block in 0..@size.ceil_div(block_size) {
    if @stored_number(block) >= @stored_blocks { return false }
  }

  true
}

fn Table.has_sound_blocks(self) -> Bool {
  claim result == @blocks_are_sound()

  @groups.all(group => shape.are_sound(@bytes, group.at, group.shape, group.count))
}
