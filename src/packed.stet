// A packed table, which is looked up in the same bytes that it's saved as.
//
//   "HPK1"
//   varint   the number of entries
//   varint   the number of groups. A group is all the stored blocks of one shape
//   for each group: a byte for its runs, a byte for its width, and a varint for its blocks
//   index    for each 64 entries, the number of their stored block, counting through the groups
//   for each group: its blocks, one after another (shape.stet)
//   4 bytes  the CRC-32 of everything before, little-endian
//
// Varints are LEB128. The index's numbers are just wide enough for the last stored block. The index
// and each group are written lowest bit first, and padded to a whole byte.
part layer, writer, packed_proof

import crc
import cursor
import cursor/low_bits { number_at }

import ./block { Position, block_size }
import ./fields { written }
import ./header { Header }
import ./shape { Shape, Width }
import ./stored { Stored }

const magic = "HPK1"
const checksum_size = 4

pub type Table {
  // The number of entries.
  pub readonly size: Size,
  // What to save, for `from_bytes` to load.
  pub readonly bytes: List<u8>,
  // The number of blocks that are stored, each of which may serve many parts of the table.
  pub readonly stored_blocks: StoredCount,
  layer: Layer,
}
  claim @layer.to <= @bytes.size and @layer.size == @size

// Returns one of the entry's acceptable values, or none if the table has no such entry.
pub fn Table.get(self, entry: Int) -> u32? {
  claim never panics
  claim (result is not none) == (0 <= entry < @size)
  claim every saved: SavedLayer {
    every stored: Stored {
      if 0 <= entry < @size
          and has_layer(self, saved)
          and leads_to(saved, entry / block_size, stored) {
        result == stored.plan.value(stored.block, entry % block_size)
      }
    }
  }

  if not (0 <= entry < @size) { return none }
  @layer.read(@bytes, @layer.stored_number(@bytes, entry / block_size), entry % block_size)
}

pub type LoadError = not_a_table | bad_checksum | malformed

LoadError is Shown {
  fn text(self) -> Text {
    match self {
      :not_a_table => "this isn't a packed table, or is from a later version of hintpack"
      :bad_checksum => "the table is damaged or cut short: its checksum is wrong"
      :malformed => "the table has the right checksum, but its parts don't fit together"
    }
  }
}

// Loads a table, after checking all that a lookup relies on. It keeps the bytes, and unpacks
// nothing.
pub fn Table.from_bytes(take bytes: List<u8>) -> Table fails LoadError {
  claim never panics
  claim if succeeds { result.bytes == old bytes and is_sealed(old bytes) }
  claim if succeeds { result.is_sound() }
  claim every saved: SavedLayer {
    if is_table(old bytes, saved) { succeeds and has_layer(result, saved) }
  }

  if not bytes.starts_with(magic) { fail :not_a_table }
  end = bytes.size - checksum_size
  if end < magic.size or bytes.le32(end) != crc.crc32(0, bytes[..end]) { fail :bad_checksum }

  layer = Layer.lay_out(bytes[..end], magic.size) catch _ { fail :malformed }
  if not (layer.to == end and layer.has_sound_index(bytes) and layer.has_sound_blocks(bytes)) {
    fail :malformed
  }

  Table { size: layer.size, bytes, stored_blocks: layer.stored_blocks, layer }
}

// Returns the bytes of the table that has this layer.
pub fn save(saved: SavedLayer) -> List<u8> {
  claim has_layer(Table.from_bytes(result), saved)

  var bytes = concat([magic, saved.bytes])
  bytes.put_le32(crc.crc32(0, bytes))
  bytes
}
