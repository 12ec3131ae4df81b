// A packed table, which is looked up in the same bytes that it's saved as.
//
//   4 bytes  "HPK1" if there's one layer, or "HPK2" if there are two to nine
//   the layers, one after another
//   4 bytes  the CRC-32 of everything before, little-endian
//
// The last layer has the table's values. A layer's index has, for each 64 of its entries, the
// number of their stored block. The first layer writes its index out. For each of the others, the
// index is the entries of the layer before. A layer is:
//
//   varint   the number of entries
//   varint   the number of groups
//   for each group: a byte for its runs, a byte for its width, and a varint that counts its blocks
//   in the first layer only: the index, in numbers just wide enough for the last stored block
//   for each group: its blocks, one after another (shape.stet)
//
// The stored blocks of a group all have the same shape, which is its runs and width. Several groups
// may have that shape, and they needn't be next to each other. Blocks are numbered from 0, through
// the groups in the order that they're listed, so a reader mustn't merge or sort them.
//
// Varints are LEB128. The index and each group are written lowest bit first, and padded to a whole
// byte.
part layer, writer, by_use, packed_proof

import crc
import cursor
import cursor/low_bits { number_at }

import ./block { Block, Position, block_size }
import ./fields { written }
import ./header { Header, StoredCount }
import ./index { Index }
import ./shape { Shape, Width }
import ./stored { Stored }

// Releases that know only of one layer refuse the second of these.
const flat_magic = "HPK1"
const layered_magic = "HPK2"

const magic_size = 4
const checksum_size = 4

// Nine layers bring the index of the largest table down to four numbers.
const max_layers = 9

pub type Table {
  // The number of entries.
  pub readonly size: Size,
  // What to save, for `from_bytes` to load.
  pub readonly bytes: List<u8>,
  // The number of blocks that are stored, each of which may serve many parts of the table.
  pub readonly stored_blocks: StoredCount,
  layers: List<Layer>,
}
  claim 1 <= @layers.size <= max_layers
  claim every layer in @layers { layer.to <= @bytes.size and (@size == 0 or layer.size > 0) }

// Returns one of the entry's acceptable values, or none if the table has no such entry.
pub fn Table.get(self, entry: Int) -> u32? {
  claim never panics
  claim terminates
  claim (result is not none) == (0 <= entry < @size)
  claim every saved: List<SavedLayer> {
    every value: u32 {
      if 0 <= entry < @size and has_layers(self, saved) and has_value(saved, entry, value) {
        result == value
      }
    }
  }

  if not (0 <= entry < @size) { return none }

  // Each layer gives the number of a block in the next, and the last gives the entry's value.
  var number = @layers[0].stored_number(@bytes, entry_above(entry, @layers.size))
  for i, layer in @layers {
    invariant is_passed_on(self, i, entry_above(entry, @layers.size - i), number)

    proof entries_nest(entry, @layers.size - 1 - i)
    spec before = number
    number = layer.read(@bytes, number, entry_above(entry, @layers.size - 1 - i) % block_size)
    proof passes_on(self, i, entry_above(entry, @layers.size - 1 - i), before, number)
  }

  number
}

// Returns the entry that stands for this one, so many layers before its own.
inline fn entry_above(entry: Size, layers: Int) -> Size {
  require 0 <= layers <= max_layers

  entry >> (block_size.trailing_zeros() * layers)
}

pub type LoadError = not_a_table | bad_checksum | malformed

LoadError is Shown {
  fn text(self) -> Text {
    match self {
      :not_a_table => "this isn't a packed table, or is from a later version of hintpack"
      :bad_checksum => "the table is damaged or cut short: its checksum is wrong"
      :malformed => "the table has the right checksum, but its parts don't fit together"
    }
  }
}

// Loads a table, after checking all that a lookup relies on. It keeps the bytes, and unpacks
// nothing.
pub fn Table.from_bytes(take bytes: List<u8>) -> Table fails LoadError {
  claim never panics
  claim terminates
  claim if succeeds { result.bytes == old bytes and is_sealed(old bytes) }
  claim if succeeds { are_sound(result.bytes, result.layers) }
  claim every saved: List<SavedLayer> {
    if is_table(old bytes, saved) { succeeds and has_layers(result, saved) }
  }

  is_flat = bytes.starts_with(flat_magic)
  if not (is_flat or bytes.starts_with(layered_magic)) { fail :not_a_table }
  end = bytes.size - checksum_size
  if end < magic_size or bytes.le32(end) != crc.crc32(0, bytes[..end]) { fail :bad_checksum }

  layers = lay_out(bytes[..end]) catch _ { fail :malformed }
  prove every saved: List<SavedLayer> {
    if is_table(bytes, saved) { are_for(bytes, layers, saved) and are_sound(bytes, layers) }
  } by {
    saved_layers_are_sound(bytes, end, layers, saved)
  }

  last = layers.last() else fail :malformed
  if is_flat != (layers.size == 1) or not have_sound_parts(bytes, layers) { fail :malformed }
  Table { size: last.size, bytes, stored_blocks: last.stored_blocks, layers }
}

// Finds the layers, which have to stop just where the body does.
fn lay_out(body: [u8]) -> List<Layer> {
  require magic_size <= body.size
  claim if succeeds {
    result.size <= max_layers and every layer in result { layer.to <= body.size }
  }

  claim every saved: List<SavedLayer> {
    if has_body(body, saved) { succeeds and are_for(body, result, saved) }
  }

  var layers = List<Layer>(), at: Size = magic_size
  while at < body.size {
    decreases max_layers - layers.size
    invariant every saved: List<SavedLayer> {
      if has_body(body, saved) { has_read(body, layers, at, saved) }
    }

    prove every saved: List<SavedLayer> {
      if has_body(body, saved) {
        layers.size < saved.size and has_parts(body[at..], saved[layers.size].head)
      }
    } by {
      next_layer_is_there(body, layers, at, saved)
    }

    if layers.size == max_layers { fail LoadError.malformed }
    layer = Layer.lay_out(body, at, has_index: layers.is_empty())
    at = layer.to
    layers.push(layer)
  }

  prove every saved: List<SavedLayer> {
    if has_body(body, saved) { are_for(body, layers, saved) }
  } by {
    next_layer_is_there(body, layers, at, saved)
  }

  layers
}

fn have_sound_parts(bytes: [u8], layers: [Layer]) -> Bool {
  proved require every layer in layers { layer.to <= bytes.size }
  claim result == are_sound(bytes, layers)

  for i, layer in layers {
    if not (layer.has_sound_index(bytes) and layer.has_sound_blocks(bytes)) { return false }
    if i > 0 and not layers[i - 1].can_index(bytes, layer) { return false }
  }

  true
}

// Returns the bytes of the table that has these layers.
pub fn save(saved: [SavedLayer]) -> List<u8> {
  require saved.size <= max_layers
  proved require are_stacked(saved)
  claim has_layers(Table.from_bytes(result), saved)

  var bytes = concat([if saved.size == 1 { flat_magic } else { layered_magic }])
  for i, layer in saved {
    invariant bytes
      == (if saved.size == 1 { flat_magic } else { layered_magic }).bytes + joined(saved[..i])

    bytes.extend(layer.bytes)
  }

  bytes.put_le32(crc.crc32(0, bytes))
  bytes
}
