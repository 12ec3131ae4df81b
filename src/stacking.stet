// Turns a packer's blocks into a stack of layers, each of which is the index of the next.
part of hintpack

// An index is packed with these, whatever the caller's options are. More patience makes it only a
// little smaller, and can take longer than all of the table's own blocks.
const index_window = 4096
const index_patience = 16

// Returns the table's layers. Its stored blocks are numbered by use if that comes out smaller.
fn Packer.into_layers(take self) -> List<SavedLayer> {
  claim packed.are_stacked(result) and result[result.size - 1].head.size == old @size
  claim every entry in 0..old @size { (old self).is_answered_by(result, entry) }
  claim every limit: Int {
    if limit > 0 and (old self).is_below(limit) { result[result.size - 1].is_below(limit) }
  }

  size = @size
  blocks = @into_blocks()
  spec given = blocks
  (writer, index) = blocks.finish()
  by_use = writer.in_order_of_use(index)
  var layers = stack(writer, index, size, proof_only(given))
  if take by_use is some((reordered, renumbered)) {
    other = stack(reordered, renumbered, size, proof_only(given))
    if room(other) < room(layers) { layers = other }
  }

  layers
}

// An index is itself a table, whose entries are exact or irrelevant. Returns that table's layers.
// Its blocks are never numbered by use, or each layer would double the time.
// allow(may-not-terminate): each index has a 64th of the entries, and one under 64 isn't packed.
fn pack_index(index: Index) -> List<SavedLayer> {
  claim packed.are_stacked(result) and result[result.size - 1].head.size == index.spans.size
  claim every at in 0..index.spans.size {
    if index.number(at) is some(number) { packed.has_value(result, at, number) }
  }

  claim every limit: Int {
    if limit > 0 and index.is_below(limit) { result[result.size - 1].is_below(limit) }
  }

  packer = index_packer(index)
  spec numbers = packer
  blocks = packer.into_blocks()
  spec given = blocks
  (writer, next_index) = blocks.finish()
  layers = stack(writer, next_index, index.spans.size, proof_only(given))
  proof has_numbers(layers, numbers, index)
  layers
}

// Returns a layer of `size` entries that has these stored blocks, after any that have its index.
// The index is packed only if it takes less room that way.
// allow(may-not-terminate): as for `pack_index`.
fn stack(
  take writer: Writer,
  take index: Index,
  size: Size,
  blocks: ProofOnly<Indexer>,
) -> List<SavedLayer> {
  proved require blocks.size() == size.ceil_div(block_size) and blocks.is_served(writer, index)
  claim packed.are_stacked(result) and result[result.size - 1].head.size == size
  claim every entry in 0..size {
    if blocks.given(entry / block_size) is some(given) {
      any value: u32 {
        packed.has_value(result, entry, value) and given.accepts(entry % block_size, value)
      }
    }
  }

  claim every limit: Int {
    if limit > 0 and (old writer).is_below(limit) { result[result.size - 1].is_below(limit) }
  }

  var layers = List<SavedLayer>()
  if index.is_worth_packing() {
    layers = pack_index(index)
    if room(layers) >= writer.index_size(size) { layers.clear() }
  }

  spec above = layers
  spec stored = writer
  spec numbered = index
  layers.push(writer.finish(size, if layers.is_empty() { index } else { none }))

  // The new layer has each block's number, in its own index or in the layers above.
  proof packed.one_more_layer(layers, above, numbered)
  prove every entry in 0..size {
    if blocks.given(entry / block_size) is some(given) {
      any value: u32 {
        packed.has_value(layers, entry, value) and given.accepts(entry % block_size, value)
      }
    }
  } by {
    if blocks.given(entry / block_size) is some(given)
        and numbered.number(entry / block_size) is some(number) {
      packed.served_entry_is_accepted(layers, stored, number, given, entry)
    }
  }

  layers
}

fn room(layers: [SavedLayer]) -> Int { layers.sum(layer => layer.bytes.size) }

// Returns a packer that has an entry for each block of an index.
fn index_packer(index: Index) -> Packer {
  claim result.size == index.spans.size and result.follows(index)

  var packer = Packer.new(index_window, index_patience)
  for i, span in index.spans.list {
    invariant packer.size == index.spans.end_before(i) and packer.follows(index)

    packer.add_alike(span.start - packer.size, :anything)
    for cell in span.first..span.last {
      invariant packer.size == span.start + cell - span.first and packer.follows(index)

      packer.add_alike(1, :one_of([index.numbers[cell]]))
    }

    packer.add_alike(span.end - packer.size, :one_of([index.numbers[span.last]]))
  }

  packer.add_alike(index.spans.size - packer.size, :anything)
  packer
}
