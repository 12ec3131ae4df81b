// Numbers a layer's stored blocks again, with the most used first.
//
// In a packed index, 64 numbers are each as wide as their largest. So if a block that's seldom
// used, such as a stretch's, has a low number, it can cost every other block a bit. Numbering by
// use cures that, but the index then has to be packed a second time. So it's only tried where a
// stretch could otherwise cost a dense table more than README.md promises.
part of packed

// That promise is 3 bytes for each 4,096 entries, which is this much for each 64 of the index's
// numbers.
const allowed_bits = 24

// Rough estimates of how much of that goes on the layer above, which has one number for each 64. If
// that layer is there only for the stretch, the whole number counts, and 20 bits are enough for
// 2^32 entries. If it would be there anyway, the stretch just widens the number.
const new_layer_bits = 20
const old_layer_bits = 2

// A stretch stores a few more blocks, which can make a flat index's numbers about this much wider.
const stretch_width = 2

// Returns the same blocks with the most used first, and their index. Returns none unless the index
// is dense, and would gain enough to be worth packing a second time.
pub fn Writer.in_order_of_use(self, index: Index) -> (Writer, Index)? {
  proved require index.is_below(@stored_blocks())
  claim if result is some((writer, renumbered)) {
    renumbered.spans == index.spans
      and renumbered.is_below(writer.stored_blocks())
      and writer.stored_blocks() > 0
  }

  claim if result is some((writer, renumbered)) {
    every cell, number in index.numbers {
      every block: Block {
        if @serves(number, block) { writer.serves(renumbered.numbers[cell], block) }
      }
    }
  }

  claim every limit: Int {
    if result is some((writer, _)) and @is_below(limit) { writer.is_below(limit) }
  }

  if index.numbers.size < block_size or not index.spans.is_dense() { return none }
  order = most_used_first(index.numbers, @header(0, has_index: false).stored_blocks)
  ranks = ranks_in(order, index.numbers)
  if not gains_enough(index.numbers, ranks) { return none }

  writer = @copy_in_order(order)
  numbers = writer.renumber(ranks)
  (writer, Index { spans: index.spans, numbers })
}

// Returns the numbers of all the stored blocks, sorted by how often they're among `numbers`.
fn most_used_first(numbers: [u32], stored_blocks: Size) -> List<u32> {
  proved require every number in numbers { number < stored_blocks }
  claim result.size == stored_blocks and every number in result { number < stored_blocks }
  claim every number in 0..stored_blocks { result.has(u32(number)) }

  var uses = List.filled(stored_blocks, 0)
  for number in numbers { uses[number] += 1 }

  var order = List.filled_by(stored_blocks, number => u32(number))
  order.sort_by_int(number => -uses[number])
  order
}

// Returns each number's place in an order.
fn ranks_in(order: [u32], numbers: [u32]) -> List<u32> {
  proved require every number in order { number < order.size }
  proved require every number in numbers { order.has(number) }
  claim result.size == numbers.size
  claim every i, rank in result { rank < order.size and order[rank] == numbers[i] }

  var rank_of = List.filled(order.size, u32(0))
  for rank, number in order {
    invariant every done in order[..rank] { rank_of[done] < rank and order[rank_of[done]] == done }

    rank_of[number] = u32(rank)
  }

  numbers.map(number => rank_of[number])
}

// Whether an index's ranks would save at least the bits that a stretch's allowance has to spare.
fn gains_enough(numbers: [u32], ranks: [u32]) -> Bool {
  bits = index.estimate_bits(numbers)
  saved_bits = bits - index.estimate_bits(ranks)

  // An index that packs no smaller than it would be flat without the stretch may have a layer above
  // it only because of the stretch. That layer then comes out of the allowance too.
  could_be_flat = bits >= numbers.size * (index.width_of(numbers) - stretch_width)
  spare_bits = allowed_bits - if could_be_flat { new_layer_bits } else { old_layer_bits }
  saved_bits * block_size >= spare_bits * numbers.size
}

// Returns a writer that has been given the blocks with these saved numbers. Each gets a saved
// number that's as wide as its place in the order.
fn Writer.copy_in_order(self, order: [u32]) -> Writer {
  proved require every saved in order { saved < @stored_blocks() }
  claim result.added.size == order.size
  claim every rank, stored in result.added { @has_only(order[rank], stored) }

  head = @header(0, has_index: false)
  sources = @groups.map(group => fields.finish(copy group.bits))
  var writer = Writer.new()
  for rank, saved in order {
    invariant writer.added.size == rank

    // Each copy is of the one block that had its saved number.
    invariant every done, stored in writer.added { @has_only(order[done], stored) }

    // Numbers count through the groups, so wider ones need groups of their own.
    if rank.count_ones() == 1 { writer.group_ids.clear() }
    id = head.groups.partition_point(group => group.first <= saved) - 1
    header.Group { shape: group_shape, first, .. } = head.groups[id]
    spec stored = @groups[id].members[saved - first]
    proof is_only_one(self, head, id, saved)
    proof copies_are_written(
      sources[id],
      0,
      written(@groups[id].bits),
      group_shape,
      @groups[id].members,
    )
    at = (saved - first) * group_shape.bits()
    original = WrittenBlock { shape: group_shape, bytes: sources[id], at }
    writer.add_from(:copied(original), proof_only(stored))
  }

  writer
}
