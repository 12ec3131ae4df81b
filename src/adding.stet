// Collects a packer's entries into blocks, and hands each block on when it's full.
part of hintpack

// What an entry accepts. An irrelevant one accepts anything.
type Acceptable = anything | one_of([u32])

// Adds entries that all accept the same values.
inline fn Packer.add_alike(edit self, count: Size, values: Acceptable) {
  proved require values is not :one_of([])
  claim @size == old @size + count and @keeps(old self)
  claim every entry in old @size..@size {
    every value: u32 { @accepts(entry, value) == values.has(value) }
  }

  claim every limit: Int {
    if (old self).is_below(limit) and values.is_below(limit) { @is_below(limit) }
  }

  end: Size = @size + count
  while @size < end {
    invariant old @size <= @size <= end and @blocks.size() == @size / block_size
    invariant every entry in 0..@size {
      every value: u32 {
        accepts(@draft, @blocks, entry, value)
          == if entry < old @size { (old self).accepts(entry, value) } else { values.has(value) }
      }
    }

    invariant every position in @size % block_size..block_size { @draft.is_blank(position) }
    invariant every limit: Int {
      if (old self).is_below(limit) and values.is_below(limit) {
        @draft.is_below(limit) and @blocks.is_below(limit)
      }
    }

    left = end - @size
    position = @size % block_size
    in_block = min(left, block_size - position)
    if values is :one_of(listed) { @draft.allow_each(entries_from(position, in_block), listed) }

    // A draft that the stretch fills stands for all of the whole blocks that are left.
    @size += if in_block == block_size { left - left % block_size } else { in_block }
    hand_on_if_full(edit @draft, edit @blocks, @size)
  }
}

// If the table's first `size` entries end a block, hands the draft on as each block that's missing.
inline fn hand_on_if_full(edit draft: Draft, edit blocks: Indexer, size: Size) {
  proved require if size % block_size == 0 {
    blocks.size() < size / block_size
  } else {
    blocks.size() == size / block_size
      and every position in size % block_size..block_size { draft.is_blank(position) }
  }

  claim blocks.size() == size / block_size
  claim every position in size % block_size..block_size { draft.is_blank(position) }
  claim every entry in 0..size {
    every value: u32 {
      accepts(draft, blocks, entry, value) == accepts(old draft, old blocks, entry, value)
    }
  }

  claim every limit: Int {
    if (old draft).is_below(limit) and (old blocks).is_below(limit) {
      draft.is_below(limit) and blocks.is_below(limit)
    }
  }

  if size % block_size == 0 {
    blocks.add(draft.take_block(), size / block_size - blocks.size())
  }
}

// Returns all of the blocks. The entries that a last, short one lacks are irrelevant.
fn Packer.into_blocks(take self) -> Indexer {
  claim result.size() == (old @size).ceil_div(block_size)
  claim every entry in 0..old @size {
    every value: u32 {
      (old self).accepts(entry, value)
        == result.accepts(entry / block_size, entry % block_size, value)
    }
  }

  claim every limit: Int {
    if (old self).is_below(limit) { result.is_below(limit) }
  }

  if @size % block_size != 0 { @blocks.add(@draft.take_block(), 1) }
  @blocks
}
