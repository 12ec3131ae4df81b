// Decides which stored block serves each block of the table: the earliest that can, or else a new
// one.
import ./block { Block }
import ./packed
import ./stored { Stored }

pub type Store { index: List<u32>, blocks: List<Stored> }

pub fn Store.new() -> Store { Store { index: [], blocks: [] } }

// Adds the table's next block.
pub fn Store.add(edit self, take block: Block) {
  newcomer = Stored.new(block)
  for number, edit earlier in @blocks {
    if earlier.share_with(newcomer) {
      @index.push(u32(number))
      return
    }
  }

  @index.push(u32(@blocks.size))
  @blocks.push(newcomer)
}

// Returns the bytes of a table of `size` entries.
pub fn Store.finish(take self, size: Size) -> List<u8> {
  var writer = packed.Writer.new()
  for each in @blocks { writer.add(each.block, each.plan) }
  writer.finish(size, @index)
}
