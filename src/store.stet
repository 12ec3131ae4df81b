// Decides which stored block serves each block of the table.
import ./block { Block }
import ./packed
import ./shape

pub type Store { index: List<u32>, writer: packed.Writer }

pub fn Store.new() -> Store { Store { index: [], writer: packed.Writer.new() } }

// Adds the table's next block.
pub fn Store.add(edit self, take block: Block) {
  @index.push(u32(@index.size))
  @writer.add(block, shape.best_plan(block))
}

// Returns the bytes of a table of `size` entries.
pub fn Store.finish(take self, size: Size) -> List<u8> { @writer.finish(size, @index) }
