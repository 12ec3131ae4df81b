// Decides which stored block serves each block of the table: the earliest that can, or else a new
// one.
import ./block { Block }
import ./packed
import ./shelf { Newcomer, Shelf }
import ./sieve

pub type Store { index: List<u32>, shelves: List<Shelf> }

pub fn Store.new() -> Store { Store { index: [], shelves: [] } }

// Adds the table's next block.
pub fn Store.add(edit self, take block: Block) {
  newcomer = Newcomer.new(block)
  for at in 0..=@shelves.size {
    if at == @shelves.size { @shelves.push(Shelf.new(sieve.capacity)) }
    slot = @shelves[at].place(newcomer) else continue
    @index.push(u32(at * sieve.capacity + slot))
    return
  }
}

// Returns the bytes of a table of `size` entries.
pub fn Store.finish(take self, size: Size) -> List<u8> {
  var writer = packed.Writer.new()
  for each in @shelves { each.write(edit writer) }
  writer.finish(size, @index)
}
