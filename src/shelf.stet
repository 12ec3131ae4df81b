// As many stored blocks as one sieve can search.
import ./block { Block }
import ./packed
import ./sieve { Query, Sieve, Slot }
import ./stored { Stored }

// A block that's looking for a place. It has its own plan, in case it can't share.
pub type Newcomer { alone: Stored, query: Query }

pub fn Newcomer.new(take block: Block) -> Newcomer {
  Newcomer { query: Query.new(block), alone: Stored.new(block) }
}

pub fn Newcomer.prefetch(self) { @query.prefetch() }

pub type Capacity = Int where 1 <= it <= sieve.capacity

pub type Shelf { capacity: Capacity, blocks: List<Stored>, sieve: Sieve }

pub fn Shelf.new(capacity: Capacity) -> Shelf { Shelf { capacity, blocks: [], sieve: Sieve.new() } }

// Returns the slot that now serves the newcomer, which is the first that could share or else a new
// one. Returns none if it can't share and the shelf is full.
pub fn Shelf.place(edit self, newcomer: Newcomer) -> Slot? {
  // Every answer that a slot can give now is one that all of its earlier users accepted.
  claim @blocks.size >= old @blocks.size
  claim every slot, before in old @blocks { @blocks[slot].block.is_within(before.block) }
  claim if result is some(slot) {
    slot < @blocks.size and @blocks[slot].block.is_within(newcomer.alone.block)
  }

  if @share(newcomer) is some(slot) { return slot }
  slot = @blocks.size
  if slot == @capacity { return none }
  @sieve.add(slot, newcomer.alone.block)
  @blocks.push(newcomer.alone)
  slot
}

fn Shelf.share(edit self, newcomer: Newcomer) -> Slot? {
  for word_number, word in try @sieve.candidates(newcomer.query) {
    var untried = word
    while untried != 0 {
      slot = 64 * word_number + untried.trailing_zeros()
      untried &= untried - 1
      together = @blocks[slot].shared_with(newcomer.alone) else continue
      if together.block != @blocks[slot].block {
        @sieve.remove(slot, @blocks[slot].block)
        @sieve.add(slot, together.block)
        @blocks[slot] = together
      }

      return slot
    }
  }

  none
}

pub fn Shelf.write(self, edit writer: packed.Writer) {
  for each in @blocks { writer.add(each.block, each.plan) }
}
