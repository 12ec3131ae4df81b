import ./helpers { stored_of }
import ./plain { Mix }

test "a stand-in conflicts when the intersection does, and otherwise takes the same room" (
  mix: Mix,
) {
  blocks = mix.blocks(4).map(block => stored_of(block))
  var steps: Size = 0
  for i, a in blocks {
    for b in blocks[..i] {
      expect stand_in(a, b, edit steps).map(block => shape.best_plan(block).shape())
        == a.block.intersection(b.block).map(block => shape.best_plan(block).shape())
    }
  }
}

fn range_block(first: Int, count: Size, entries: Entries) -> Block {
  var draft = Draft.new()
  draft.allow_each(entries, List.filled_by(count, i => u32(first + i)))
  draft.take_block()
}

test "comparing wide ranges takes a few steps, whether or not they meet" {
  host = stored_of(range_block(1000, 10_000, 0xffff))
  newcomer =
    stored_of(range_block(each(0, 1000, 6000, 20_000), each(1, 10_000), each(1, 0xff00, 1 << 40)))

  var steps: Size = 0
  _ = host.quickly_shared_with(newcomer, edit steps) catch _ {}
  expect steps <= 8
}
