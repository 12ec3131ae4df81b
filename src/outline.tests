import ./plain { Mix }
import ./shape
import ./stored { Stored }

test "a stand-in conflicts when the intersection does, and otherwise takes the same room" (
  mix: Mix,
) {
  blocks = mix.blocks(4)
  outlines = blocks.map(block => Outline.of(block))
  var steps: Size = 0
  for i, a in blocks {
    for j, b in blocks[..i] {
      both = stand_in(
        Outlined { block: a, outline: outlines[i] },
        Outlined { block: b, outline: outlines[j] },
        edit steps,
      )

      expect both.map(block => shape.best_plan(block).shape())
        == a.intersection(b).map(block => shape.best_plan(block).shape())
    }
  }
}

fn range_block(first: Int, count: Size, entries: Entries) -> Block {
  var draft = Draft.new()
  draft.allow_each(entries, List.filled_by(count, i => u32(first + i)))
  draft.take_block()
}

test "comparing wide ranges takes a few steps, whether or not they meet" {
  host = Stored.new(range_block(1000, 10_000, 0xffff))
  newcomer =
    Stored.new(range_block(each(0, 1000, 6000, 20_000), each(1, 10_000), each(1, 0xff00, 1 << 40)))

  var steps: Size = 0
  host.check_outlines(newcomer, edit steps) catch _ {}
  expect steps <= 8
}
