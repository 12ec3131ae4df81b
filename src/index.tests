type Step = push | skip(u8) | repeat(u8)

test "an index has each block's number, however the blocks were added" (steps: List<Step>) {
  var spans = Spans.new(), numbers = List<u32>(), expected = List<u32>()
  for step in steps {
    match step {
      :push => {
        spans.push()
        numbers.push(u32(100 + numbers.size))
        expected.push(numbers[numbers.size - 1])
      }
      :skip(count) => {
        spans.skip(count)
        expected.grow_by(count, 0)
      }
      :repeat(count) => {
        if expected.last() is some(number) and number != 0 {
          spans.repeat(count)
          expected.grow_by(count, number)
        }
      }
    }
  }

  expect Index { spans, numbers }.flat() == expected
}

test "an index is dense if its cells lie close together, whatever long gaps it has" {
  var spans = Spans.new()
  gap = each(0, 2, 8, 1000)
  for i in 0..1000 {
    for _ in 0..4 { spans.push() }
    spans.skip(if i == 500 { 1 << 40 } else { gap })
  }

  expect spans.is_dense() == (gap <= 2)
}

test "blocks that follow one another take one span, and so do their repeats" {
  var spans = Spans.new()
  spans.skip(5)
  for _ in 0..1000 { spans.push() }
  spans.repeat(1 << 49)
  expect spans.list == [Span { start: 5, end: 1005 + (1 << 49), first: 0, last: 999 }]
}
