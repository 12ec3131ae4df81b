// Writes numbers as fields of bits, lowest bit first, and has the terms that claims use for them.
//
// Claims speak only of bytes. What a writer has so far is the bytes `written(out)`, and a fact
// about some of those bits also holds wherever they're copied to.
import cursor/low_bits { Writer, bit_at, number_at }

// Appends a field. The library's writer drops any bits that don't fit, which would be a wrong
// answer and not a panic, so callers have to prove that there are none.
pub inline fn put(edit out: Writer, number: Int, width: Int) {
  proved require 0 <= width <= 32 and 0 <= number < pow2(width)
  claim out.position() == (old out).position() + width and follows(out, old out)
  claim number_at(written(out), (old out).position(), width) == number
  claim out.out.starts_with(old out.out)

  spec before = out
  out.put(number, width)
  proof has_written_bits(before)
  proof low_bits.written_number_reads_back(
    written(out),
    out.out,
    out.out.size,
    out.buffer,
    before.position(),
    width,
  )
}

pub inline fn put_all(edit out: Writer, numbers: [u32], width: Int) {
  proved require 0 <= width <= 32 and every number in numbers { number.bit_width() <= width }

  spec at = (old out).position()
  claim out.position() == at + numbers.size * width and follows(out, old out)
  claim are_at(written(out), at, width, numbers) and out.out.starts_with(old out.out)

  for done, number in numbers {
    invariant out.position() == at + done * width and follows(out, old out)
    invariant are_at(written(out), at, width, numbers[..done])

    put(edit out, number, width)
  }
}

// Appends the `size` bits that some bytes have from bit `from` on.
pub fn put_copy(edit out: Writer, bytes: [u8], from: Size, size: Size) {
  spec at = (old out).position()
  claim out.position() == at + size and follows(out, old out)
  claim is_copy(written(out), at, bytes, from, size)

  for i in 0..size {
    invariant out.position() == at + i and follows(out, old out)
    invariant is_copy(written(out), at, bytes, from, i)

    put(edit out, (bytes[(from + i) / 8] >> ((from + i) % 8)) & 1, 1)
  }
}

// Returns what has been written, padded to a whole byte.
pub fn finish(take out: Writer) -> List<u8> {
  claim result.starts_with(old out.out) and result.size == (old out).position().ceil_div(8)
  claim is_copy(result, 0, written(old out), 0, (old out).position())

  proof has_written_bits(out)
  out.align()
  out.finish()
}

// A writer's bytes, followed by the bits that are waiting in it.
pub spec fn written(out: Writer) -> [u8] {
  opaque
  out.out + range_list(0, 8).map(k => u8.wrap(out.buffer >> (8 * (k % 8))))
}

// Whether `duplicate` has, from bit `to` on, the `size` bits that `original` has from bit `from`
// on.
pub spec fn is_copy(duplicate: [u8], to: Int, original: [u8], from: Int, size: Int) -> Bool {
  every i in from..from + size { bit_at(duplicate, i - from + to) == bit_at(original, i) }
}

// Whether a writer still has all that an earlier one had.
pub spec fn follows(out: Writer, before: Writer) -> Bool {
  before.position() <= out.position()
    and is_copy(written(out), 0, written(before), 0, before.position())
}

// Whether these numbers come one after another from bit `at` on.
pub spec fn are_at(bytes: [u8], at: Int, width: Int, numbers: [u32]) -> Bool {
  opaque
  every i, number in numbers { number_at(bytes, at + i * width, width) == number }
}

pub proof fn has_written_bits(out: Writer) {
  claim every i: Int {
    if i >= 0 {
      bit_at(written(out), i) == low_bits.written_bit(out.out, out.out.size, out.buffer, i)
    }
  } by {
    has_written_bit(out, i)
  }
}

proof fn has_written_bit(out: Writer, i: Int) {
  require i >= 0
  claim bit_at(written(out), i) == low_bits.written_bit(out.out, out.out.size, out.buffer, i)

  k = i - 8 * out.out.size
  if 0 <= k < 64 { has_bit_of_byte(out.buffer, k) }
}

proof fn has_bit_of_byte(word: u64, k: Int) {
  require 0 <= k < 64
  claim Int(u8.wrap(word >> (8 * (k / 8))) >> (k % 8)) % 2 == Int(has_bit(word, k)) by bits
}

pub proof fn copy_has_number(
  duplicate: [u8],
  to: Int,
  original: [u8],
  from: Int,
  size: Int,
  at: Int,
  width: Int,
) {
  require is_copy(duplicate, to, original, from, size), from <= at, at + width <= from + size
  claim number_at(duplicate, at - from + to, width) == number_at(original, at, width)
}

pub proof fn copy_has_numbers(
  duplicate: [u8],
  to: Int,
  original: [u8],
  from: Int,
  size: Int,
  at: Int,
  width: Int,
  numbers: [u32],
) {
  require is_copy(duplicate, to, original, from, size), are_at(original, at, width, numbers)
  require from <= at, 0 <= width, at + numbers.size * width <= from + size
  claim are_at(duplicate, at - from + to, width, numbers)

  prove every i, number in numbers {
    number_at(duplicate, at - from + to + i * width, width) == number
  } by {
    copy_has_number(duplicate, to, original, from, size, at + i * width, width)
  }
}
