// Helpers that several files of tests use.
import ./block { Block }
import ./packed { LoadError, Table }
import ./stored { Outline, Stored }

pub fn stored_of(block: Block) -> Stored { Stored.new(Outline.of(block), block) }

// Cuts a saved table at each byte, and flips each of its bits.
pub fn expect_any_damage_is_refused(bytes: [u8]) {
  for at in 0..bytes.size {
    expected: LoadError = if at < 4 { :not_a_table } else { :bad_checksum }
    expect Table.from_bytes(copy bytes[..at]) fails e and e == expected
    for bit in 0..8 {
      var damaged = copy bytes
      damaged[at] ^= u8(1) << bit
      expect Table.from_bytes(damaged) fails e and e == expected
    }
  }
}
