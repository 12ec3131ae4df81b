# Reviews

## 2027-01-09, at e6610cc
I found one bug, which is in packing time. I saw no wrong answer, lost entry or panic.

### Bug: one short stretch that accepts many values makes packing take minutes
The table holds distances, and the 64 boards that can't be solved accept any distance from 1,000 up.

```stet
var packer = Packer.new(), x = 1
packer.add_stretch(64, List.filled_by(999_000, i => u32(1000 + i)))  // Any of 1,000 to 999,999.
for _ in 0..100_000 {
  x = x * 48271 % 2147483647
  for _ in 0..100 { packer.add_exact(u32(x % 100)) }
}

packed = packer.finish()
```

**It should** pack in about a second, as it takes 0.3 s without the stretch. NOTES.md says that a
stretch costs next to nothing in the time to pack, with any window or patience. README.md says that
a search compares few blocks that turn out to conflict, whatever the values. The stretch has no
value in common with any other entry, and adds only one stored block and 7 bytes.

**It took** 120 s, on one of four cores. Smaller sets of values show it too:

| Exact entries | The stretch accepts | Without it | With it first | With it last |
|-|-|-:|-:|-:|
| 10 million | 1,000 to 999,999 | 0.3 s | 120 s | 111 s |
| 10 million | 1,000 to 65,535 | 0.3 s | 8 s | not tried |
| 100 million | 1,000 to 65,535 | 3.5 s | 83 s | 19 s |

With the stretch first, `window: 65_536` doesn't help the first row (123 s), and `patience: 0`
brings the second down to 0.2 s.

### For the owner to decide
README.md or NOTES.md names each of these gaps, and I tried them.
- **Two items that disagree about an entry get no warning.** The items `3: 9` and `3: 2` make an
  entry that accepts both, and it gave 2. If a studio's numbering gives two boards one number, or a
  later item is meant as a correction, it ships a wrong hint. Should items with the same number and
  no value in common be refused?
- **A second list can't fill in the first one's gaps.** After a list with size 10 that names only
  entry 3, an item for entry 5 is refused as already added. Nothing is lost, but a studio that
  solves in batches has to join its lists first.
- **The default patience is slow on scattered entries that each accept dozens of large values.**
  100,000 items among 2^40, each with 30 random u32s, took 23 s. With `patience: 16` they took 2 s,
  and 21 more bytes. README.md gives that advice, but a studio has to find it.

### What I tried
All of it was from separate projects that import the package.
- 1,500 drawn tables of up to 2^56 entries, with values at the edges of a u32, many ties, stretches
  on and off the edges of blocks, and windows and patience from 0 to 2^56. Each was built in order,
  and again from shuffled lists with repeated numbers, split stretches and refused calls between.
  The bytes matched, and after loading, both ends and some inner entries of every stretch were
  right. The first 500 had the same size and checksum on one core.
- Lists with the smallest and largest Int as numbers, and the smallest as a size. Each refusal was
  right.
- 200 tables against the release before layers (6f20bf0). Its tables load and give the same answers,
  none has grown, and it either refuses a new table or reads it the same way.
- Tables that were cut short, doubled, extended or had a bit flipped, all of which were refused.
  Forged headers with up to 2^55 groups or 2^32 blocks were refused or loaded in under a second.
- Time and size for 100,000 stretches with and without a window, a vast gap in a dense table, lists
  of a million items with 16 to 4 billion possible values, and entries that accept wide ranges.
