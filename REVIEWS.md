# Reviews

## 2027-01-09, at e6610cc
I found one bug, which is in packing time. I saw no wrong answer, lost entry or panic.

### Bug: one short stretch that accepts many values makes packing take minutes
The table holds distances, and the 64 boards that can't be solved accept any distance from 1,000 up.

```stet
var packer = Packer.new(), x = 1
packer.add_stretch(64, List.filled_by(999_000, i => u32(1000 + i)))  // Any of 1,000 to 999,999.
for _ in 0..100_000 {
  x = x * 48271 % 2147483647
  for _ in 0..100 { packer.add_exact(u32(x % 100)) }
}

packed = packer.finish()
```

**It should** pack in about a second, as it takes 0.3 s without the stretch. NOTES.md says that a
stretch costs next to nothing in the time to pack, with any window or patience. README.md says that
a search compares few blocks that turn out to conflict, whatever the values. The stretch has no
value in common with any other entry, and adds only one stored block and 7 bytes.

**It took** 120 s, on one of four cores. Smaller sets of values show it too:

| Exact entries | The stretch accepts | Without it | With it first | With it last |
|-|-|-:|-:|-:|
| 10 million | 1,000 to 999,999 | 0.3 s | 120 s | 111 s |
| 10 million | 1,000 to 65,535 | 0.3 s | 8 s | not tried |
| 100 million | 1,000 to 65,535 | 3.5 s | 83 s | 19 s |

With the stretch first, `window: 65_536` doesn't help the first row (123 s), and `patience: 0`
brings the second down to 0.2 s.

### For the owner to decide
README.md or NOTES.md names each of these gaps, and I tried them.
- **Two items that disagree about an entry get no warning.** The items `3: 9` and `3: 2` make an
  entry that accepts both, and it gave 2. If a studio's numbering gives two boards one number, or a
  later item is meant as a correction, it ships a wrong hint. Should items with the same number and
  no value in common be refused?
- **A second list can't fill in the first one's gaps.** After a list with size 10 that names only
  entry 3, an item for entry 5 is refused as already added. Nothing is lost, but a studio that
  solves in batches has to join its lists first.
- **The default patience is slow on scattered entries that each accept dozens of large values.**
  100,000 items among 2^40, each with 30 random u32s, took 23 s. With `patience: 16` they took 2 s,
  and 21 more bytes. README.md gives that advice, but a studio has to find it.

### What I tried
All of it was from separate projects that import the package.
- 1,500 drawn tables of up to 2^56 entries, with values at the edges of a u32, many ties, stretches
  on and off the edges of blocks, and windows and patience from 0 to 2^56. Each was built in order,
  and again from shuffled lists with repeated numbers, split stretches and refused calls between.
  The bytes matched, and after loading, both ends and some inner entries of every stretch were
  right. The first 500 had the same size and checksum on one core.
- Lists with the smallest and largest Int as numbers, and the smallest as a size. Each refusal was
  right.
- 200 tables against the release before layers (6f20bf0). Its tables load and give the same answers,
  none has grown, and it either refuses a new table or reads it the same way.
- Tables that were cut short, doubled, extended or had a bit flipped, all of which were refused.
  Forged headers with up to 2^55 groups or 2^32 blocks were refused or loaded in under a second.
- Time and size for 100,000 stretches with and without a window, a vast gap in a dense table, lists
  of a million items with 16 to 4 billion possible values, and entries that accept wide ranges.

## 2027-01-09, a second look, at 83c7d07
I found a bug in a table's size, and two more inputs for the bug above, one of which takes gigabytes.
I saw no wrong answer, lost entry or panic. The machine was busy, so times are seconds of CPU.

### Bug: one stretch at the start can double a dense table
The table has 64 million hints, and each 64 of them follow one of `k` patterns.

```stet
k = 2
var packer = Packer.new(), x = 1
packer.add_stretch(6400, [u32(k)])
for _ in 0..1_000_000 {
  x = x * 48271 % 2147483647
  for i in 0..64 { packer.add_exact(u32((x + i) % k)) }
}

packed = packer.finish()
```

**It should** grow by at most about 47,000 bytes. README.md and NOTES.md both say that a stretch
costs a dense table up to about 3 bytes for each 4,096 of its other entries, with any patience. This
one is a whole number of blocks, so it moves no entry within its block.

**It grew** by 125,029 bytes, which is 8 for each 4,096, and doubles the table.

| `k` | Bytes without the stretch | With it first |
|-:|-:|-:|
| 2 | 125,032 | 250,061 |
| 4 | 250,080 | 375,122 |
| 16 | 500,528 | 625,595 |
| 64 | 753,088 | 859,738 |

With `k` at 3 or 5, it grew by under 50 bytes. A stretch in the middle or at the end cost about
27,400, as promised. With `k` at 2, a stretch of just 64 doubles the table too. So does
`add_irrelevant(6400)` in its place with `patience: 0`, though that costs 13 bytes by default.

### Bug: wide sets of values also cost gigabytes, and are slow even if they suit their neighbors
These may have the same cause as the first review's bug, so try its fix on both. NOTES.md says that
a stretch costs next to nothing in the time and the memory to pack.

```stet
wide = List.filled_by(64_536, i => u32(1000 + i))  // Any of 1,000 to 65,535.
var packer = Packer.new(), x = 1
for _ in 0..300 {
  x = x * 48271 % 2147483647
  packer.add_stretch(1000 + x % 1000, wide)
  for _ in 0..100 {
    x = x * 48271 % 2147483647
    packer.add_exact(u32(x % 100))
  }
}

packed = packer.finish()
```

**It should** take about a second and little memory, as the table has only 479,092 entries. With
`[1000]` in place of `wide`, it takes 0.1 s and 13 MB, and comes to the same 40,490 bytes. **It took**
50 s and 1,660 MB. Just 100 of the stretches took 13 s and 950 MB.

In the other input, the wide set has every value that the rest of the table uses. Entry 0 accepts
any of 0 to 999,999. Then 2 million entries each draw an x as above: if x mod 50 is 0, the entry is
exactly (x ÷ 50) mod 200, and otherwise it's irrelevant. **It should** take about as long as with
entry 0 irrelevant, which is 0.2 s, and gives the same size. **It took** 25 s.

### For the owner to decide
- **A regular table can be 22 times larger than it has to be.** As README.md says, the index is only
  packed if 64 blocks are irrelevant or repeats. Nim with three heaps below 512, in which each entry
  is exactly a ^ b ^ c, takes 2,392,603 bytes. With `add_irrelevant(4096)` at its end, it takes
  107,046, in about the same time. Should packing the index always be tried?
- **A window can be three times slower than none.** README.md offers it as the way to save time. I
  added a million stretches, each with two draws: a count of 100,000 + x mod 100,000, and then the
  one value x mod 256. On one core, that took 54 s with no window and 162 s with `window: 262_144`.
  With counts a hundredth as long, it was 51 s and 121 s. The window did save memory: 440 MB, against
  1,180.

### What I tried
All of it was from uncommitted callers.
- 200 drawn tables of about a million entries, half of which store over 2,048 blocks, with windows
  from 0 to 2,500 or none, and patience from 0 to a million. I read their bytes with a decoder of my
  own. Every entry was right, and each block that's saved as runs had the fewest that suit all of its
  users. No repeated block was stored again within the window. Stretches on four cores gave the same
  bytes as single entries on one.
- A table of 2^56 entries, packed and looked up through builds for JavaScript, Wasm and Python. All
  three gave the same bytes and right answers.
- Packing eight tables at once in a parallel loop and in tasks, packing in a constant, finishing a
  copy of a packer and carrying on, and a million lists of one item. Each gave the usual bytes.
- The demo, and five rows of README.md's benchmarks, whose sizes match. I couldn't judge their times
  on this machine, and stopped the billion random entries after two minutes.
