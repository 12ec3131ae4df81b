# hintpack
hintpack packs a huge lookup table in which some entries don't matter and others have several right
answers, such as a puzzle's hints. You give each entry its acceptable values, and hintpack picks the
ones that pack small. A lookup reads the packed bytes directly, so nothing is ever unpacked.

A long stretch of entries that are irrelevant, or that all accept the same values, costs next to
nothing. So you can number your boards the easy way, even if nearly every number is impossible.

## Packing, saving, loading and looking up
Add the package to your project with `stet add DIR studio/hintpack`, where DIR is this folder. This
program packs a table, saves it in a file, loads it again and looks up one entry.

```stet
import io
import studio/hintpack { Packer, Table }

fn main() {
  // Pack the table by adding its entries in order, starting with entry 0.
  var packer = Packer.new()
  packer.add_one_of([2, 7])  // Entry 0 has two equally good hints.
  packer.add_irrelevant(3)  // Nobody will ask for entries 1 to 3.
  packer.add_exact(7)  // Entry 4 has only one hint.
  packer.add_stretch(1_000_000_000_000, [7, 9])  // The next trillion each accept 7 or 9.
  io.save("hints.bin", packer.finish().bytes)

  // Your game ships that file, and loads it.
  hints = Table.from_bytes(io.read("hints.bin"))
  hint = hints.get(0) else panic("there's an entry 0")
  Console.print("{hint}")  // This prints 7, since that one value suits every entry.
}
```

A Stet program has to be allowed to write a file. So save this as src/main.stet, run
`stet needs src/main.stet --fix` once, and then run it with `stet run src/main.stet`.

| Call | What it does |
|-|-|
| `Packer.new(window: …, patience: …)` | It starts a table. You can usually leave out both [options](#choosing-options). |
| `add_one_of(values)` | It adds an entry that accepts any of these values, and fails if there are none. |
| `add_exact(value)` | It adds an entry that has one right answer. |
| `add_stretch(count, values)` | It adds entries that each accept any of these values, and fails if there are none. |
| `add_irrelevant(count)` | It adds entries that accept anything. The count is 1 if you leave it out. |
| `add_listed(size, items)` | It adds entries from a [list](#adding-entries-from-a-list) in any order. |
| `finish()` | It returns the Table, which has a `size`, its `bytes` and a count of `stored_blocks`. |
| `Table.from_bytes(bytes)` | It loads a table, and fails if the bytes are damaged. |
| `get(entry)` | It returns the entry's value, or none if the table has no such entry. |

- A value is any `u32`. Values are stored as they're given, so small numbers pack smaller.
- A table can have up to 2^56 entries, and adding more is a panic.
- A table doesn't record which entries were irrelevant, so looking one up gives an arbitrary value.
- The same entries give the same bytes, whichever calls you add them with.

For a larger example, demo/main.stet packs every best move of the 8-puzzle, and then solves the
hardest board from the hints. Run it with this command:

    stet build demo/main.stet -o tmp/demo && tmp/demo

## Adding entries from a list
If your solver ends with a list of boards and their hints, `add_listed` takes it in any order, and
makes all the other new entries irrelevant.

```stet
import studio/hintpack { Item, Packer }

fn main() {
  var packer = Packer.new()
  packer.add_listed(10, [
    Item { entry: 7, values: [2] },
    Item { entry: 0, values: [5] },
    Item { entry: 3, values: [5, 2] },
  ])

  hints = packer.finish()  // It has 10 entries, and only 0, 3 and 7 matter.
  hint = hints.get(7) else panic("there's an entry 7")
  Console.print("{hint}")  // This prints 2.
}
```

Numbers count from the start of the table, as they do in a lookup. The call can come before, between
or after any others, and the next entry that's added has the size as its number.

An entry's equally good hints belong in one item. If several items have the same number, that entry
accepts only the values that all of them accept.

A refused call changes nothing, and fails with a `ListError`. The size is checked first. Otherwise
the error has the lowest number of a bad item, and the first of these that's wrong with it.

| Refusal | Why |
|-|-|
| `:size_too_small` | The size is less than the table already has. |
| `:negative(entry)` | The number is below 0. |
| `:already_added(entry)` | The table had that entry before the call, even as an irrelevant one. |
| `:not_below_size(entry)` | The number is the size or more. |
| `:no_values(entry)` | An item with that number has no values. |
| `:items_disagree(entry)` | No value is in all of the items with that number. |

## What's proved, and what's tested
hintpack cuts a table into *blocks* of 64 entries, and stores most of them as *runs* of one value.
Several blocks *share* one stored block if the same values can suit them all.

These are proved, for every input and with any options:
- **Every lookup gives one of the values that you added for that entry,** so an entry with one value
  gets that value. That holds for stretches of any length, and after the table is saved and loaded.
  proved.stet states it.
- **A table that you pack always loads.** Apart from a list, only an entry or a stretch with no
  values is refused when you add it.
- **A list adds just what it says.** Each listed entry accepts exactly the values that all of its
  items accept, the other new entries are irrelevant, and earlier ones accept what they did. A
  list is refused exactly when the table of refusals above says, with the same refusal in any order.
  A refused call changes nothing.
- **Sharing spoils no answer.** Each time that a stored block is shared, it keeps exactly the values
  that both it and its new user accept, and no other stored block changes.
- **A block that's saved as runs has the fewest runs** that the values it has kept allow, and its
  values are as narrow as that many runs allow. A block is saved with a value for each entry only if
  that's smaller, or if it needs 64 runs anyway.
- **A block isn't stored again if a search reaches an open block whose values already suit it,**
  whatever the patience. Every stored block stays open for sharing unless a `window` closes it. A
  closed block isn't covered by this proof, and may be passed over even if it's still searched. Each
  search covers up to 1,024 open blocks. That the searches together reach every stored block, or all
  of your window, is only tested.
- **Loading never panics or goes on forever, whatever the bytes.** Nor does a lookup in a table that
  has loaded. A table loads only if its checksum is right, its index names only blocks that are
  stored, and each of those has a value for each of its runs.

Only the last of these rules out a panic or a hang. The others say what's true once a call returns.
They all rely on the claims of Stet's own libraries, and on parallel loops giving a plain loop's
result.

These are only tested:
- Packing finishes, and doesn't panic. Its remaining overflow and index checks are made at run
  time, as are the limits of 2^56 entries, nine layers and 2^32 stored blocks.
- A stretch gives the same bytes as its entries in any other pieces, and a list in any order gives
  the same bytes as its entries added one by one.
- Stretches and scattered entries take little room and time, and a regular table is small.
- Stretches of whole blocks cost a dense table no more than is
  [promised below](#a-stretch-in-a-dense-table). That's tried on exact entries, with blocks in no
  pattern, and at full size by slow/dense.stet, which has to be run by hand.
- Loading takes time and memory in proportion to the bytes, even if they're forged.
- A block tries the oldest stored blocks first, and shares at most one of them. If it shared two,
  one of them would give up values for nothing, and might need more runs.
- `window` and `patience` do what's said below, which includes searching a window's older blocks. If
  no stored values suit a block already, a compatible block is changed and shared.
- A window takes at most half as long again as none, and saves memory. That's tried on tables of
  stretches.
- The default patience packs sparse tables about as small as no limit does. That's tried on peg
  solitaire, on large drawn tables with up to 200 values, and on small ones with up to 256.
- A search compares few blocks that turn out to conflict, which packing's speed rests on. That's
  tried with up to 24 values for each entry.
- Entries with up to a million values pack in seconds. A block with an entry of more than 256 values
  is compared in a quicker way, which refuses just what a full comparison would. If that slipped, a
  table would be larger, but not wrong.
- The bytes are the same on any number of cores, and follow the formats that were released.
- Damage changes the checksum. The tests flip each bit of a table, and cut it at each byte. A
  checksum doesn't stop a forgery, so a forged table may load and give wrong answers.

The tests compare whole tables with a slow, plain packer's (src/plain.tests), and check every hint
of a real puzzle with 3.6 million boards.

## Choosing options
Start with no options. They change a table's size and the time that it takes to pack, and every
answer is acceptable whatever they are.

### If packing is too slow, set a `window`
Each block is compared with every stored one, on all cores. If few blocks can be shared, the time
grows with the square of the table's size. With `window: 65_536`, the search covers at least that
many of the newest stored blocks, and few others. That takes linear time, and the table is usually a
little larger. A window never takes much longer than none, and it saves memory once the table stores
more blocks than it holds.

Older blocks are closed, but up to 16,384 of them are still searched if they or their neighbors were
shared often. A closed block can't change, so it's shared only if the new block accepts every value
that its earlier users left open. Otherwise the new one may be stored, even if the closed one suits.

### If a sparse table is too large, raise `patience`
A block tries the oldest compatible blocks first. Once `patience` of them have turned out too costly
to share, it settles for one whose values already suit it, or is stored by itself.

A sparse table needs a little more patience than it has different values, so the default of 320
usually packs about as small as no limit would. A sparse table can still lose by it if it has about
250 values or more, or if it's so large and varied that it stores tens of thousands of blocks.

Pack such a table again with `patience: 1_000_000`, and keep the smaller one, since more patience
now and then gives a slightly larger table. At worst, that compares every pair of blocks. If it's
too slow, try a quarter more than your number of values.

| Table | Default | `patience: 1250` | `patience: 1_000_000` |
|-|-:|-:|-:|
| 20 million entries, 1 in 100 matters, 1,000 values | 460 KB, 1.5 s | 391 KB, 2 s | 391 KB, 2 s |
| The sparse one in the list below | 2.72 MB, 5 s | 2.74 MB, 9 s | 2.60 MB, 20 s |

If a sparse table's values hardly ever repeat, patience gains next to nothing. `patience: 16` packed
such tables 3 to 12 times as fast as the default, and under 1% larger.

## Size and speed
These figures are from bench/main.stet on four cores, which also checks every entry that matters. A
random lookup took 15 to 200 ns.

| Table | Entries | Plain bits each | Packed bits each | Time to pack |
|-|-:|-:|-:|-:|
| Lights Out | 34 million | 5 | 0.10 | 1 s |
| The 3 by 4 sliding puzzle | 479 million | 2 | 0.71 | 65 s |
| The same, with a window of 65,536 | 479 million | 2 | 0.73 | 17 s |
| Made-up regions, mostly impossible | 1 billion | 3 | 0.09 | 14 s |
| Made-up and sparse, with 256 values | 100 million | 8 | 0.22 | 5 s |
| Made-up and vast: a million entries matter | 2^56 | 4 | 1.4 MB in all | 2 s |
| Random, and half irrelevant | 100 million | 2 | 1.92 | 19 s |
| The same kind, with a window of 16,384 | 1 billion | 2 | 2.08 | 36 s |

As the last row shows, a table with no pattern can grow, because of its index. That's by about 30%
for 32 million random bits. Packing each of the made-up tables took under 700 MB of memory.

test/vast.stet packs a Rush Hour puzzle, in which 4,581 boards matter among 1.2 billion numbers,
into 2.7 KB.

## How it packs
You don't need this section to use the package.

- Dynamic programming gives each block the fewest runs that its entries allow. A block that would be
  smaller with a value for each entry is stored that way.
- A block shares an earlier one whose values suit it, or one that can be changed to suit it without
  costing more than it saves. A shared block keeps just the values that all of its users accept.
  The search doesn't promise the best sharing for every table.
- An index says which stored block serves each 64 entries. If a table has more than 4,032 entries
  and its index looks like shrinking by 3%, the index is packed as a table of its own, and kept that
  way if it's smaller. So is that table's index, and each of these tables is a *layer*. A lookup
  reads one block from each of up to nine layers.
- `window`, `patience` and `stored_blocks` are only about the blocks of your values, and not those
  of an index. A table can store 2^32 different blocks, and one more is a panic.

The saved format is described at the top of src/packed.stet and src/shape.stet. Tables from earlier
releases still load. A release that knows only of one layer refuses a table that has more.

## Tables that cost more
### Entries that accept many values
An entry may accept any set of values, even a million of them, without slowing the rest of the
table. Packing still takes time and memory for each value that you list, whether for an entry or for
a whole stretch. That's usually about 0.1 µs and up to 70 bytes, but it can be 1 µs and 200 bytes
if there are hundreds of different, scattered sets. A window saves little of that memory.

If each entry accepts dozens of values out of millions, the quick search can't tell them apart.
Packing then changes to an exact search, which takes about five times the memory.

### A stretch in a dense table
A table is dense if at least half of its blocks matter. A stretch takes a few bytes in each layer,
however long it is. But in a table that's otherwise dense, the layers themselves can take up to
about 3 bytes for each 4,096 of the other entries. That's paid only once, however many stretches
there are, wherever they are and however short. Each stretch there also widens the 64 numbers around
it in the index, at 8 bytes for each bit.

### A stretch that moves a table's patterns
A table can pay more than that if it's small because its patterns line up with the blocks. A stretch
moves every later entry, and the table then takes what the moved entries would by themselves. To
avoid that, pad the stretch with irrelevant entries.

| The table | Pad to a multiple of | What it pays otherwise |
|-|-:|-|
| Blocks repeat every 64 entries | 64 | Each pair of neighboring blocks can make a new one, and a block's number can be twice as wide. With two patterns in 64 million entries, a stretch of 1 at the start turns 125 KB into 276 KB. |
| The index repeats too, as Nim's does | 4,096 | Up to what a flat index takes, which is a number for each 64 entries. With three heaps below 256, Nim's 35 KB becomes 105 KB after a stretch of 64, and 300 KB after a stretch of 1. |
