# Notes

## Open questions
- **Does the promise about stretches cover one that moves a table's patterns off its blocks?** The
  ticket says "however short", but also allows for kinds of table that can't keep it. A stretch of 1
  at the start moves every entry within its block, and avoiding the cost of that would take a new
  format. So README.md lists such tables as the exception, with what they pay.

## Rules that must always hold
1. A lookup gives me one of the values that I said were acceptable for that entry, however many
   blocks share one, and however far into the table it is. Every item for that entry accepts it.
2. If I gave an entry just one value, I get exactly that value back.
3. A block that's stored as runs has the fewest runs that its entries allow. A shared one has the
   fewest that suit all of its users together, though one of them alone might manage with fewer.
4. Sharing a block never spoils an answer for the entries that were already using it.
5. A block isn't stored again if the values of an earlier one already suit it, however far back
   that is and whatever the patience, unless I've asked for a window.
6. A saved table gives the same answers when it's loaded, and a damaged one is refused.
7. No bytes can make loading, or a lookup in a table that has loaded, panic or hang, or take time or
   memory out of proportion to their length.
8. The same entries and options give the same bytes, on any number of cores, and whether I add them
   one at a time, as stretches or from a list.
9. A table that an earlier release saved still loads, and gives the same answers. An earlier release
   refuses a table that it can't read, and never misreads it.
10. Adding more than 2^56 entries may stop the program, but never gives a wrong table.
11. The order of a list of items makes no difference, to the bytes or to a refusal.
12. A refused call changes nothing, however much of its list was fine.

## Other rules
- A value is any 32-bit unsigned number.
- Compatible blocks aren't shared if they'd take more room together than apart.
- A block may give up when its patience runs out. Patience is how many compatible blocks may turn
  out too costly, before it settles for values that already suit it or is stored by itself.
- With no options, a sparse table with dozens of hints, such as peg solitaire's, packs about as
  small as with no limit on patience. The best sharing isn't promised for every table.
- A table may come out larger than a plain array.
- An entry with no acceptable values is refused, and isn't taken to be irrelevant.
- Refusing an entry changes nothing, so the next one that's added takes its number.
- A stretch with no values is refused even if its count is 0, and the refusal names the entry at
  which it would have begun. Any other stretch of 0 adds nothing.
- An item's number may be any Int. One that's negative is refused like any other bad item.
- An item with no values is refused, even if another item gives that entry some.
- If the lowest refused number is out of range and has no values too, the refusal is for its range.
- A stretch, irrelevant or with values, costs next to nothing for its length: in bytes, and in
  the time and memory to pack and to load. That holds with any window or patience. A table that's
  otherwise dense may pay, just once, up to about 3 bytes for each 4,096 of its other entries,
  wherever the stretch is and however short, unless it moves patterns that lined up with the blocks.
- An entry that accepts many values takes time and memory for those values, and doesn't slow the
  rest of the table. That holds for any set of values, and not just for ranges.
- A regular table is about as small without irrelevant entries at its end as with them. So any table
  of more than 4,032 entries may have layers.
- Where most blocks hold nothing that matters, the table doesn't pay for each of them.
- Blocks are shared across a stretch as they'd be between neighbors.
- The window, the patience and the count of stored blocks are only about blocks of my values.
- A table with nothing to gain from stretches is at most 16 bytes larger than it used to be.
- What an irrelevant entry gives may change when I pack again with a later release.
- A window is the least that's searched, and some older blocks may be found too.
- A window never takes much longer than none, however long the stretches are, and saves memory once
  the table stores more blocks than it holds.
- A table can store 2^32 different blocks of my values. That's far beyond memory, and one more is a
  panic.
