# Notes

## Open questions
None.

## Rules that must always hold
1. A lookup gives me one of the values that I said were acceptable for that entry, however many
   blocks share one.
2. If I gave an entry just one value, I get exactly that value back.
3. A block that's stored as runs has the fewest runs that its entries allow. A shared one has the
   fewest that suit all of its users together, though one of them alone might manage with fewer.
4. Sharing a block never spoils an answer for the entries that were already using it.
5. A block isn't stored again if the values of an earlier one already suit it, however far back
   that is and whatever the patience, unless I've asked for a window.
6. A saved table gives the same answers when it's loaded, and a damaged one is refused.
7. No bytes can make loading panic, or a lookup in a table that has loaded.
8. The same entries and options give the same bytes, on any number of cores.

## Other rules
- A value is any 32-bit unsigned number.
- Compatible blocks aren't shared if they'd take more room together than apart.
- A block may give up when its patience runs out. Patience is how many compatible blocks may turn
  out too costly, before it settles for values that already suit it or is stored by itself.
- With no options, a sparse table with dozens of hints, such as peg solitaire's, packs about as
  small as with no limit on patience. The best sharing isn't promised for every table.
- A table may come out larger than a plain array.
- An entry with no acceptable values is refused, and isn't taken to be irrelevant.
- Refusing an entry changes nothing, so the next one that's added takes its number.
- Irrelevant entries aren't free to add. Packing takes 4 bytes of memory for each 64 of them.
- A window is the least that's searched, and some older blocks may be found too.
- A table that an earlier release saved is still read the same way.
- A table can store 2^32 different blocks. That's far beyond memory, and one more is a panic.
