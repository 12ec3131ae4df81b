# Notes

## Rules that must always hold
1. A lookup gives me a value that I said was acceptable for that entry, and that every item for it
   accepts. So an entry with one value is exact. That holds however far into the table the entry is,
   and sharing a block never spoils it for the entries that were already using that block.
2. A block that's stored as runs has the fewest runs that its entries allow. A shared one has the
   fewest that suit all of its users together, though one of them alone might manage with fewer.
3. A block isn't stored again if the values of an earlier one already suit it, however far back
   that is and whatever the patience, unless I've asked for a window.
4. The same entries and options give the same bytes on any number of cores, whether I add them one
   at a time, as stretches or from a list. A list's order changes neither the bytes nor a refusal.
5. A refused call changes nothing, however much of its list was fine. So the next entry that's added
   takes the number that a refused one would have had.
6. A saved table gives the same answers when it's loaded, by this release or a later one. A damaged
   table is refused. An earlier release refuses a table that it can't read, and never misreads it.
7. No bytes can make loading, or a lookup in a table that has loaded, panic or hang, or take time or
   memory out of proportion to their length.
8. Adding more than 2^56 entries may stop the program, but never gives a wrong table.

## Other rules
- A stretch with no values is refused even if its count is 0, and the refusal names the entry at
  which it would have begun. Any other stretch of 0 adds nothing.
- A stretch's length costs next to nothing in the time and memory to pack and to load, with any
  window or patience.
- Blocks are shared across a stretch as they'd be between neighbors.
- Where most blocks hold nothing that matters, the table doesn't pay for each of them.
- A regular table is about as small without irrelevant entries at its end as with them.
- What an irrelevant entry gives may change when I pack again with a later release.
