# Notes

## Open questions
- **What does "the fewest runs possible" mean for a shared block?** It's taken to mean the fewest
  that suit everyone who uses the block. One of them alone might have managed with fewer.
- **Should compatible blocks be shared even if that makes the table larger?** It can, when their
  entries interleave and break up each other's runs. The point is to pack small, so they aren't.
  And after 16 such misses (`patience`), a block stops asking others to change for it, and shares
  only one whose values already suit it. Trying them all made sparse tables over 30 times as slow
  to pack, for 3% less space.
- **Should a block's patience all go on the oldest blocks?** It does, since they're tried first. So
  16 costly blocks at the start of a table can stop all the rest from narrowing each other. One
  made-up table is 41% larger for that, and `patience: 32` mends it.
- **May a table come out larger than a plain array?** It can, since every 64 entries have a number
  in the index, even if they're all irrelevant. Random bits grow by 30%. Values aren't renumbered
  either, so hints of 0 and 255 can take three times the room of 0 and 1. Changing either would take
  a new format.
- **What is a value?** SPEC.md doesn't say. It's any 32-bit unsigned number.

## Rules that must always hold
1. A lookup gives me one of the values that I said were acceptable for that entry.
2. If I gave an entry just one value, I get exactly that value back.
3. A block that's stored as runs has the fewest runs that its entries allow.
4. Sharing a block never spoils an answer for the entries that were already using it.
5. A block isn't stored again if the values of an earlier one already suit it, however far back
   that is, unless I've asked for a window.
6. A saved table gives the same answers when it's loaded, and a damaged one is refused.
7. No bytes can make loading panic, or a lookup in a table that has loaded.

## Other rules
- An entry with no acceptable values is refused, and isn't taken to be irrelevant.
- Refusing an entry changes nothing, so the next one that's added takes its number.
- The same entries and options always give the same bytes, on any number of cores.
- Irrelevant entries aren't free to add. Packing takes 4 bytes of memory for each 64 of them.
- A window is the least that's searched, and some older blocks may be found too.
- A table that an earlier release saved is still read the same way.
- A table can store 2^32 different blocks. That's far beyond memory, and one more is a panic.
