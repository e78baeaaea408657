# Reviews

## 2027-01-08, at 9c57bb1
**No bug found.**

### What I tried
- From a separate program that added the package with `stet add`: README.md's three examples print
  what they show, and `stet prove deps` passes.
- 400,000 random inserts, edits, lists, inversions, compositions, bridgings and range translations,
  against a new model with unbounded integers. Positions were crowded around zero and both ends of
  the line, with ranges as wide as the line. Every printed map, count and refusal matched.
- Times at 50,000 and 200,000 pieces or edits: wide moves, nested reversals, identical opens, huge
  opens and cuts, opens after reversals at the end of the line, large or empty maps in a long chain,
  a sliding window, calls on a map that had been emptied, and editing the source line through the
  inverse in a variable, an `edit` parameter and a field. None is quadratic.
- The benchmark, whose times are about what README.md says, or better.
- Each rule that README.md calls proved, against its claims. None says more than they do.

### For the owner to decide
1. **Bridging skips a gap whose targets are taken, and doesn't say so.** On
   [0..10 -> 100..110, 12..20 -> 112..120, 50..51 -> 111..112], limit 5 returns 0, just as if no gap
   were in line. The ticket would bridge it, but the spec forbids mapping target 111 twice. A note on
   source 10 stays lost, though its own target, 110, is free. This is the open question in NOTES.md.
2. **Bridging also undoes a replacement.** On [0..100 -> 0..100], cut 40..45, open 40..45 and bridge
   with limit 5. That gives [0..100 -> 0..100], so a caption on the frames that were cut lands on
   the new ones. It follows the ticket, but README.md doesn't warn of it.
3. **A list's own map drops positions that are pushed off the end, with no error.** With T the
   largest Int, the map of "open 0..T, cut 0..T" leaves out every position from 0 up, though the cut
   undoes the open. It follows the ticket on edits, and only matters for huge opens or positions near T.
4. **README.md's times for a million edits are for short, local ones,** and it doesn't say so.
   `RangeMap.of_edits` took 4 s for those, 16 s for short stretches moved far, and 37 s and 0.9 GB
   for wide moves. Four times as many moves took five to seven times as long.

The three limits in README.md behave as it says. One loses the strand of a single DNA base, but the
owner has already settled all three.
