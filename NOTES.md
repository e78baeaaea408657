# Notes

## Open questions about the spec
None.

## Rules that must always hold
1. No position on either side is mapped twice.
2. Translating there and back returns the original.
3. An insert maps exactly the positions that I named and leaves the rest alone. One that's refused
   changes nothing.
4. The pieces and gaps of a translated range add up to its length, and say the same as translating
   each of its positions. They're as few as they can be.
5. Neighboring pieces that continue each other are joined, whatever calls made them.
6. A composed map gives the same answers as using its parts in turn, except that an empty chain
   doesn't map the largest Int.
7. Two maps are equal exactly when they give the same answers.
8. After an edit, each source position goes wherever the edit took its old target. Only a clear or
   a cut unmaps anything, and only in its range.
9. A list does just what its edits do one by one. A refused edit or list changes nothing.
10. Where a list can be applied to a map, the result equals that map composed with the list's own.
11. No edit overflows, however wide its range.
12. A single edit takes no time for the pieces that it leaves alone, and a long list doesn't take
    quadratic time, whether it's applied or made into a map.
13. Bridging closes each gap between two pieces that's no longer than the limit, whose neighbors are
    in line, and whose targets are all free. It maps nothing else, and returns how many it closed.
14. After bridging, every position that was mapped goes where it did before.
15. Bridging again with the same limit returns 0 and changes nothing.
16. Bridging doesn't overflow, however far apart two pieces are, or take quadratic time.
17. The package's claims never stop the release of a program that uses it rightly.
18. Publishing reports no problem, and a program that trusts the result can assume its claims.
19. README.md's way to edit the source line changes nothing if the edit is refused.

## Other rules
- Inserting two empty ranges succeeds and maps nothing. An empty range translates to no parts.
- An insert with several faults reports the lengths first, then the source, then the target. A taken
  range is the lowest stretch of the new range that one piece already covers.
- An empty chain composes to the map that takes each position below the largest Int to itself.
- A stretch can be moved to the largest Int, which puts it at the very end of the line.
- In a list's own map, a position that an open pushes off the end stays unmapped, even if a later
  cut would bring it back.
- A list's own map usually reaches the end of the line, and then refuses even a small open.
- Edits are equal when they're written alike, so two that have the same effect can be unequal.
