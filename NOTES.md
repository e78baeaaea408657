# Notes

## Open questions about the spec
None.

## Rules that must always hold
1. No position on either side is mapped twice, and translating there and back returns the original.
2. An insert maps exactly the positions that it names, and leaves the rest alone.
3. The pieces and gaps of a translated range add up to its length, and say the same as translating
   each of its positions. They're as few as they can be.
4. Neighboring pieces that continue each other are joined, whatever calls made them.
5. Two maps are equal exactly when they give the same answers.
6. A composed map gives the same answers as using its parts in turn. So an empty chain takes each
   position to itself, except that it doesn't map the largest Int.
7. After an edit, each source position goes wherever the edit took its old target. Only a clear or
   a cut unmaps anything, and only in its range.
8. A list does just what its edits do one by one. Where it can be applied to a map, the result
   equals that map composed with the list's own.
9. Bridging closes each gap between two pieces that's no longer than the limit, whose neighbors are
   in line, and whose targets are all free, and returns how many it closed. It maps nothing else,
   and every position that was mapped goes where it did before. Bridging again with the same limit
   returns 0 and changes nothing.
10. A refused insert, edit or list changes nothing. That goes for README.md's way to edit the source
    line too.
11. Neither editing nor bridging overflows, however wide a range is or far apart two pieces are.
12. A single edit takes no time for the pieces that it leaves alone. Bridging doesn't take quadratic
    time, and nor does a long list, whether it's applied or made into a map.
13. The package's claims never stop the release of a program that uses it rightly. Publishing
    reports no problem, and a program that trusts the result can assume those claims.

## Other rules
- Inserting two empty ranges succeeds and maps nothing. An empty range translates to no parts.
- A stretch can be moved to the largest Int, which puts it at the very end of the line.
- In a list's own map, a position that an open pushes off the end stays unmapped, even if a later
  cut would bring it back.
- A list's own map usually reaches the end of the line, and then refuses even a small open.
- Edits are equal when they're written alike, so two that have the same effect can be unequal.
