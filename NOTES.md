# Notes

## Open questions about the spec
- **Does a single position have a direction?** Here it doesn't. Forward or reversed, it gives the
  same answer, so it's reported as forward, and it joins a neighbor that runs either way. A user
  whose positions have an orientation of their own, as bases of DNA do, would want it kept.
- **May a pair be inserted again?** Here it's refused like any other overlap, even if it agrees
  with what's in the map.
- **Does the largest Int have to be mappable?** Here it isn't, because a range leaves out its end.
  So an empty chain gives none for it, where using no maps in turn would leave it alone. That's the
  one exception to rule 6. Removing it would take ranges that include their end, or wider ends.

## Rules that must always hold
1. No position on either side is mapped twice.
2. Translating there and back returns the original.
3. An insert maps exactly the positions that I named and leaves the rest alone. One that's refused
   changes nothing.
4. The pieces and gaps of a translated range add up to its length, and say the same as translating
   each of its positions. They're as few as they can be.
5. Neighboring pieces that continue each other are joined, whatever order I inserted them in.
6. A composed map gives the same answers as using its parts in turn.
7. Two maps are equal exactly when they give the same answers.

## Other rules
- Inserting two empty ranges succeeds and maps nothing. An empty range translates to no parts.
- An insert with several faults reports the lengths first, then the source, then the target. A taken
  range is the lowest stretch of the new range that one piece already covers.
- A piece of one position is reported as forward, even if it was cut from a reversed piece.
- An empty chain composes to the map that takes each position below the largest Int to itself.
