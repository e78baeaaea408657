# Reviews

## 2027-01-08, at 9c57bb1
**No bug found.**

### What I tried
- From a separate program that added the package with `stet add`: README.md's three examples print
  what they show, and `stet prove deps` passes.
- 400,000 random inserts, edits, lists, inversions, compositions, bridgings and range translations,
  against a new model with unbounded integers. Positions were crowded around zero and both ends of
  the line, with ranges as wide as the line. Every printed map, count and refusal matched.
- Times at 50,000 and 200,000 pieces or edits: wide moves, nested reversals, identical opens, huge
  opens and cuts, opens after reversals at the end of the line, large or empty maps in a long chain,
  a sliding window, calls on a map that had been emptied, and editing the source line through the
  inverse in a variable, an `edit` parameter and a field. None is quadratic.
- The benchmark, whose times are about what README.md says, or better.
- Each rule that README.md calls proved, against its claims. None says more than they do.

### For the owner to decide
1. **Bridging skips a gap whose targets are taken, and doesn't say so.** On
   [0..10 -> 100..110, 12..20 -> 112..120, 50..51 -> 111..112], limit 5 returns 0, just as if no gap
   were in line. The ticket would bridge it, but the spec forbids mapping target 111 twice. A note on
   source 10 stays lost, though its own target, 110, is free. This is the open question in NOTES.md.
2. **Bridging also undoes a replacement.** On [0..100 -> 0..100], cut 40..45, open 40..45 and bridge
   with limit 5. That gives [0..100 -> 0..100], so a caption on the frames that were cut lands on
   the new ones. It follows the ticket, but README.md doesn't warn of it.
3. **A list's own map drops positions that are pushed off the end, with no error.** With T the
   largest Int, the map of "open 0..T, cut 0..T" leaves out every position from 0 up, though the cut
   undoes the open. It follows the ticket on edits, and only matters for huge opens or positions near T.
4. **README.md's times for a million edits are for short, local ones,** and it doesn't say so.
   `RangeMap.of_edits` took 4 s for those, 16 s for short stretches moved far, and 37 s and 0.9 GB
   for wide moves. Four times as many moves took five to seven times as long.

The three limits in README.md behave as it says. One loses the strand of a single DNA base, but the
owner has already settled all three.

## 2027-01-08, a second review, at e4b5bfc
**One bug found,** which stops an importer's release. No call gave a wrong answer.

### Bug: a program that has a claim, and composes or edits a map, can't be released
**Input.** In a new project, run `stet add DIR local/rangemap`, save this as src/main.stet, and run
`stet release --fresh`.

```stet
import local/rangemap { Range, RangeMap }

fn same(x: Int) -> Int {
  claim result == x

  x
}

fn main() {
  var map = RangeMap()
  map.insert(Range(0, 10), Range(5, 15))
  Console.print("{map.then(map)} {same(1)}")
}
```

**The right answer.** It's released. SPEC.md asks for a package that other programs import, and
README.md calls composing and editing proved. The program's one claim is true, and isn't about maps.

**What happened.** Nothing is released, and it exits with 1:

    release: FAILED: the claim at deps/local.rangemap/index.stet:109 isn't proved.

It names lines 117, 139 and 152 of the package's proofs/composition.stet. In similar programs:
- `compose` and `RangeMap.of_edits` fail in the same way. So do `apply` and `apply_all`, at
  editing.stet:162. README.md's first two examples both fail once they also call `same`.
- `stet prove` fails too, with or without `--thorough`.
- The release passes if the program has no claim, or only inserts, translates and bridges.
- `stet run`, `stet build` and `stet prove deps` pass, as does the package's own `stet release`.

### What else I tried
- Maps built from a known answer: a plain list of frames, spliced by hand and then inserted one
  position at a time in random order. Single edits, lists, chains and inverted chains all matched
  it, in 3,000 small sessions and two of 100,000 frames and 11,000 pieces.
- Bridging those maps from either side, and with a limit raised step by step. The results agree.
- Copies kept for undo, copies edited in four tasks, a map composed with itself, and editing a map
  while looping over its pieces. None disturbed another.
- Breaking a range or a piece by changing a field, and reaching a map's indexes. Each is refused.
- Times for printing, many short or refused lists, and a list followed by its undo, at 50,000 and
  200,000. Inserting, cutting and bridging 16 million pieces took 5 to 10 s each. None is quadratic.

### For the owner to decide
1. **Editing the source line has two traps.** If the edit in README.md's recipe is refused and the
   failure is caught further up, the map stays inverted: [0..10 -> 100..110] is left as
   [100..110 -> 0..10]. And the shorter `map.inverse().apply(…)` edits a copy, with no warning.
2. **Moving one frame past one other is reported as a reversal.** On [0..10 -> 100..110], "move
   103..104 to 105" gives the piece 3..5 -> 103..105 reversed. The positions are right, and it follows
   from the limit on single positions. But README.md only warns that a strand is lost, and here two
   bases get the wrong one.
3. **A list's own map can refuse a small open.** The map of "reverse 0..10" refuses "open 20..25" as
   off the end, since it maps the whole line. Both edits in one list work. That follows the ticket.
4. **`stet publish` passes, but reports three `malformed-claim` errors,** at batch.stet:9,
   editing.stet:162 and rangemap.stet:252. It says that importers then have to prove the package's
   claims themselves. Check it again when the bug above is fixed.
