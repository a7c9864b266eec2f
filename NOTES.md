# Notes

## Open questions about the spec
None.

## Rules that must always hold
1. Every fold uses only edges and marks that are already on the sheet.
2. A sequence that's called exact lands precisely on the fraction that I asked for.
3. No crease enters an area that I protected.
4. No crossing that's shallower than my limit is used as a landmark.
5. An approximation misses the target, by just the error that's printed, and takes fewer folds than
   the exact sequence.
6. If I place a pinch by eye within one pinch length of its spot, I crease nothing that I protected.
7. I'm told that there's no room to mark a fraction only when no pinch, however short, would fit on
   its line.

## Other rules
- Fewer folds come first, and then the steeper crossing. One fold may be pinched in several places.
- The first line of a crossing has nothing to meet yet, so it's pinched by eye, for twice the usual
  length. Only its extent is by eye: the line itself is set by marks.
- A pinch by eye, at a crossing or between two areas, is used only where its fold is clean for three
  pinch lengths each way, even if that costs folds. That stretch may touch a border, or run off the
  sheet.
- A percentage has enough places that rounding moves its spot by at most a tenth of `--pinch`.
- A pinch is the part of its fold that's inside a square, so a slanted one is a little longer.
- A fold that's parallel to an edge is pinched at the bottom or left edge, or else at the opposite
  one, or else by eye between two protected areas.
- A gap that's too narrow for a pinch by eye gets no construction of its own. The program says that
  no sequence was found, and suggests a shorter pinch.
- A crease that only touches an area's border doesn't enter it. A border that two areas share is
  protected.
- A full crease is made only when the designer asks for it, and only as the last fold.
- A crossing right at the limit is allowed. A limit other than 0, 30, 45, 60 or 90 degrees is
  rounded up by a hair, since its sine can't be held exactly.
- The search tries halving alone, each pair of lines that take up to ten halvings each, and some
  crossings that are worked out from the fraction, which reach larger denominators.
- With no exact sequence, it says "no room to mark" if no stretch of the target's line is free. If
  some is, but a pinch of the usual length fits nowhere, it says "no room for a pinch this long".
  Otherwise it says that none was found.
- Up to three approximations are printed, the closest first, even if there's no exact sequence. Each
  has at most seven folds, and is closer than any shorter one.
- An error is positive if the mark is to the right of the target, or above it.
- A protected area has to be inside the sheet, which catches one that's given in another unit.
