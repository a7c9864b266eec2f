# Notes

## Open questions about the spec
None.

## Rules that must always hold
1. Every fold uses only edges and marks that are already on the sheet.
2. A sequence that's called exact lands precisely on the fraction that I asked for.
3. No crease enters an area that I protected.
4. No crossing that's shallower than my limit is used as a landmark.
5. An approximation misses the target, by just the error that's printed, and takes fewer folds than
   the exact sequence.
6. If I place a pinch by eye within one pinch length of its spot, I crease nothing that I protected.
7. I'm told that there's no room to mark a fraction only when no pinch, however short, would fit on
   its line.
8. The list of divisions gives each once, and the step that it names lies precisely on that division.
9. I'm never told to bring two pinches together unless both are already at the edge that's named.
10. I make the same folds, and mark the same fractions, with `--both-ends` as without it.
11. `--both-ends` never takes away a pinch that I'd have made without it.
12. I'm warned of every guide that's parallel to a mark and less than half a pinch length from it, and
    of no other.
13. `--divide` answers within 10 seconds with up to 1,000 areas, however they overlap, and with borders
    of up to 17 digits.

## Other rules
- Fewer folds come first, and then the steeper crossing. One fold may be pinched in several places.
- The first line of a crossing has nothing to meet yet, so it's pinched by eye, for twice the usual
  length. Only its extent is by eye: the line itself is set by marks.
- A pinch by eye, at a crossing or between two areas, is used only where its fold is clean for three
  pinch lengths each way, even if that costs folds. That stretch may touch a border, or run off the
  sheet.
- A percentage has enough places that rounding moves its spot by at most a tenth of `--pinch`.
- A pinch is the part of its fold that's inside a square, so a slanted one is a little longer.
- A fold that's parallel to an edge is pinched at the bottom or left edge, or else at the opposite
  one, or else by eye between two protected areas.
- A gap that's too narrow for a pinch by eye gets no construction of its own. The program says that
  no sequence was found, and suggests a shorter pinch.
- A crease that only touches an area's border doesn't enter it. A border that two areas share is
  protected.
- A full crease is made only when the designer asks for it, and only as the last fold, or with
  `--divide`, on a division. It changes no fold, and later steps call it a crease.
- A crossing right at the limit is allowed. A limit other than 0, 30, 45, 60 or 90 degrees is
  rounded up by a hair, since its sine can't be held exactly.
- The search tries halving alone, each pair of lines that take up to ten halvings each, and some
  crossings that are worked out from the fraction, which reach larger denominators.
- A run for one fraction never brings two pinches together.
- With no exact sequence, it says "no room to mark" if no stretch of the target's line is free. If
  some is, but a pinch of the usual length fits nowhere, it says "no room for a pinch this long".
  Otherwise it says that none was found.
- Up to three approximations are printed, the closest first, even if there's no exact sequence. Each
  has at most seven folds, and is closer than any shorter one.
- An error is positive if the mark is to the right of the target, or above it.
- A protected area has to be inside the sheet, which catches one that's given in another unit.

## Other rules for `--divide`
- Every division that a run of its own marks is marked. So is any other that has room for a pinch, and
  lies midway between edges or marked divisions that can be brought together.
- The sequence is never longer than the single runs together, plus one fold for each marked division
  that has no run.
- If all the divisions can be pinched at one edge, it takes at most N - 2 more folds than the
  shortest run for a fraction whose lowest denominator is N.
- The next fold is the lowest division that lies midway between edges or marked divisions that can be
  brought together. It uses an edge if one will do, or else the closest two pinches, and names the
  lower first. They meet at the bottom or left edge if both are there.
- Guides are folded only when no such division is left. They come from the single run that leads to
  the most divisions, then in the fewest folds, and then with the steepest crossing. That may be the
  run for a sheet with some pinches at the opposite edge protected, if it does without one of those.
- Of the sequences that do with fewer such pinches, the one with the most divisions is printed, then
  the fewest folds, and then the fewest such pinches.
- A division is pinched where its own run would pinch it, and at the opposite edge too only to save
  folds, to reach a division that would otherwise go unmarked, or for `--both-ends`.
- An unmarked division gets the sentence that its own run would print. If none is marked, there's no
  heading and there are no steps.

## Other rules for `--both-ends`
- The last fold of each sequence, or with `--divide` each marked division, is pinched at both ends for
  the usual length. Each edge is named once, the bottom or left one first. Guides get nothing more,
  and nor does a fold that's creased from edge to edge.
- No fold is lined up by an extra pinch, and the exit code is the same as without the option.
- An end is left alone if its pinch would enter a protected area, and no pinch by eye takes its place.
  A sentence says so, after the steps or in the list of divisions, and after any sentence about a full
  crease.
