# Notes

## Rules that must always hold
1. Every fold uses only edges and marks that are already on the sheet. I'm never told to bring two
   pinches together unless both are already at the edge that's named.
2. A sequence that's called exact lands precisely on the fraction that I asked for.
3. No crease enters an area that I protected, even if I place a pinch by eye up to one pinch length
   from its spot.
4. No crossing that's shallower than my limit is used as a landmark.
5. An approximation misses the target, by just the error that's printed, and takes fewer folds than
   the exact sequence.
6. I'm told that there's no room to mark a fraction only when no pinch, however short, would fit on
   its line.
7. The list of divisions gives each once, and the step that it names lies precisely on that
   division.
8. With `--both-ends`, I make the same folds, mark the same fractions and lose no pinch that I'd
   have made without it.
9. I'm warned of every guide that's parallel to a mark and less than half a pinch length from it,
   and of no other.
10. `--divide` answers within 10 seconds with up to 1,000 areas, however they overlap, and with
    borders of up to 17 digits.

## Other rules

### Areas and angles
- A protected area has to be inside the sheet, which catches one that's given in another unit.
- A crease that only touches an area's border doesn't enter it. The allowance for a pinch by eye may
  touch a border too, or run off the sheet.
- A crossing right at the limit is allowed. A limit other than 0, 30, 45, 60 or 90 degrees is
  rounded up by a hair, since its sine can't be held exactly.

### Where a fold is pinched
- A pinch is the part of its fold that's inside a square, so a slanted one is a little longer. One
  fold may be pinched in several places.
- A fold that's parallel to an edge, such as a division, is pinched at the bottom or left edge, or
  else at the opposite one, or else by eye in the first gap between areas that's wide enough. A
  division gets an opposite pinch too only to save folds, to reach a division that would otherwise
  go unmarked, or for `--both-ends`.
- In a gap, the pinch is midway from the end of one area to the start of the next. Where areas
  overlap, it's measured from the first that leaves it room, and so can be off the middle of the
  gap.
- The first line of a crossing is pinched by eye. No pinch by eye is used without its allowance,
  even if that costs folds, or means that no sequence is found.

### Which sequence is printed
- The search tries halving alone, each pair of lines that take up to ten halvings each, and some
  crossings that are worked out from the fraction, which reach larger denominators. Fewer folds come
  first, and then the steeper crossing.
- Each approximation is closer than any shorter one.

### Which sequence `--divide` prints
A division's *run* is the sequence that asking for its fraction alone would print.
- The next fold is the lowest division that lies midway between edges or marked divisions that can
  be brought together. It uses an edge if one will do, or else the closest two pinches, which no run
  does. They meet at the bottom or left edge if both are there.
- Guides are folded only when no such division is left. They come from the run that leads to the
  most divisions, then in the fewest folds, and then with the steepest crossing. That may be a
  trial's run. Of the trials that do with fewer opposite pinches, the one with the most divisions is
  printed, then the fewest folds, and then the fewest opposite pinches.
- The sequence is never longer than the runs together, plus one fold for each marked division that
  has no run. If all the divisions can be pinched at one edge, it also takes at most N - 2 more
  folds than the shortest run for a fraction whose lowest denominator is N.

### Wording
- An error is positive if the mark is to the right of the target, or above it.
- A fold that's creased in full is called a crease, and not a pinch, by later steps and in the list.
- With `--both-ends`, each end is pinched for the usual length, and the bottom or left one is named
  first.
- A sentence says so if a mark can't have the full crease or both ends that were asked for, in that
  order. It comes after the steps, or in the list of divisions.
- An unmarked division gets the sentence that asking for its fraction alone would print. If none is
  marked, there's no heading and there are no steps.
