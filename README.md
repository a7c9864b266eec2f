# foldmark

Finds a short sequence of folds that marks an exact fraction of a sheet without a ruler, and keeps
creases out of the areas that you protect. It tries repeated halving and crossing diagonals, and
also prints simpler approximations with their exact errors.

Build it with `stet build`, which writes tmp/main. To mark 4/7 of the width of A4, with all but a
20 mm margin kept clean:

    $ tmp/main 4/7 --sheet 210x297 --keep-clean 20,20,190,277
    Target: 4/7 of the width of a 210 x 297 sheet, 120 from the left edge.
    Line each fold up loosely, press only where it says, and unfold.
    A pinch runs 5.25 each way from its center, or 10.5 if it's placed by eye.

    Exact, in 8 folds: 4/7
      1. Bring the bottom edge to the top edge (1/2 up).
         Pinch at the left edge.
      2. Bring the bottom edge to pinch 1 (1/4 up).
         Pinch at the right edge.
      3. Bring the bottom edge to pinch 2 (1/8 up).
         Pinch at the left edge.
      4. Bring the bottom edge to pinch 3 (1/16 up).
         Pinch at the right edge.
      5. Bring the left edge to the right edge (1/2 across).
         Pinch at the bottom edge.
      6. Fold through pinch 5 at the bottom edge and pinch 2 at the right edge.
         Pinch by eye around 4/7 across (57%) and 1/28 up (4%).
      7. Fold through the bottom left corner and pinch 4 at the right edge.
         Pinch where it crosses pinch 6, at 30.2 degrees.
      8. Fold the bottom edge onto itself, through the crossing of pinches 6 and 7 (4/7 across).
         Pinch at the bottom edge.

    Approximate, in 7 folds: 73/128
    Error: -1/896 of the width, which is 0.234375 left of the target.
    ...

| Option | Meaning | Default |
|-|-|-|
| `-s, --sheet WIDTHxHEIGHT` | The sheet's size. Every other length is in the same unit. | 1x1 |
| `--along width` or `height` | Measures from the left edge, or from the bottom one. | width |
| `-k, --keep-clean LEFT,BOTTOM,RIGHT,TOP` | Protects a rectangle, measured from the bottom left corner. It can be repeated. | none |
| `-a, --min-angle DEGREES` | The shallowest crossing that may be a landmark. | 30 |
| `-p, --pinch LENGTH` | How far a pinch runs from its center, across and up. | 1/40 of the shorter side |
| `-c, --crease` | Creases the last fold from edge to edge, if that stays clean. | only pinches |

Numbers can be written as 12, 8.5 or 3/7, and are kept exact. The exit code is 0 if there's an exact
sequence, 1 if none was found, 2 for a mistake in the command, and 3 if the output was lost.

## What's proved
Every sequence is folded on an exact model of the paper before it's printed. For any sheet:
- Each fold is lined up only by edges and creases that are already there. Where it uses a crossing,
  both lines were pressed at that point.
- Such a crossing is at least as steep as the limit, measured by its sine.
- No pressed part of a fold is inside any of the protected rectangles.
- If a sequence passes the test for being called exact, all of its last crease is at the requested
  fraction. A sequence's error is exactly where that crease lies, less the target.

## What's checked on every run
- The exact sequence passes that test, and each approximation has fewer folds than the exact one.
- Reducing a fraction to lowest terms leaves its value alone, which the proofs above rely on.

## What's only tested
- That the printed words and numbers match the model, including where each fold lands and how far
  each pinch runs. test/replay.py follows the printed steps on a separate model, and checks every
  rule there.
- Reading the command line, turning degrees into a sine, and protecting a border that two areas share.
- That sequences are short, and that approximations are the closest for their length. The search is
  bounded, so a shorter sequence may exist, and so may one that it didn't find.
