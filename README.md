# foldmark

Finds a short sequence of folds that marks an exact fraction of a sheet without a ruler, and keeps
creases out of the areas that you protect. It tries repeated halving and crossing diagonals, and
also prints simpler approximations with their exact errors. It can also divide a sheet into equal
parts in one sequence.

Build it with `stet build`, which writes tmp/main. To mark 4/7 of the width of A4, with all but a
20 mm margin kept clean:

    $ tmp/main 4/7 --sheet 210x297 --keep-clean 20,20,190,277
    Target: 4/7 of the width of a 210 x 297 sheet, 120 from the left edge.
    Line each fold up loosely, press only where it says, and unfold.
    A pinch runs 5.25 each way from its center, or 10.5 if it's placed by eye.

    Exact, in 8 folds: 4/7
      1. Bring the left edge to the right edge (1/2 across).
         Pinch at the bottom edge.
      2. Bring the bottom edge to the top edge (1/2 up).
         Pinch at the left edge.
      3. Bring the bottom edge to pinch 2 (1/4 up).
         Pinch at the right edge.
      4. Bring the bottom edge to pinch 3 (1/8 up).
         Pinch at the left edge.
      5. Bring the bottom edge to pinch 4 (1/16 up).
         Pinch at the right edge.
      6. Fold through the bottom left corner and pinch 5 at the right edge.
         Pinch by eye around 4/7 across (57.1%) and 1/28 up (3.6%).
      7. Fold through pinch 1 at the bottom edge and pinch 3 at the right edge.
         Pinch where it crosses pinch 6, at 30.2 degrees.
      8. Fold the bottom edge onto itself, through the crossing of pinches 6 and 7 (4/7 across).
         Pinch at the bottom edge.

    Approximate, in 7 folds: 73/128
    Error: -1/896 of the width, which is 0.234375 left of the target.
    ...

To mark all of the sevenths on one sheet, give `--divide` in place of the fraction. The list at the
end says which step marks each division, and which steps are only guides.

    $ tmp/main --divide 7 --sheet 210x297 --keep-clean 20,20,190,277
    Target: 7 equal parts of the width of a 210 x 297 sheet, each 30.
    ...
    Exact, in 13 folds: 6 of 6 marked
    ...
      10. Bring the right edge to pinch 9 (4/7 across).
          Pinch at the bottom edge.
      11. Bring pinch 8 to pinch 10, along the bottom edge (3/7 across).
          Pinch at the bottom edge.
    ...
    1/7: pinch 9, 30 from the left edge.
    2/7: pinch 8, 60 from the left edge.
    ...
    Only guides: 1, 2, 3, 4, 5, 6, 7.

A division is pinched at the opposite edge too only where that helps. The program tries the job again
with each such spot protected, and then with each spot that those trials pinch instead. If one has
fewer such pinches, as many divisions and no more folds, you get one as good, even if its crossing is
shallower, within your limit. This has three limits:
- A trial protects just the point where the division meets that edge, and not an area around it.
- There are at most 40 trials, with single spots first. Together they may do two thirds of the work of
  the longest search for 60 divisions. After that, a trial finds only the crossings that are worked out
  from the fraction.
- A trial is passed over if it leaves out more of the divisions that runs of their own can mark.

| Option | Meaning | Default |
|-|-|-|
| `-d, --divide N` | Marks 1/N to (N-1)/N, for N from 2 to 64, with no approximations. | one fraction |
| `-s, --sheet WIDTHxHEIGHT` | The sheet's size. Every other length is in the same unit. | 1x1 |
| `--along width` or `height` | Measures from the left edge, or from the bottom one. | width |
| `-k, --keep-clean LEFT,BOTTOM,RIGHT,TOP` | Protects a rectangle, measured from the bottom left corner. It can be repeated. | none |
| `-a, --min-angle DEGREES` | The shallowest crossing that may be a landmark. | 30 |
| `-p, --pinch LENGTH` | How far a pinch runs from its center, across and up. | 1/40 of the shorter side |
| `-c, --crease` | Creases the last fold, or each division, from edge to edge, if that stays clean. | only pinches |
| `-b, --both-ends` | Pinches the last fold, or each division, at both ends of its line, if that stays clean. | one pinch |

To score or cut along a mark, add `--both-ends`, which gives your straightedge a second point. The
folds and the exit code stay the same, and a fold that's creased in full needs nothing more. An end is
left alone if its pinch would enter a protected area, and a sentence says so.

    $ tmp/main 1/4 --sheet 210x297 --keep-clean 20,20,190,277 --both-ends
    ...
      2. Bring the left edge to pinch 1 (1/4 across).
         Pinch at the bottom edge, and at the top edge.

A mark is a marked division, or else the last fold of its sequence, and every other step is a guide.
If a guide is parallel to a mark and less than half of `--pinch` from its line, wherever each is
pressed, a last line warns you. It names the nearest mark, or the lower on a tie. Such lines come in
step order, and change no fold, pinch or exit code.

    $ tmp/main --divide 7 --sheet 400x120 --keep-clean 10,10,390,110
    ...
    Only guides: 1, 2, 3, 4, 5, 6, 7, 8.
    Step 6 is only a guide, and lies 25/28 (about 0.893) left of 1/7.

A pinch by eye has an allowance: you can place it up to one `--pinch` from its spot, either way along
its fold, and still crease nothing that's protected. You press two pinch lengths each way from its
center, and the fold is clean for three. A pinch at an edge or at another pinch has no allowance.

Numbers can be written as 12, 8.5 or 3/7, and are kept exact. The exit code is 0 if there's an exact
sequence, 1 if none was found, 2 for a mistake in the command, and 3 if the output was lost. With
`--divide`, it's 0 if every division is marked, and 1 if any isn't.

## What's proved
Every sequence is folded on an exact model of the paper before it's printed. src/meaning.stet says
what each kind of step means there. For any job:
- Each fold is lined up only by edges and creases that are there at its turn. Where it uses a
  crossing, that's a single point on the sheet, and both lines can be seen at it.
- Two pinches are brought together only if both are square to the edge that's named, and were
  pressed at that edge or creased in full. The lower is named first.
- A crossing that lines up a fold is at least as steep as your limit.
- Each crease lies where following its step puts it. It's pressed in just the places that the step
  names, each for its full length.
- No pinch or crease enters a protected area, or runs along a border that two of them share. That
  holds even if a pinch by eye slides along its fold by up to one pinch length, measured across and up.
- Once a sequence is found, `--crease` and `--both-ends` change only where it's pressed. The folds,
  their order and the fractions that they mark stay the same. That the same sequence is found with
  either option is only tested.
- For one fraction, `--crease` changes only the last fold. That no other fold is creased in full, and
  none without `--crease`, is only tested.
- `--both-ends` takes away no pinch, and adds nothing to a guide.
- For one fraction, a sequence is headed "Exact" if, and only if, its last crease lies there.
- With `--divide`, the list has each division once, lowest first, and any step that it names lies
  precisely on that division.
- An approximation misses the target, and takes at most seven folds, and fewer than the exact
  sequence. Its error is worked out as exactly where its last crease lies, less the target.
- Given a sequence's marks, a guide is picked out for a warning if, and only if, it's parallel to one
  and less than half a pinch length from it. That each is printed, in order, with the nearest mark and
  the right length and side, is only tested.
- "No room to mark" is said only if no pinch, however short, would fit on the target's line. That
  only your areas and their shared borders count as protected is only tested.
- Each sequence uses the size, direction, areas, limit and any pinch length that were read from the
  command line.
- For one fraction, the exit code is 0 only with an exact sequence, and 1 only if none was found. With
  `--divide`, it's 0 only if the list names a step for every division, and 1 only if it doesn't. A
  request for the help is the one other way to get 0.

The proofs start from the options once they're read, and stop where the steps are put into words.
They take each fold and pinch to be made exactly as described, apart from the allowance for a pinch by
eye. That's measured from the printed fraction, so going by the rounded percentage can use up a tenth
of it.

## What's checked on every run
- The exact search's answer is for this job, and lands on the target.
- Reducing a fraction to lowest terms leaves its value alone.

The proofs rely on both, and the program stops if either check fails.

## What's only tested
test/replay_fraction.py, test/replay_divide.py and test/replay_both_ends.py follow the printed steps on a
separate model, and check every rule there.
- That the printed words and numbers match the model, including each error and length, and that a
  percentage is fine enough to place its pinch.
- That "no room to mark" is said whenever no stretch of the target's line is free, and "no room for
  a pinch this long" just when some is, but a pinch fits nowhere.
- That a full crease is refused only when it would enter a protected area.
- That `--both-ends` pinches each end that isn't protected and nowhere else, names each edge once, and
  says so just when it leaves an end alone.
- Reading the command line, its defaults, and turning degrees into a sine.
- Protecting the single point at the end of a shared border, where three or four areas meet.
- That any sequence is found at all, since refusing every fold would satisfy the proofs.
- That sequences are short, and that approximations are the closest for their length. The search is
  bounded, so a shorter sequence may exist, and so may one that it didn't find.
- That `--divide` marks every division that a single run does, and goes on while another has room and
  lies midway between two marks that can be brought together. That it stays within both limits on its
  folds, and takes the lowest division next.
- That no step which is called a guide lies on a division, and that no guide is creased in full.
- That a division is pinched in its usual place, and that without `--both-ends`, a later fold uses any
  pinch at the opposite edge. That protecting such a pinch gives no sequence with fewer of them, as
  many divisions and no more folds.
- That lost output gives exit code 3, even if it's the help.
- That `--divide` takes under 10 seconds with up to 1,000 areas, however they overlap, and with borders
  of up to 17 digits. test/in_time.py times awkward layouts, and slow/in_time_steep.py adds a steep
  limit. A number of over 30 digits is still kept exact, but can make the search slow.
