# foldmark

foldmark tells you how to mark an exact fraction of a sheet of paper, such as 4/7 of its width, by
folding alone. It's for packaging designers who make paper mockups without a ruler, and who can't
have creases on the display face. You give it the sheet's size, the fraction and the areas that must
stay clean. It tries repeated halving and crossing diagonals, and prints a short sequence of folds.
It can also divide a sheet into equal parts in one sequence.

## The words that it uses
- A **pinch** is a short crease. You line a fold up loosely, press it at just one spot, and unfold
  it. Later steps call it by its step's number, as in "pinch 2".
- A pinch is placed **by eye** if there's no edge or earlier pinch to show you the spot. The fold's
  line is still exact, and you only judge where along it to press, so this pinch is twice as long.
- A **crossing** is the point where two pinches meet. It can be a landmark for lining up a later
  fold.
- A **division** is one of the lines between equal parts, such as 2/7 when you ask for sevenths.
- A **mark** is a fold that you asked for: the last fold of a sequence for one fraction, or a fold
  on a division. Every other step is a **guide**, which only helps you to get there.
- A **protected area** is a rectangle that no pinch or crease may enter.

## Marking one fraction
Build the program with `stet build`, which writes tmp/main. This marks a third of the width of an A4
sheet, in millimetres, and protects a panel in its upper half:

    $ tmp/main 1/3 --sheet 210x297 --keep-clean 20,150,190,277
    Target: 1/3 of the width of a 210 x 297 sheet, 70 from the left edge.
    Line each fold up loosely, press only where it says, and unfold.
    A pinch runs 5.25 each way from its center, or 10.5 if it's placed by eye.

    Exact, in 4 folds: 1/3
      1. Bring the bottom edge to the top edge (1/2 up).
         Pinch at the left edge.
      2. Fold through the bottom left corner and the top right corner.
         Pinch by eye around 1/3 across (33.3%) and 1/3 up (33.3%).
      3. Fold through pinch 1 at the left edge and the bottom right corner.
         Pinch where it crosses pinch 2, at 90.0 degrees.
      4. Fold the bottom edge onto itself, through the crossing of pinches 2 and 3 (1/3 across).
         Pinch at the bottom edge.

    Approximate, in 3 folds: 3/8
    Error: 1/24 of the width, which is 8.75 right of the target.
      1. Bring the left edge to the right edge (1/2 across).
         Pinch at the bottom edge.
      2. Bring the right edge to pinch 1 (3/4 across).
         Pinch at the bottom edge.
      3. Bring the left edge to pinch 2 (3/8 across).
         Pinch at the bottom edge.

    Approximate, in 2 folds: 1/4
    Error: -1/12 of the width, which is 17.5 left of the target.
      1. Bring the left edge to the right edge (1/2 across).
         Pinch at the bottom edge.
      2. Bring the left edge to pinch 1 (1/4 across).
         Pinch at the bottom edge.

    Approximate, in 1 fold: 1/2
    Error: 1/6 of the width, which is 35 right of the target.
      1. Bring the left edge to the right edge (1/2 across).
         Pinch at the bottom edge.

The exact sequence comes first. Up to three approximations follow, the closest first, each with its
exact error. They take fewer folds than the exact sequence, and never more than seven.

If there's no exact sequence, you still get any approximations, and a sentence says why. There's "no
room to mark" the fraction if all of its line is protected. There's "no room for a pinch this long"
if some of the line is free, but a pinch fits nowhere on it. Otherwise the program says that it
found none.

## Options
| Option | Meaning | Default |
|-|-|-|
| `-d, --divide N` | Marks 1/N to (N-1)/N, for N from 2 to 64, with no approximations. | one fraction |
| `-s, --sheet WIDTHxHEIGHT` | The sheet's size. Every other length is in the same unit. | 1x1 |
| `--along width` or `height` | Measures from the left edge, or from the bottom one. | width |
| `-k, --keep-clean LEFT,BOTTOM,RIGHT,TOP` | Protects a rectangle, measured from the bottom left corner. It can be repeated. | none |
| `-a, --min-angle DEGREES` | The shallowest crossing that may be a landmark. | 30 |
| `-p, --pinch LENGTH` | How far a pinch runs from its center, across and up. | 1/40 of the shorter side |
| `-c, --crease` | Creases the last fold, or each division, from edge to edge, if that stays clean. | only pinches |
| `-b, --both-ends` | Pinches the last fold, or each division, at both ends of its line, if that stays clean. | one pinch |

Numbers can be written as 12, 8.5 or 3/7, and are kept exact.

The exit code is 0 if there's an exact sequence, 1 if none was found, 2 for a mistake in the
command, and 3 if the output was lost. With `--divide`, it's 0 if every division is marked, and 1 if
any isn't.

## Dividing a sheet into equal parts
Give `--divide` in place of the fraction. The list at the end says which step marks each division,
and which steps are only guides.

    $ tmp/main --divide 3 --sheet 210x297 --keep-clean 20,150,190,277
    Target: 3 equal parts of the width of a 210 x 297 sheet, each 70.
    Line each fold up loosely, press only where it says, and unfold.
    A pinch runs 5.25 each way from its center, or 10.5 if it's placed by eye.

    Exact, in 5 folds: 2 of 2 marked
      1. Bring the bottom edge to the top edge (1/2 up).
         Pinch at the left edge.
      2. Fold through the bottom left corner and the top right corner.
         Pinch by eye around 1/3 across (33.3%) and 1/3 up (33.3%).
      3. Fold through pinch 1 at the left edge and the bottom right corner.
         Pinch where it crosses pinch 2, at 90.0 degrees.
      4. Fold the bottom edge onto itself, through the crossing of pinches 2 and 3 (1/3 across).
         Pinch at the bottom edge.
      5. Bring the right edge to pinch 4 (2/3 across).
         Pinch at the bottom edge.

    1/3: pinch 4, 70 from the left edge.
    2/3: pinch 5, 140 from the left edge.
    Only guides: 1, 2, 3.

## Scoring or cutting along a mark
Add `--both-ends`, which gives your straightedge a second point. The folds and the exit code stay
the same, and a fold that's creased in full needs nothing more. An end is left alone if its pinch
would enter a protected area, and a sentence says so.

    $ tmp/main 1/2 --sheet 210x297 --keep-clean 20,20,190,277 --both-ends | tail -n 2
      1. Bring the left edge to the right edge (1/2 across).
         Pinch at the bottom edge, and at the top edge.

A guide can lie so close to a mark that you could score along the wrong one. If it's parallel to the
mark and less than half a pinch length from its line, wherever each is pressed, a line at the end of
the sequence warns you. It names the nearest mark, or the lower on a tie. Such lines come in step
order, and change no fold, pinch or exit code.

    $ tmp/main --divide 7 --sheet 400x120 --keep-clean 10,10,390,110 | tail -n 2
    Only guides: 1, 2, 3, 4, 5, 6, 7, 8.
    Step 6 is only a guide, and lies 25/28 (about 0.893) left of 1/7.

## Limits
**Only a pinch by eye has an allowance.** You can place it up to one pinch length (`--pinch`) from
its spot, either way along its fold, and still crease nothing that's protected. You press two pinch
lengths each way from its center, and the fold is clean for three. The allowance is measured from
the printed fraction, so going by the rounded percentage can use up a tenth of it. A pinch at an
edge or at another pinch has no allowance.

**The search is bounded.** A shorter sequence may exist, and so may one where the program found
none.

**Dividing takes under 10 seconds** with up to 1,000 areas, however they overlap, and with borders
of up to 17 digits. A number of over 30 digits is still kept exact, but can make the search slow.

**A division may get a pinch that it could have done without.** An *opposite pinch* is a second one
at the other end of a division's line, and without `--both-ends` it's made only where that helps.
The program tries the job again with each such pinch's spot protected, and then with each spot that
those trials pinch instead. If a trial has fewer opposite pinches, as many divisions and no more
folds, you get a sequence as good, even if its crossing is shallower, within your limit. The trials
have three limits:
- A trial protects just the point where the division meets that edge, and not an area around it.
- There are at most 40 trials, with single spots first. Together they may do two thirds of the work
  of the longest search for 60 divisions. After that, a trial finds only the crossings that are
  worked out from the fraction.
- A trial is passed over if it leaves out more of the divisions that can be marked by asking for
  their fraction alone.

NOTES.md has the finer rules, such as how the program chooses between sequences.

## What's proved
Every sequence is folded on an exact model of the paper before it's printed, and src/meaning.stet
says what each kind of step means there. The proofs start from the options once they're read, and
stop where the steps are put into words. They take each fold and pinch to be made exactly as
described, apart from the allowance for a pinch by eye. `stet prove` checks that all of the
following holds for any job.

The folds can be made, and keep your areas clean:
- Each fold is lined up only by edges and creases that are there at its turn. Where it uses a
  crossing, that's a single point on the sheet, and both lines can be seen at it.
- Two pinches are brought together only if both are square to the edge that's named, and were
  pressed at that edge or creased in full. The lower is named first.
- A crossing that lines up a fold is at least as steep as your limit.
- Each crease lies where following its step puts it. It's pressed in just the places that the step
  names, each for its full length.
- No pinch or crease enters a protected area, or runs along a border that two of them share. That
  holds even if a pinch by eye slides along its fold by up to one pinch length, measured across and
  up.

The answer is true, and is for your job:
- Each sequence uses the size, direction, areas, limit and any pinch length that were read from the
  command line.
- For one fraction, a sequence is headed "Exact" if, and only if, its last crease lies on that
  fraction.
- An approximation misses the target, and takes at most seven folds, and fewer than the exact
  sequence. Its error is worked out as exactly where its last crease lies, less the target.
- With `--divide`, the list has each division once, lowest first, and any step that it names lies
  precisely on that division.
- Given a sequence's marks, a guide is picked out for a warning if, and only if, it's parallel to
  one and less than half a pinch length from it.
- "No room to mark" is said only if no pinch, however short, would fit on the target's line.
- For one fraction, the exit code is 0 only with an exact sequence, and 1 only if none was found.
  With `--divide`, it's 0 only if the list names a step for every division, and 1 only if it
  doesn't. A request for the help is the one other way to get 0.

Once a sequence is found, `--crease` and `--both-ends` change only where its marks are pressed:
- The folds, their order and the fractions that they mark stay the same, and so do the guides.
- `--both-ends` takes away no pinch, and adds nothing to a full crease.

## What's checked on every run
The proofs rely on two checks, and the program stops if either fails.
- The exact search's answer is for this job, and lands on the target.
- Reducing a fraction to lowest terms leaves its value alone.

## What's only tested
`stet test --scripts` runs the tests in src/ and the scripts in test/. The three replay scripts
there follow the printed steps on a separate model of paper, in test/support/, and check every rule
on it.

The search:
- It finds any sequence at all. Refusing every fold would satisfy the proofs.
- Its sequences are short, and its approximations are the closest for their length.
- It finds the same sequence with `--crease` or `--both-ends` as without them.
- Only your areas and their shared borders count as protected.
- The single point at the end of a shared border, where three or four areas meet, is protected too.

The command line and the printed words:
- The options and their defaults are read correctly, and so is the angle, which is turned into a
  sine.
- The printed words and numbers match the model, including each error and length, and a percentage
  is fine enough to place its pinch.
- Each warning is printed, in order, with the nearest mark and the right length and side.
- "No room to mark" is said whenever no stretch of the target's line is free, and "no room for a
  pinch this long" just when some is, but a pinch fits nowhere.
- Lost output gives exit code 3, even if it's the help.

`--crease` and `--both-ends`:
- No guide is creased in full, and without `--crease`, no fold is. A full crease is refused only
  when it would enter a protected area.
- `--both-ends` pinches each end that isn't protected and nowhere else, names each edge once, and
  says so just when it leaves an end alone.

`--divide`:
- It marks every division that asking for that fraction alone would. It goes on while another has
  room for a pinch, and lies midway between edges or marks that can be brought together.
- It stays within both of NOTES.md's limits on its folds, and takes the lowest division next.
- No step that's called a guide lies on a division.
- A division is pinched in its usual place. Without `--both-ends`, a later fold uses each opposite
  pinch, and protecting one gives no sequence with fewer of them, as many divisions and no more
  folds.
- It keeps to its 10 seconds. test/in_time.py times awkward layouts, and slow/in_time_steep.py,
  which you run by hand, adds a steep limit to them.
