# Reviews

## 2027-01-09, at 9fd5a76
I found no wrong fold, error or protected crease. There are two small bugs, and neither changes a
sequence.

### What I tried
- About 6,100 new random jobs on the replay models in test/: one fraction, `--divide`, `--crease` and
  `--both-ends`, with thin sheets, margins of just one or three pinches, panels that share borders,
  blocked divisions, limits from 0 to 90 degrees and denominators up to ten million.
- Several thousand jobs mirrored, turned, and with their areas repeated in another order. The fold
  counts and errors never changed. One area fewer, a lower limit or a shorter pinch never cost a fold.
- About 4,500 targets against my own exhaustive search of the lines between eighths of the edges. It
  never had a shorter exact sequence, or a closer approximation.
- Odd numbers and options, a full or closed output, and 13 layouts of 200 to 1,000 areas.

### Bugs, worst first
1. **`--divide` takes far more than 10 seconds, and gigabytes, if many overlapping areas meet at one
   border.** It takes an unusual job, such as one box for each piece of artwork on two adjoining
   panels. This one has 400 areas:

       tmp/main -d 61 -s 1000x1000 $(for y in $(seq 400 599); do
         echo "-k 100,100,500,$y -k 500,100,900,$y"; done)

   - Right: an answer within 10 seconds, as the ticket for `--divide` asks, and as README.md says for
     up to 1,000 areas. The last two areas alone protect the same paper, and print the same in 0.1 s.
   - Seen: 36 to 39 s and 2.8 GB. With 200 such areas it took 10 s and 0.7 GB. With 1,000 in a like
     layout, I stopped it after a minute, for one fraction too. Every layout without such a border
     took under 10 s.
2. **Lost help text gives the wrong exit code.** `tmp/main --help > /dev/full`
   - Right: 3, which README.md gives for lost output, and which `tmp/main 1/3 > /dev/full` returns.
   - Seen: 101, with "The program couldn't write its standard output."

### Known gaps, for the owner to decide
- **Going by a printed percentage can use up a tenth of the allowance for a pinch by eye.**
  `1/2 -s 100x100 -p 2 -k 0,0,100,44.04 -k 0,56.04,100,100` says "1251/2500 up (50%)". A pinch that's
  placed one pinch length below 50% runs to 44, which is 0.04 inside an area. Should the allowance be
  measured from the percentage?
- **A pinch at an edge or at a crossing has no allowance.** `1/2 -s 100x100 -p 2 -k 0,2,100,100` ends
  its pinch right on the area's border, so any extra length marks the face, and nothing warns of it.
- **`--both-ends` can leave just one point for the straightedge, and exit with 0.** See
  `1/2 -s 100x100 -p 2 -k 0,0,100,20 -b`, where most of the line is free. A sentence does say so. This
  is the open question in NOTES.md.
- **A run for one fraction never brings two pinches together, so it can be longer than it need be.**
  `3/8 -s 160x100 -k 110,0,130,100` takes five folds, with a pinch by eye in the middle of the sheet.
  Three at the bottom edge would do: 1/2, 1/4, and then one to the other, as `-d 8` does there.
