# Reviews

## 2027-01-09, at 9fd5a76
I found no wrong fold, error or protected crease. There are two small bugs, and neither changes a
sequence.

### What I tried
- About 6,100 new random jobs on the replay models in test/: one fraction, `--divide`, `--crease` and
  `--both-ends`, with thin sheets, margins of just one or three pinches, panels that share borders,
  blocked divisions, limits from 0 to 90 degrees and denominators up to ten million.
- Several thousand jobs mirrored, turned, and with their areas repeated in another order. The fold
  counts and errors never changed. One area fewer, a lower limit or a shorter pinch never cost a fold.
- About 4,500 targets against my own exhaustive search of the lines between eighths of the edges. It
  never had a shorter exact sequence, or a closer approximation.
- Odd numbers and options, a full or closed output, and 13 layouts of 200 to 1,000 areas.

### Bugs, worst first
1. **`--divide` takes far more than 10 seconds, and gigabytes, if many overlapping areas meet at one
   border.** It takes an unusual job, such as one box for each piece of artwork on two adjoining
   panels. This one has 400 areas:

       tmp/main -d 61 -s 1000x1000 $(for y in $(seq 400 599); do
         echo "-k 100,100,500,$y -k 500,100,900,$y"; done)

   - Right: an answer within 10 seconds, as the ticket for `--divide` asks, and as README.md says for
     up to 1,000 areas. The last two areas alone protect the same paper, and print the same in 0.1 s.
   - Seen: 36 to 39 s and 2.8 GB. With 200 such areas it took 10 s and 0.7 GB. With 1,000 in a like
     layout, I stopped it after a minute, for one fraction too. Every layout without such a border
     took under 10 s.
2. **Lost help text gives the wrong exit code.** `tmp/main --help > /dev/full`
   - Right: 3, which README.md gives for lost output, and which `tmp/main 1/3 > /dev/full` returns.
   - Seen: 101, with "The program couldn't write its standard output."

### Known gaps, for the owner to decide
- **Going by a printed percentage can use up a tenth of the allowance for a pinch by eye.**
  `1/2 -s 100x100 -p 2 -k 0,0,100,44.04 -k 0,56.04,100,100` says "1251/2500 up (50%)". A pinch that's
  placed one pinch length below 50% runs to 44, which is 0.04 inside an area. Should the allowance be
  measured from the percentage?
- **A pinch at an edge or at a crossing has no allowance.** `1/2 -s 100x100 -p 2 -k 0,2,100,100` ends
  its pinch right on the area's border, so any extra length marks the face, and nothing warns of it.
- **`--both-ends` can leave just one point for the straightedge, and exit with 0.** See
  `1/2 -s 100x100 -p 2 -k 0,0,100,20 -b`, where most of the line is free. A sentence does say so. This
  is the open question in NOTES.md.
- **A run for one fraction never brings two pinches together, so it can be longer than it need be.**
  `3/8 -s 160x100 -k 110,0,130,100` takes five folds, with a pinch by eye in the middle of the sheet.
  Three at the bottom edge would do: 1/2, 1/4, and then one to the other, as `-d 8` does there.

## 2027-01-09, a second review, at b66642d
I looked where the first review didn't, and found two more bugs, both on jobs with one area or none.
I found no wrong fold, error or protected crease. The code hasn't changed since the first review.

### What I tried
- 300 jobs whose panels have borders that a spreadsheet worked out, to 15 or 17 digits.
- 3,200 runs on the replay model, adding one area at a time at the end of a crease that the last run
  printed, either touching it or a hair to one side.
- `--divide` from 17 to 64: 240 jobs on the replay models, with `--crease` and `--both-ends` too, and
  1,500 more for their time, which was always under a second.
- About 11,000 `--divide` jobs for needless pinches. Where one was made at the opposite edge, I
  protected that spot and compared the two sequences. In 6,000 more I added an area at random. That
  saved a fold in just three, and never marked another division.
- How close the marks come to each other, in about 1,800 ordinary jobs, most with a margin.
- Sheets whose crossings just miss the angle limit, areas that meet at a corner, repeated options, odd
  digits, and the owner's 23 cases.

### Bugs, worst first
1. **One area can make a job take half a minute, if its border is a long decimal that just covers a
   division.** This keeps the twelfth of 13 panels clean on A4, with `210*11/13` and `210*12/13` as a
   script prints them:

       tmp/main -d 13 -s 210x297 -k 177.69230769230768,0,193.84615384615384,297

   - Right: an answer within 10 seconds, as the ticket for `--divide` asks and README.md says. With
     `-k 177.692,0,193.846,297`, it prints the very same text in under 0.1 s.
   - Seen: 29 s, and 43 s with 20 small areas more. Ten decimal places are enough, as in
     `-k 177.6923076923,0,193.8461538461,297`. With `11/13` in place of `-d 13`, it takes 16 s to say
     that there's no room. Of my 300 such jobs, each with one to three areas, 11 took over 10 s.
2. **`--divide` pinches a division at the opposite edge where that saves no fold.**
   `tmp/main -d 6 -s 100x100`
   - Right: seven folds, with 1/2 pinched only at the bottom edge. The ticket says "Pinch it at the
     opposite edge too only to save folds", and NOTES.md adds only reaching another division and
     `--both-ends`. The program prints that sequence itself if you add `-k 49,99,51,100`. It marks all
     five divisions, and its crossing is just as steep, at 71.6 degrees.
   - Seen: seven folds, of which the first says "Pinch at the bottom edge, and at the top edge", so
     the sheet gets a stray crease for nothing.
   - It happens on A4 too, with `-d 18 -s 210x297 -k 20,20,190,277`. Of 1,260 jobs on a bare sheet or
     with a plain margin, 48 pinched a division at both edges, and 17 of those didn't need to.
   - The sequence without the pinch can even be shorter. Adding `-k 159,199,161,200` to
     `-d 22 -s 320x200 -k 35,0,143,20 -k 65,0,136,200 -k 127,0,138,180` marks as many divisions in 23
     folds, and not 24.

### A gap, for the owner to decide
- **A guide can be pinched almost on top of a division, and nothing warns of it.** In
  `-d 7 -s 400x120 -k 10,10,390,110`, guide 6 (9/64) and pinch 9 (1/7) are both at the bottom edge,
  0.9 apart. The list tells them apart by number, but on the paper it would be easy to score along the
  wrong one. Of 270 `--divide` jobs with a margin, four had such a pair under 1 mm apart. Should a
  sequence keep its guides clear of the divisions, or say when it hasn't?
