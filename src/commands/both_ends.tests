// What --both-ends changes, with and without --crease.
import server/scenarios { CommandResult, run_command }
import ../main { with_tool }
import ./expected { halved, opening, stays_a_pinch }

test "the last fold is pinched at both ends" with scenarios {
  stdout = opening("1/2 of the width of a 100 x 60 sheet, 50 from the left edge", pinch: 1.5) + """
    Exact, in 1 fold: 1/2
      1. Bring the left edge to the right edge (1/2 across).
         Pinch at the bottom edge, and at the top edge.

    """
  with_tool(() => {
    expect run_command("1/2 -s 100x60 --both-ends") == CommandResult { exit_code: 0, stdout }
  })
}

test "an approximation gets both ends too, and along the height the left comes first"
    with scenarios {
  target = "3/8 of the height of a 100 x 160 sheet, 60 from the bottom edge"
  stdout = opening(target, pinch: 2.5) + """
    Exact, in 3 folds: 3/8
      1. Bring the bottom edge to the top edge (1/2 up).
         Pinch at the left edge.
      2. Bring the top edge to pinch 1 (3/4 up).
         Pinch at the left edge.
      3. Bring the bottom edge to pinch 2 (3/8 up).
         Pinch at the left edge, and at the right edge.

    Approximate, in 1 fold: 1/2
    Error: 1/8 of the height, which is 20 above the target.
      1. Bring the bottom edge to the top edge (1/2 up).
         Pinch at the left edge, and at the right edge.

    """
  with_tool(() => {
    expect run_command("3/8 -s 100x160 --along height -b") == CommandResult { exit_code: 0, stdout }
  })
}

test "a fold that can't be creased in full gets both ends, and still says why" with scenarios {
  target = "1/4 of the width of a 210 x 297 sheet, 52.5 from the left edge"
  stdout = opening(target, pinch: 5.25) + """
    Exact, in 2 folds: 1/4
      1. Bring the left edge to the right edge (1/2 across).
         Pinch at the bottom edge.
      2. Bring the left edge to pinch 1 (1/4 across).
         Pinch at the bottom edge, and at the top edge.
    The last fold stays a pinch, since a full crease would enter a protected area.

    Approximate, in 1 fold: 1/2
    Error: 1/4 of the width, which is 52.5 right of the target.
      1. Bring the left edge to the right edge (1/2 across).
         Pinch at the bottom edge, and at the top edge.
    The last fold stays a pinch, since a full crease would enter a protected area.

    """
  with_tool(() => {
    expect run_command("1/4 -s 210x297 -k 20,20,190,277 -c -b")
      == CommandResult { exit_code: 0, stdout }
  })
}

test "a full crease needs no pinch at its ends" with scenarios {
  with_tool(() => {
    expect run_command("1/2 -s 100x100 -p 2 -c -b") == halved("Crease from edge to edge.")
  })
}

const not_both_ends =
  "The last fold isn't pinched at both ends, since that would enter a protected area."

test "a protected end isn't pinched, and the usual pinch stays" with scenarios {
  (areas, press) = each(
    ("-k 0,50,100,98.1", "Pinch at the bottom edge."),
    ("-k 0,1.9,100,50", "Pinch at the top edge."),
    ("-k 0,0,100,20", "Pinch at the top edge."),
    ("-k 0,99,50,100 -k 50,99,100,100", "Pinch at the bottom edge."),
    ("-k 0,0,100,44 -k 0,56,100,100", "Pinch by eye around 1/2 across (50%) and 1/2 up (50%)."),
  )
  with_tool(() => {
    job = "1/2 -s 100x100 -p 2 {areas} -b"
    expect run_command(job) == halved("{press}\n{not_both_ends}")
    expect run_command("{job} -c") == halved("{press}\n{stays_a_pinch}\n{not_both_ends}")
  })
}

test "each division is pinched at both ends, and the guides aren't" with scenarios {
  stdout = opening("7 equal parts of the width of a 210 x 297 sheet, each 30", pinch: 5.25) + """
    Exact, in 13 folds: 6 of 6 marked
       1. Bring the left edge to the right edge (1/2 across).
          Pinch at the bottom edge.
       2. Bring the bottom edge to the top edge (1/2 up).
          Pinch at the left edge.
       3. Bring the bottom edge to pinch 2 (1/4 up).
          Pinch at the right edge.
       4. Bring the bottom edge to pinch 3 (1/8 up).
          Pinch at the left edge.
       5. Bring the bottom edge to pinch 4 (1/16 up).
          Pinch at the right edge.
       6. Fold through the bottom left corner and pinch 5 at the right edge.
          Pinch by eye around 4/7 across (57.1%) and 1/28 up (3.6%).
       7. Fold through pinch 1 at the bottom edge and pinch 3 at the right edge.
          Pinch where it crosses pinch 6, at 30.2 degrees.
       8. Bring the left edge to the crossing of pinches 6 and 7 (2/7 across).
          Pinch at the bottom edge, and at the top edge.
       9. Bring the left edge to pinch 8 (1/7 across).
          Pinch at the bottom edge, and at the top edge.
      10. Bring the right edge to pinch 9 (4/7 across).
          Pinch at the bottom edge, and at the top edge.
      11. Bring pinch 8 to pinch 10, along the bottom edge (3/7 across).
          Pinch at the bottom edge, and at the top edge.
      12. Bring the right edge to pinch 11 (5/7 across).
          Pinch at the bottom edge, and at the top edge.
      13. Bring the right edge to pinch 12 (6/7 across).
          Pinch at the bottom edge, and at the top edge.

    1/7: pinch 9, 30 from the left edge.
    2/7: pinch 8, 60 from the left edge.
    3/7: pinch 11, 90 from the left edge.
    4/7: pinch 10, 120 from the left edge.
    5/7: pinch 12, 150 from the left edge.
    6/7: pinch 13, 180 from the left edge.
    Only guides: 1, 2, 3, 4, 5, 6, 7.

    """
  with_tool(() => {
    expect run_command("-d 7 -s 210x297 -k 20,20,190,277 --both-ends")
      == CommandResult { exit_code: 0, stdout }
  })
}

test "only a division that stays a pinch gets both ends" with scenarios {
  stdout = opening("4 equal parts of the height of a 100 x 120 sheet, each 30", pinch: 2.5) + """
    Exact, in 3 folds: 3 of 3 marked
      1. Bring the bottom edge to the top edge (1/2 up).
         Crease from edge to edge.
      2. Bring the bottom edge to crease 1 (1/4 up).
         Pinch at the left edge, and at the right edge.
      3. Bring the top edge to crease 1 (3/4 up).
         Crease from edge to edge.

    1/4: pinch 2, 30 from the bottom edge. A full crease would enter a protected area.
    1/2: crease 1, 60 from the bottom edge.
    3/4: crease 3, 90 from the bottom edge.

    """
  with_tool(() => {
    expect run_command("-d 4 -s 100x120 --along height -c -k 40,20,60,40 -b")
      == CommandResult { exit_code: 0, stdout }
  })
}

test "both ends leaves an unmarked division and the exit code alone" with scenarios {
  stdout = opening("4 equal parts of the width of a 400 x 120 sheet, each 100", pinch: 3.0) + """
    Exact, in 2 folds: 2 of 3 marked
      1. Bring the left edge to the right edge (1/2 across).
         Pinch at the bottom edge, and at the top edge.
      2. Bring the left edge to pinch 1 (1/4 across).
         Pinch at the bottom edge, and at the top edge.

    1/4: pinch 2, 100 from the left edge.
    1/2: pinch 1, 200 from the left edge.
    3/4: No exact sequence: the protected areas leave no room to mark 3/4 of the width.

    """
  with_tool(() => {
    expect run_command("-d 4 -s 400x120 -k 280,0,320,120 -b")
      == CommandResult { exit_code: 1, stdout }
  })
}

// 1/4 has room only at the top, and nothing to the right of 1/2 has any.
test "a division names each edge once, and says so if one of its ends is protected" with scenarios {
  with_tool(() => {
    job = "-d 8 -s 160x100 -k 35,0,45,30 -k 90,0,160,100 -b"
    lines = run_command(job).stdout.lines()
    expect lines[5..13] == [
      "  1. Bring the left edge to the right edge (1/2 across).",
      "     Pinch at the bottom edge, and at the top edge.",
      "  2. Bring the left edge to pinch 1 (1/4 across).",
      "     Pinch at the top edge.",
      "  3. Bring the left edge to pinch 2 (1/8 across).",
      "     Pinch at the bottom edge, and at the top edge.",
      "  4. Bring pinch 2 to pinch 1, along the top edge (3/8 across).",
      "     Pinch at the bottom edge, and at the top edge.",
    ]

    (place, why) = ("1/4: pinch 2, 40 from the left edge.", "would enter a protected area.")
    expect lines.has("{place} Pinching both ends {why}")
    expect run_command("{job} -c").stdout
      .contains("{place} A full crease {why} Pinching both ends {why}\n")
  })
}

test "a full crease replaces both pinches, and a division that has neither says so twice"
    with scenarios {
  stdout = opening("8 equal parts of the width of a 160 x 100 sheet, each 20", pinch: 2.5) + """
    Exact, in 4 folds: 4 of 7 marked
      1. Bring the left edge to the right edge (1/2 across).
         Crease from edge to edge.
      2. Bring the left edge to crease 1 (1/4 across).
         Pinch at the top edge.
      3. Bring the left edge to pinch 2 (1/8 across).
         Crease from edge to edge.
      4. Bring pinch 2 to crease 1, along the top edge (3/8 across).
         Crease from edge to edge.

    1/8: crease 3, 20 from the left edge.
    1/4: pinch 2, 40 from the left edge. A full crease would enter a protected area. Pinching both ends would enter a protected area.
    3/8: crease 4, 60 from the left edge.
    1/2: crease 1, 80 from the left edge.
    5/8: No exact sequence: the protected areas leave no room to mark 5/8 of the width.
    3/4: No exact sequence: the protected areas leave no room to mark 3/4 of the width.
    7/8: No exact sequence: the protected areas leave no room to mark 7/8 of the width.

    """
  with_tool(() => {
    expect run_command("-d 8 -s 160x100 -k 35,0,45,30 -k 90,0,160,100 -c -b")
      == CommandResult { exit_code: 1, stdout }
  })
}

test "an extra pinch never lines up a fold, even where it would let one come sooner"
    with scenarios {
  with_tool(() => {
    stdout = run_command("-d 8 -s 160x100 -k 35,0,45,30 -b").stdout
    expect stdout.contains("5. Bring pinch 3 to pinch 4, along the bottom edge (3/8 across).")
  })
}
