// What the command prints for --divide.
import server/scenarios { CommandResult, run_command }
import ../main { with_tool }
import ../ratio { Ratio }
import ./expected { opening }

test "divides a sheet into eighths" with scenarios {
  stdout = opening("8 equal parts of the width of a 160 x 100 sheet, each 20", pinch: 2.5) + """
    Exact, in 7 folds: 7 of 7 marked
      1. Bring the left edge to the right edge (1/2 across).
         Pinch at the bottom edge.
      2. Bring the left edge to pinch 1 (1/4 across).
         Pinch at the bottom edge.
      3. Bring the left edge to pinch 2 (1/8 across).
         Pinch at the bottom edge.
      4. Bring pinch 2 to pinch 1, along the bottom edge (3/8 across).
         Pinch at the bottom edge.
      5. Bring the right edge to pinch 2 (5/8 across).
         Pinch at the bottom edge.
      6. Bring the right edge to pinch 1 (3/4 across).
         Pinch at the bottom edge.
      7. Bring the right edge to pinch 6 (7/8 across).
         Pinch at the bottom edge.

    1/8: pinch 3, 20 from the left edge.
    1/4: pinch 2, 40 from the left edge.
    3/8: pinch 4, 60 from the left edge.
    1/2: pinch 1, 80 from the left edge.
    5/8: pinch 5, 100 from the left edge.
    3/4: pinch 6, 120 from the left edge.
    7/8: pinch 7, 140 from the left edge.

    """
  with_tool(() => {
    expect run_command("--divide 8 -s 160x100") == CommandResult { exit_code: 0, stdout }
  })
}

test "a division waits for two pinches at the same edge" with scenarios {
  stdout = opening("8 equal parts of the width of a 160 x 100 sheet, each 20", pinch: 2.5) + """
    Exact, in 7 folds: 7 of 7 marked
      1. Bring the left edge to the right edge (1/2 across).
         Pinch at the bottom edge.
      2. Bring the left edge to pinch 1 (1/4 across).
         Pinch at the top edge.
      3. Bring the left edge to pinch 2 (1/8 across).
         Pinch at the bottom edge.
      4. Bring the right edge to pinch 2 (5/8 across).
         Pinch at the bottom edge.
      5. Bring pinch 3 to pinch 4, along the bottom edge (3/8 across).
         Pinch at the bottom edge.
      6. Bring the right edge to pinch 1 (3/4 across).
         Pinch at the bottom edge.
      7. Bring the right edge to pinch 6 (7/8 across).
         Pinch at the bottom edge.

    1/8: pinch 3, 20 from the left edge.
    1/4: pinch 2, 40 from the left edge.
    3/8: pinch 5, 60 from the left edge.
    1/2: pinch 1, 80 from the left edge.
    5/8: pinch 4, 100 from the left edge.
    3/4: pinch 6, 120 from the left edge.
    7/8: pinch 7, 140 from the left edge.

    """
  with_tool(() => {
    expect run_command("-d 8 -s 160x100 -k 35,0,45,30") == CommandResult { exit_code: 0, stdout }
  })
}

// 1/4 has room only at the top, and nothing to the right of 1/2 has any.
test "a division is pinched at the opposite edge too if that reaches another" with scenarios {
  stdout = opening("8 equal parts of the width of a 160 x 100 sheet, each 20", pinch: 2.5) + """
    Exact, in 4 folds: 4 of 7 marked
      1. Bring the left edge to the right edge (1/2 across).
         Pinch at the bottom edge, and at the top edge.
      2. Bring the left edge to pinch 1 (1/4 across).
         Pinch at the top edge.
      3. Bring the left edge to pinch 2 (1/8 across).
         Pinch at the bottom edge.
      4. Bring pinch 2 to pinch 1, along the top edge (3/8 across).
         Pinch at the bottom edge.

    1/8: pinch 3, 20 from the left edge.
    1/4: pinch 2, 40 from the left edge.
    3/8: pinch 4, 60 from the left edge.
    1/2: pinch 1, 80 from the left edge.
    5/8: No exact sequence: the protected areas leave no room to mark 5/8 of the width.
    3/4: No exact sequence: the protected areas leave no room to mark 3/4 of the width.
    7/8: No exact sequence: the protected areas leave no room to mark 7/8 of the width.

    """
  with_tool(() => {
    expect run_command("-d 8 -s 160x100 -k 35,0,45,30 -k 90,0,160,100")
      == CommandResult { exit_code: 1, stdout }
  })
}

test "sixths of a square need no pinch at the top edge" with scenarios {
  target = "6 equal parts of the width of a 100 x 100 sheet, each 50/3 (about 16.667)"
  stdout = opening(target, pinch: 2.5) + """
    Exact, in 7 folds: 5 of 5 marked
      1. Bring the left edge to the right edge (1/2 across).
         Pinch at the bottom edge.
      2. Fold through the bottom left corner and the top right corner.
         Pinch by eye around 1/3 across (33.3%) and 1/3 up (33.3%).
      3. Fold through the top left corner and pinch 1 at the bottom edge.
         Pinch where it crosses pinch 2, at 71.6 degrees.
      4. Bring the left edge to the crossing of pinches 2 and 3 (1/6 across).
         Pinch at the bottom edge.
      5. Bring pinch 4 to pinch 1, along the bottom edge (1/3 across).
         Pinch at the bottom edge.
      6. Bring the right edge to pinch 5 (2/3 across).
         Pinch at the bottom edge.
      7. Bring the right edge to pinch 6 (5/6 across).
         Pinch at the bottom edge.

    1/6: pinch 4, 50/3 (about 16.667) from the left edge.
    1/3: pinch 5, 100/3 (about 33.333) from the left edge.
    1/2: pinch 1, 50 from the left edge.
    2/3: pinch 6, 200/3 (about 66.667) from the left edge.
    5/6: pinch 7, 250/3 (about 83.333) from the left edge.
    Only guides: 2, 3.

    """
  with_tool(() => {
    expect run_command("-d 6 -s 100x100") == CommandResult { exit_code: 0, stdout }
  })
}

test "an unmarked division gets its own run's sentence" with scenarios {
  stdout = opening("4 equal parts of the width of a 400 x 120 sheet, each 100", pinch: 3.0) + """
    Exact, in 2 folds: 2 of 3 marked
      1. Bring the left edge to the right edge (1/2 across).
         Pinch at the bottom edge.
      2. Bring the left edge to pinch 1 (1/4 across).
         Pinch at the bottom edge.

    1/4: pinch 2, 100 from the left edge.
    1/2: pinch 1, 200 from the left edge.
    3/4: No exact sequence: the protected areas leave no room to mark 3/4 of the width.

    """
  with_tool(() => {
    expect run_command("-d 4 -s 400x120 -k 280,0,320,120") == CommandResult { exit_code: 1, stdout }
  })
}

test "a division can be pinched by eye" with scenarios {
  stdout = opening("2 equal parts of the width of a 100 x 100 sheet, each 50", pinch: 2.0) + """
    Exact, in 1 fold: 1 of 1 marked
      1. Bring the left edge to the right edge (1/2 across).
         Pinch by eye around 1/2 across (50%) and 1/2 up (50%).

    1/2: pinch 1, 50 from the left edge.

    """
  with_tool(() => {
    expect run_command("-d 2 -s 100x100 -p 2 -k 0,0,100,44 -k 0,56,100,100")
      == CommandResult { exit_code: 0, stdout }
  })
}

test "with no division marked, there's no heading" with scenarios {
  target = "3 equal parts of the width of a 200 x 300 sheet, each 200/3 (about 66.667)"
  stdout = opening(target, pinch: 6.0) + """
    1/3: No exact sequence: the protected areas leave no room for a pinch this long at 1/3 of the width. A shorter --pinch may help.
    2/3: No exact sequence: the protected areas leave no room for a pinch this long at 2/3 of the width. A shorter --pinch may help.

    """
  with_tool(() => {
    expect run_command("-d 3 -s 200x300 -p 6 -k 5,5,195,295")
      == CommandResult { exit_code: 1, stdout }
  })
}

test "dividing goes on past the length of the single runs together" with scenarios {
  target = "32 equal parts of the width of a 320 x 200 sheet, each 10"
  var stdout = opening(target, pinch: 5.0) + """
    Exact, in 16 folds: 16 of 31 marked
       1. Bring the left edge to the right edge (1/2 across).
          Pinch at the bottom edge.
       2. Bring the left edge to pinch 1 (1/4 across).
          Pinch at the bottom edge.
       3. Bring the left edge to pinch 2 (1/8 across).
          Pinch at the bottom edge.
       4. Bring the left edge to pinch 3 (1/16 across).
          Pinch at the bottom edge.
       5. Bring the left edge to pinch 4 (1/32 across).
          Pinch at the bottom edge.
       6. Bring pinch 4 to pinch 3, along the bottom edge (3/32 across).
          Pinch at the bottom edge.
       7. Bring pinch 4 to pinch 2, along the bottom edge (5/32 across).
          Pinch at the bottom edge.
       8. Bring pinch 3 to pinch 2, along the bottom edge (3/16 across).
          Pinch at the bottom edge.
       9. Bring pinch 8 to pinch 2, along the bottom edge (7/32 across).
          Pinch at the bottom edge.
      10. Bring pinch 4 to pinch 1, along the bottom edge (9/32 across).
          Pinch at the bottom edge.
      11. Bring pinch 3 to pinch 1, along the bottom edge (5/16 across).
          Pinch at the bottom edge.
      12. Bring pinch 8 to pinch 1, along the bottom edge (11/32 across).
          Pinch at the bottom edge.
      13. Bring pinch 2 to pinch 1, along the bottom edge (3/8 across).
          Pinch at the bottom edge.
      14. Bring pinch 11 to pinch 1, along the bottom edge (13/32 across).
          Pinch at the bottom edge.
      15. Bring pinch 13 to pinch 1, along the bottom edge (7/16 across).
          Pinch at the bottom edge.
      16. Bring pinch 15 to pinch 1, along the bottom edge (15/32 across).
          Pinch at the bottom edge.

    1/32: pinch 5, 10 from the left edge.
    1/16: pinch 4, 20 from the left edge.
    3/32: pinch 6, 30 from the left edge.
    1/8: pinch 3, 40 from the left edge.
    5/32: pinch 7, 50 from the left edge.
    3/16: pinch 8, 60 from the left edge.
    7/32: pinch 9, 70 from the left edge.
    1/4: pinch 2, 80 from the left edge.
    9/32: pinch 10, 90 from the left edge.
    5/16: pinch 11, 100 from the left edge.
    11/32: pinch 12, 110 from the left edge.
    3/8: pinch 13, 120 from the left edge.
    13/32: pinch 14, 130 from the left edge.
    7/16: pinch 15, 140 from the left edge.
    15/32: pinch 16, 150 from the left edge.
    1/2: pinch 1, 160 from the left edge.

    """
  for count in 17..32 {
    share = Ratio(count, 32)
    stdout.add(
      "{share}: No exact sequence: the protected areas leave no room to mark {share} of the width.\n"
    )
  }

  with_tool(() => {
    expect run_command("-d 32 -s 320x200 -k 160,0,320,200 -k 0,20,160,200")
      == CommandResult { exit_code: 1, stdout }
  })
}
