// These tests run the real main on a simulated machine.
import server/scenarios { CommandResult, run_command }

fn with_tool(scene: fn()) { scenarios.run(main, autostart: false, scene) }

// Returns the paragraph that every answer opens with.
fn opening(target: Str, pinch: F64) -> Text {
  """
    Target: {target}.
    Line each fold up loosely, press only where it says, and unfold.
    A pinch runs {pinch} each way from its center, or {2.0 * pinch} if it's placed by eye.


    """
}

// Returns the whole result of a job for 1/2 of a 100 x 100 sheet, with a pinch of 2.
fn half_result(exit_code: u8, verdict: Str, axis: Axis = :width) -> CommandResult {
  edge = if axis == :width { "left" } else { "bottom" }
  target = "1/2 of the {axis.name} of a 100 x 100 sheet, 50 from the {edge} edge"
  CommandResult { exit_code, stdout: "{opening(target, pinch: 2.0)}{verdict}\n" }
}

fn halved(press: Str) -> CommandResult {
  half_result(0, """
    Exact, in 1 fold: 1/2
      1. Bring the left edge to the right edge (1/2 across).
         {press}
    """)
}

test "marks three eighths by halving" with scenarios {
  target = "3/8 of the height of a 8.5 x 11 sheet, 4.125 from the bottom edge"
  expected = opening(target, pinch: 0.25) + """
    Exact, in 3 folds: 3/8
      1. Bring the bottom edge to the top edge (1/2 up).
         Pinch at the right edge.
      2. Bring the top edge to pinch 1 (3/4 up).
         Pinch at the left edge.
      3. Bring the bottom edge to pinch 2 (3/8 up).
         Pinch at the left edge.

    """
  with_tool(() => {
    result = run_command("0.375 --sheet 8.5x11 --along height --pinch 1/4 --keep-clean 0,5,4,6")
    expect result.stdout.starts_with(expected) and result.exit_code == 0
  })
}

test "prints the three closest approximations, with their errors" with scenarios {
  with_tool(() => {
    lines = run_command("3/7 -s 210x297").stdout.lines()
    expect lines.filter(line => line.contains(", in ") or line.starts_with("Error")) == [
      "Exact, in 5 folds: 3/7",
      "Approximate, in 4 folds: 7/16",
      "Error: 1/112 of the width, which is 1.875 right of the target.",
      "Approximate, in 3 folds: 3/8",
      "Error: -3/56 of the width, which is 11.25 left of the target.",
      "Approximate, in 1 fold: 1/2",
      "Error: 1/14 of the width, which is 15 right of the target.",
    ]
  })
}

test "approximations are printed even if there's no exact sequence" with scenarios {
  stdout = opening("1/3 of the width of a 96 x 96 sheet, 32 from the left edge", pinch: 2.4) + """
    No exact sequence was found. A shorter --pinch, a lower --min-angle or less to keep clean may help.

    Approximate, in 7 folds: 43/128
    Error: 1/384 of the width, which is 0.25 right of the target.
      1. Bring the left edge to the right edge (1/2 across).
         Pinch at the bottom edge.
      2. Bring the right edge to pinch 1 (3/4 across).
         Pinch at the bottom edge.
      3. Bring the left edge to pinch 2 (3/8 across).
         Pinch at the bottom edge.
      4. Bring the right edge to pinch 3 (11/16 across).
         Pinch at the bottom edge.
      5. Bring the left edge to pinch 4 (11/32 across).
         Pinch at the bottom edge.
      6. Bring the right edge to pinch 5 (43/64 across).
         Pinch at the bottom edge.
      7. Bring the left edge to pinch 6 (43/128 across).
         Pinch at the bottom edge.
    Step 5 is only a guide, and lies 0.75 right of 43/128.

    Approximate, in 6 folds: 21/64
    Error: -1/192 of the width, which is 0.5 left of the target.
      1. Bring the left edge to the right edge (1/2 across).
         Pinch at the bottom edge.
      2. Bring the left edge to pinch 1 (1/4 across).
         Pinch at the bottom edge.
      3. Bring the right edge to pinch 2 (5/8 across).
         Pinch at the bottom edge.
      4. Bring the left edge to pinch 3 (5/16 across).
         Pinch at the bottom edge.
      5. Bring the right edge to pinch 4 (21/32 across).
         Pinch at the bottom edge.
      6. Bring the left edge to pinch 5 (21/64 across).
         Pinch at the bottom edge.

    Approximate, in 5 folds: 11/32
    Error: 1/96 of the width, which is 1 right of the target.
      1. Bring the left edge to the right edge (1/2 across).
         Pinch at the bottom edge.
      2. Bring the right edge to pinch 1 (3/4 across).
         Pinch at the bottom edge.
      3. Bring the left edge to pinch 2 (3/8 across).
         Pinch at the bottom edge.
      4. Bring the right edge to pinch 3 (11/16 across).
         Pinch at the bottom edge.
      5. Bring the left edge to pinch 4 (11/32 across).
         Pinch at the bottom edge.

    """
  with_tool(() => {
    expect run_command("1/3 -s 96x96 -a 90") == CommandResult { exit_code: 1, stdout }
  })
}

test "the last fold is a full crease only if it's asked for and stays clean" with scenarios {
  with_tool(() => {
    expect not run_command("1/4").stdout.contains("Crease")
    expect run_command("1/4 -s 8x8 -k 2,2,6,6 --crease").stdout.ends_with("""
      Exact, in 2 folds: 1/4
        1. Bring the left edge to the right edge (1/2 across).
           Pinch at the bottom edge.
        2. Bring the left edge to pinch 1 (1/4 across).
           Crease from edge to edge.

      Approximate, in 1 fold: 1/2
      Error: 1/4 of the width, which is 2 right of the target.
        1. Bring the left edge to the right edge (1/2 across).
           Pinch at the bottom edge.
      The last fold stays a pinch, since a full crease would enter a protected area.

      """)
  })
}

test "a full crease may run along an area's border" with scenarios {
  with_tool(() => {
    expect run_command("1/2 -s 100x100 -p 2 -k 0,0,50,100 -c")
      == halved("Crease from edge to edge.")
  })
}

const not_found = "No exact sequence was found. "
  + "A shorter --pinch, a lower --min-angle or less to keep clean may help."

test "a pinch by eye needs a gap that's six pinch lengths wide" with scenarios {
  with_tool(() => {
    expect run_command("1/2 -s 100x100 -p 2 -k 0,0,100,44 -k 0,56,100,100")
      == halved("Pinch by eye around 1/2 across (50%) and 1/2 up (50%).")
    expect run_command("1/2 -s 100x100 -p 2 -k 0,0,100,44.1 -k 0,56,100,100")
      == half_result(1, not_found)
  })
}

test "a pinch by eye passes over a narrow gap for a wider one" with scenarios {
  with_tool(() => {
    expect run_command("1/2 -s 100x100 -p 2 -k 0,0,100,20 -k 0,30,100,60 -k 0,80,100,100")
      == halved("Pinch by eye around 1/2 across (50%) and 7/10 up (70%).")
  })
}

// The gap runs from 30 to 80, but the pinch is midway from 20, where the first area ends.
test "a pinch by eye can be off the middle of its gap where areas overlap" with scenarios {
  with_tool(() => {
    expect run_command("1/2 -s 100x100 -p 2 -k 0,0,100,20 -k 0,10,100,30 -k 0,80,100,100")
      == halved("Pinch by eye around 1/2 across (50%) and 1/2 up (50%).")
  })
}

test "a pinch at an edge needs no allowance" with scenarios {
  with_tool(() => {
    expect run_command("1/2 -s 100x100 -p 2 -k 0,2,100,100") == halved("Pinch at the bottom edge.")
  })
}

test "says so if the target itself is protected" with scenarios {
  with_tool(() => {
    result = run_command("1/2 -s 100x100 -k 40,0,60,100")
    expect result.exit_code == 1
    expect result.stdout.contains("the protected areas leave no room to mark 1/2 of the width")
    expect result.stdout.contains("Error: -1/10 of the width, which is 10 left of the target.")
  })
}

test "suggests a shorter pinch if the margin is too narrow for this one" with scenarios {
  target = "1/7 of the width of a 210 x 297 sheet, 30 from the left edge"
  stdout = opening(target, pinch: 5.25) + """
    No exact sequence: the protected areas leave no room for a pinch this long at 1/7 of the width. A shorter --pinch may help.

    """
  with_tool(() => {
    job = "1/7 -s 210x297 -k 5,5,205,292"
    expect run_command(job) == CommandResult { exit_code: 1, stdout }
    expect run_command("{job} -p 5").exit_code == 0
  })
}

test "suggests a shorter pinch if a gap between areas is too narrow for this one" with scenarios {
  verdict = "No exact sequence: the protected areas leave no room for a pinch this long at 1/2 of "
    + "the height. A shorter --pinch may help."
  with_tool(() => {
    expect run_command("1/2 -s 100x100 --along height -p 2 -k 0,0,49,100 -k 51,0,100,100")
      == half_result(1, verdict, :height)
  })
}

test "there's no room at all where two areas meet with no gap" with scenarios {
  verdict = "No exact sequence: the protected areas leave no room to mark 1/2 of the width."
  with_tool(() => {
    expect run_command("1/2 -s 100x100 -p 2 -k 0,0,100,50 -k 0,50,100,100")
      == half_result(1, verdict)
  })
}

test "the limit is 30 degrees unless another is given" with scenarios {
  with_tool(() => {
    job = "4/7 -s 210x297 -k 20,20,190,277"
    expect default_limit().degrees == Ratio(30)
    expect run_command(job).stdout.contains("at 30.2 degrees")
  })
}

// On this strip, 62% is further from the crossing than the pinch is long.
test "a percentage is fine enough to place a pinch on a long strip" with scenarios {
  with_tool(() => {
    result = run_command("4/13 -s 600x40 -k 4,4,596,36")
    expect result.stdout.contains("by eye around 8/13 across (61.54%) and 1/13 up (7.7%).")
  })
}

test "divides a sheet into eighths" with scenarios {
  stdout = opening("8 equal parts of the width of a 160 x 100 sheet, each 20", pinch: 2.5) + """
    Exact, in 7 folds: 7 of 7 marked
      1. Bring the left edge to the right edge (1/2 across).
         Pinch at the bottom edge.
      2. Bring the left edge to pinch 1 (1/4 across).
         Pinch at the bottom edge.
      3. Bring the left edge to pinch 2 (1/8 across).
         Pinch at the bottom edge.
      4. Bring pinch 2 to pinch 1, along the bottom edge (3/8 across).
         Pinch at the bottom edge.
      5. Bring the right edge to pinch 2 (5/8 across).
         Pinch at the bottom edge.
      6. Bring the right edge to pinch 1 (3/4 across).
         Pinch at the bottom edge.
      7. Bring the right edge to pinch 6 (7/8 across).
         Pinch at the bottom edge.

    1/8: pinch 3, 20 from the left edge.
    1/4: pinch 2, 40 from the left edge.
    3/8: pinch 4, 60 from the left edge.
    1/2: pinch 1, 80 from the left edge.
    5/8: pinch 5, 100 from the left edge.
    3/4: pinch 6, 120 from the left edge.
    7/8: pinch 7, 140 from the left edge.

    """
  with_tool(() => {
    expect run_command("--divide 8 -s 160x100") == CommandResult { exit_code: 0, stdout }
  })
}

test "a division waits for two pinches at the same edge" with scenarios {
  stdout = opening("8 equal parts of the width of a 160 x 100 sheet, each 20", pinch: 2.5) + """
    Exact, in 7 folds: 7 of 7 marked
      1. Bring the left edge to the right edge (1/2 across).
         Pinch at the bottom edge.
      2. Bring the left edge to pinch 1 (1/4 across).
         Pinch at the top edge.
      3. Bring the left edge to pinch 2 (1/8 across).
         Pinch at the bottom edge.
      4. Bring the right edge to pinch 2 (5/8 across).
         Pinch at the bottom edge.
      5. Bring pinch 3 to pinch 4, along the bottom edge (3/8 across).
         Pinch at the bottom edge.
      6. Bring the right edge to pinch 1 (3/4 across).
         Pinch at the bottom edge.
      7. Bring the right edge to pinch 6 (7/8 across).
         Pinch at the bottom edge.

    1/8: pinch 3, 20 from the left edge.
    1/4: pinch 2, 40 from the left edge.
    3/8: pinch 5, 60 from the left edge.
    1/2: pinch 1, 80 from the left edge.
    5/8: pinch 4, 100 from the left edge.
    3/4: pinch 6, 120 from the left edge.
    7/8: pinch 7, 140 from the left edge.

    """
  with_tool(() => {
    expect run_command("-d 8 -s 160x100 -k 35,0,45,30") == CommandResult { exit_code: 0, stdout }
  })
}

// 1/4 has room only at the top, and nothing to the right of 1/2 has any.
test "a division is pinched at the opposite edge too if that reaches another" with scenarios {
  stdout = opening("8 equal parts of the width of a 160 x 100 sheet, each 20", pinch: 2.5) + """
    Exact, in 4 folds: 4 of 7 marked
      1. Bring the left edge to the right edge (1/2 across).
         Pinch at the bottom edge, and at the top edge.
      2. Bring the left edge to pinch 1 (1/4 across).
         Pinch at the top edge.
      3. Bring the left edge to pinch 2 (1/8 across).
         Pinch at the bottom edge.
      4. Bring pinch 2 to pinch 1, along the top edge (3/8 across).
         Pinch at the bottom edge.

    1/8: pinch 3, 20 from the left edge.
    1/4: pinch 2, 40 from the left edge.
    3/8: pinch 4, 60 from the left edge.
    1/2: pinch 1, 80 from the left edge.
    5/8: No exact sequence: the protected areas leave no room to mark 5/8 of the width.
    3/4: No exact sequence: the protected areas leave no room to mark 3/4 of the width.
    7/8: No exact sequence: the protected areas leave no room to mark 7/8 of the width.

    """
  with_tool(() => {
    expect run_command("-d 8 -s 160x100 -k 35,0,45,30 -k 90,0,160,100")
      == CommandResult { exit_code: 1, stdout }
  })
}

test "sixths of a square need no pinch at the top edge" with scenarios {
  target = "6 equal parts of the width of a 100 x 100 sheet, each 50/3 (about 16.667)"
  stdout = opening(target, pinch: 2.5) + """
    Exact, in 7 folds: 5 of 5 marked
      1. Bring the left edge to the right edge (1/2 across).
         Pinch at the bottom edge.
      2. Fold through the bottom left corner and the top right corner.
         Pinch by eye around 1/3 across (33.3%) and 1/3 up (33.3%).
      3. Fold through the top left corner and pinch 1 at the bottom edge.
         Pinch where it crosses pinch 2, at 71.6 degrees.
      4. Bring the left edge to the crossing of pinches 2 and 3 (1/6 across).
         Pinch at the bottom edge.
      5. Bring pinch 4 to pinch 1, along the bottom edge (1/3 across).
         Pinch at the bottom edge.
      6. Bring the right edge to pinch 5 (2/3 across).
         Pinch at the bottom edge.
      7. Bring the right edge to pinch 6 (5/6 across).
         Pinch at the bottom edge.

    1/6: pinch 4, 50/3 (about 16.667) from the left edge.
    1/3: pinch 5, 100/3 (about 33.333) from the left edge.
    1/2: pinch 1, 50 from the left edge.
    2/3: pinch 6, 200/3 (about 66.667) from the left edge.
    5/6: pinch 7, 250/3 (about 83.333) from the left edge.
    Only guides: 2, 3.

    """
  with_tool(() => {
    expect run_command("-d 6 -s 100x100") == CommandResult { exit_code: 0, stdout }
  })
}

test "an unmarked division gets its own run's sentence" with scenarios {
  stdout = opening("4 equal parts of the width of a 400 x 120 sheet, each 100", pinch: 3.0) + """
    Exact, in 2 folds: 2 of 3 marked
      1. Bring the left edge to the right edge (1/2 across).
         Pinch at the bottom edge.
      2. Bring the left edge to pinch 1 (1/4 across).
         Pinch at the bottom edge.

    1/4: pinch 2, 100 from the left edge.
    1/2: pinch 1, 200 from the left edge.
    3/4: No exact sequence: the protected areas leave no room to mark 3/4 of the width.

    """
  with_tool(() => {
    expect run_command("-d 4 -s 400x120 -k 280,0,320,120") == CommandResult { exit_code: 1, stdout }
  })
}

test "a division can be pinched by eye" with scenarios {
  stdout = opening("2 equal parts of the width of a 100 x 100 sheet, each 50", pinch: 2.0) + """
    Exact, in 1 fold: 1 of 1 marked
      1. Bring the left edge to the right edge (1/2 across).
         Pinch by eye around 1/2 across (50%) and 1/2 up (50%).

    1/2: pinch 1, 50 from the left edge.

    """
  with_tool(() => {
    expect run_command("-d 2 -s 100x100 -p 2 -k 0,0,100,44 -k 0,56,100,100")
      == CommandResult { exit_code: 0, stdout }
  })
}

test "with no division marked, there's no heading" with scenarios {
  target = "3 equal parts of the width of a 200 x 300 sheet, each 200/3 (about 66.667)"
  stdout = opening(target, pinch: 6.0) + """
    1/3: No exact sequence: the protected areas leave no room for a pinch this long at 1/3 of the width. A shorter --pinch may help.
    2/3: No exact sequence: the protected areas leave no room for a pinch this long at 2/3 of the width. A shorter --pinch may help.

    """
  with_tool(() => {
    expect run_command("-d 3 -s 200x300 -p 6 -k 5,5,195,295")
      == CommandResult { exit_code: 1, stdout }
  })
}

test "each division is creased in full at its own step, if that stays clean" with scenarios {
  stdout = opening("4 equal parts of the height of a 100 x 120 sheet, each 30", pinch: 2.5) + """
    Exact, in 3 folds: 3 of 3 marked
      1. Bring the bottom edge to the top edge (1/2 up).
         Crease from edge to edge.
      2. Bring the bottom edge to crease 1 (1/4 up).
         Pinch at the left edge.
      3. Bring the top edge to crease 1 (3/4 up).
         Crease from edge to edge.

    1/4: pinch 2, 30 from the bottom edge. A full crease would enter a protected area.
    1/2: crease 1, 60 from the bottom edge.
    3/4: crease 3, 90 from the bottom edge.

    """
  with_tool(() => {
    expect run_command("-d 4 -s 100x120 --along height -c -k 40,20,60,40")
      == CommandResult { exit_code: 0, stdout }
  })
}

test "a division isn't creased in full along a border that two areas share" with scenarios {
  stdout = opening("4 equal parts of the width of a 100 x 100 sheet, each 25", pinch: 2.0) + """
    Exact, in 3 folds: 3 of 3 marked
      1. Bring the left edge to the right edge (1/2 across).
         Pinch at the bottom edge.
      2. Bring the left edge to pinch 1 (1/4 across).
         Pinch at the bottom edge.
      3. Bring the right edge to pinch 1 (3/4 across).
         Pinch at the bottom edge.

    1/4: pinch 2, 25 from the left edge. A full crease would enter a protected area.
    1/2: pinch 1, 50 from the left edge. A full crease would enter a protected area.
    3/4: pinch 3, 75 from the left edge. A full crease would enter a protected area.

    """
  with_tool(() => {
    expect run_command("-d 4 -s 100x100 -p 2 -k 0,40,50,100 -k 50,40,100,100 -c")
      == CommandResult { exit_code: 0, stdout }
  })
}

test "a crease is brought to another along the edge that their pinches would share" with scenarios {
  with_tool(() => {
    stdout = run_command("-d 8 -s 160x100 -k 35,0,45,30 -c").stdout
    expect stdout.contains("5. Bring crease 3 to crease 4, along the bottom edge (3/8 across).")
  })
}

test "dividing goes on past the length of the single runs together" with scenarios {
  target = "32 equal parts of the width of a 320 x 200 sheet, each 10"
  var stdout = opening(target, pinch: 5.0) + """
    Exact, in 16 folds: 16 of 31 marked
       1. Bring the left edge to the right edge (1/2 across).
          Pinch at the bottom edge.
       2. Bring the left edge to pinch 1 (1/4 across).
          Pinch at the bottom edge.
       3. Bring the left edge to pinch 2 (1/8 across).
          Pinch at the bottom edge.
       4. Bring the left edge to pinch 3 (1/16 across).
          Pinch at the bottom edge.
       5. Bring the left edge to pinch 4 (1/32 across).
          Pinch at the bottom edge.
       6. Bring pinch 4 to pinch 3, along the bottom edge (3/32 across).
          Pinch at the bottom edge.
       7. Bring pinch 4 to pinch 2, along the bottom edge (5/32 across).
          Pinch at the bottom edge.
       8. Bring pinch 3 to pinch 2, along the bottom edge (3/16 across).
          Pinch at the bottom edge.
       9. Bring pinch 8 to pinch 2, along the bottom edge (7/32 across).
          Pinch at the bottom edge.
      10. Bring pinch 4 to pinch 1, along the bottom edge (9/32 across).
          Pinch at the bottom edge.
      11. Bring pinch 3 to pinch 1, along the bottom edge (5/16 across).
          Pinch at the bottom edge.
      12. Bring pinch 8 to pinch 1, along the bottom edge (11/32 across).
          Pinch at the bottom edge.
      13. Bring pinch 2 to pinch 1, along the bottom edge (3/8 across).
          Pinch at the bottom edge.
      14. Bring pinch 11 to pinch 1, along the bottom edge (13/32 across).
          Pinch at the bottom edge.
      15. Bring pinch 13 to pinch 1, along the bottom edge (7/16 across).
          Pinch at the bottom edge.
      16. Bring pinch 15 to pinch 1, along the bottom edge (15/32 across).
          Pinch at the bottom edge.

    1/32: pinch 5, 10 from the left edge.
    1/16: pinch 4, 20 from the left edge.
    3/32: pinch 6, 30 from the left edge.
    1/8: pinch 3, 40 from the left edge.
    5/32: pinch 7, 50 from the left edge.
    3/16: pinch 8, 60 from the left edge.
    7/32: pinch 9, 70 from the left edge.
    1/4: pinch 2, 80 from the left edge.
    9/32: pinch 10, 90 from the left edge.
    5/16: pinch 11, 100 from the left edge.
    11/32: pinch 12, 110 from the left edge.
    3/8: pinch 13, 120 from the left edge.
    13/32: pinch 14, 130 from the left edge.
    7/16: pinch 15, 140 from the left edge.
    15/32: pinch 16, 150 from the left edge.
    1/2: pinch 1, 160 from the left edge.

    """
  for count in 17..32 {
    share = Ratio(count, 32)
    stdout.add(
      "{share}: No exact sequence: the protected areas leave no room to mark {share} of the width.\n"
    )
  }

  with_tool(() => {
    expect run_command("-d 32 -s 320x200 -k 160,0,320,200 -k 0,20,160,200")
      == CommandResult { exit_code: 1, stdout }
  })
}

test "the last fold is pinched at both ends" with scenarios {
  stdout = opening("1/2 of the width of a 100 x 60 sheet, 50 from the left edge", pinch: 1.5) + """
    Exact, in 1 fold: 1/2
      1. Bring the left edge to the right edge (1/2 across).
         Pinch at the bottom edge, and at the top edge.

    """
  with_tool(() => {
    expect run_command("1/2 -s 100x60 --both-ends") == CommandResult { exit_code: 0, stdout }
  })
}

test "an approximation gets both ends too, and along the height the left comes first"
    with scenarios {
  target = "3/8 of the height of a 100 x 160 sheet, 60 from the bottom edge"
  stdout = opening(target, pinch: 2.5) + """
    Exact, in 3 folds: 3/8
      1. Bring the bottom edge to the top edge (1/2 up).
         Pinch at the left edge.
      2. Bring the top edge to pinch 1 (3/4 up).
         Pinch at the left edge.
      3. Bring the bottom edge to pinch 2 (3/8 up).
         Pinch at the left edge, and at the right edge.

    Approximate, in 1 fold: 1/2
    Error: 1/8 of the height, which is 20 above the target.
      1. Bring the bottom edge to the top edge (1/2 up).
         Pinch at the left edge, and at the right edge.

    """
  with_tool(() => {
    expect run_command("3/8 -s 100x160 --along height -b") == CommandResult { exit_code: 0, stdout }
  })
}

test "a fold that can't be creased in full gets both ends, and still says why" with scenarios {
  target = "1/4 of the width of a 210 x 297 sheet, 52.5 from the left edge"
  stdout = opening(target, pinch: 5.25) + """
    Exact, in 2 folds: 1/4
      1. Bring the left edge to the right edge (1/2 across).
         Pinch at the bottom edge.
      2. Bring the left edge to pinch 1 (1/4 across).
         Pinch at the bottom edge, and at the top edge.
    The last fold stays a pinch, since a full crease would enter a protected area.

    Approximate, in 1 fold: 1/2
    Error: 1/4 of the width, which is 52.5 right of the target.
      1. Bring the left edge to the right edge (1/2 across).
         Pinch at the bottom edge, and at the top edge.
    The last fold stays a pinch, since a full crease would enter a protected area.

    """
  with_tool(() => {
    expect run_command("1/4 -s 210x297 -k 20,20,190,277 -c -b")
      == CommandResult { exit_code: 0, stdout }
  })
}

test "a full crease needs no pinch at its ends" with scenarios {
  with_tool(() => {
    expect run_command("1/2 -s 100x100 -p 2 -c -b") == halved("Crease from edge to edge.")
  })
}

const stays_a_pinch =
  "The last fold stays a pinch, since a full crease would enter a protected area."

const not_both_ends =
  "The last fold isn't pinched at both ends, since that would enter a protected area."

test "a protected end isn't pinched, and the usual pinch stays" with scenarios {
  (areas, press) = each(
    ("-k 0,50,100,98.1", "Pinch at the bottom edge."),
    ("-k 0,1.9,100,50", "Pinch at the top edge."),
    ("-k 0,0,100,20", "Pinch at the top edge."),
    ("-k 0,99,50,100 -k 50,99,100,100", "Pinch at the bottom edge."),
    ("-k 0,0,100,44 -k 0,56,100,100", "Pinch by eye around 1/2 across (50%) and 1/2 up (50%)."),
  )
  with_tool(() => {
    job = "1/2 -s 100x100 -p 2 {areas} -b"
    expect run_command(job) == halved("{press}\n{not_both_ends}")
    expect run_command("{job} -c") == halved("{press}\n{stays_a_pinch}\n{not_both_ends}")
  })
}

test "each division is pinched at both ends, and the guides aren't" with scenarios {
  stdout = opening("7 equal parts of the width of a 210 x 297 sheet, each 30", pinch: 5.25) + """
    Exact, in 13 folds: 6 of 6 marked
       1. Bring the left edge to the right edge (1/2 across).
          Pinch at the bottom edge.
       2. Bring the bottom edge to the top edge (1/2 up).
          Pinch at the left edge.
       3. Bring the bottom edge to pinch 2 (1/4 up).
          Pinch at the right edge.
       4. Bring the bottom edge to pinch 3 (1/8 up).
          Pinch at the left edge.
       5. Bring the bottom edge to pinch 4 (1/16 up).
          Pinch at the right edge.
       6. Fold through the bottom left corner and pinch 5 at the right edge.
          Pinch by eye around 4/7 across (57.1%) and 1/28 up (3.6%).
       7. Fold through pinch 1 at the bottom edge and pinch 3 at the right edge.
          Pinch where it crosses pinch 6, at 30.2 degrees.
       8. Bring the left edge to the crossing of pinches 6 and 7 (2/7 across).
          Pinch at the bottom edge, and at the top edge.
       9. Bring the left edge to pinch 8 (1/7 across).
          Pinch at the bottom edge, and at the top edge.
      10. Bring the right edge to pinch 9 (4/7 across).
          Pinch at the bottom edge, and at the top edge.
      11. Bring pinch 8 to pinch 10, along the bottom edge (3/7 across).
          Pinch at the bottom edge, and at the top edge.
      12. Bring the right edge to pinch 11 (5/7 across).
          Pinch at the bottom edge, and at the top edge.
      13. Bring the right edge to pinch 12 (6/7 across).
          Pinch at the bottom edge, and at the top edge.

    1/7: pinch 9, 30 from the left edge.
    2/7: pinch 8, 60 from the left edge.
    3/7: pinch 11, 90 from the left edge.
    4/7: pinch 10, 120 from the left edge.
    5/7: pinch 12, 150 from the left edge.
    6/7: pinch 13, 180 from the left edge.
    Only guides: 1, 2, 3, 4, 5, 6, 7.

    """
  with_tool(() => {
    expect run_command("-d 7 -s 210x297 -k 20,20,190,277 --both-ends")
      == CommandResult { exit_code: 0, stdout }
  })
}

test "only a division that stays a pinch gets both ends" with scenarios {
  stdout = opening("4 equal parts of the height of a 100 x 120 sheet, each 30", pinch: 2.5) + """
    Exact, in 3 folds: 3 of 3 marked
      1. Bring the bottom edge to the top edge (1/2 up).
         Crease from edge to edge.
      2. Bring the bottom edge to crease 1 (1/4 up).
         Pinch at the left edge, and at the right edge.
      3. Bring the top edge to crease 1 (3/4 up).
         Crease from edge to edge.

    1/4: pinch 2, 30 from the bottom edge. A full crease would enter a protected area.
    1/2: crease 1, 60 from the bottom edge.
    3/4: crease 3, 90 from the bottom edge.

    """
  with_tool(() => {
    expect run_command("-d 4 -s 100x120 --along height -c -k 40,20,60,40 -b")
      == CommandResult { exit_code: 0, stdout }
  })
}

test "both ends leaves an unmarked division and the exit code alone" with scenarios {
  stdout = opening("4 equal parts of the width of a 400 x 120 sheet, each 100", pinch: 3.0) + """
    Exact, in 2 folds: 2 of 3 marked
      1. Bring the left edge to the right edge (1/2 across).
         Pinch at the bottom edge, and at the top edge.
      2. Bring the left edge to pinch 1 (1/4 across).
         Pinch at the bottom edge, and at the top edge.

    1/4: pinch 2, 100 from the left edge.
    1/2: pinch 1, 200 from the left edge.
    3/4: No exact sequence: the protected areas leave no room to mark 3/4 of the width.

    """
  with_tool(() => {
    expect run_command("-d 4 -s 400x120 -k 280,0,320,120 -b")
      == CommandResult { exit_code: 1, stdout }
  })
}

// 1/4 has room only at the top, and nothing to the right of 1/2 has any.
test "a division names each edge once, and says so if one of its ends is protected" with scenarios {
  with_tool(() => {
    job = "-d 8 -s 160x100 -k 35,0,45,30 -k 90,0,160,100 -b"
    lines = run_command(job).stdout.lines()
    expect lines[5..13] == [
      "  1. Bring the left edge to the right edge (1/2 across).",
      "     Pinch at the bottom edge, and at the top edge.",
      "  2. Bring the left edge to pinch 1 (1/4 across).",
      "     Pinch at the top edge.",
      "  3. Bring the left edge to pinch 2 (1/8 across).",
      "     Pinch at the bottom edge, and at the top edge.",
      "  4. Bring pinch 2 to pinch 1, along the top edge (3/8 across).",
      "     Pinch at the bottom edge, and at the top edge.",
    ]

    (place, why) = ("1/4: pinch 2, 40 from the left edge.", "would enter a protected area.")
    expect lines.has("{place} Pinching both ends {why}")
    expect run_command("{job} -c").stdout
      .contains("{place} A full crease {why} Pinching both ends {why}\n")
  })
}

test "a full crease replaces both pinches, and a division that has neither says so twice"
    with scenarios {
  stdout = opening("8 equal parts of the width of a 160 x 100 sheet, each 20", pinch: 2.5) + """
    Exact, in 4 folds: 4 of 7 marked
      1. Bring the left edge to the right edge (1/2 across).
         Crease from edge to edge.
      2. Bring the left edge to crease 1 (1/4 across).
         Pinch at the top edge.
      3. Bring the left edge to pinch 2 (1/8 across).
         Crease from edge to edge.
      4. Bring pinch 2 to crease 1, along the top edge (3/8 across).
         Crease from edge to edge.

    1/8: crease 3, 20 from the left edge.
    1/4: pinch 2, 40 from the left edge. A full crease would enter a protected area. Pinching both ends would enter a protected area.
    3/8: crease 4, 60 from the left edge.
    1/2: crease 1, 80 from the left edge.
    5/8: No exact sequence: the protected areas leave no room to mark 5/8 of the width.
    3/4: No exact sequence: the protected areas leave no room to mark 3/4 of the width.
    7/8: No exact sequence: the protected areas leave no room to mark 7/8 of the width.

    """
  with_tool(() => {
    expect run_command("-d 8 -s 160x100 -k 35,0,45,30 -k 90,0,160,100 -c -b")
      == CommandResult { exit_code: 1, stdout }
  })
}

test "an extra pinch never lines up a fold, even where it would let one come sooner"
    with scenarios {
  with_tool(() => {
    stdout = run_command("-d 8 -s 160x100 -k 35,0,45,30 -b").stdout
    expect stdout.contains("5. Bring pinch 3 to pinch 4, along the bottom edge (3/8 across).")
  })
}

const step_6 = "Step 6 is only a guide, and lies 25/28 (about 0.893)"

test "the list of divisions ends with a warning of a guide beside one" with scenarios {
  target = "7 equal parts of the width of a 400 x 120 sheet, each 400/7 (about 57.143)"
  stdout = opening(target, pinch: 3.0) + """
    Exact, in 14 folds: 6 of 6 marked
       1. Bring the left edge to the right edge (1/2 across).
          Pinch at the bottom edge.
       2. Bring the left edge to pinch 1 (1/4 across).
          Pinch at the top edge.
       3. Bring the left edge to pinch 2 (1/8 across).
          Pinch at the bottom edge.
       4. Bring the right edge to pinch 3 (9/16 across).
          Pinch at the bottom edge.
       5. Bring the left edge to pinch 4 (9/32 across).
          Pinch at the bottom edge.
       6. Bring the left edge to pinch 5 (9/64 across).
          Pinch at the bottom edge.
       7. Fold through pinch 3 at the bottom edge and the top right corner.
          Pinch by eye around 1/7 across (14.3%) and 1/49 up (2%).
       8. Fold through pinch 6 at the bottom edge and pinch 2 at the top edge.
          Pinch where it crosses pinch 7, at 51.0 degrees.
       9. Fold the bottom edge onto itself, through the crossing of pinches 7 and 8 (1/7 across).
          Pinch at the bottom edge.
      10. Bring the right edge to pinch 9 (4/7 across).
          Pinch at the bottom edge.
      11. Bring the left edge to pinch 10 (2/7 across).
          Pinch at the bottom edge.
      12. Bring pinch 11 to pinch 10, along the bottom edge (3/7 across).
          Pinch at the bottom edge.
      13. Bring the right edge to pinch 12 (5/7 across).
          Pinch at the bottom edge.
      14. Bring the right edge to pinch 13 (6/7 across).
          Pinch at the bottom edge.

    1/7: pinch 9, 400/7 (about 57.143) from the left edge.
    2/7: pinch 11, 800/7 (about 114.286) from the left edge.
    3/7: pinch 12, 1200/7 (about 171.429) from the left edge.
    4/7: pinch 10, 1600/7 (about 228.571) from the left edge.
    5/7: pinch 13, 2000/7 (about 285.714) from the left edge.
    6/7: pinch 14, 2400/7 (about 342.857) from the left edge.
    Only guides: 1, 2, 3, 4, 5, 6, 7, 8.
    Step 6 is only a guide, and lies 25/28 (about 0.893) left of 1/7.

    """
  with_tool(() => {
    job = "-d 7 -s 400x120 -k 10,10,390,110"
    expect run_command(job) == CommandResult { exit_code: 0, stdout }
    expect run_command("{job} -p 25/7").stdout
      .ends_with("Only guides: 1, 2, 3, 4, 5, 6, 7, 8.\n{step_6} left of 1/7.\n")
  })
}

test "a sequence for one fraction ends with a warning of a guide beside its mark" with scenarios {
  with_tool(() => {
    expect run_command("1/7 -s 400x120 -k 10,10,390,110").stdout
      .contains("Pinch at the bottom edge.\n{step_6} left of 1/7.\n\nApproximate")

    // This guide is pinched at the right edge, and the mark at the left.
    stdout = run_command("6/7 -s 120x400 --along height -k 10,10,110,390").stdout
    expect stdout.contains("Pinch at the left edge.\n{step_6} above 6/7.\n\nApproximate")
    expect stdout.count("only a guide") == 1
  })
}

test "an approximation's warning names its own mark, after any other sentence" with scenarios {
  with_tool(() => {
    stdout = run_command("1/3 -s 210x297 -k 10,10,200,287 -c -b").stdout
    warning = "Step 5 is only a guide, and lies 1.640625 right of 43/128."
    expect stdout.contains("{stays_a_pinch}\n{warning}\n\nApproximate, in 6 folds")
    expect stdout.count("only a guide") == 1
  })
}

test "a full crease gets its warning too" with scenarios {
  target = "1/4 of the width of a 100 x 100 sheet, 25 from the left edge"
  stdout = opening(target, pinch: 51.0) + """
    Exact, in 2 folds: 1/4
      1. Bring the left edge to the right edge (1/2 across).
         Pinch at the bottom edge.
      2. Bring the left edge to pinch 1 (1/4 across).
         Crease from edge to edge.
    Step 1 is only a guide, and lies 25 right of 1/4.

    Approximate, in 1 fold: 1/2
    Error: 1/4 of the width, which is 25 right of the target.
      1. Bring the left edge to the right edge (1/2 across).
         Crease from edge to edge.

    """
  with_tool(() => {
    expect run_command("1/4 -s 100x100 -p 51 -c") == CommandResult { exit_code: 0, stdout }
  })
}

table Mistake        | arguments: Str         | message: Str {
  no_fraction        | ""                     | "either FRACTION or --divide"
  both_targets       | "1/7 --divide 7"       | "either FRACTION or --divide"
  one_part           | "-d 1"                 | "a whole number from 2 to 64"
  too_many_parts     | "--divide 65"          | "a whole number from 2 to 64"
  negative_parts     | "-d -3"                | "a whole number from 2 to 64"
  half_a_part        | "-d 2.5"               | "a whole number from 2 to 64"
  zero               | "0"                    | "FRACTION has to be between 0 and 1"
  whole              | "7/7"                  | "FRACTION has to be between 0 and 1"
  no_denominator     | "1/0"                  | "has to be a number with no sign"
  one_side           | "1/7 -s 210"           | "has to be a width and a height"
  flat_sheet         | "1/7 -s 0x5"           | "width and height have to be above 0"
  three_sides        | "1/7 -k 0,0,1"         | "has to be LEFT,BOTTOM,RIGHT,TOP"
  backward_area      | "1/7 -k 0.6,0,0.4,1"   | "left has to be below its right"
  area_in_other_unit | "1/7 -k 20,20,190,277" | "has to be inside the sheet"
  obtuse_limit       | "1/7 -a 91"            | "from 0 to 90"
  no_pinch           | "1/7 -p 0"             | "a pinch has to be above 0"
}

test "a mistake on the command line is named, and exits with 2" with scenarios {
  with_tool(() => {
    for mistake in Mistake.all {
      result = run_command(mistake.arguments)
      expect result.stderr.contains(mistake.message)
      expect result.exit_code == 2 and result.stdout == ""
    }
  })
}
