// What the command prints for one fraction, and for its approximations.
import server/scenarios { CommandResult, run_command }
import ../main { with_tool }
import ./expected { opening }

test "marks three eighths by halving" with scenarios {
  target = "3/8 of the height of a 8.5 x 11 sheet, 4.125 from the bottom edge"
  expected = opening(target, pinch: 0.25) + """
    Exact, in 3 folds: 3/8
      1. Bring the bottom edge to the top edge (1/2 up).
         Pinch at the right edge.
      2. Bring the top edge to pinch 1 (3/4 up).
         Pinch at the left edge.
      3. Bring the bottom edge to pinch 2 (3/8 up).
         Pinch at the left edge.

    """
  with_tool(() => {
    result = run_command("0.375 --sheet 8.5x11 --along height --pinch 1/4 --keep-clean 0,5,4,6")
    expect result.stdout.starts_with(expected) and result.exit_code == 0
  })
}

test "prints the three closest approximations, with their errors" with scenarios {
  with_tool(() => {
    lines = run_command("3/7 -s 210x297").stdout.lines()
    expect lines.filter(line => line.contains(", in ") or line.starts_with("Error")) == [
      "Exact, in 5 folds: 3/7",
      "Approximate, in 4 folds: 7/16",
      "Error: 1/112 of the width, which is 1.875 right of the target.",
      "Approximate, in 3 folds: 3/8",
      "Error: -3/56 of the width, which is 11.25 left of the target.",
      "Approximate, in 1 fold: 1/2",
      "Error: 1/14 of the width, which is 15 right of the target.",
    ]
  })
}

test "approximations are printed even if there's no exact sequence" with scenarios {
  stdout = opening("1/3 of the width of a 96 x 96 sheet, 32 from the left edge", pinch: 2.4) + """
    No exact sequence was found. A shorter --pinch, a lower --min-angle or less to keep clean may help.

    Approximate, in 7 folds: 43/128
    Error: 1/384 of the width, which is 0.25 right of the target.
      1. Bring the left edge to the right edge (1/2 across).
         Pinch at the bottom edge.
      2. Bring the right edge to pinch 1 (3/4 across).
         Pinch at the bottom edge.
      3. Bring the left edge to pinch 2 (3/8 across).
         Pinch at the bottom edge.
      4. Bring the right edge to pinch 3 (11/16 across).
         Pinch at the bottom edge.
      5. Bring the left edge to pinch 4 (11/32 across).
         Pinch at the bottom edge.
      6. Bring the right edge to pinch 5 (43/64 across).
         Pinch at the bottom edge.
      7. Bring the left edge to pinch 6 (43/128 across).
         Pinch at the bottom edge.
    Step 5 is only a guide, and lies 0.75 right of 43/128.

    Approximate, in 6 folds: 21/64
    Error: -1/192 of the width, which is 0.5 left of the target.
      1. Bring the left edge to the right edge (1/2 across).
         Pinch at the bottom edge.
      2. Bring the left edge to pinch 1 (1/4 across).
         Pinch at the bottom edge.
      3. Bring the right edge to pinch 2 (5/8 across).
         Pinch at the bottom edge.
      4. Bring the left edge to pinch 3 (5/16 across).
         Pinch at the bottom edge.
      5. Bring the right edge to pinch 4 (21/32 across).
         Pinch at the bottom edge.
      6. Bring the left edge to pinch 5 (21/64 across).
         Pinch at the bottom edge.

    Approximate, in 5 folds: 11/32
    Error: 1/96 of the width, which is 1 right of the target.
      1. Bring the left edge to the right edge (1/2 across).
         Pinch at the bottom edge.
      2. Bring the right edge to pinch 1 (3/4 across).
         Pinch at the bottom edge.
      3. Bring the left edge to pinch 2 (3/8 across).
         Pinch at the bottom edge.
      4. Bring the right edge to pinch 3 (11/16 across).
         Pinch at the bottom edge.
      5. Bring the left edge to pinch 4 (11/32 across).
         Pinch at the bottom edge.

    """
  with_tool(() => {
    expect run_command("1/3 -s 96x96 -a 90") == CommandResult { exit_code: 1, stdout }
  })
}

// On this strip, 62% is further from the crossing than the pinch is long.
test "a percentage is fine enough to place a pinch on a long strip" with scenarios {
  with_tool(() => {
    result = run_command("4/13 -s 600x40 -k 4,4,596,36")
    expect result.stdout.contains("by eye around 8/13 across (61.54%) and 1/13 up (7.7%).")
  })
}
