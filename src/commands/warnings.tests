// How the command warns of a guide beside a mark.
import server/scenarios { CommandResult, run_command }
import ../main { with_tool }
import ./expected { opening, stays_a_pinch }

const step_6 = "Step 6 is only a guide, and lies 25/28 (about 0.893)"

test "the list of divisions ends with a warning of a guide beside one" with scenarios {
  target = "7 equal parts of the width of a 400 x 120 sheet, each 400/7 (about 57.143)"
  stdout = opening(target, pinch: 3.0) + """
    Exact, in 14 folds: 6 of 6 marked
       1. Bring the left edge to the right edge (1/2 across).
          Pinch at the bottom edge.
       2. Bring the left edge to pinch 1 (1/4 across).
          Pinch at the top edge.
       3. Bring the left edge to pinch 2 (1/8 across).
          Pinch at the bottom edge.
       4. Bring the right edge to pinch 3 (9/16 across).
          Pinch at the bottom edge.
       5. Bring the left edge to pinch 4 (9/32 across).
          Pinch at the bottom edge.
       6. Bring the left edge to pinch 5 (9/64 across).
          Pinch at the bottom edge.
       7. Fold through pinch 3 at the bottom edge and the top right corner.
          Pinch by eye around 1/7 across (14.3%) and 1/49 up (2%).
       8. Fold through pinch 6 at the bottom edge and pinch 2 at the top edge.
          Pinch where it crosses pinch 7, at 51.0 degrees.
       9. Fold the bottom edge onto itself, through the crossing of pinches 7 and 8 (1/7 across).
          Pinch at the bottom edge.
      10. Bring the right edge to pinch 9 (4/7 across).
          Pinch at the bottom edge.
      11. Bring the left edge to pinch 10 (2/7 across).
          Pinch at the bottom edge.
      12. Bring pinch 11 to pinch 10, along the bottom edge (3/7 across).
          Pinch at the bottom edge.
      13. Bring the right edge to pinch 12 (5/7 across).
          Pinch at the bottom edge.
      14. Bring the right edge to pinch 13 (6/7 across).
          Pinch at the bottom edge.

    1/7: pinch 9, 400/7 (about 57.143) from the left edge.
    2/7: pinch 11, 800/7 (about 114.286) from the left edge.
    3/7: pinch 12, 1200/7 (about 171.429) from the left edge.
    4/7: pinch 10, 1600/7 (about 228.571) from the left edge.
    5/7: pinch 13, 2000/7 (about 285.714) from the left edge.
    6/7: pinch 14, 2400/7 (about 342.857) from the left edge.
    Only guides: 1, 2, 3, 4, 5, 6, 7, 8.
    Step 6 is only a guide, and lies 25/28 (about 0.893) left of 1/7.

    """
  with_tool(() => {
    job = "-d 7 -s 400x120 -k 10,10,390,110"
    expect run_command(job) == CommandResult { exit_code: 0, stdout }
    expect run_command("{job} -p 25/7").stdout
      .ends_with("Only guides: 1, 2, 3, 4, 5, 6, 7, 8.\n{step_6} left of 1/7.\n")
  })
}

test "a sequence for one fraction ends with a warning of a guide beside its mark" with scenarios {
  with_tool(() => {
    expect run_command("1/7 -s 400x120 -k 10,10,390,110").stdout
      .contains("Pinch at the bottom edge.\n{step_6} left of 1/7.\n\nApproximate")

    // This guide is pinched at the right edge, and the mark at the left.
    stdout = run_command("6/7 -s 120x400 --along height -k 10,10,110,390").stdout
    expect stdout.contains("Pinch at the left edge.\n{step_6} above 6/7.\n\nApproximate")
    expect stdout.count("only a guide") == 1
  })
}

test "an approximation's warning names its own mark, after any other sentence" with scenarios {
  with_tool(() => {
    stdout = run_command("1/3 -s 210x297 -k 10,10,200,287 -c -b").stdout
    warning = "Step 5 is only a guide, and lies 1.640625 right of 43/128."
    expect stdout.contains("{stays_a_pinch}\n{warning}\n\nApproximate, in 6 folds")
    expect stdout.count("only a guide") == 1
  })
}

test "a full crease gets its warning too" with scenarios {
  target = "1/4 of the width of a 100 x 100 sheet, 25 from the left edge"
  stdout = opening(target, pinch: 51.0) + """
    Exact, in 2 folds: 1/4
      1. Bring the left edge to the right edge (1/2 across).
         Pinch at the bottom edge.
      2. Bring the left edge to pinch 1 (1/4 across).
         Crease from edge to edge.
    Step 1 is only a guide, and lies 25 right of 1/4.

    Approximate, in 1 fold: 1/2
    Error: 1/4 of the width, which is 25 right of the target.
      1. Bring the left edge to the right edge (1/2 across).
         Crease from edge to edge.

    """
  with_tool(() => {
    expect run_command("1/4 -s 100x100 -p 51 -c") == CommandResult { exit_code: 0, stdout }
  })
}
