// What --crease changes.
import server/scenarios { CommandResult, run_command }
import ../main { with_tool }
import ./expected { halved, opening }

test "the last fold is a full crease only if it's asked for and stays clean" with scenarios {
  with_tool(() => {
    expect not run_command("1/4").stdout.contains("Crease")
    expect run_command("1/4 -s 8x8 -k 2,2,6,6 --crease").stdout.ends_with("""
      Exact, in 2 folds: 1/4
        1. Bring the left edge to the right edge (1/2 across).
           Pinch at the bottom edge.
        2. Bring the left edge to pinch 1 (1/4 across).
           Crease from edge to edge.

      Approximate, in 1 fold: 1/2
      Error: 1/4 of the width, which is 2 right of the target.
        1. Bring the left edge to the right edge (1/2 across).
           Pinch at the bottom edge.
      The last fold stays a pinch, since a full crease would enter a protected area.

      """)
  })
}

test "a full crease may run along an area's border" with scenarios {
  with_tool(() => {
    expect run_command("1/2 -s 100x100 -p 2 -k 0,0,50,100 -c")
      == halved("Crease from edge to edge.")
  })
}

test "each division is creased in full at its own step, if that stays clean" with scenarios {
  stdout = opening("4 equal parts of the height of a 100 x 120 sheet, each 30", pinch: 2.5) + """
    Exact, in 3 folds: 3 of 3 marked
      1. Bring the bottom edge to the top edge (1/2 up).
         Crease from edge to edge.
      2. Bring the bottom edge to crease 1 (1/4 up).
         Pinch at the left edge.
      3. Bring the top edge to crease 1 (3/4 up).
         Crease from edge to edge.

    1/4: pinch 2, 30 from the bottom edge. A full crease would enter a protected area.
    1/2: crease 1, 60 from the bottom edge.
    3/4: crease 3, 90 from the bottom edge.

    """
  with_tool(() => {
    expect run_command("-d 4 -s 100x120 --along height -c -k 40,20,60,40")
      == CommandResult { exit_code: 0, stdout }
  })
}

test "a division isn't creased in full along a border that two areas share" with scenarios {
  stdout = opening("4 equal parts of the width of a 100 x 100 sheet, each 25", pinch: 2.0) + """
    Exact, in 3 folds: 3 of 3 marked
      1. Bring the left edge to the right edge (1/2 across).
         Pinch at the bottom edge.
      2. Bring the left edge to pinch 1 (1/4 across).
         Pinch at the bottom edge.
      3. Bring the right edge to pinch 1 (3/4 across).
         Pinch at the bottom edge.

    1/4: pinch 2, 25 from the left edge. A full crease would enter a protected area.
    1/2: pinch 1, 50 from the left edge. A full crease would enter a protected area.
    3/4: pinch 3, 75 from the left edge. A full crease would enter a protected area.

    """
  with_tool(() => {
    expect run_command("-d 4 -s 100x100 -p 2 -k 0,40,50,100 -k 50,40,100,100 -c")
      == CommandResult { exit_code: 0, stdout }
  })
}

test "a crease is brought to another along the edge that their pinches would share" with scenarios {
  with_tool(() => {
    stdout = run_command("-d 8 -s 160x100 -k 35,0,45,30 -c").stdout
    expect stdout.contains("5. Bring crease 3 to crease 4, along the bottom edge (3/8 across).")
  })
}
