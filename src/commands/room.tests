// Where the command pinches a fold that has little room, and what it says if there's none.
import server/scenarios { CommandResult, run_command }
import ../main { with_tool }
import ./expected { half_result, halved, opening }

const not_found = "No exact sequence was found. "
  + "A shorter --pinch, a lower --min-angle or less to keep clean may help."

test "a pinch by eye needs a gap that's six pinch lengths wide" with scenarios {
  with_tool(() => {
    expect run_command("1/2 -s 100x100 -p 2 -k 0,0,100,44 -k 0,56,100,100")
      == halved("Pinch by eye around 1/2 across (50%) and 1/2 up (50%).")
    expect run_command("1/2 -s 100x100 -p 2 -k 0,0,100,44.1 -k 0,56,100,100")
      == half_result(1, not_found)
  })
}

test "a pinch by eye passes over a narrow gap for a wider one" with scenarios {
  with_tool(() => {
    expect run_command("1/2 -s 100x100 -p 2 -k 0,0,100,20 -k 0,30,100,60 -k 0,80,100,100")
      == halved("Pinch by eye around 1/2 across (50%) and 7/10 up (70%).")
  })
}

// The gap runs from 30 to 80, but the pinch is midway from 20, where the first area ends.
test "a pinch by eye can be off the middle of its gap where areas overlap" with scenarios {
  with_tool(() => {
    expect run_command("1/2 -s 100x100 -p 2 -k 0,0,100,20 -k 0,10,100,30 -k 0,80,100,100")
      == halved("Pinch by eye around 1/2 across (50%) and 1/2 up (50%).")
  })
}

test "a pinch at an edge needs no allowance" with scenarios {
  with_tool(() => {
    expect run_command("1/2 -s 100x100 -p 2 -k 0,2,100,100") == halved("Pinch at the bottom edge.")
  })
}

test "says so if the target itself is protected" with scenarios {
  with_tool(() => {
    result = run_command("1/2 -s 100x100 -k 40,0,60,100")
    expect result.exit_code == 1
    expect result.stdout.contains("the protected areas leave no room to mark 1/2 of the width")
    expect result.stdout.contains("Error: -1/10 of the width, which is 10 left of the target.")
  })
}

test "suggests a shorter pinch if the margin is too narrow for this one" with scenarios {
  target = "1/7 of the width of a 210 x 297 sheet, 30 from the left edge"
  stdout = opening(target, pinch: 5.25) + """
    No exact sequence: the protected areas leave no room for a pinch this long at 1/7 of the width. A shorter --pinch may help.

    """
  with_tool(() => {
    job = "1/7 -s 210x297 -k 5,5,205,292"
    expect run_command(job) == CommandResult { exit_code: 1, stdout }
    expect run_command("{job} -p 5").exit_code == 0
  })
}

test "suggests a shorter pinch if a gap between areas is too narrow for this one" with scenarios {
  verdict = "No exact sequence: the protected areas leave no room for a pinch this long at 1/2 of "
    + "the height. A shorter --pinch may help."
  with_tool(() => {
    expect run_command("1/2 -s 100x100 --along height -p 2 -k 0,0,49,100 -k 51,0,100,100")
      == half_result(1, verdict, :height)
  })
}

test "there's no room at all where two areas meet with no gap" with scenarios {
  verdict = "No exact sequence: the protected areas leave no room to mark 1/2 of the width."
  with_tool(() => {
    expect run_command("1/2 -s 100x100 -p 2 -k 0,0,100,50 -k 0,50,100,100")
      == half_result(1, verdict)
  })
}
