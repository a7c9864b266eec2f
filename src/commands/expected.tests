// The tests in this folder run the real main on a simulated machine, with one file for each
// subject. These are the parts of its answers that several of them expect.
import server/scenarios { CommandResult }
import ../geometry { Axis }

// Returns the paragraph that every answer opens with.
pub fn opening(target: Str, pinch: F64) -> Text {
  """
    Target: {target}.
    Line each fold up loosely, press only where it says, and unfold.
    A pinch runs {pinch} each way from its center, or {2.0 * pinch} if it's placed by eye.


    """
}

// Returns the whole result of a job for 1/2 of a 100 x 100 sheet, with a pinch of 2.
pub fn half_result(exit_code: u8, verdict: Str, axis: Axis = :width) -> CommandResult {
  edge = if axis == :width { "left" } else { "bottom" }
  target = "1/2 of the {axis.name} of a 100 x 100 sheet, 50 from the {edge} edge"
  CommandResult { exit_code, stdout: "{opening(target, pinch: 2.0)}{verdict}\n" }
}

// Returns the result of that job if it's done in one fold, which is pressed as given.
pub fn halved(press: Str) -> CommandResult {
  half_result(0, """
    Exact, in 1 fold: 1/2
      1. Bring the left edge to the right edge (1/2 across).
         {press}
    """)
}

pub const stays_a_pinch =
  "The last fold stays a pinch, since a full crease would enter a protected area."
