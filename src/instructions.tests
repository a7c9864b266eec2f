import ./recipe { Chord, Recipe }
import ./samples { at, sheet_of }

fn steps(recipe: Recipe, axis: Axis) -> List<Text> {
  instructions(recipe.plan(sheet_of(100, 100), axis).paper).lines().map(line => "{line}")
}

const falling = Chord { start: at(0, 1), end: at(1, 0) }
const to_middle = Chord { start: at(0, 0), end: Point { x: Ratio(1), y: Ratio(1, 2) } }

test "words a crossing that's carried to an edge" {
  expect steps(:crossing(to_middle, falling, []), :width) == [
    "  1. Bring the bottom edge to the top edge (1/2 up).",
    "     Pinch at the right edge.",
    "  2. Fold through the bottom left corner and pinch 1 at the right edge.",
    "     Pinch by eye around 2/3 across (66.7%) and 1/3 up (33.3%).",
    "  3. Fold through the top left corner and the bottom right corner.",
    "     Pinch where it crosses pinch 2, at 71.6 degrees.",
    "  4. Fold the bottom edge onto itself, through the crossing of pinches 2 and 3 (2/3 across).",
    "     Pinch at the bottom edge.",
  ]
}

test "words halvings of the height that start from a crossing" {
  expect steps(:crossing(to_middle, falling, [:bottom, :top]), :height)[6..] == [
    "  4. Bring the bottom edge to the crossing of pinches 2 and 3 (1/6 up).",
    "     Pinch at the left edge.",
    "  5. Bring the top edge to pinch 4 (7/12 up).",
    "     Pinch at the left edge.",
  ]
}
