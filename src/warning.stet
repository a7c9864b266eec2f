// Finds the guides that lie so close to a mark that the designer could score along the wrong one.
import ./geometry { Axis, Line, has_one_position, lies_at }
import ./paper { Paper }
import ./ratio { Ratio, half_apart_if_same, is_under_half_apart }

// `offset` is how far the guide is past the nearest mark, along the axis. Both are steps.
pub data Warning { guide: Size, mark: Size, offset: Ratio }

// The lines are both square to the axis, and less than half a pinch length apart.
spec fn is_beside(guide: Line, mark: Line, axis: Axis, reach: Ratio) -> Bool {
  any a: Ratio {
    any b: Ratio {
      lies_at(guide, axis, a) and lies_at(mark, axis, b) and is_under_half_apart(a, b, reach)
    }
  }
}

spec fn is_guide_beside(paper: Paper, axis: Axis, marks: [Size], step: Size) -> Bool {
  not marks.has(step) and any mark in marks {
    is_beside(paper.creases[step].line, paper.creases[mark].line, axis, paper.sheet.reach)
  }
}

// `marks` are steps, the lowest on the sheet first. Every other step is a guide.
pub fn warnings(paper: Paper, axis: Axis, marks: [Size]) -> List<Warning> {
  require every mark in marks { mark < paper.creases.size }
  claim every step in 0..paper.creases.size {
    is_guide_beside(paper, axis, marks, step) == any warning in result { warning.guide == step }
  }

  var found = List<Warning>()
  for step in 0..paper.creases.size {
    invariant every warning in found { warning.guide < step }

    if warning_for(paper, axis, marks, step) is some(warning) { found.push(warning) }
  }

  found
}

fn warning_for(paper: Paper, axis: Axis, marks: [Size], guide: Size) -> Warning? {
  require guide < paper.creases.size, every mark in marks { mark < paper.creases.size }
  claim (result is not none) == is_guide_beside(paper, axis, marks, guide)
  claim if result is some(warning) { warning.guide == guide }

  if marks.has(guide) { return none }

  (line, reach) = (paper.creases[guide].line, paper.sheet.reach)
  var nearest: Warning? = none
  for mark in marks {
    offset = offset_beside(line, paper.creases[mark].line, axis, reach) else continue
    if nearest is some(best) and not offset.abs().is_below(best.offset.abs()) { continue }
    nearest = Warning { guide, mark, offset }
  }

  nearest
}

fn offset_beside(guide: Line, mark: Line, axis: Axis, reach: Ratio) -> Ratio? {
  claim (result is not none) == is_beside(guide, mark, axis, reach)

  (from, to) = (try mark.position(axis), try guide.position(axis))

  // A line lies at just one position, however that's written.
  prove every a: Ratio {
    every b: Ratio {
      if lies_at(guide, axis, a) and lies_at(mark, axis, b) {
        is_under_half_apart(a, b, reach) == is_under_half_apart(to, from, reach)
      }
    }
  } by {
    has_one_position(guide, axis, a, to)
    has_one_position(mark, axis, b, from)
    half_apart_if_same(a, to, b, reach)
    half_apart_if_same(b, from, to, reach)
  }

  if to.is_under_half_from(from, reach) { to.sub(from) } else { none }
}
