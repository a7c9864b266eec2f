// A guide is any step that isn't a mark. This finds the guides, and those that lie so close to a
// mark that the designer could score along the wrong one. `marks` are steps, the lowest on the
// sheet first.
import ./geometry { Axis, Line, has_one_position, lies_at }
import ./paper { Paper }
import ./ratio { Ratio, half_apart_if_same, is_under_half_apart }

// `offset` is how far the guide is past the nearest mark, along the axis. Both are steps.
pub data Warning { guide: Size, mark: Size, offset: Ratio }

pub fn guides(paper: Paper, marks: [Size]) -> List<Size> {
  claim every step in result { step < paper.creases.size }
  claim every step in 0..paper.creases.size { result.has(step) == not marks.has(step) }

  var found = List<Size>()
  for step in 0..paper.creases.size {
    if not marks.has(step) { found.push(step) }
  }

  found
}

// The lines are both square to the axis, and less than half a pinch length apart.
spec fn is_beside(guide: Line, mark: Line, axis: Axis, reach: Ratio) -> Bool {
  any a: Ratio {
    any b: Ratio {
      lies_at(guide, axis, a) and lies_at(mark, axis, b) and is_under_half_apart(a, b, reach)
    }
  }
}

spec fn is_beside_a_mark(paper: Paper, axis: Axis, marks: [Size], step: Size) -> Bool {
  any mark in marks {
    is_beside(paper.creases[step].line, paper.creases[mark].line, axis, paper.sheet.reach)
  }
}

pub fn warnings(paper: Paper, axis: Axis, marks: [Size]) -> List<Warning> {
  require every mark in marks { mark < paper.creases.size }
  claim every step in 0..paper.creases.size {
    (not marks.has(step) and is_beside_a_mark(paper, axis, marks, step))
      == any warning in result { warning.guide == step }
  }

  guides(paper, marks).filter_map(guide => warning_for(paper, axis, marks, guide))
}

fn warning_for(paper: Paper, axis: Axis, marks: [Size], guide: Size) -> Warning? {
  require guide < paper.creases.size, every mark in marks { mark < paper.creases.size }
  claim (result is not none) == is_beside_a_mark(paper, axis, marks, guide)
  claim if result is some(warning) { warning.guide == guide }

  (line, reach) = (paper.creases[guide].line, paper.sheet.reach)
  var nearest: Warning? = none
  for mark in marks {
    offset = offset_beside(line, paper.creases[mark].line, axis, reach) else continue
    if nearest is some(best) and not offset.abs().is_below(best.offset.abs()) { continue }
    nearest = Warning { guide, mark, offset }
  }

  nearest
}

fn offset_beside(guide: Line, mark: Line, axis: Axis, reach: Ratio) -> Ratio? {
  claim (result is not none) == is_beside(guide, mark, axis, reach)

  (from, to) = (try mark.position(axis), try guide.position(axis))

  // A line lies at just one position, however that's written.
  prove every a: Ratio {
    every b: Ratio {
      if lies_at(guide, axis, a) and lies_at(mark, axis, b) {
        is_under_half_apart(a, b, reach) == is_under_half_apart(to, from, reach)
      }
    }
  } by {
    has_one_position(guide, axis, a, to)
    has_one_position(mark, axis, b, from)
    half_apart_if_same(a, to, b, reach)
    half_apart_if_same(b, from, to, reach)
  }

  if to.is_under_half_from(from, reach) { to.sub(from) } else { none }
}
