// A whole sequence of folds that divides a sheet into equal parts, and which step marks each
// division.
import ./finish { Finish, is_finish_of }
import ./geometry { Axis, Line, lies_at }
import ./paper { Paper, Step }
import ./ratio { Ratio }
import ./sheet { Sheet }

pub type Parts = Int where 2 <= it <= 64

// `step` is none if the division isn't marked.
pub data Division { share: Ratio, step: Size? }

pub type Marking {
  pub readonly paper: Paper,
  pub readonly axis: Axis,
  pub readonly parts: Parts,
  pub readonly divisions: List<Division>,
  pub readonly finish: Finish = Finish {},  // what has been applied to the paper
}
  // Each division is listed once, lowest first.
  claim @divisions.size == @parts - 1
  claim every index, division in @divisions {
    is_listed_truly(@paper, @axis, @parts, index, division)
  }

// The division has the right share for its place in the list, and any step that it names lies
// there.
spec fn is_listed_truly(
  paper: Paper,
  axis: Axis,
  parts: Int,
  index: Int,
  division: Division,
) -> Bool {
  division.share.n() * parts == (index + 1) * division.share.d()
    and if division.step is some(step) {
      step < paper.creases.size
        and lies_on_share(paper.sheet, paper.creases[step].line, axis, division.share)
    }
}

// The line is square to the axis, at this share of the way along it.
spec fn lies_on_share(sheet: Sheet, line: Line, axis: Axis, share: Ratio) -> Bool {
  length = match axis {
    :width => sheet.bounds.right
    :height => sheet.bounds.top
  }

  any position: Ratio {
    lies_at(line, axis, position)
      and position.n() * (share.d() * length.d()) == share.n() * length.n() * position.d()
  }
}

// Returns the divisions' shares of the sheet, lowest first.
pub fn shares(parts: Parts) -> List<Ratio> {
  List.filled_by(parts - 1, index => Ratio(index + 1, parts))
}

// Takes the steps on a fresh sheet. The divisions are found on the paper, whatever was intended.
pub fn Marking.new(sheet: Sheet, axis: Axis, parts: Parts, steps: [Step]) -> Marking {
  claim if succeeds {
    result.paper.sheet == sheet and result.axis == axis and result.parts == parts
  }

  claim if succeeds { result.paper.creases.map(crease => crease.step) == steps }

  var paper = Paper(sheet)
  for step in steps { paper.fold(step) }

  divisions = shares(parts).map(share => Division {
    share,
    step: paper.creases.find_where(crease => is_on_share(sheet, crease.line, axis, share)),
  })

  Marking { paper, axis, parts, divisions }
}

pub fn Marking.finished(self, finish: Finish) -> Marking {
  claim result.axis == @axis and result.parts == @parts and result.divisions == @divisions
  claim result.finish == finish
  claim if finish.apply(@paper, @axis, @marks()) returns applied { result.paper == applied }
  claim is_finish_of(@paper, result.paper, @marks(), finish)

  Marking { ..self, paper: finish.apply(@paper, @axis, @marks()), finish }
}

// Returns the steps that mark a division, the lowest division first.
pub fn Marking.marks(self) -> List<Size> {
  claim every step in result {
    any division in @divisions { division.step == step }
  }

  @divisions.filter_map(division => division.step)
}

fn is_on_share(sheet: Sheet, line: Line, axis: Axis, share: Ratio) -> Bool {
  claim if result { lies_on_share(sheet, line, axis, share) }

  position = line.position(axis) else return false
  position.equals(share.mul(sheet.length(axis)))
}

pub fn Marking.is_complete(self) -> Bool { @divisions.all(division => division.step is not none) }
