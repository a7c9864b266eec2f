// A finished sequence of folds that divides a sheet into equal parts, and which step marks each
// division.
import ./geometry { Axis, Line, lies_at }
import ./meaning { only_adds_presses }
import ./paper { Crease, Paper, Step }
import ./ratio { Ratio }
import ./sheet { Sheet }

pub type Parts = Int where 2 <= it <= 64

// `step` is none if the division isn't marked.
pub data Division { share: Ratio, step: Size? }

pub type Marking {
  pub readonly paper: Paper,
  pub readonly axis: Axis,
  pub readonly parts: Parts,
  pub readonly divisions: List<Division>,
}
  // Each division is listed once, lowest first.
  claim @divisions.size == @parts - 1
  claim every index, division in @divisions {
    is_listed_truly(@paper, @axis, @parts, index, division)
  }

// The division has the right share for its place in the list, and any step that it names lies
// there.
spec fn is_listed_truly(
  paper: Paper,
  axis: Axis,
  parts: Int,
  index: Int,
  division: Division,
) -> Bool {
  division.share.n() * parts == (index + 1) * division.share.d()
    and if division.step is some(step) {
      step < paper.creases.size
        and lies_on_share(paper.sheet, paper.creases[step].line, axis, division.share)
    }
}

// The line is square to the axis, at this share of the way along it.
spec fn lies_on_share(sheet: Sheet, line: Line, axis: Axis, share: Ratio) -> Bool {
  length = match axis {
    :width => sheet.bounds.right
    :height => sheet.bounds.top
  }

  any position: Ratio {
    lies_at(line, axis, position)
      and position.n() * (share.d() * length.d()) == share.n() * length.n() * position.d()
  }
}

spec fn follows(creases: [Crease], steps: [Step], may_be_full: Bool) -> Bool {
  creases.size == steps.size and every index, crease in creases {
    crease.step.fold == steps[index].fold
      and (crease.step.presses == steps[index].presses
        or (may_be_full and crease.step.presses == [:full]))
  }
}

// Returns the divisions' shares of the sheet, lowest first.
pub fn shares(parts: Parts) -> List<Ratio> {
  List.filled_by(parts - 1, index => Ratio(index + 1, parts))
}

// Takes the steps on a fresh sheet. The divisions are found on the paper, whatever was intended.
// With `wants_crease`, each is creased from edge to edge at its own step, if that's allowed.
pub fn Marking.new(
  sheet: Sheet,
  axis: Axis,
  parts: Parts,
  steps: [Step],
  wants_crease: Bool = false,
) -> Marking {
  claim if succeeds {
    result.paper.sheet == sheet and result.axis == axis and result.parts == parts
  }

  // A full crease changes no fold, and is made only on request.
  claim if succeeds { follows(result.paper.creases, steps, wants_crease) }

  targets = shares(parts)
  var paper = Paper(sheet)
  for index, step in steps {
    // A full crease touches only the step that was just made, so the earlier ones stay as they are.
    invariant paper.sheet == sheet and follows(paper.creases, steps[..index], wants_crease)

    paper.fold(step)
    line = paper.creases[index].line
    if wants_crease and targets.any(share => is_on_share(sheet, line, axis, share)) {
      paper.crease_in_full() catch :enters_protected_area {}
    }
  }

  divisions = targets.map(share => Division {
    share,
    step: paper.creases.find_where(crease => is_on_share(sheet, crease.line, axis, share)),
  })

  Marking { paper, axis, parts, divisions }
}

// Returns the same marking with each marked division pinched at each end that isn't protected. The
// folds are all settled by now, so none of them can come to rely on an extra pinch.
pub fn Marking.with_both_ends(self) -> Marking {
  claim result.paper.sheet == @paper.sheet and result.axis == @axis
  claim result.parts == @parts and result.divisions == @divisions
  claim only_adds_presses(@paper.creases, result.paper.creases)
  claim leaves_guides_alone(self, result.paper)

  var paper = @paper
  for division in @divisions {
    if division.step is some(step) { paper.pinch_ends(step, @axis) }
  }

  Marking { paper, axis: @axis, parts: @parts, divisions: @divisions }
}

spec fn leaves_guides_alone(marking: Marking, paper: Paper) -> Bool {
  paper.creases.size == marking.paper.creases.size and every turn, crease in paper.creases {
    crease == marking.paper.creases[turn]
      or any division in marking.divisions { division.step == turn }
  }
}

fn is_on_share(sheet: Sheet, line: Line, axis: Axis, share: Ratio) -> Bool {
  claim if result { lies_on_share(sheet, line, axis, share) }

  position = line.position(axis) else return false
  position.equals(share.mul(sheet.length(axis)))
}

pub fn Marking.is_complete(self) -> Bool { @divisions.all(division => division.step is not none) }

// Returns the steps that mark no division.
pub fn Marking.guides(self) -> List<Size> {
  var guides = List<Size>()
  for step in 0..@paper.creases.size {
    if not @divisions.any(division => division.step == step) { guides.push(step) }
  }

  guides
}
