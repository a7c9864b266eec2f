// A finished sequence of folds, and the share of the sheet that its last crease marks.
import ./geometry { Axis, Point, coordinate, is_on }
import ./meaning { only_adds_presses }
import ./paper { Paper, Refusal, Step, is_creased_in_full }
import ./ratio { Ratio, keeps_sign, same }
import ./sheet { Sheet }

pub type Plan { pub readonly paper: Paper, pub readonly axis: Axis, pub readonly share: Ratio }
  claim lands_on(@paper, @axis, @share)

// The last crease is square to the axis, at this share of the way along it.
pub spec fn lands_on(paper: Paper, axis: Axis, share: Ratio) -> Bool {
  length = match axis {
    :width => paper.sheet.bounds.right
    :height => paper.sheet.bounds.top
  }

  paper.creases.last() is some(last)
    and (any point: Point { is_on(last.line, point) })
    and every point: Point {
      if is_on(last.line, point) { is_share(coordinate(point, axis), share, length) }
    }
}

spec fn is_share(position: Ratio, share: Ratio, length: Ratio) -> Bool {
  position.n() * (share.d() * length.d()) == share.n() * length.n() * position.d()
}

// Takes the steps on a fresh sheet. The share is measured from the paper, whatever was intended.
pub fn Plan.new(sheet: Sheet, axis: Axis, steps: [Step]) -> Plan {
  claim if succeeds { result.paper.sheet == sheet and result.axis == axis }
  claim if succeeds { result.paper.creases.map(crease => crease.step) == steps }

  var paper = Paper(sheet)
  for step in steps { paper.fold(step) }

  last = paper.creases.last() else fail Refusal.nothing_pressed
  position = last.line.position(axis) else fail Refusal.no_such_fold
  length = paper.sheet.length(axis)
  share = position.div(length)
  prove every point: Point {
    if same(point.along(axis), position) { is_share(point.along(axis), share, length) }
  } by {
    share_of_same(point.along(axis), position, share, length)
  }

  prove is_on(last.line, Point { x: position, y: position })
  Plan { paper, axis, share }
}

// Returns the same plan with its last fold creased from edge to edge, if that's allowed.
pub fn Plan.with_full_crease(self) -> Plan? {
  claim if result is some(plan) {
    plan.axis == @axis and plan.share == @share and plan.fold_count() == @fold_count()
  }

  claim if result is some(plan) { is_creased_in_full(@paper, plan.paper) }

  var paper = @paper
  paper.crease_in_full() catch _ { return none }
  Plan { paper, axis: @axis, share: @share }
}

// Returns the same plan with its last fold pinched at each end that isn't protected.
pub fn Plan.with_both_ends(self) -> Plan {
  claim result.paper.sheet == @paper.sheet and result.axis == @axis and result.share == @share
  claim only_adds_presses(@paper.creases, result.paper.creases)
  claim every turn in 0..@fold_count() - 1 { result.paper.creases[turn] == @paper.creases[turn] }

  var paper = @paper
  paper.pinch_ends(@fold_count() - 1, @axis)
  Plan { paper, axis: @axis, share: @share }
}

pub fn Plan.has_bare_end(self) -> Bool {
  not @paper.creases[@fold_count() - 1].bare_ends(@axis).is_empty()
}

pub fn Plan.fold_count(self) -> Size { @paper.creases.size }

// Returns how far past the target the last crease is, as a share of the sheet.
pub fn Plan.error(self, target: Ratio) -> Ratio {
  claim result.n() * (@share.d() * target.d())
    == (@share.n() * target.d() - target.n() * @share.d()) * result.d()

  @share.sub(target)
}

pub fn Plan.is_exact(self, target: Ratio) -> Bool {
  claim result == lands_on(@paper, @axis, target)

  spec length = @paper.sheet.length(@axis)
  prove every position: Ratio {
    if is_share(position, @share, length) {
      is_share(position, target, length) == same(@share, target)
    }
  } by {
    one_share(position, @share, target, length)
  }

  @share.equals(target)
}

proof fn one_share(position: Ratio, share: Ratio, other: Ratio, length: Ratio) {
  require length.n() > 0, is_share(position, share, length)
  claim is_share(position, other, length) == same(share, other)

  miss = position.n() * (other.d() * length.d()) - other.n() * length.n() * position.d()
  gap = share.n() * other.d() - other.n() * share.d()
  keeps_sign(miss, share.d())
  keeps_sign(gap, length.n() * position.d())
}

proof fn share_of_same(other: Ratio, position: Ratio, share: Ratio, length: Ratio) {
  require share.n() * (position.d() * length.n()) == position.n() * length.d() * share.d()
  claim if same(other, position) { is_share(other, share, length) }
}
