// A whole sequence of folds, and the share of the sheet that its last crease marks.
import ./finish { Finish, is_finish_of }
import ./geometry { Axis, Point, coordinate, is_on }
import ./paper { Paper, Refusal, Step }
import ./ratio { Ratio, keeps_sign, same }
import ./sheet { Sheet }

pub type Plan {
  pub readonly paper: Paper,
  pub readonly axis: Axis,
  pub readonly share: Ratio,
  pub readonly finish: Finish = Finish {},  // what has been applied to the paper
}
  claim lands_on(@paper, @axis, @share)

// The last crease is square to the axis, at this share of the way along it.
pub spec fn lands_on(paper: Paper, axis: Axis, share: Ratio) -> Bool {
  length = match axis {
    :width => paper.sheet.bounds.right
    :height => paper.sheet.bounds.top
  }

  paper.creases.last() is some(last)
    and (any point: Point { is_on(last.line, point) })
    and every point: Point {
      if is_on(last.line, point) { is_share(coordinate(point, axis), share, length) }
    }
}

spec fn is_share(position: Ratio, share: Ratio, length: Ratio) -> Bool {
  position.n() * (share.d() * length.d()) == share.n() * length.n() * position.d()
}

// Takes the steps on a fresh sheet. The share is measured from the paper, whatever was intended.
pub fn Plan.new(sheet: Sheet, axis: Axis, steps: [Step]) -> Plan {
  claim if succeeds { result.paper.sheet == sheet and result.axis == axis }
  claim if succeeds { result.paper.creases.map(crease => crease.step) == steps }

  var paper = Paper(sheet)
  for step in steps { paper.fold(step) }

  last = paper.creases.last() else fail Refusal.nothing_pressed
  position = last.line.position(axis) else fail Refusal.no_such_fold
  length = paper.sheet.length(axis)
  share = position.div(length)
  prove every point: Point {
    if same(point.along(axis), position) { is_share(point.along(axis), share, length) }
  } by {
    share_of_same(point.along(axis), position, share, length)
  }

  prove is_on(last.line, Point { x: position, y: position })
  Plan { paper, axis, share }
}

pub fn Plan.finished(self, finish: Finish) -> Plan {
  claim result.axis == @axis and result.share == @share and result.finish == finish
  claim if finish.apply(@paper, @axis, [@mark()]) returns applied { result.paper == applied }
  claim is_finish_of(@paper, result.paper, [@paper.creases.size - 1], finish)

  Plan { ..self, paper: finish.apply(@paper, @axis, [@mark()]), finish }
}

// Returns the step that marks the share, which is the last.
pub fn Plan.mark(self) -> Size { @fold_count() - 1 }

pub fn Plan.fold_count(self) -> Size { @paper.creases.size }

// Returns how far past the target the last crease is, as a share of the sheet.
pub fn Plan.error(self, target: Ratio) -> Ratio {
  claim result.n() * (@share.d() * target.d())
    == (@share.n() * target.d() - target.n() * @share.d()) * result.d()

  @share.sub(target)
}

pub fn Plan.is_exact(self, target: Ratio) -> Bool {
  claim result == lands_on(@paper, @axis, target)

  spec length = @paper.sheet.length(@axis)
  prove every position: Ratio {
    if is_share(position, @share, length) {
      is_share(position, target, length) == same(@share, target)
    }
  } by {
    one_share(position, @share, target, length)
  }

  @share.equals(target)
}

proof fn one_share(position: Ratio, share: Ratio, other: Ratio, length: Ratio) {
  require length.n() > 0, is_share(position, share, length)
  claim is_share(position, other, length) == same(share, other)

  miss = position.n() * (other.d() * length.d()) - other.n() * length.n() * position.d()
  gap = share.n() * other.d() - other.n() * share.d()
  keeps_sign(miss, share.d())
  keeps_sign(gap, length.n() * position.d())
}

proof fn share_of_same(other: Ratio, position: Ratio, share: Ratio, length: Ratio) {
  require share.n() * (position.d() * length.n()) == position.n() * length.d() * share.d()
  claim if same(other, position) { is_share(other, share, length) }
}
