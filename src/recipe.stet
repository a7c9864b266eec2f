// The two constructions, and the steps that carry them out. Positions here are shares of the
// sheet, from 0 to 1.
import ./geometry { Axis, Line, Point }
import ./halving { unhalve }
import ./paper { Fold, Landmark, Press, Refusal, Step, Trace }
import ./plan { Plan }
import ./ratio { Ratio }
import ./room { place_pinch }
import ./sheet { Edge, Sheet }

// A line between two points of the border that repeated halving can reach. It's a diagonal, unless
// it's parallel to an edge, and then halving makes it directly.
pub data Chord { start: Point, end: Point }

pub type Recipe =
  // Halves repeatedly, to reach a share whose denominator is a power of two.
  | halving(Ratio)
  // Crosses `first` with the diagonal `second`. Each edge in `moves` is then brought to the latest
  // mark. If there are none, the crossing is carried straight to an edge.
  | crossing(first: Chord, second: Chord, moves: List<Edge>)

// A line that's square to an axis.
data Level { axis: Axis, share: Ratio }

// Fails if the paper refuses one of the steps.
pub fn Recipe.plan(self, sheet: Sheet, axis: Axis) -> Plan {
  claim if succeeds { result.paper.sheet == sheet and result.axis == axis }

  var draft = Draft {}
  match self {
    :halving(share) => _ = draft.halve_to(Level { axis, share })
    :crossing(first, second, moves) => draft.add_crossing(sheet, axis, first, second, moves)
  }

  draft.place_pinches(sheet)
  Plan(sheet, axis, draft.steps)
}

// Steps that are being written. A halving step is shared by all that need it, and each adds the
// pinch that it needs.
type Draft { steps: List<Step> = [], levels: Map<Level, Size> = Map() }

fn Draft.add(edit self, take fold: Fold, take presses: List<Press> = []) -> Size {
  @steps.push(Step { fold, presses })
  @steps.size - 1
}

// Returns the edge or the crease that's at this level, if there is one yet.
fn Draft.trace_at(self, level: Level) -> Trace? {
  if level.share.is_zero() { return :edge(Edge.near(level.axis)) }
  if level.share == Ratio(1) { return :edge(Edge.far(level.axis)) }
  :crease(try @levels.get(level))
}

// Adds whichever halvings are still needed to reach the level.
fn Draft.halve_to(edit self, goal: Level) -> Trace {
  require goal.share.denominator.magnitude.count_ones() == 1

  var missing = List<(Level, Edge)>(), level = goal
  while @trace_at(level) is none {
    (edge, guide) = unhalve(level.axis, level.share)
    missing.push((level, edge))
    level.share = guide
  }

  var latest = @trace_at(level) else panic("the loop ends at a trace")
  for (next, edge) in reverse missing {
    index = @add(:edge_to_line(edge, latest))
    @levels[next] = index
    latest = :crease(index)
  }

  latest
}

// Returns a corner, or a pinch on an edge.
fn Draft.mark(edit self, spot: Point) -> Landmark {
  upright = @halve_to(Level { axis: :width, share: spot.x })
  flat = @halve_to(Level { axis: :height, share: spot.y })
  if upright is :crease(index) { @steps[index].presses.push_unique(:pinch(flat)) }
  if flat is :crease(index) { @steps[index].presses.push_unique(:pinch(upright)) }
  Landmark { first: flat, second: upright }
}

fn Draft.add_crossing(
  edit self,
  sheet: Sheet,
  axis: Axis,
  first: Chord,
  second: Chord,
  moves: [Edge],
) {
  shares = first.line().crossing(second.line()) else fail Refusal.no_such_mark
  center = Point { x: shares.x.mul(sheet.length(:width)), y: shares.y.mul(sheet.length(:height)) }

  // All of the halving comes before either diagonal.
  second_fold = Fold.through(@mark(second.start), @mark(second.end))
  first_index = if first.level() is some(level) {
    :crease(index) = @halve_to(level) else fail Refusal.no_such_fold
    index
  } else {
    first_fold = Fold.through(@mark(first.start), @mark(first.end))
    @add(first_fold)
  }

  @steps[first_index].presses.push(:by_eye(center))
  second_index = @add(second_fold, [:pinch(:crease(first_index))])
  landmark = Landmark { first: :crease(first_index), second: :crease(second_index) }

  var share: Ratio = shares.along(axis)
  if moves.is_empty() {
    _ = @add(:square_to(axis, landmark), [required_pinch(sheet, axis, share)])
  }

  for count, edge in moves {
    share = share.midway_to(Ratio(Int(edge.is_far)))
    fold: Fold = if count == 0 {
      :edge_to_landmark(edge, landmark)
    } else {
      :edge_to_line(edge, :crease(@steps.size - 1))
    }

    _ = @add(fold, [required_pinch(sheet, axis, share)])
  }
}

// A halving step that's only a guide for the next can be pinched wherever there's room.
fn Draft.place_pinches(edit self, sheet: Sheet) {
  for level, index in @levels {
    edit presses = @steps[index].presses
    if presses.is_empty() { presses.push(required_pinch(sheet, level.axis, level.share)) }
  }
}

fn required_pinch(sheet: Sheet, axis: Axis, share: Ratio) -> Press {
  place_pinch(sheet, axis, share) else fail Refusal.enters_protected_area
}

fn Chord.line(self) -> Line { Line.through(@start, @end) else fail Refusal.no_such_fold }

fn Chord.level(self) -> Level? {
  axis = try Axis.all.first_where(axis => @start.along(axis) == @end.along(axis))
  Level { axis, share: @start.along(axis) }
}
