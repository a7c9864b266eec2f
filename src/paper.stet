// A sheet as it's being folded. This is the only place where creases are made, and it refuses any
// step that breaks a rule, so the code that proposes steps doesn't have to be trusted.
part proofs/paper

import ./geometry {
  Axis, Line, Point, Rect, are_parallel, cross_just_once, is_around, is_inside, is_near, is_on,
  same_point,
}
import ./meaning {
  brings_edge_to, follows_its_step, has_allowance, is_creased_in_full, is_extent_of, is_landmark_at,
  is_lined_up, keeps_presses, is_pressed_at, is_pressed_on_edge, is_seen_at, only_adds_presses,
  runs_along,
}
import ./ratio { Ratio, close_if_slid, close_to_same, is_no_further }
import ./sheet { Edge, Sheet, keeps_clean }

// A line that can be seen on the paper. Creases are numbered from 0, in the order they were made.
pub type Trace = edge(Edge) | crease(Size)

// Where two traces cross: a corner, a pinch at an edge, or two creases.
pub data Landmark { first: Trace, second: Trace }

// How the paper is lined up. The first three halve a distance.
pub type Fold =
  | edge_to_line(Edge, Trace)
  | edge_to_landmark(Edge, Landmark)
  | pinch_to_pinch(lower: Size, higher: Size, along: Edge)
  | square_to(Axis, Landmark)
  | through(Landmark, Landmark)

// Where the fold is pressed: where it meets a trace, near a point that has no mark yet, or all
// along.
pub type Press = pinch(Trace) | by_eye(Point) | full

pub data Step { fold: Fold, presses: List<Press> }

// The paper is creased only where `line` is inside one of the `extents`.
pub data Crease { step: Step, line: Line, extents: List<Rect> }

pub fn Crease.is_full(self) -> Bool { @step.presses.has(:full) }

// Returns the edges that aren't pressed, at the ends of a crease that's square to the axis. The
// bottom or left one comes first.
pub fn Crease.bare_ends(self, axis: Axis) -> List<Edge> {
  Edge.both_ends(axis).filter(edge => not (@is_full() or @step.presses.has(:pinch(:edge(edge)))))
}

pub type Refusal =
  | no_such_mark
  | too_shallow
  | no_such_fold
  | nothing_pressed
  | enters_protected_area

pub type Paper { pub readonly sheet: Sheet, pub readonly creases: List<Crease> }
  // Each crease had its guides at its turn, and is folded and pressed just as its step says.
  claim every turn, crease in @creases { follows_its_step(@sheet, @creases[..turn], crease) }
  // No crease enters a protected area.
  claim every crease in @creases {
    every extent in crease.extents { keeps_clean(@sheet, crease.line, extent) }
  }
  // Each pinch by eye has room to be a little off.
  claim every crease in @creases {
    every press in crease.step.presses { has_allowance(@sheet, crease.line, press) }
  }

// No point that a step has the designer press is protected, even if her eye is a pinch length off.
// This doesn't mention the extents or the allowance, so a mistake in them can't hide a crease.
pub proof fn presses_nothing_protected(paper: Paper, turn: Size, index: Size, point: Point) {
  require turn < paper.creases.size, index < paper.creases[turn].step.presses.size

  spec crease = paper.creases[turn]
  spec press = crease.step.presses[index]
  claim if is_pressed_at(paper.sheet, paper.creases[..turn], crease.line, press, point) {
    every area in paper.sheet.protected { not is_inside(area, point) }
  }

  spec earlier = paper.creases[..turn]
  if press is :by_eye(center) {
    allowance_has_all_pressed(paper.sheet, earlier, crease.line, center, point)
  } else {
    extent_has_all_pressed(paper.sheet, earlier, crease.line, press, crease.extents[index], point)
  }
}

pub fn Paper.new(sheet: Sheet) -> Paper { Paper { sheet, creases: [] } }

pub fn Paper.fold(edit self, step: Step) {
  claim if succeeds {
    @creases.size == (old @creases).size + 1
      and (old @creases).is_prefix_of(@creases)
      and @creases[@creases.size - 1].step == step
  }

  claim if fails { @creases == old @creases }
  claim @sheet == old @sheet

  line = @line_for(step.fold)
  if not line.cuts(@sheet.bounds) { fail Refusal.no_such_fold }
  if step.presses.is_empty() { fail Refusal.nothing_pressed }

  var extents = List<Rect>()
  for count, press in step.presses {
    invariant extents.size == count
    invariant every index in 0..count {
      is_extent_of(@sheet, @creases, line, step.presses[index], extents[index])
        and has_allowance(@sheet, line, step.presses[index])
    }

    extent = @extent_of(line, press)
    if not @sheet.may_crease(line, extent) { fail Refusal.enters_protected_area }
    if press is :by_eye(center) and not @sheet.may_crease(line, @sheet.allowance_at(center)) {
      fail Refusal.enters_protected_area
    }

    extents.push(extent)
  }

  @creases.push(Crease { step, line, extents })
}

// Presses a step from edge to edge in place of its pinches, unless that would enter a protected
// area.
pub fn Paper.crease_if_clean(edit self, turn: Size) {
  require turn < @creases.size
  claim @sheet == old @sheet and @creases.size == (old @creases).size
  claim @creases == old @creases or is_creased_in_full((old @creases)[turn], @creases[turn])
  claim every other, crease in @creases { other == turn or crease == (old @creases)[other] }

  extent = @extent_of(@creases[turn].line, :full) catch _ {
    panic("any fold can be pressed all along")
  }

  if not @sheet.may_crease(@creases[turn].line, extent) { return }
  @creases[turn].step.presses = [:full]
  @creases[turn].extents = [extent]

  // A full crease hides nothing, so each step still has the marks that it was lined up by.
  prove hides_nothing(@sheet, old @creases, @creases)
  prove every index, crease in @creases { follows_its_step(@sheet, @creases[..index], crease) } by {
    still_follows(@sheet, (old @creases)[..index], @creases[..index], (old @creases)[index])
  }
}

// Has a step that's square to the axis pinch each end of its line too, unless that end is
// protected.
pub fn Paper.pinch_ends(edit self, turn: Size, axis: Axis) {
  require turn < @creases.size
  claim @sheet == old @sheet and only_adds_presses(old @creases, @creases)
  claim every other, crease in @creases { other == turn or crease == (old @creases)[other] }
  claim if (old @creases)[turn].step.presses.has(:full) { @creases == old @creases }

  for edge in @creases[turn].bare_ends(axis) { @pinch_if_clean(turn, edge) }
}

fn Paper.pinch_if_clean(edit self, turn: Size, edge: Edge) {
  require turn < @creases.size
  claim @sheet == old @sheet and only_adds_presses(old @creases, @creases)
  claim every other, crease in @creases { other == turn or crease == (old @creases)[other] }

  press = Press.pinch(:edge(edge))
  extent = @extent_of(@creases[turn].line, press) catch _ { panic("the line runs to this edge") }
  if not @sheet.may_crease(@creases[turn].line, extent) { return }
  @creases[turn].step.presses.push(press)
  @creases[turn].extents.push(extent)

  // An extra pinch hides nothing, so each step still has the marks that it was lined up by.
  prove hides_nothing(@sheet, old @creases, @creases)
  prove every index, crease in @creases { follows_its_step(@sheet, @creases[..index], crease) } by {
    still_follows(@sheet, (old @creases)[..index], @creases[..index], (old @creases)[index])
  }
}

fn Paper.line_for(self, fold: Fold) -> Line {
  claim if succeeds { is_lined_up(@sheet, @creases, fold, result) }

  match fold {
    :edge_to_line(edge, trace) => {
      line = @line_of(trace) else fail Refusal.no_such_mark
      @halfway(edge, line.position(edge.axis) else fail Refusal.no_such_fold)
    }
    :edge_to_landmark(edge, landmark) => @halfway(edge, @locate(landmark).along(edge.axis))
    :pinch_to_pinch(lower, higher, edge) => {
      (from, to) = (@position_on(edge, lower), @position_on(edge, higher))
      if not from.is_below(to) { fail Refusal.no_such_fold }
      Line.square_to(edge.axis.other(), from.midway_to(to))
    }
    :square_to(axis, landmark) => Line.square_to(axis, @locate(landmark).along(axis))
    :through(start, end) =>
      Line.through(@locate(start), @locate(end)) else fail Refusal.no_such_fold
  }
}

fn Paper.halfway(self, edge: Edge, position: Ratio) -> Line {
  claim brings_edge_to(@sheet, result, edge, position)

  Line.square_to(edge.axis, @sheet.position_of(edge).midway_to(position))
}

// Returns how far along the edge a crease is, if it's square to that edge and was pressed there.
fn Paper.position_on(self, edge: Edge, index: Size) -> Ratio {
  claim if succeeds { is_pressed_on_edge(@creases, index, edge, result) }

  crease = @creases.get(index) else fail Refusal.no_such_mark
  if not (crease.step.presses.has(:pinch(:edge(edge))) or crease.is_full()) {
    fail Refusal.no_such_mark
  }

  crease.line.position(edge.axis.other()) else fail Refusal.no_such_fold
}

fn Paper.extent_of(self, line: Line, press: Press) -> Rect {
  claim if succeeds { is_extent_of(@sheet, @creases, line, press, result) }

  match press {
    :pinch(trace) => {
      other = @line_of(trace) else fail Refusal.no_such_mark
      center = line.crossing(other) else fail Refusal.no_such_mark
      if not @shows(trace, center) { fail Refusal.no_such_mark }
      @sheet.pinch_at(center)
    }
    :by_eye(center) => {
      if not (line.has(center) and @sheet.bounds.has(center)) { fail Refusal.nothing_pressed }
      @sheet.pinch_by_eye_at(center)
    }
    :full => @sheet.bounds.grown(@sheet.reach)
  }
}

// Returns where a landmark is, if it may be used.
pub fn Paper.locate(self, landmark: Landmark) -> Point {
  claim if succeeds { is_landmark_at(@sheet, @creases, landmark, result) }

  first = @line_of(landmark.first) else fail Refusal.no_such_mark
  second = @line_of(landmark.second) else fail Refusal.no_such_mark
  point = first.crossing(second) else fail Refusal.no_such_mark
  if not (@shows(landmark.first, point) and @shows(landmark.second, point)) {
    fail Refusal.no_such_mark
  }

  if not @sheet.limit.allows(first, second) { fail Refusal.too_shallow }
  point
}

// Returns none for a crease that hasn't been made.
pub fn Paper.line_of(self, trace: Trace) -> Line? {
  claim if result is some(line) { runs_along(@sheet, @creases, trace, line) }

  match trace {
    :edge(edge) => @sheet.line_of(edge)
    :crease(index) => (try @creases.get(index)).line
  }
}

// Returns true if a trace that exists can be seen at this point of its line.
fn Paper.shows(self, trace: Trace, point: Point) -> Bool {
  proved require any line: Line {
    runs_along(@sheet, @creases, trace, line) and is_on(line, point)
  }

  claim result == is_seen_at(@sheet, @creases, trace, point)

  @sheet.bounds.has_or_touches(point) and match trace {
    :edge(_) => true
    :crease(index) => @creases[index].extents.any(extent => extent.has(point))
  }
}
