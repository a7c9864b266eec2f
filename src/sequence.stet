// The steps that divide a sheet, while they're being written. A division is known here by how many
// parts it is from the near edge. The paper checks the steps later, so nothing here is trusted.
import ./geometry { Axis, Line }
import ./marking { Parts }
import ./paper { Fold, Press, Step }
import ./run { Run, renumbered }
import ./sheet { Edge }

// Where a division is pinched. `usual` is where its own run would pinch it. If that's at an edge,
// it may get an opposite pinch too, at the other end of its line.
pub data Place { usual: Press, opposite: Press? }

// The place for each division that may be marked.
pub type Places = Map<Int, Place>

pub fn Place.without_opposite(self) -> Place { Place { usual: @usual, opposite: none } }

fn Place.has(self, press: Press) -> Bool { @usual == press or @opposite == press }

fn Place.presses(self) -> List<Press> {
  if @opposite is some(press) { [@usual, press] } else { [@usual] }
}

pub type Sequence {
  axis: Axis,
  parts: Parts,
  pub readonly places: Places,
  pub readonly marks: Map<Int, Size> = Map(),  // the step that marks each division
  guides: Map<Line, Size> = Map(),  // the step that folds each other line
  pub readonly followed: List<Int> = [],  // the divisions whose own runs were followed, in order
  pub readonly steps: List<Step> = [],
}

// Starts with all of the divisions that need no guides.
pub fn Sequence.new(axis: Axis, parts: Parts, take places: Places) -> Sequence {
  var sequence = Sequence { axis, parts, places }
  sequence.fill_in()
  sequence
}

// Goes on by the run's steps until its division is marked, leaving out those that have been made.
// Returns none if the run needs a division to be pinched where this sequence doesn't pinch it.
pub fn Sequence.following(self, run: Run) -> Sequence? {
  var next = copy self, numbers = List<Size>()
  for borrowed in run.steps {
    if next.marks.has(run.division) { break }

    step = renumbered(borrowed.step, numbers)
    numbers.push(
      if borrowed.division is some(division) {
        try next.reach(division, step)
      } else {
        next.add_guide(borrowed.line, step)
      }
    )
  }

  next.followed.push(run.division)
  next
}

// Returns the marked divisions that have an opposite pinch, lowest first.
pub fn Sequence.opposite_pinches(self) -> List<Int> {
  @marks.keys().filter(division => @places.get(division)?.opposite is not none).sorted()
}

// Returns the step that marks the division, which is this one if there's none yet.
fn Sequence.reach(edit self, division: Int, step: Step) -> Size? {
  place = try @places.get(division)
  if not step.presses.all(press => place.has(press)) { return none }
  if not @marks.has(division) {
    @mark(division, step.fold)
    @fill_in()
  }

  try @marks.get(division)
}

// An earlier guide on the same line takes this step's pinches too, unless one of them crosses a
// line that wasn't there at its turn.
fn Sequence.add_guide(edit self, line: Line, take step: Step) -> Size {
  if @guides.get(line) is some(earlier)
      and not step.presses.any(press => press is :pinch(:crease(crossed)) and crossed > earlier) {
    for press in step.presses { @steps[earlier].presses.push_unique(press) }
    return earlier
  }

  @guides[line] = @steps.size
  @steps.push(step)
  @steps.size - 1
}

// Marks the lowest division that lies midway between two marks, until there's none left.
fn Sequence.fill_in(edit self) {
  while @lowest_midway() is some((division, fold)) { @mark(division, fold) }
}

fn Sequence.mark(edit self, division: Int, take fold: Fold) {
  place = @places.get(division) else panic("only a division that has room is marked")
  @marks[division] = @steps.size
  @steps.push(Step { fold, presses: place.presses() })
}

fn Sequence.lowest_midway(self) -> (Int, Fold)? {
  for division in 1..@parts {
    if @marks.has(division) or not @places.has(division) { continue }
    fold = (@fold_from_edge(division) else @fold_between_pinches(division)) else continue
    return (division, fold)
  }

  none
}

// Only the nearer edge can do, since the other would have to land off the sheet.
fn Sequence.fold_from_edge(self, division: Int) -> Fold? {
  is_far = 2 * division > @parts
  landing = if is_far { 2 * division - @parts } else { 2 * division }
  edge = Edge.of(@axis, is_far)
  if landing == @parts { return :edge_to_line(edge, :edge(Edge.far(@axis))) }
  :edge_to_line(edge, :crease(try @marks.get(landing)))
}

// Chooses the closest two pinches that are at the same edge.
fn Sequence.fold_between_pinches(self, division: Int) -> Fold? {
  for gap in 1..min(division, @parts - division) {
    lower = @marks.get(division - gap) else continue
    higher = @marks.get(division + gap) else continue
    for press in @steps[lower].presses {
      if press is :pinch(:edge(edge)) and @steps[higher].presses.has(press) {
        return :pinch_to_pinch(lower, higher, edge)
      }
    }
  }

  none
}
