// Finds a short sequence that lands exactly on the target.
import ./approach { Approach, approaches }
import ./chords {
  GridChord, chords_costing, folds_to_cross, grid_depth, grid_size, largest_denominator,
}
import ./direct { proposals }
import ./geometry { Axis }
import ./plan { Plan, lands_on }
import ./ratio { Ratio }
import ./recipe { Recipe }
import ./sheet { Sheet }
import ./sketch { Sketch, Vector }

// How many promising places for the crossing to try. About every other approach is one.
const places = 8

// The target is a share of the axis, strictly between 0 and 1. The search tries every two chords
// that take up to `effort` halvings each, and the crossings that are worked out from the fraction.
// Of the shortest sequences, it picks the one whose crossing is steepest.
pub fn find_exact(sheet: Sheet, axis: Axis, target: Ratio, effort: Int = grid_depth) -> Plan? {
  require 0 <= effort <= grid_depth
  claim if result is some(plan) {
    plan.paper.sheet == sheet and plan.axis == axis and lands_on(plan.paper, axis, target)
  }

  sketch = Sketch(sheet, axis)
  search_for(sheet, sketch, axis, target, effort, cost => chords_costing(sketch, cost))
}

// Returns what `find_exact` would for each target. The searches share one sketch and its chords.
pub fn find_each_exact(sheet: Sheet, axis: Axis, targets: [Ratio]) -> List<Plan?> {
  sketch = Sketch(sheet, axis)
  chords = List.filled_by(grid_depth + 1, cost => chords_costing(sketch, cost))
  targets.map(target => search_for(sheet, sketch, axis, target, grid_depth, cost => chords[cost]))
}

fn search_for(
  sheet: Sheet,
  sketch: Sketch,
  axis: Axis,
  target: Ratio,
  effort: Int,
  chords_for: fn(Int) -> List<GridChord>,
) -> Plan? {
  claim if result is some(plan) {
    plan.paper.sheet == sheet and plan.axis == axis and lands_on(plan.paper, axis, target)
  }

  var search = Search { sheet, axis, target }
  if target.denominator.magnitude.count_ones() == 1 { search.offer(:halving(target), 1.0) }

  ways = approaches(sketch, axis, target, places)
  search.cross_grid_chords(sketch, ways, effort, chords_for)
  search.cross_directly(sketch, ways)

  plan = try search.best
  if not (plan.is_exact(target) and plan.axis == axis and plan.paper.sheet == sheet) {
    panic("each recipe is worked out for this job")
  }

  plan
}

type Search { sheet: Sheet, axis: Axis, target: Ratio, best: Plan? = none, steepness: F64 = 0.0 }

fn Search.would_prefer(self, folds: Int, steepness: F64 = F64.infinity()) -> Bool {
  best = @best else return true
  (folds, -steepness) < (best.fold_count(), -@steepness)
}

// Keeps the recipe's plan if it's the best so far. The paper may refuse what the sketch let by.
fn Search.offer(edit self, recipe: Recipe, steepness: F64) {
  plan = recipe.plan(@sheet, @axis) catch _ { return }
  if @would_prefer(plan.fold_count(), steepness) {
    @best = plan
    @steepness = steepness
  }
}

// The chords that pass one approach's x, by their height there. Any two at a height cross on it.
type Column {
  approach: Approach,
  numerator: Int,
  denominator: Int,
  heights: Map<(Int, Int), List<GridChord>> = Map(),
}

// Returns none if chords on the grid can't cross there.
fn Column.of(approach: Approach) -> Column? {
  denominator = try approach.share.denominator.to_int()
  if denominator > largest_denominator { return none }
  Column { approach, numerator: try approach.share.numerator.to_int(), denominator }
}

fn Search.cross_grid_chords(
  edit self,
  sketch: Sketch,
  ways: [Approach],
  effort: Int,
  chords_for: fn(Int) -> List<GridChord>,
) {
  var columns = ways.filter_map(Column.of)
  for cost in 0..=effort {
    // A crossing takes at least the halvings for one of its chords, and one diagonal.
    columns.retain(column => @would_prefer(cost + 1 + column.approach.fold_count()))
    if columns.is_empty() { return }

    chords = chords_for(cost)
    for edit column in columns {
      for chord in chords { @add_to_column(sketch, edit column, chord) }
    }
  }
}

fn Search.add_to_column(edit self, sketch: Sketch, edit column: Column, chord: GridChord) {
  height = chord.height_at(column.numerator, column.denominator) else return
  center = Vector {
    x: F64(column.numerator) / F64(column.denominator),
    y: F64(height.0) / F64(height.1 * grid_size * column.denominator),
  }

  if not sketch.can_pinch(center, chord.heading()) { return }

  edit others = column.heights.get_or_insert(height, [])
  for other in others {
    @try_crossing(sketch, column.approach, center, other, chord)
    @try_crossing(sketch, column.approach, center, chord, other)
  }

  others.push(chord)
}

fn Search.try_crossing(
  edit self,
  sketch: Sketch,
  approach: Approach,
  center: Vector,
  first: GridChord,
  second: GridChord,
) {
  folds = folds_to_cross(first, second) + approach.fold_count()
  if not (second.is_diagonal() and @would_prefer(folds)) { return }

  steepness = sketch.rate_crossing(center, first.heading(), second.heading()) else return
  if @would_prefer(folds, steepness) {
    @offer(:crossing(first.chord(@axis), second.chord(@axis), approach.moves), steepness)
  }
}

fn Search.cross_directly(edit self, sketch: Sketch, ways: [Approach]) {
  for proposal in proposals(@sheet, sketch, @axis, ways) {
    if @would_prefer(proposal.folds, proposal.steepness) {
      @offer(proposal.recipe, proposal.steepness)
    }
  }
}
