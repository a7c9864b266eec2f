// Finds a short sequence that lands exactly on the target.
import ./approach { Approach, approaches }
import ./chords { GridChord, chords_costing, folds_to_cross, grid_depth, largest_denominator }
import ./direct { proposals }
import ./fixed { Fixed }
import ./geometry { Axis }
import ./plan { Plan, lands_on }
import ./ratio { Ratio }
import ./recipe { Recipe }
import ./sheet { Sheet }
import ./sketch { Sketch, Vector }

// How many promising places for the crossing to try. About every other approach is one.
const places = 8

// Listing a chord takes about as long as trying it at this many places.
const tries_to_list = 8

// How much more the searches may do. Trying a chord at one place is one try.
pub type Budget = unlimited | tries(left: Int)

// Returns false if there weren't enough. The budget is then overdrawn, and refuses all later work.
fn Budget.spend(edit self, tries: Int) -> Bool {
  :tries(left) = self else return true
  self = :tries(left - tries)
  left >= tries
}

// The target is a share of the axis, strictly between 0 and 1. The search tries every two chords
// that take up to `effort` halvings each, and the crossings that are worked out from the fraction.
// Of the shortest sequences, it picks the one whose crossing is steepest.
pub fn find_exact(sheet: Sheet, axis: Axis, target: Ratio, effort: Int = grid_depth) -> Plan? {
  require 0 <= effort <= grid_depth
  claim if result is some(plan) {
    plan.paper.sheet == sheet and plan.axis == axis and lands_on(plan.paper, axis, target)
  }

  var budget = Budget.unlimited
  find_each_exact(sheet, Sketch(sheet, axis), axis, [target], edit budget, effort)[0]
}

// Searches for several targets at once. Their approaches mostly lead back to the same few places,
// and the chords are crossed just once at each. The longer chords are left out if the budget runs
// out. The sketch may protect more than the sheet does.
pub fn find_each_exact(
  sheet: Sheet,
  sketch: Sketch,
  axis: Axis,
  targets: [Ratio],
  edit budget: Budget,
  effort: Int = grid_depth,
) -> List<Plan?> {
  require 0 <= effort <= grid_depth
  claim result.size == targets.size
  claim every index, found in result { is_answer(found, sheet, axis, targets[index]) }

  var searches = targets.map(target => Search(sheet, sketch, axis, target))
  cross_grid_chords(edit searches, sketch, effort, edit budget)
  for edit search in searches { search.cross_directly(sketch) }

  List.filled_by(targets.size, index => checked(searches[index].best, sheet, axis, targets[index]))
}

spec fn is_answer(found: Plan?, sheet: Sheet, axis: Axis, target: Ratio) -> Bool {
  if found is some(plan) {
    plan.paper.sheet == sheet and plan.axis == axis and lands_on(plan.paper, axis, target)
  }
}

fn checked(found: Plan?, sheet: Sheet, axis: Axis, target: Ratio) -> Plan? {
  claim is_answer(result, sheet, axis, target)

  plan = try found
  if not (plan.is_exact(target) and plan.axis == axis and plan.paper.sheet == sheet) {
    panic("each recipe is worked out for this job")
  }

  plan
}

type Search {
  sheet: Sheet,
  axis: Axis,
  ways: List<Approach>,
  best: Plan? = none,
  steepness: F64 = 0.0,
}

fn Search.new(sheet: Sheet, sketch: Sketch, axis: Axis, target: Ratio) -> Search {
  var search = Search { sheet, axis, ways: approaches(sketch, axis, target, places) }
  if target.denominator.magnitude.count_ones() == 1 { search.offer(:halving(target), 1.0) }
  search
}

fn Search.would_prefer(self, folds: Int, steepness: F64 = F64.infinity()) -> Bool {
  best = @best else return true
  (folds, -steepness) < (best.fold_count(), -@steepness)
}

// Keeps the recipe's plan if it's the best so far. The paper may refuse what the sketch let by.
fn Search.offer(edit self, recipe: Recipe, steepness: F64) {
  plan = recipe.plan(@sheet, @axis) catch _ { return }
  if @would_prefer(plan.fold_count(), steepness) {
    @best = plan
    @steepness = steepness
  }
}

// An approach, and the index of the search that it's for.
data Lead { search: Size, approach: Approach }

// The chords that pass one x, by their height there. Any two at a height cross on it.
type Column {
  numerator: Int,
  denominator: Int,
  x: Fixed,
  leads: List<Lead> = [],  // those that start from this x
  heights: Map<(Int, Int), List<GridChord>> = Map(),
}

// Returns none if chords on the grid can't cross there.
fn Column.of(share: Ratio) -> Column? {
  denominator = try share.denominator.to_int()
  if denominator > largest_denominator { return none }
  Column { numerator: try share.numerator.to_int(), denominator, x: fixed.of(share) }
}

fn columns_for(searches: [Search]) -> List<Column> {
  var columns = Map<Ratio, Column>()
  for index, search in searches {
    for approach in search.ways {
      column = Column.of(approach.share) else continue
      columns.get_or_insert(approach.share, column).leads.push(Lead { search: index, approach })
    }
  }

  columns.values()
}

fn cross_grid_chords(edit searches: [Search], sketch: Sketch, effort: Int, edit budget: Budget) {
  var columns = columns_for(searches)
  for cost in 0..=effort {
    // A crossing takes at least the halvings for one of its chords, and one diagonal.
    for edit column in columns {
      column.leads.retain(
        lead => searches[lead.search].would_prefer(cost + 1 + lead.approach.fold_count())
      )
    }

    columns.retain(column => not column.leads.is_empty())
    if columns.is_empty() { return }

    chords = chords_costing(sketch, cost)
    if not budget.spend(chords.size * (columns.size + tries_to_list)) { return }

    for edit column in columns {
      for chord in chords { add_to_column(edit searches, sketch, edit column, chord) }
    }
  }
}

fn add_to_column(edit searches: [Search], sketch: Sketch, edit column: Column, chord: GridChord) {
  height = chord.height_at(column.numerator, column.denominator) else return
  center = chord.point_at(column.x)
  if not sketch.can_pinch(center, chord.heading()) { return }

  edit others = column.heights.get_or_insert(height, [])
  for other in others {
    try_crossing(edit searches, sketch, column.leads, center, other, chord)
    try_crossing(edit searches, sketch, column.leads, center, chord, other)
  }

  others.push(chord)
}

fn try_crossing(
  edit searches: [Search],
  sketch: Sketch,
  leads: [Lead],
  center: Vector,
  first: GridChord,
  second: GridChord,
) {
  to_cross = folds_to_cross(first, second)
  is_wanted =
    leads.any(lead => searches[lead.search].would_prefer(to_cross + lead.approach.fold_count()))
  if not (second.is_diagonal() and is_wanted) { return }

  steepness = sketch.rate_crossing(center, first.heading(), second.heading()) else return
  for lead in leads {
    edit search = searches[lead.search]
    if search.would_prefer(to_cross + lead.approach.fold_count(), steepness) {
      (axis, moves) = (search.axis, lead.approach.moves)
      search.offer(:crossing(first.chord(axis), second.chord(axis), moves), steepness)
    }
  }
}

fn Search.cross_directly(edit self, sketch: Sketch) {
  for proposal in proposals(@sheet, sketch, @axis, @ways) {
    if @would_prefer(proposal.folds, proposal.steepness) {
      @offer(proposal.recipe, proposal.steepness)
    }
  }
}
