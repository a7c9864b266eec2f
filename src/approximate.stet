// Finds sequences that are shorter than the exact one, and land near the target.
import ./chords { GridChord, chords_costing, folds_to_cross }
import ./fixed
import ./geometry { Axis }
import ./plan { Plan, lands_on }
import ./ratio { Ratio }
import ./recipe { Recipe }
import ./sheet { Edge, Sheet }
import ./sketch { Sketch }

// On a bare sheet, this many folds come within 1/256 of any target that isn't right beside an edge.
const most_simple_folds = 7

// The plan is for this job, misses the target, and takes fewer folds than any exact one that's
// given.
pub spec fn approximates(
  plan: Plan,
  sheet: Sheet,
  axis: Axis,
  target: Ratio,
  exact: Plan?,
) -> Bool {
  plan.paper.sheet == sheet
    and plan.axis == axis
    and not lands_on(plan.paper, axis, target)
    and if exact is some(longer) { plan.paper.creases.size < longer.paper.creases.size }
}

// Returns plans with fewer folds than `exact`, the simplest first. Each is closer than the last.
pub fn approximations(sheet: Sheet, axis: Axis, target: Ratio, exact: Plan?) -> List<Plan> {
  claim every plan in result { approximates(plan, sheet, axis, target, exact) }
  claim every plan in result { plan.fold_count() <= 7 }

  most_folds = if exact is some(plan) {
    min(plan.fold_count() - 1, most_simple_folds)
  } else {
    most_simple_folds
  }

  var shortlist = Shortlist { sheet, axis, target, goal: target.to_float(), most_folds }
  shortlist.try_halvings()
  shortlist.try_crossings(Sketch(sheet, axis))

  var kept = List<Plan>()
  for folds in 1..=most_folds {
    plan = (shortlist.closest.get(folds) else continue).plan
    if kept.last() is some(last)
        and not plan.error(target).abs().is_below(last.error(target).abs()) {
      continue
    }

    kept.push(plan)
  }

  kept
}

// A steeper crossing breaks a tie in distance.
data Score { distance: F64, steepness: F64 }
data Entry { plan: Plan, score: Score }

// `closest` has the best plan so far for each number of folds.
type Shortlist {
  sheet: Sheet,
  axis: Axis,
  target: Ratio,
  goal: F64,  // the target as a float
  most_folds: Int,
  closest: Map<Int, Entry> = Map(),
}
  claim every folds, entry in @closest {
    entry.plan.paper.creases.size == folds
      and approximates(entry.plan, @sheet, @axis, @target, none)
  }

fn Shortlist.would_prefer(self, folds: Int, score: Score) -> Bool {
  best = (@closest.get(folds) else return true).score
  (score.distance, -score.steepness) < (best.distance, -best.steepness)
}

fn Shortlist.offer(edit self, recipe: Recipe, score: Score) {
  plan = recipe.plan(@sheet, @axis) catch _ { return }
  if plan.is_exact(@target) { return }
  @closest[plan.fold_count()] = Entry { plan, score }
}

fn Shortlist.try_halvings(edit self) {
  for folds in 1..=@most_folds {
    parts = 1 << folds
    for odd in 1..parts by 2 {
      score = Score { distance: (F64(odd) / F64(parts) - @goal).abs(), steepness: 1.0 }
      if @would_prefer(folds, score) { @offer(:halving(Ratio(odd, parts)), score) }
    }
  }
}

fn Shortlist.try_crossings(edit self, sketch: Sketch) {
  // Besides halvings, a crossing takes a diagonal, and a fold to carry it to an edge.
  var chords = List<GridChord>()
  for cost in 0..=@most_folds - 2 { chords.append(chords_costing(sketch, cost)) }

  for second in chords.filter(chord => chord.is_diagonal()) {
    for first in chords { @try_crossing(sketch, first, second) }
  }
}

// Tries each way to go on from the crossing. After `count` moves, a crossing at x has become
// (x + choices) / 2^count, where each binary digit of `choices` says which edge was brought over.
fn Shortlist.try_crossing(edit self, sketch: Sketch, first: GridChord, second: GridChord) {
  (numerator, denominator) = first.crossing_x(second) else return
  folds = folds_to_cross(first, second)
  if folds >= @most_folds { return }

  center = first.point_at(fixed.quotient(numerator, denominator))
  steepness = sketch.rate_crossing(center, first.heading(), second.heading()) else return
  for count in 0..=@most_folds - folds {
    for choices in 0..(1 << count) {
      share = F64(numerator + choices * denominator) / F64(denominator << count)
      score = Score { distance: (share - @goal).abs(), steepness }
      if @would_prefer(folds + max(count, 1), score)
          and has_room(sketch, numerator, denominator, count, choices) {
        moves = List.filled_by(count, index => Edge.of(@axis, (choices >> index) % 2 == 1))
        @offer(:crossing(first.chord(@axis), second.chord(@axis), moves), score)
      }
    }
  }
}

fn has_room(sketch: Sketch, numerator: Int, denominator: Int, count: Int, choices: Int) -> Bool {
  for done in min(count, 1)..=count {
    share = Ratio(numerator + choices % (1 << done) * denominator, denominator << done)
    if not sketch.has_room_at_x(share) { return false }
  }

  true
}
