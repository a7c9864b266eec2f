// Finds one short sequence that marks all of a sheet's divisions into equal parts.
import ./exact { Budget, find_each_exact }
import ./geometry { Axis }
import ./marking { Marking, Parts, shares }
import ./paper { Press }
import ./ratio { Ratio }
import ./recipe { has_room_at_edge, place_pinch }
import ./run { Run }
import ./sequence { Place, Places, Sequence }
import ./sheet { Edge, Sheet }
import ./sketch { Sketch }

// These keep the hunt for stray pinches within the 10 seconds that dividing has. The longest search
// for 60 divisions takes 6,000,000 tries.
const most_trials = 40
const most_tries = 4_000_000

pub fn divide(sheet: Sheet, axis: Axis, parts: Parts) -> Marking {
  claim result.paper.sheet == sheet and result.axis == axis and result.parts == parts

  sketch = Sketch(sheet, axis)
  job = Job {
    axis,
    parts,
    runs: own_runs(sheet, sketch, axis, parts),
    places: possible_places(sheet, axis, parts),
  }

  sequence = job.without_stray_pinches(sheet, sketch, job.best_sequence())
  Marking(sheet, axis, parts, sequence.steps) catch _ {
    panic("each step uses marks that are there, and is pinched where there's room")
  }
}

// Gives each division that has room an opposite pinch too, if that has room.
fn possible_places(sheet: Sheet, axis: Axis, parts: Parts) -> Places {
  opposite_edge = Edge.of(axis.other(), true)
  opposite = Press.pinch(:edge(opposite_edge))
  var places = Places()
  for index, share in shares(parts) {
    usual = place_pinch(sheet, axis, share) else continue
    has_opposite = usual != opposite and has_room_at_edge(sheet, axis, share, opposite_edge)
    places[index + 1] = Place { usual, opposite: if has_opposite { opposite } else { none } }
  }

  places
}

// Returns the run for each division that has one.
fn own_runs(sheet: Sheet, sketch: Sketch, axis: Axis, parts: Parts) -> Map<Int, Run> {
  var runs = Map<Int, Run>(), budget = Budget.unlimited
  for index, found in find_each_exact(sheet, sketch, axis, shares(parts), edit budget) {
    if found is some(plan) { runs[index + 1] = Run(plan, parts, index + 1) }
  }

  runs
}

type Job { axis: Axis, parts: Parts, runs: Map<Int, Run>, places: Places }

// The lower cost is the better, and an earlier field outweighs those after it.
data Cost {
  missed: Int,  // the divisions that are unmarked though they have a run of their own
  unmarked: Int,
  folds: Int,
}

Cost is Ordered

fn Cost.is_nowhere_above(self, other: Cost) -> Bool {
  @missed <= other.missed and @unmarked <= other.unmarked and @folds <= other.folds
}

fn Job.cost(self, sequence: Sequence) -> Cost {
  Cost {
    missed: @runs.count((division, _) => not sequence.marks.has(division)),
    unmarked: @parts - 1 - sequence.marks.size,
    folds: sequence.steps.size,
  }
}

// The job as it would be with the opposite edge protected at each division in `spots`.
data Trial { job: Job, sketch: Sketch, spots: Set<Int> }

// Protects each pinch at an opposite edge in turn, and then each that those trials make instead.
// Returns the best sequence that has fewer such pinches than `first`, and is no worse in any way.
fn Job.without_stray_pinches(self, sheet: Sheet, sketch: Sketch, first: Sequence) -> Sequence {
  if first.opposite_pinches().is_empty() { return first }

  var best = first, budget = Budget.tries(most_tries)
  var trials: List<Trial> = [Trial { job: self, sketch, spots: Set() }]
  var waiting = Deque<(Size, Int)>()  // an earlier trial, and one more spot to protect
  for division in first.opposite_pinches() { waiting.push_back((0, division)) }

  while trials.size <= most_trials and waiting.pop_front() is some((earlier, division)) {
    spots = trials[earlier].spots.union(Set.of([division]))
    if trials.any(trial => trial.spots == spots) { continue }

    trials.push(trials[earlier].protecting(sheet, division, edit budget))
    found = trials[trials.size - 1].job.best_sequence()
    twice = found.opposite_pinches()
    if @is_tidier(found, first)
        and (@cost(found), twice.size) < (@cost(best), best.opposite_pinches().size) {
      // These are the pinches that the designer would see now, so they're tried next.
      for spot in twice { waiting.push_front((0, spot)) }
      best = found
    }

    if best.opposite_pinches().is_empty() { continue }
    for spot in twice { waiting.push_back((trials.size - 1, spot)) }
  }

  best
}

fn Job.is_tidier(self, sequence: Sequence, other: Sequence) -> Bool {
  sequence.opposite_pinches().size < other.opposite_pinches().size
    and @cost(sequence).is_nowhere_above(@cost(other))
}

// Only the runs that pinch the new spot have to be searched for again.
fn Trial.protecting(self, sheet: Sheet, spot: Int, edit budget: Budget) -> Trial {
  (axis, parts) = (@job.axis, @job.parts)
  var next = Trial { ..self, sketch: @sketch.protecting_far_end(Ratio(spot, parts)) }
  _ = next.spots.add(spot)
  edit place = next.job.places.get(spot) else panic("it had an opposite pinch")
  lost = place.opposite.take() else panic("it had an opposite pinch")

  stale =
    @job.runs.filter_map((division, run) => if run.presses(spot, lost) { division } else { none })
  targets = stale.map(division => Ratio(division, parts))
  for index, found in find_each_exact(sheet, next.sketch, axis, targets, edit budget) {
    if found is some(plan) {
      next.job.runs[stale[index]] = Run(plan, parts, stale[index])
    } else {
      next.job.runs.retain((division, _) => division != stale[index])
    }
  }

  next
}

// Uses an opposite pinch only where these runs would do worse without it.
fn Job.best_sequence(self) -> Sequence {
  plain =
    @choose_runs(Map.of(@places.entry_list(), entry => (entry.key, entry.value.without_opposite())))
  var best = @choose_runs(@places)
  if @cost(plain) <= @cost(best) { return plain }

  while @with_fewer_opposites(best) is some(tidier) { best = tidier }
  best
}

// Follows the run that leads to the best sequence, for as long as any marks something new.
fn Job.choose_runs(self, places: Places) -> Sequence {
  var sequence = Sequence(@axis, @parts, places)
  loop {
    choices = @runs.filter_map((division, run) => {
      if sequence.marks.has(division) { return none }
      (try sequence.following(run), run.steepness)
    })

    sequence = (choices.min_by(((next, steepness)) => (@cost(next), -steepness)) else break).0
  }

  sequence
}

// Follows the same runs without each opposite pinch in turn. Returns none if all are needed.
fn Job.with_fewer_opposites(self, sequence: Sequence) -> Sequence? {
  var best = sequence
  for division, place in sequence.places {
    if place.opposite is none { continue }

    var places = copy best.places
    places[division] = place.without_opposite()
    without = @follow_again(best, places) else continue
    if @cost(without) <= @cost(best) { best = without }
  }

  if best.places == sequence.places { none } else { best }
}

fn Job.follow_again(self, earlier: Sequence, take places: Places) -> Sequence? {
  var sequence = Sequence(@axis, @parts, places)
  for division in earlier.followed {
    sequence = try sequence.following(@runs.get(division) else panic("it was followed before"))
  }

  sequence
}
