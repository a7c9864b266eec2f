// Finds one short sequence that marks all of a sheet's divisions into equal parts.
import ./exact { find_each_exact, find_each_within }
import ./geometry { Axis }
import ./marking { Marking, Parts, shares }
import ./paper { Press }
import ./ratio { Ratio }
import ./recipe { has_room_at_edge, place_pinch }
import ./run { Run }
import ./sequence { Pinches, Sequence }
import ./sheet { Edge, Sheet }
import ./sketch { Sketch }

// These keep the hunt for stray pinches within the 10 seconds that dividing has. The longest search
// for 60 divisions takes 6,000,000 tries.
const most_trials = 40
const most_tries = 4_000_000

pub fn divide(sheet: Sheet, axis: Axis, parts: Parts) -> Marking {
  claim result.paper.sheet == sheet and result.axis == axis and result.parts == parts

  job = Job {
    axis,
    parts,
    runs: own_runs(sheet, axis, parts),
    pinches: possible_pinches(sheet, axis, parts),
  }

  sequence = job.without_stray_pinches(sheet, job.best_sequence())
  Marking(sheet, axis, parts, sequence.steps) catch _ {
    panic("each step uses marks that are there, and is pinched where there's room")
  }
}

// Returns where its own run would pinch each division, and then the opposite edge if that's free.
fn possible_pinches(sheet: Sheet, axis: Axis, parts: Parts) -> Pinches {
  far_edge = Edge.of(axis.other(), true)
  var pinches = Pinches()
  for index, share in shares(parts) {
    var presses: List<Press> = [place_pinch(sheet, axis, share) else continue]
    if has_room_at_edge(sheet, axis, share, far_edge) {
      presses.push_unique(:pinch(:edge(far_edge)))
    }

    pinches[index + 1] = presses
  }

  pinches
}

// Returns the run for each division that has one.
fn own_runs(sheet: Sheet, axis: Axis, parts: Parts) -> Map<Int, Run> {
  var runs = Map<Int, Run>()
  for index, found in find_each_exact(sheet, axis, shares(parts)) {
    if found is some(plan) { runs[index + 1] = Run(plan, parts, index + 1) }
  }

  runs
}

type Job { axis: Axis, parts: Parts, runs: Map<Int, Run>, pinches: Pinches }

// The lower cost is the better. It counts the divisions that are unmarked though they have a run of
// their own, then all that are unmarked, and then the folds.
fn Job.cost(self, sequence: Sequence) -> (Int, Int, Int) {
  missed = @runs.count((division, _) => not sequence.marks.has(division))
  (missed, @parts - 1 - sequence.marks.size, sequence.steps.size)
}

// The job as it would be with the opposite edge protected at each division in `spots`.
data Trial { job: Job, sketch: Sketch, spots: Set<Int> }

// Protects each pinch at an opposite edge in turn, and then each that those trials make instead.
// Returns the best sequence that has fewer such pinches than `first`, and is no worse in any way.
fn Job.without_stray_pinches(self, sheet: Sheet, first: Sequence) -> Sequence {
  if first.pinched_twice().is_empty() { return first }

  var best = first, tries = most_tries
  var trials: List<Trial> = [Trial { job: self, sketch: Sketch(sheet, @axis), spots: Set() }]
  var waiting = Deque<(Size, Int)>()  // an earlier trial, and one more spot to protect
  for division in first.pinched_twice() { waiting.push_back((0, division)) }

  while trials.size <= most_trials and waiting.pop_front() is some((earlier, division)) {
    spots = trials[earlier].spots.union(Set.of([division]))
    if trials.any(trial => trial.spots == spots) { continue }

    trials.push(trials[earlier].protecting(sheet, division, edit tries))
    found = trials[trials.size - 1].job.best_sequence()
    twice = found.pinched_twice()
    if @is_tidier(found, first)
        and (@cost(found), twice.size) < (@cost(best), best.pinched_twice().size) {
      // These are the pinches that the designer would see now, so they're tried next.
      for spot in twice { waiting.push_front((0, spot)) }
      best = found
    }

    if best.pinched_twice().is_empty() { continue }
    for spot in twice { waiting.push_back((trials.size - 1, spot)) }
  }

  best
}

fn Job.is_tidier(self, sequence: Sequence, other: Sequence) -> Bool {
  ((missed, unmarked, folds), most) = (@cost(sequence), @cost(other))
  sequence.pinched_twice().size < other.pinched_twice().size
    and missed <= most.0
    and unmarked <= most.1
    and folds <= most.2
}

// Only the runs that pinch the new spot have to be searched for again.
fn Trial.protecting(self, sheet: Sheet, spot: Int, edit tries: Int) -> Trial {
  (axis, parts) = (@job.axis, @job.parts)
  var next = Trial { ..self, sketch: @sketch.protecting_far_end(Ratio(spot, parts)) }
  _ = next.spots.add(spot)
  edit presses = next.job.pinches.get(spot) else panic("it was pinched twice")
  lost = presses.pop() else panic("it was pinched twice")

  stale =
    @job.runs.filter_map((division, run) => if run.presses(spot, lost) { division } else { none })
  targets = stale.map(division => Ratio(division, parts))
  for index, found in find_each_within(sheet, next.sketch, axis, targets, edit tries) {
    if found is some(plan) {
      next.job.runs[stale[index]] = Run(plan, parts, stale[index])
    } else {
      next.job.runs.retain((division, _) => division != stale[index])
    }
  }

  next
}

// Uses a pinch at an opposite edge only where these runs would do worse without it.
fn Job.best_sequence(self) -> Sequence {
  plain = @choose_runs(Map.of(@pinches.entry_list(), entry => (entry.key, copy entry.value[..1])))
  var best = @choose_runs(@pinches)
  if @cost(plain) <= @cost(best) { return plain }

  while @with_fewer_pinches(best) is some(tidier) { best = tidier }
  best
}

// Follows the run that leads to the best sequence, for as long as any marks something new.
fn Job.choose_runs(self, pinches: Pinches) -> Sequence {
  var sequence = Sequence(@axis, @parts, pinches)
  loop {
    choices = @runs.filter_map((division, run) => {
      if sequence.marks.has(division) { return none }
      (try sequence.following(run), run.steepness)
    })

    sequence = (choices.min_by(((next, steepness)) => (@cost(next), -steepness)) else break).0
  }

  sequence
}

// Tries the same runs without each pinch at an opposite edge. Returns none if all are needed.
fn Job.with_fewer_pinches(self, sequence: Sequence) -> Sequence? {
  var best = sequence
  for division, presses in sequence.pinches {
    if presses.size == 1 { continue }

    var pinches = copy best.pinches
    pinches[division] = [presses[0]]
    trial = @follow_again(best, pinches) else continue
    if @cost(trial) <= @cost(best) { best = trial }
  }

  if best.pinches == sequence.pinches { none } else { best }
}

fn Job.follow_again(self, earlier: Sequence, take pinches: Pinches) -> Sequence? {
  var sequence = Sequence(@axis, @parts, pinches)
  for division in earlier.followed {
    sequence = try sequence.following(@runs.get(division) else panic("it was followed before"))
  }

  sequence
}
