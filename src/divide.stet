// Finds one short sequence that marks all of a sheet's divisions into equal parts.
import ./exact { find_each_exact }
import ./geometry { Axis }
import ./marking { Marking, Parts, shares }
import ./paper { Press }
import ./recipe { has_room_at_edge, place_pinch }
import ./run { Run }
import ./sequence { Pinches, Sequence }
import ./sheet { Edge, Sheet }

pub fn divide(sheet: Sheet, axis: Axis, parts: Parts, wants_crease: Bool = false) -> Marking {
  claim result.paper.sheet == sheet and result.axis == axis and result.parts == parts

  job = Job { axis, parts, runs: own_runs(sheet, axis, parts) }
  sequence = job.best_sequence(possible_pinches(sheet, axis, parts))
  Marking(sheet, axis, parts, sequence.steps, wants_crease) catch _ {
    panic("each step uses marks that are there, and is pinched where there's room")
  }
}

// Returns where its own run would pinch each division, and then the opposite edge if that's free.
fn possible_pinches(sheet: Sheet, axis: Axis, parts: Parts) -> Pinches {
  far_edge = Edge.of(axis.other(), true)
  var pinches = Pinches()
  for index, share in shares(parts) {
    var presses: List<Press> = [place_pinch(sheet, axis, share) else continue]
    if has_room_at_edge(sheet, axis, share, far_edge) {
      presses.push_unique(:pinch(:edge(far_edge)))
    }

    pinches[index + 1] = presses
  }

  pinches
}

// Returns the run for each division that has one.
fn own_runs(sheet: Sheet, axis: Axis, parts: Parts) -> Map<Int, Run> {
  var runs = Map<Int, Run>()
  for index, found in find_each_exact(sheet, axis, shares(parts)) {
    if found is some(plan) { runs[index + 1] = Run(plan, parts, index + 1) }
  }

  runs
}

type Job { axis: Axis, parts: Parts, runs: Map<Int, Run> }

// The lower cost is the better. It counts the divisions that are unmarked though they have a run of
// their own, then all that are unmarked, and then the folds.
fn Job.cost(self, sequence: Sequence) -> (Int, Int, Int) {
  missed = @runs.count((division, _) => not sequence.marks.has(division))
  (missed, @parts - 1 - sequence.marks.size, sequence.steps.size)
}

// Uses a pinch at an opposite edge only where the sequence would be worse without it.
fn Job.best_sequence(self, pinches: Pinches) -> Sequence {
  plain = @choose_runs(Map.of(pinches.entry_list(), entry => (entry.key, copy entry.value[..1])))
  var best = @choose_runs(pinches)
  if @cost(plain) <= @cost(best) { return plain }

  while @with_fewer_pinches(best) is some(tidier) { best = tidier }
  best
}

// Follows the run that leads to the best sequence, for as long as any marks something new.
fn Job.choose_runs(self, pinches: Pinches) -> Sequence {
  var sequence = Sequence(@axis, @parts, pinches)
  loop {
    choices = @runs.filter_map((division, run) => {
      if sequence.marks.has(division) { return none }
      (try sequence.following(run), run.steepness)
    })

    sequence = (choices.min_by(((next, steepness)) => (@cost(next), -steepness)) else break).0
  }

  sequence
}

// Tries the same runs without each pinch at an opposite edge. Returns none if all are needed.
fn Job.with_fewer_pinches(self, sequence: Sequence) -> Sequence? {
  var best = sequence
  for division, presses in sequence.pinches {
    if presses.size == 1 { continue }

    var pinches = copy best.pinches
    pinches[division] = [presses[0]]
    trial = @follow_again(best, pinches) else continue
    if @cost(trial) <= @cost(best) { best = trial }
  }

  if best.pinches == sequence.pinches { none } else { best }
}

fn Job.follow_again(self, earlier: Sequence, take pinches: Pinches) -> Sequence? {
  var sequence = Sequence(@axis, @parts, pinches)
  for division in earlier.followed {
    sequence = try sequence.following(@runs.get(division) else panic("it was followed before"))
  }

  sequence
}
