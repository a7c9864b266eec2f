// Chooses which of the divisions' own runs to follow, and which opposite pinches those need. It
// never searches for a run, so it's quick enough to be repeated for each trial.
import ./geometry { Axis }
import ./marking { Parts }
import ./run { Run }
import ./sequence { Places, Sequence }

// `runs` has the run for each division that has one of its own.
pub data Job { axis: Axis, parts: Parts, runs: Map<Int, Run>, places: Places }

// The lower cost is the better, and an earlier field outweighs those after it.
pub data Cost {
  missed: Int,  // the divisions that are unmarked though they have a run of their own
  unmarked: Int,
  folds: Int,
}

pub Cost is Ordered

pub fn Cost.is_nowhere_above(self, other: Cost) -> Bool {
  @missed <= other.missed and @unmarked <= other.unmarked and @folds <= other.folds
}

pub fn Job.cost(self, sequence: Sequence) -> Cost {
  Cost {
    missed: @runs.count((division, _) => not sequence.marks.has(division)),
    unmarked: @parts - 1 - sequence.marks.size,
    folds: sequence.steps.size,
  }
}

// Uses an opposite pinch only where these runs would do worse without it. Which ones help isn't
// known in advance, so it starts with all of them, and then takes them away one by one.
pub fn Job.best_sequence(self) -> Sequence {
  plain =
    @choose_runs(Map.of(@places.entry_list(), entry => (entry.key, entry.value.without_opposite())))
  var best = @choose_runs(@places)
  if @cost(plain) <= @cost(best) { return plain }

  while @with_fewer_opposites(best) is some(tidier) { best = tidier }
  best
}

// Follows the run that leads to the best sequence, for as long as any marks something new.
fn Job.choose_runs(self, places: Places) -> Sequence {
  var sequence = Sequence(@axis, @parts, places)
  loop {
    choices = @runs.filter_map((division, run) => {
      if sequence.marks.has(division) { return none }
      (try sequence.following(run), run.steepness)
    })

    sequence = (choices.min_by(((next, steepness)) => (@cost(next), -steepness)) else break).0
  }

  sequence
}

// Follows the same runs without each opposite pinch in turn. Returns none if all are needed.
fn Job.with_fewer_opposites(self, sequence: Sequence) -> Sequence? {
  var best = sequence
  for division, place in sequence.places {
    if place.opposite is none { continue }

    var places = copy best.places
    places[division] = place.without_opposite()
    without = @follow_again(best, places) else continue
    if @cost(without) <= @cost(best) { best = without }
  }

  if best.places == sequence.places { none } else { best }
}

fn Job.follow_again(self, earlier: Sequence, take places: Places) -> Sequence? {
  var sequence = Sequence(@axis, @parts, places)
  for division in earlier.followed {
    sequence = try sequence.following(@runs.get(division) else panic("it was followed before"))
  }

  sequence
}
