// Tries a division job again with some of its opposite pinches protected, in case other runs can do
// without them. divide.stet says why that's needed.
import ./exact { Budget, find_each_exact }
import ./job { Job }
import ./ratio { Ratio }
import ./run { Run }
import ./sequence { Sequence }
import ./sheet { Sheet }
import ./sketch { Sketch }

// These keep the trials within the 10 seconds that dividing has. The longest search for 60
// divisions takes 6,000,000 tries.
const most_trials = 40
const most_tries = 4_000_000

// The job as it would be if each division in `protected` had no room for an opposite pinch.
data Trial { job: Job, sketch: Sketch, protected: Set<Int> }

// This is the index of the trial that protects nothing more than the designer did.
const original = 0

// A trial that may be made. It protects what an earlier one did, and this division's pinch too.
data Idea { earlier: Size, division: Int }

// The trials may run out, so the pinches that the designer would see come first, each by itself.
type Agenda {
  urgent: List<Idea> = [],       // from a sequence that became the best, taken newest first
  later: Deque<Idea> = Deque(),  // from any sequence, taken oldest first
}

fn Agenda.add_urgent(edit self, best: Sequence) {
  for division in best.opposite_pinches() { @urgent.push(Idea { earlier: original, division }) }
}

fn Agenda.add_later(edit self, trial: Size, found: Sequence) {
  for division in found.opposite_pinches() { @later.push_back(Idea { earlier: trial, division }) }
}

fn Agenda.next(edit self) -> Idea? { @urgent.pop() else @later.pop_front() }

// Protects each opposite pinch of `first` in turn, and then each that those trials make instead.
// Returns the best sequence that's tidier than `first`, or else `first` itself.
pub fn tidiest_sequence(job: Job, sheet: Sheet, sketch: Sketch, first: Sequence) -> Sequence {
  if first.opposite_pinches().is_empty() { return first }

  var best = first, budget = Budget.tries(most_tries), agenda = Agenda {}
  var trials: List<Trial> = [Trial { job, sketch, protected: Set() }]
  agenda.add_later(original, first)
  while trials.size <= most_trials and agenda.next() is some(idea) {
    protected = trials[idea.earlier].protected.union(Set.of([idea.division]))
    if trials.any(trial => trial.protected == protected) { continue }

    trials.push(trials[idea.earlier].protecting(sheet, idea.division, edit budget))
    latest = trials.size - 1
    found = trials[latest].job.best_sequence()
    if is_tidier(job, found, first) and is_better(job, found, best) {
      best = found
      agenda.add_urgent(best)
    }

    if not best.opposite_pinches().is_empty() { agenda.add_later(latest, found) }
  }

  best
}

// A tidier sequence has fewer opposite pinches, and is no worse in any other way.
fn is_tidier(job: Job, sequence: Sequence, other: Sequence) -> Bool {
  sequence.opposite_pinches().size < other.opposite_pinches().size
    and job.cost(sequence).is_nowhere_above(job.cost(other))
}

// Among the tidier sequences, the opposite pinches only break a tie in cost.
fn is_better(job: Job, sequence: Sequence, other: Sequence) -> Bool {
  (job.cost(sequence), sequence.opposite_pinches().size)
    < (job.cost(other), other.opposite_pinches().size)
}

// Only the runs that make this division's opposite pinch have to be searched for again.
fn Trial.protecting(self, sheet: Sheet, division: Int, edit budget: Budget) -> Trial {
  (axis, parts) = (@job.axis, @job.parts)
  var next = Trial { ..self, sketch: @sketch.protecting_opposite_end(Ratio(division, parts)) }
  _ = next.protected.add(division)
  edit place = next.job.places.get(division) else panic("it had an opposite pinch")
  opposite = place.opposite.take() else panic("it had an opposite pinch")

  stale =
    @job.runs.filter_map((own, run) => if run.presses(division, opposite) { own } else { none })
  targets = stale.map(own => Ratio(own, parts))
  for index, found in find_each_exact(sheet, next.sketch, axis, targets, edit budget) {
    if found is some(plan) {
      next.job.runs[stale[index]] = Run(plan, parts, stale[index])
    } else {
      next.job.runs.retain((own, _) => own != stale[index])
    }
  }

  next
}
