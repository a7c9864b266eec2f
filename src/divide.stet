// Finds one short sequence that marks all of a sheet's divisions into equal parts.
import ./geometry { Axis }
import ./marking { Marking, Parts, shares }
import ./paper { Press }
import ./recipe { has_room_at_edge, place_pinch }
import ./sequence { Pinches, Sequence }
import ./sheet { Edge, Sheet }

pub fn divide(sheet: Sheet, axis: Axis, parts: Parts, wants_crease: Bool = false) -> Marking {
  claim result.paper.sheet == sheet and result.axis == axis and result.parts == parts

  job = Job { axis, parts }
  sequence = job.without_spare_pinches(Sequence(axis, parts, possible_pinches(sheet, axis, parts)))
  Marking(sheet, axis, parts, sequence.steps, wants_crease) catch _ {
    panic("each step uses marks that are there, and is pinched where there's room")
  }
}

// Returns where its own run would pinch each division, and then the opposite edge if that's free.
fn possible_pinches(sheet: Sheet, axis: Axis, parts: Parts) -> Pinches {
  far_edge = Edge.of(axis.other(), true)
  var pinches = Pinches()
  for index, share in shares(parts) {
    var presses: List<Press> = [place_pinch(sheet, axis, share) else continue]
    if has_room_at_edge(sheet, axis, share, far_edge) {
      presses.push_unique(:pinch(:edge(far_edge)))
    }

    pinches[index + 1] = presses
  }

  pinches
}

type Job { axis: Axis, parts: Parts }

// The lower cost is the better: more divisions come first, and then fewer folds.
fn Job.cost(self, sequence: Sequence) -> (Int, Int) {
  (@parts - sequence.marks.size, sequence.steps.size)
}

// Takes away each pinch at an opposite edge that the sequence does as well without.
fn Job.without_spare_pinches(self, take sequence: Sequence) -> Sequence {
  var best = sequence
  for division in best.pinches.keys() {
    var pinches = copy best.pinches
    edit presses = pinches.get(division) else panic("it's one of the keys")
    if presses.size == 1 { continue }
    presses.truncate(1)

    trial = Sequence(@axis, @parts, pinches)
    if @cost(trial) <= @cost(best) { best = trial }
  }

  best
}
