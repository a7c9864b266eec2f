// Finds one short sequence that marks all of a sheet's divisions into equal parts.
//
// An opposite pinch is a second one on a division, at the other end of its line. Needless ones are
// dropped in two stages, because there are two ways to come by one:
// 1. Every division is offered one, in case it lets two pinches be brought together. job.stet takes
//    away each that the chosen runs can do without.
// 2. A run may end a diagonal at one, since each was searched for with no thought for them. The
//    first stage has to keep that pinch, though another run may be as short without it. trials.stet
//    searches for such runs. That's slow, so it's limited, and is only tried on what the first
//    stage leaves.
import ./exact { Budget, find_each_exact }
import ./geometry { Axis }
import ./job { Job }
import ./marking { Marking, Parts, shares }
import ./paper { Press }
import ./room { has_room_at_edge, place_pinch }
import ./run { Run }
import ./sequence { Place, Places }
import ./sheet { Edge, Sheet }
import ./sketch { Sketch }
import ./trials { tidiest_sequence }

pub fn divide(sheet: Sheet, axis: Axis, parts: Parts) -> Marking {
  claim result.paper.sheet == sheet and result.axis == axis and result.parts == parts

  sketch = Sketch(sheet, axis)
  job = Job {
    axis,
    parts,
    runs: own_runs(sheet, sketch, axis, parts),
    places: possible_places(sheet, axis, parts),
  }

  sequence = tidiest_sequence(job, sheet, sketch, job.best_sequence())
  Marking(sheet, axis, parts, sequence.steps) catch _ {
    panic("each step uses marks that are there, and is pinched where there's room")
  }
}

// Gives each division that has room an opposite pinch too, if that has room.
fn possible_places(sheet: Sheet, axis: Axis, parts: Parts) -> Places {
  opposite_edge = Edge.opposite_end(axis)
  opposite = Press.pinch(:edge(opposite_edge))
  var places = Places()
  for index, share in shares(parts) {
    usual = place_pinch(sheet, axis, share) else continue
    has_opposite = usual != opposite and has_room_at_edge(sheet, axis, share, opposite_edge)
    places[index + 1] = Place { usual, opposite: if has_opposite { opposite } else { none } }
  }

  places
}

// Returns the run for each division that has one.
fn own_runs(sheet: Sheet, sketch: Sketch, axis: Axis, parts: Parts) -> Map<Int, Run> {
  var runs = Map<Int, Run>(), budget = Budget.unlimited
  for index, found in find_each_exact(sheet, sketch, axis, shares(parts), edit budget) {
    if found is some(plan) { runs[index + 1] = Run(plan, parts, index + 1) }
  }

  runs
}
