// A crossing needn't lie on the target. It can be anywhere that more halving leads there from.
import ./geometry { Axis }
import ./halving { unhalve }
import ./ratio { Ratio }
import ./sheet { Edge }
import ./sketch { Sketch }

// From a mark at `share`, bringing each of these edges to the latest mark ends on the target.
pub data Approach { share: Ratio, moves: List<Edge> }

// Even with no moves, one fold has to carry the crossing to an edge.
pub fn Approach.fold_count(self) -> Int { max(@moves.size, 1) }

// A crossing is easiest to make away from the edges, and with no factor of 2 left to halve out.
fn is_promising(share: Ratio) -> Bool {
  share.denominator.magnitude.trailing_zeros() == 0
    and Ratio(1, 4).is_below(share)
    and share.is_below(Ratio(3, 4))
}

// Works back from the target while there's room for each fold, until `enough` of the marks are
// promising. The shortest approach comes first.
pub fn approaches(sketch: Sketch, axis: Axis, target: Ratio, enough: Int) -> List<Approach> {
  var found = List<Approach>(), next = Approach { share: target, moves: [] }, promising = 0
  if not sketch.has_room_at_x(target) { return found }

  loop {
    found.push(next)
    promising += Int(is_promising(next.share))
    if promising >= enough or not sketch.has_room_at_x(next.share) { break }

    (edge, guide) = unhalve(axis, next.share)
    if guide == Ratio(1) or found.any(earlier => earlier.share == guide) { break }
    next.share = guide
    next.moves.insert(0, edge)
  }

  found
}
