// Finds one short sequence that marks all of a sheet's divisions into equal parts.
import ./geometry { Axis }
import ./marking { Marking, Parts, shares }
import ./paper { Press }
import ./recipe { place_pinch }
import ./sequence { Sequence }
import ./sheet { Sheet }

pub fn divide(sheet: Sheet, axis: Axis, parts: Parts, wants_crease: Bool = false) -> Marking {
  claim result.paper.sheet == sheet and result.axis == axis and result.parts == parts

  sequence = Sequence(axis, parts, usual_presses(sheet, axis, parts))
  Marking(sheet, axis, parts, sequence.steps, wants_crease) catch _ {
    panic("each step uses marks that are there, and is pinched where there's room")
  }
}

// Returns where its own run would pinch each division that there's room for.
fn usual_presses(sheet: Sheet, axis: Axis, parts: Parts) -> Map<Int, List<Press>> {
  var presses = Map<Int, List<Press>>()
  for index, share in shares(parts) {
    if place_pinch(sheet, axis, share) is some(press) { presses[index + 1] = [press] }
  }

  presses
}
