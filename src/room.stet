// Whether a fold that's square to an axis has room to be marked, and where. Each of these three
// questions asks for less room than the one before:
// - `place_pinch`: where can it be pinched with no other crease to go by?
// - `fits_usual_pinch`: would a pinch of the usual length fit anywhere on it?
// - `has_free_stretch`: is any of it free at all? If not, there's "no room to mark" it.
import ./gaps { Gaps }
import ./geometry { Axis, Line, Point, Rect }
import ./paper { Press }
import ./ratio { Ratio, less, order_chains }
import ./sheet { Edge, Sheet }

// Chooses an edge if there's room, or else a spot by eye between two protected areas. Returns none
// if there's no room for either.
pub fn place_pinch(sheet: Sheet, axis: Axis, share: Ratio) -> Press? {
  if edge_with_room(sheet, axis, share) is some(edge) { return :pinch(:edge(edge)) }

  position = share.mul(sheet.length(axis))
  :by_eye(Point(axis, position, try sheet.gaps_by_eye(axis).first_spot(position)))
}

// Returns false only if no sequence with pinches this long could mark the share. A gap that's too
// narrow for a pinch by eye may still hold one of the usual length, made where it crosses another.
pub fn fits_usual_pinch(sheet: Sheet, axis: Axis, share: Ratio) -> Bool {
  if edge_with_room(sheet, axis, share) is not none { return true }

  gaps = Gaps(sheet.protected, axis, sheet.reach.mul(Ratio(2)))
  gaps.first_spot(share.mul(sheet.length(axis))) is not none
}

// Returns true if the fold may be pinched where it meets the edge.
pub fn has_room_at_edge(sheet: Sheet, axis: Axis, share: Ratio, edge: Edge) -> Bool {
  position = share.mul(sheet.length(axis))
  center = Point(axis, position, sheet.position_of(edge))
  sheet.may_crease(Line.square_to(axis, position), sheet.pinch_at(center))
}

fn edge_with_room(sheet: Sheet, axis: Axis, share: Ratio) -> Edge? {
  Edge.both_ends(axis).first_where(edge => has_room_at_edge(sheet, axis, share, edge))
}

// The line that's square to the axis at this position runs through the area, somewhere between
// `from` and `to`.
spec fn runs_through(area: Rect, axis: Axis, position: Ratio, from: Ratio, to: Ratio) -> Bool {
  (near, far) = area.span(axis)
  (low, high) = area.span(axis.other())
  less(near, position)
    and less(position, far)
    and less(low, high)
    and less(low, to)
    and less(from, high)
}

// No pinch on that line would be clean, wherever it is on the sheet and however short.
pub spec fn fits_no_pinch(sheet: Sheet, axis: Axis, position: Ratio) -> Bool {
  every from: Ratio {
    every to: Ratio {
      if from.n() >= 0 and less(from, to) and less(from, sheet.length(axis.other())) {
        any area in sheet.protected { runs_through(area, axis, position, from, to) }
      }
    }
  }
}

// Returns true if some stretch of the line that's square to the axis at this position is on the
// sheet and isn't protected, however short it is.
pub fn has_free_stretch(sheet: Sheet, axis: Axis, position: Ratio) -> Bool {
  claim if not result { fits_no_pinch(sheet, axis, position) }

  var reached = Ratio(0), in_order = copy sheet.protected.value
  in_order.sort_with((a, b) => a.low(axis.other()).is_below(b.low(axis.other())))
  for next in in_order {
    // The line is protected from the near edge as far as `reached`.
    invariant every from: Ratio {
      every to: Ratio {
        if from.n() >= 0 and less(from, to) and less(from, reached) {
          any area in sheet.protected { runs_through(area, axis, position, from, to) }
        }
      }
    }

    if not blocks(next, axis, position, reached) { continue }
    (low, high) = next.span(axis.other())

    // A stretch that starts from here on, but before this area's far side, runs through it.
    prove every from: Ratio {
      every to: Ratio {
        if not less(from, reached) and less(from, to) and less(from, high) {
          runs_through(next, axis, position, from, to)
        }
      }
    } by {
      order_chains(reached, from, to)
      order_chains(low, reached, to)
      order_chains(low, reached, high)
    }

    reached = high
  }

  if reached.is_below(sheet.length(axis.other())) { return true }

  // The walk has reached the far edge, so every stretch on the sheet starts behind it.
  prove every from: Ratio {
    if less(from, sheet.length(axis.other())) { less(from, reached) }
  } by {
    order_chains(from, sheet.length(axis.other()), reached)
  }

  false
}

// Returns true if the area protects that line just beyond `spot`.
fn blocks(area: Rect, axis: Axis, position: Ratio, spot: Ratio) -> Bool {
  (near, far) = area.span(axis)
  (low, high) = area.span(axis.other())
  near.is_below(position)
    and position.is_below(far)
    and not spot.is_below(low)
    and spot.is_below(high)
}
