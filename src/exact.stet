// Finds a short sequence that lands exactly on the target.
import ./geometry { Axis }
import ./plan { Plan }
import ./ratio { Ratio }
import ./recipe { Recipe }
import ./sheet { Sheet }

// The target is a share of the axis, strictly between 0 and 1.
pub fn find_exact(sheet: Sheet, axis: Axis, target: Ratio) -> Plan? {
  if target.denominator.magnitude.count_ones() != 1 { return none }
  Recipe.halving(target).plan(sheet, axis) catch _ { none }
}
