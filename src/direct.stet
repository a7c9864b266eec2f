// Crossings that are worked out from the fraction itself. They reach denominators and proportions
// that are beyond the grid. As in a sketch, the target is measured along x.
import big { Integer }
import ./approach { Approach }
import ./geometry { Axis, Point }
import ./halving { halvings }
import ./ratio { Ratio }
import ./recipe { Chord, Recipe }
import ./sheet { Sheet }
import ./sketch { Heading, Sketch, Vector }

pub data Proposal { recipe: Recipe, steepness: F64, folds: Int }

data Cross { first: Chord, second: Chord, center: Point }

// Returns the crossings that the sketch allows, with the shortest first, and then the steepest.
pub fn proposals(sheet: Sheet, sketch: Sketch, axis: Axis, ways: [Approach]) -> List<Proposal> {
  // A long, thin sheet needs finer marks, or its diagonals would be nearly parallel.
  proportion = sheet.length(:width).div(sheet.length(:height))
  spare_depth = (bits(proportion.numerator) - bits(proportion.denominator)).abs() + 3

  var found = List<Proposal>()
  for way in ways {
    least_depth = max(bits(way.share.denominator) - 2, 0)
    for depth in least_depth..=least_depth + spare_depth {
      unit = Ratio.reduced(Integer.from_int(1), Integer.from_int(1).shl(depth))
      for cross in [side_to_side(way.share, unit), bottom_to_top(way.share, unit)] {
        if not (fits(cross.first) and fits(cross.second)) { continue }
        found.append(cross.variations().filter_map(variant => variant.propose(sketch, axis, way)))
      }
    }
  }

  found.sort_by(proposal => (proposal.folds, -proposal.steepness))
  found
}

fn bits(number: Integer) -> Int { number.magnitude.bit_length() }

// For a/b, two lines that are a units apart at the left edge, and b - a units apart the other way
// round at the right edge, cross at a/b.
fn side_to_side(share: Ratio, unit: Ratio) -> Cross {
  (zero, one) = (Ratio(0), Ratio(1))
  left = times(share.numerator, unit)
  right = times(share.denominator.sub(share.numerator), unit)
  Cross {
    first: Chord { start: Point { x: zero, y: zero }, end: Point { x: one, y: right } },
    second: Chord { start: Point { x: zero, y: left }, end: Point { x: one, y: zero } },
    center: Point { x: share, y: share.mul(right) },
  }
}

// The share is some whole units, and j/b of one more. The first line leans across that last unit,
// and the second crosses it j/b of the way up, by the same rule as above.
fn bottom_to_top(share: Ratio, unit: Ratio) -> Cross {
  b = share.denominator
  units = share.numerator.mul(unit.denominator).div_rem_floor(b) else panic("b is never 0")
  (whole, j) = (units.quotient, units.remainder)
  (low, high) = (times(whole, unit), times(whole, unit).add(unit))
  Cross {
    first: rising(low, high),
    second: rising(low.add(times(j, unit)), high.sub(times(b.sub(j), unit))),
    center: Point { x: share, y: Ratio.reduced(j, b) },
  }
}

fn times(count: Integer, unit: Ratio) -> Ratio {
  Ratio.reduced(count.mul(unit.numerator), unit.denominator)
}

fn rising(bottom_x: Ratio, top_x: Ratio) -> Chord {
  Chord { start: Point { x: bottom_x, y: Ratio(0) }, end: Point { x: top_x, y: Ratio(1) } }
}

// It can be turned upside down, and either line can be the one that's pinched by eye.
fn Cross.variations(self) -> List<Cross> {
  flipped = Cross {
    first: moved(@first, upside_down),
    second: moved(@second, upside_down),
    center: upside_down(@center),
  }

  [self, @swapped(), flipped, flipped.swapped()]
}

fn Cross.swapped(self) -> Cross { Cross { first: @second, second: @first, center: @center } }

fn upside_down(point: Point) -> Point { Point { x: point.x, y: Ratio(1).sub(point.y) } }

fn Cross.propose(self, sketch: Sketch, axis: Axis, way: Approach) -> Proposal? {
  steepness = try sketch.rate_crossing(Vector.of(@center), heading(@first), heading(@second))
  if not @ends().all(end => sketch.can_mark(Vector.of(end))) { return none }

  first = moved(@first, point => Point(axis, point.x, point.y))
  second = moved(@second, point => Point(axis, point.x, point.y))
  Proposal {
    recipe: :crossing(first, second, way.moves),
    steepness,
    folds: @fold_count() + way.fold_count(),
  }
}

fn Cross.ends(self) -> [Point; 4] { [@first.start, @first.end, @second.start, @second.end] }

// Counts the halvings that mark the four ends, and the two diagonals.
fn Cross.fold_count(self) -> Int {
  ends = @ends()
  halvings(ends.map(end => end.x)) + halvings(ends.map(end => end.y)) + 2
}

fn shares(chord: Chord) -> List<Ratio> { [chord.start.x, chord.start.y, chord.end.x, chord.end.y] }

fn fits(chord: Chord) -> Bool {
  shares(chord).all(share => not (share.is_below(Ratio(0)) or Ratio(1).is_below(share)))
}

fn moved(chord: Chord, move: fn(Point) -> Point) -> Chord {
  Chord { start: move(chord.start), end: move(chord.end) }
}

fn heading(chord: Chord) -> Heading {
  Heading.of(chord.end.x.sub(chord.start.x), chord.end.y.sub(chord.start.y))
}
