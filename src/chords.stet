// The chords that searches choose from, and what each costs in folds. Their ends lie on a grid, so
// that the arithmetic fits in an Int. As in a sketch, the target is measured along x.
import ./fixed { Fixed }
import ./geometry { Axis, Point }
import ./ratio { Ratio }
import ./recipe { Chord }
import ./sketch { Heading, Sketch, Vector }

// Each line of the grid takes at most this many halvings.
pub const grid_depth = 10
pub const grid_size = 1 << grid_depth

pub type Tick = Int where 0 <= it <= grid_size
type Offset = Int where -grid_size <= it <= grid_size
pub data Node { x: Tick, y: Tick }

// It runs from left to right, so it crosses any x between its ends just once.
pub data GridChord { start: Node, end: Node } where start.x < end.x

const tick_size: Fixed = 1 << (fixed.places - grid_depth)
const tick_shares = List.filled_by(grid_size, tick => Ratio(tick, grid_size))

fn share_of(ticks: Offset) -> Fixed { tick_size * ticks }

// Returns how many folds it takes to mark all of the nodes. This and its two helpers repeat
// halving.stet for speed: a search counts millions of pairs, which would be far too slow in
// fractions of any size.
fn grid_halvings(nodes: [Node]) -> Int {
  var total = 0
  for index, node in nodes {
    var shared_x = 0, shared_y = 0
    for earlier in nodes[..index] {
      shared_x = max(shared_x, shared_tick_depth(node.x, earlier.x))
      shared_y = max(shared_y, shared_tick_depth(node.y, earlier.y))
    }

    total += tick_depth(node.x) - shared_x + tick_depth(node.y) - shared_y
  }

  total
}

fn tick_depth(tick: Tick) -> Int {
  if tick == 0 { 0 } else { grid_depth - tick.trailing_zeros() }
}

fn shared_tick_depth(a: Tick, b: Tick) -> Int {
  if a == 0 or b == 0 { return 0 }
  differences = (a >> a.trailing_zeros()) ^ (b >> b.trailing_zeros())
  shallower = min(tick_depth(a), tick_depth(b))
  if differences == 0 { shallower } else { min(shallower, differences.trailing_zeros()) }
}

// Returns the chords that take just this many halvings, and whose ends the sheet has room to mark.
pub fn chords_costing(sketch: Sketch, cost: Int) -> List<GridChord> {
  require 0 <= cost <= grid_depth

  var chords = List<GridChord>(), nodes = List<Node>()
  for tick in 0..=grid_size by grid_size >> cost {
    for side in [0, grid_size] {
      (at_end, at_side) = (Node { x: tick, y: side }, Node { x: side, y: tick })
      if can_mark(sketch, at_end) { nodes.push(at_end) }
      if tick_depth(tick) > 0 and can_mark(sketch, at_side) { nodes.push(at_side) }
    }

    // A level chord is a halving fold itself, so it needs no marks at the edges.
    if cost > 0 and tick_depth(tick) == cost and has_way_to(tick, y => sketch.has_room_at_y(y)) {
      chords.push(GridChord { start: Node { x: 0, y: tick }, end: Node { x: grid_size, y: tick } })
    }
  }

  for start in nodes {
    for end in nodes {
      if start.x < end.x and start.y != end.y and grid_halvings([start, end]) == cost {
        chords.push(GridChord { start, end })
      }
    }
  }

  chords
}

fn can_mark(sketch: Sketch, node: Node) -> Bool {
  has_way_to(node.x, share => sketch.has_room_at_x(share))
    and has_way_to(node.y, share => sketch.has_room_at_y(share))
    and sketch.can_mark(node.vector())
}

// Returns true if there's room for each of the halvings that lead to the tick.
fn has_way_to(tick: Tick, has_room: fn(Ratio) -> Bool) -> Bool {
  for doublings in 0..tick_depth(tick) {
    if not has_room(tick_shares[(tick << doublings) % grid_size]) { return false }
  }

  true
}

fn Node.vector(self) -> Vector { Vector { x: share_of(@x), y: share_of(@y) } }

pub fn GridChord.is_diagonal(self) -> Bool { @start.y != @end.y }

pub fn GridChord.heading(self) -> Heading {
  (run, rise) = (@end.x - @start.x, @end.y - @start.y)
  Heading { way: Vector { x: share_of(run), y: share_of(rise) }, run: F64(run), rise: F64(rise) }
}

// Returns the chord as it lies on the real sheet.
pub fn GridChord.chord(self, axis: Axis) -> Chord {
  Chord { start: @start.point(axis), end: @end.point(axis) }
}

fn Node.point(self, axis: Axis) -> Point { Point(axis, Ratio(@x, grid_size), Ratio(@y, grid_size)) }

// Returns how many folds it takes to cross `first` with the diagonal `second`.
pub fn folds_to_cross(first: GridChord, second: GridChord) -> Int {
  grid_halvings([first.start, first.end, second.start, second.end]) + Int(first.is_diagonal()) + 1
}

// No two chords cross at an x whose denominator is above this.
pub const largest_denominator = 2 * grid_size * grid_size * grid_size

// Returns the chord's y where x is `numerator / denominator`, if that's between its ends. It's an
// exact fraction in lowest terms, in units of 1 / (grid_size * denominator).
pub fn GridChord.height_at(self, numerator: Int, denominator: Int) -> (Int, Int)? {
  require 0 < numerator < denominator <= largest_denominator

  (run, rise) = (@end.x - @start.x, @end.y - @start.y)
  from_start = numerator * grid_size - @start.x * denominator
  if not (0 < from_start < run * denominator) { return none }

  height = @start.y * denominator * run + rise * from_start
  common = run.gcd(height % run)
  (height / common, run / common)
}

// Returns the x where the chords cross, as a numerator and a denominator, if they do so inside the
// sheet.
pub fn GridChord.crossing_x(self, other: GridChord) -> (Int, Int)? {
  (run, rise) = (@end.x - @start.x, @end.y - @start.y)
  (other_run, other_rise) = (other.end.x - other.start.x, other.end.y - other.start.y)
  turn = run * other_rise - rise * other_run

  // The crossing is `part / whole` of the way along this chord.
  part =
    turn.sign() * ((other.start.x - @start.x) * other_rise - (other.start.y - @start.y) * other_run)
  whole = turn.abs()
  if not (0 < part < whole) { return none }
  (@start.x * whole + run * part, grid_size * whole)
}

type PartOfTick = Fixed where 0 <= it <= tick_size

// x has to be between the chord's ends.
pub fn GridChord.point_at(self, x: Fixed) -> Vector {
  (run, rise) = (@end.x - @start.x, @end.y - @start.y)
  per_tick: PartOfTick = (x - share_of(@start.x)) / run
  Vector { x, y: share_of(@start.y) + per_tick * rise }
}
