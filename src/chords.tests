import ./halving { halvings }
import ./recipe { Recipe }
import ./samples { area, sheet_of }

fn chord(x: Int, y: Int, to_x: Int, to_y: Int) -> GridChord {
  quarter = grid_size / 4
  GridChord {
    start: Node { x: x * quarter, y: y * quarter },
    end: Node { x: to_x * quarter, y: to_y * quarter },
  }
}

// Lists each fold on the way to the ticks, by undoing one halving at a time.
fn folds_to(ticks: [Tick]) -> Set<Int> {
  var folds = Set<Int>()
  for tick in ticks {
    var at: Int = tick
    while 0 < at < grid_size {
      _ = folds.add(at)
      at = if 2 * at <= grid_size { 2 * at } else { 2 * at - grid_size }
    }
  }

  folds
}

test "a halving that several marks need is counted once" (nodes: [Node; 4]) {
  expect grid_halvings(nodes)
    == folds_to(nodes.map(node => node.x)).size + folds_to(nodes.map(node => node.y)).size
}

test "the grid's quick count of halvings agrees with the one in fractions" (nodes: [Node; 4]) {
  points = nodes.map(node => node.point(:width))
  expect grid_halvings(nodes)
    == halvings(points.map(point => point.x)) + halvings(points.map(point => point.y))
}

test "the cheapest chords are the two diagonals, and then those from a midpoint" {
  sketch = Sketch(sheet_of(100, 100), :width)
  expect chords_costing(sketch, 0) == [chord(0, 0, 4, 4), chord(0, 4, 4, 0)]
  expect chords_costing(sketch, 1).count(chord => chord.is_diagonal()) == 8
  expect chords_costing(sketch, 1).filter(chord => not chord.is_diagonal()) == [chord(0, 2, 4, 2)]
}

test "a chord can't end where there's no room to pinch" {
  chords = chords_costing(Sketch(sheet_of(100, 100, [area(90, 40, 100, 60)]), :width), 1)
  expect not chords.has(chord(0, 0, 4, 2))
  expect chords.has(chord(0, 2, 4, 0)) and chords.has(chord(0, 2, 4, 2))
}

test "a chord can't end at a mark that has no room for the halvings before it" {
  chords = chords_costing(Sketch(sheet_of(100, 100, [area(0, 40, 100, 60)]), :width), 2)
  expect chords.has(chord(0, 0, 1, 4)) and not chords.has(chord(0, 0, 4, 1))
}

test "a crossing takes as many folds as its plan does" {
  sheet = sheet_of(210, 297, degrees: 0)
  axis = each(Axis.all)
  (first, second) = each(
    (chord(0, 2, 4, 2), chord(0, 0, 4, 3)),
    (chord(0, 1, 3, 4), chord(1, 4, 4, 3)),
    (chord(0, 3, 4, 0), chord(1, 0, 4, 1)),
  )
  plan = Recipe.crossing(first.chord(axis), second.chord(axis), []).plan(sheet, axis)
  expect plan.fold_count() == folds_to_cross(first, second) + 1
}
