import ./samples { area, at, sheet_of }

fn may_pinch_upright(sheet: Sheet, x: Int, y: Int) -> Bool {
  sheet.may_crease(Line.square_to(:width, Ratio(x)), sheet.pinch_at(at(x, y)))
}

test "refuses a sheet that makes no sense" {
  expect sheet_of(0, 100) fails :no_size
  expect sheet_of(100, 50, reach: each(0, 50)) fails :bad_pinch
  expect sheet_of(100, 100, [area(20, 20, 20, 30)]) fails :empty_area
  expect sheet_of(100, 100, [area(20, 40, 30, 30)]) fails :empty_area
  expect sheet_of(100, 50, [area(20, 20, 30, 51)]) fails :area_off_sheet
}

test "a pinch may touch a protected area, but not enter it" {
  sheet = sheet_of(100, 100, [area(20, 20, 80, 80)])
  expect may_pinch_upright(sheet, 50, 18) and may_pinch_upright(sheet, 20, 50)
  expect not may_pinch_upright(sheet, 50, 19) and not may_pinch_upright(sheet, 50, 50)
}

test "the border that two areas share is protected" {
  beside = sheet_of(100, 100, [area(50, 30, 80, 90), area(20, 10, 50, 60)])
  expect not may_pinch_upright(beside, 50, 45)
  expect may_pinch_upright(beside, 50, 20) and may_pinch_upright(beside, 50, 70)

  stacked = sheet_of(100, 100, [area(20, 20, 80, 50), area(20, 50, 80, 80)])
  expect not stacked.may_crease(Line.square_to(:height, Ratio(50)), stacked.pinch_at(at(50, 50)))
}

// The claims leave out the ends of a shared border, where three or four areas can meet.
test "an area that's given in pieces is protected just as the whole is" {
  whole = sheet_of(8, 8, [area(2, 2, 6, 6)], reach: 1)
  pieces: List<Rect> = each(
    [area(2, 2, 4, 4), area(4, 4, 6, 6), area(4, 2, 6, 4), area(2, 4, 4, 6)],
    [area(4, 4, 6, 6), area(2, 2, 4, 6), area(4, 2, 6, 4)],
    [area(2, 2, 5, 4), area(3, 2, 6, 4), area(2, 4, 6, 6), area(2, 4, 6, 6)],
  )
  pieced = sheet_of(8, 8, pieces, reach: 1)
  for x in 1..=7 {
    for y in 1..=7 {
      for (run, rise) in [(1, 0), (0, 1), (1, 1), (2, -1)] {
        line = Line.through(at(x, y), at(x + run, y + rise)) else panic("the points differ")
        extent = whole.pinch_at(at(x, y))
        expect pieced.may_crease(line, extent) == whole.may_crease(line, extent)
      }
    }
  }
}
