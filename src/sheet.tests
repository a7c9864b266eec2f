import ./samples { area, at, sheet_of }

fn may_pinch_upright(sheet: Sheet, x: Int, y: Int) -> Bool {
  sheet.may_crease(Line.square_to(:width, Ratio(x)), sheet.pinch_at(at(x, y)))
}

test "refuses a sheet that makes no sense" {
  expect sheet_of(0, 100) fails :no_size
  expect sheet_of(100, 50, reach: each(0, 50)) fails :bad_pinch
  expect sheet_of(100, 100, [area(20, 20, 20, 30)]) fails :empty_area
  expect sheet_of(100, 100, [area(20, 40, 30, 30)]) fails :empty_area
  expect sheet_of(100, 50, [area(20, 20, 30, 51)]) fails :area_off_sheet
}

test "a pinch may touch a protected area, but not enter it" {
  sheet = sheet_of(100, 100, [area(20, 20, 80, 80)])
  expect may_pinch_upright(sheet, 50, 18) and may_pinch_upright(sheet, 20, 50)
  expect not may_pinch_upright(sheet, 50, 19) and not may_pinch_upright(sheet, 50, 50)
}

test "the border that two areas share is protected" {
  beside = sheet_of(100, 100, [area(50, 30, 80, 90), area(20, 10, 50, 60)])
  expect not may_pinch_upright(beside, 50, 45)
  expect may_pinch_upright(beside, 50, 20) and may_pinch_upright(beside, 50, 70)

  stacked = sheet_of(100, 100, [area(20, 20, 80, 50), area(20, 50, 80, 80)])
  expect not stacked.may_crease(Line.square_to(:height, Ratio(50)), stacked.pinch_at(at(50, 50)))
}
