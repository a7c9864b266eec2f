import ./exact { find_exact }
import ./samples { area, sheet_of }

fn summary(sheet: Sheet, target: Ratio) -> Text {
  plans = approximations(sheet, :width, target, find_exact(sheet, :width, target, effort: 4))
  plans.map(plan => "{plan.share} in {plan.fold_count()}").join(", ")
}

test "each approximation is closer than the one before, and shorter than the exact sequence" {
  expect summary(sheet_of(100, 100), Ratio(1, 7)) == "1/2 in 1, 1/4 in 2, 1/8 in 3"
  expect summary(sheet_of(100, 100), Ratio(4, 13)) == "1/2 in 1, 1/4 in 2, 5/16 in 4"
}

test "nothing is simpler than one fold" { expect summary(sheet_of(100, 100), Ratio(1, 2)) == "" }

test "a protected target gets the nearest marks that there's room for" {
  sheet = sheet_of(100, 100, [area(45, 0, 60, 100)])
  expect summary(sheet, Ratio(1, 2)) == "5/8 in 4, 7/16 in 5, 9/20 in 6"
}

test "a sequence that hits the target gives way to the closest one that misses" {
  plans = approximations(sheet_of(100, 100), :width, Ratio(1, 2), none)
  expect plans[..2].map(plan => plan.share) == [Ratio(1, 4), Ratio(3, 8)]
  expect plans.all(plan => plan.share != Ratio(1, 2))
}

// Otherwise the command could drop a sequence for hitting the target, and say that none was found.
test "the exact search reaches each approximation's mark in as few folds" {
  sheet = each(
    sheet_of(100, 100, [area(45, 0, 60, 100)]),
    sheet_of(120, 90, [area(30, 20, 70, 50)], degrees: 60),
  )
  for plan in approximations(sheet, :width, Ratio(each(31, 47), 101), none) {
    expect find_exact(sheet, :width, plan.share, effort: 5) is some(exact)
      and exact.fold_count() <= plan.fold_count()
  }
}

// The exact search comes at the same recipes from the other end, starting with where they land.
test "no simple fraction that takes as few folds is any closer" {
  (axis, target) = each((Axis.width, Ratio(31, 100)), (Axis.height, Ratio(57, 61)))
  sheet = sheet_of(120, 90, [area(30, 20, 70, 50)])
  six_folds = Recipe.halving(Ratio(1, 64)).plan(sheet, axis)
  plans = approximations(sheet, axis, target, six_folds)
  for denominator in 2..=20 {
    for numerator in 1..denominator {
      rival = find_exact(sheet, axis, Ratio(numerator, denominator), effort: 3) else continue
      expect rival.fold_count() >= 6
        or plans.any(
          plan => plan.fold_count() <= rival.fold_count()
            and not rival.error(target).abs().is_below(plan.error(target).abs())
        )
    }
  }
}
