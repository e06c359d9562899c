import ./plain_geometry { beyond, mouth, place_of }
import ./rules/meals { Meal, stored_pose }
import ./rules/pose { Pose }

test "a clearance that's just past a half rounds up" {
  // The crate's corner is at (25, 26.34), which is (456 - 5 × 25 - 12 × 26.34) / 13 = 1.148 mm from
  // the upper right lip. A hundredth lower, that's 1.157 mm.
  expect clearance_text(Swallowed { meal: :tea_crate, pose: Pose { up: 234 } }) == "1.1 mm"
  expect clearance_text(Swallowed { meal: :tea_crate, pose: Pose { up: 233 } }) == "1.2 mm"
}

test "every clearance is given to the nearest tenth of a millimeter" {
  meal = each(Meal.all)

  // This raises the meal a hundredth at a time, until it's about to touch a lip.
  var held = stored_pose(meal)
  loop {
    gaps = meal.solid().corners.map(corner => -beyond(mouth, place_of(corner, held)))
    actual = gaps.min() else panic("a meal has corners")
    if actual < 0.101 { break }

    reported = clearance_text(Swallowed { meal, pose: held })
    figure = reported.cut(' ').0.to_float() else panic("there's no figure")
    expect figure.is_near(actual, 0.05 + 1e-9)
    held.up += 1
  }
}
