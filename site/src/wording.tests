import ./rules/pose { Pose }

test "a clearance that's just past a half rounds up" {
  // The crate's corner is at (25, 26.34), which is (456 - 5 × 25 - 12 × 26.34) / 13 = 1.148 mm from
  // the upper right lip. A hundredth lower, that's 1.157 mm.
  expect clearance(Swallowed { meal: :tea_crate, pose: Pose { up: 234 } }) == "1.1 mm"
  expect clearance(Swallowed { meal: :tea_crate, pose: Pose { up: 233 } }) == "1.2 mm"
}
