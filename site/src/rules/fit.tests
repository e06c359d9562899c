import ../plain_geometry { beyond, place_of }
import ./pose { Turn }

// This rod is 120 mm long, and lies across a mouth that's 104 mm wide.
const rod = [Corner { x: -60, y: 0, z: 0 }, Corner { x: 60, y: 0, z: 0 }]
const end_on = Turn { y: 1, w: 1 }

test "a rod that's wider than the mouth fits end-on" {
  expect not fits(rod, Pose {})
  expect fits(rod, Pose { turn: end_on })
}

test "only the end that sticks out is flagged" {
  expect flagged(rod, Pose {}) == rod
  expect flagged(rod, Pose { right: 2000 }) == [rod[1]]
  expect flagged(rod, Pose { turn: end_on }).is_empty()
}

test "touching a lip fits with no clearance, and a hundredth of a millimeter more doesn't" {
  touching = Pose { turn: end_on, up: -3900 }
  expect fits(rod, touching) and narrowest_gap(rod, touching).width == 0
  expect not fits(rod, Pose { ..touching, up: -3901 })
}

test "the narrowest gap is found at any corner and any lip" {
  corners = [
    Corner { x: 0, y: -30, z: 9 },
    Corner { x: 36, y: -20, z: -90 },
    Corner { x: 0, y: 0, z: 0 },
  ]

  expect narrowest_gap(corners, Pose {}) == Gap { corner: corners[1], lip: lips[4], width: 500 }
}

test "the overhang is that of the worst corner, and ignores any that are inside" {
  expect overhang(rod, Pose { right: 500, up: -700 }) == 13.0
  expect overhang([Corner { x: 0, y: 0, z: 0 }, Corner { x: 0, y: -41, z: 0 }], Pose {}) == 2.0
  expect overhang(rod, Pose { turn: end_on }) == 0.0
}

test "flags and clearances agree with a plain model" (
  first: Corner,
  rest: List<Corner>,
  held: Pose,
) {
  corners = [first] + rest
  overshoots = corners.map(corner => beyond(plain_geometry.mouth, place_of(corner, held)))
  flags = flagged(corners, held)
  for i, corner in corners {
    // The model's floats can't tell which side a corner that's on a lip is.
    if overshoots[i].abs() > 1e-9 { expect flags.has(corner) == (overshoots[i] > 0.0) }
  }

  // A width is in hundredths of a millimeter, rounded down.
  rounded_off = -100.0 * (overshoots.max() else panic("there's a corner"))
    - F64(narrowest_gap(corners, held).width)
  expect -1e-6 < rounded_off < 1.0 + 1e-6
}
