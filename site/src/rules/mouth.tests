test "the lips join up, and each has the length that it gives" {
  for i, lip in lips {
    next = lips[(i + 1) % lips.size]
    expect (lip.to_x, lip.to_y) == (next.from_x, next.from_y)
    (across, up) = (Int(lip.to_x) - lip.from_x, Int(lip.to_y) - lip.from_y)
    expect across * across + up * up == Int(lip.length) * lip.length
  }
}

test "a point on a lip is inside, and one a hair past it is not" {
  for lip in lips {
    (x, y) = (Int(lip.from_x) + lip.to_x, Int(lip.from_y) + lip.to_y)
    expect not sticks_out(Point { x, y, scale: 2 })
    expect sticks_out(Point { x: x * 1_000_001, y: y * 1_000_001, scale: 2_000_000 })
  }
}

test "a gap is measured at right angles to the lip" {
  // The lower left lip runs along (3, -4), so (4, 3) from its middle is 5 mm straight in.
  expect lips[2].gap_to(Point { x: -36, y: -20 }) == 500
  expect lips[3].gap_to(Point { x: 10, y: -83, scale: 2 }) == -250
}

test "the nearest place on the lips may be along one, or where two meet" {
  expect nearest_on_lips(vec2(14.0, -50.0)) == vec2(14.0, -39.0)
  expect nearest_on_lips(vec2(90.0, -7.0)) == vec2(52.0, -7.0)
}
