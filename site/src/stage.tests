import test_tabs { TestColor, wait }
import ./helpers {
  color_at, fit_crate, is_wood, open_game, press_times, turn_crate_end_on, verdict,
}

with test_tabs

const flag_red = TestColor { r: 255, g: 64, b: 96, a: 255 }

test "a flag is drawn on the corner that sticks out, and on no other" {
  tab = open_game()
  turn_crate_end_on(tab)
  wait(200ms)
  expect verdict(tab) == "1 corner sticks out, by 3.2 mm"

  halves = [(20.8, 32.8), (16.5, 25.5), (-27.7, 21.1), (-32.1, 13.9)]
  corners = halves.flat_map(((x, y)) => [(x, y), (-x, -y)])
  expect corners.filter(((x, y)) => color_at(tab, x, y) == flag_red) == [(20.8, 32.8)]
}

test "a swallowed meal leaves the mouth, and its narrowest gap is marked" {
  tab = open_game()
  fit_crate(tab)
  wait(200ms)
  expect color_at(tab, 0.0, 0.0).r > 150
  wait(4s)
  expect color_at(tab, 0.0, 0.0).r < 40

  // This is halfway between the corner at (20.8, 28.8) and the lip.
  expect color_at(tab, 20.9, 29.05) == TestColor { r: 255, g: 224, b: 102, a: 255 }
}

test "the outline that's drawn is the one that's judged" {
  tab = open_game()
  turn_crate_end_on(tab)
  press_times(tab, "w", 3)
  wait(200ms)

  // These are the middles of its long sides, measured from its own middle, which is 6 mm up.
  for (x, y) in [(26.45, 9.45), (3.45, -26.95), (-26.45, -9.45), (-3.45, 26.95)] {
    expect is_wood(color_at(tab, x * 0.95, y * 0.95 + 6.0))
    expect not is_wood(color_at(tab, x * 1.05, y * 1.05 + 6.0))
  }
}

test "the lips that are drawn end where the mouth does" {
  tab = open_game()
  fit_crate(tab)
  wait(4s)

  lip = TestColor { r: 120, g: 101, b: 171, a: 255 }
  for (x, y) in [(0.0, -39.0), (40.0, -23.0), (44.0, 8.0), (-18.0, 30.5), (-44.0, 8.0)] {
    expect color_at(tab, x * 1.02, y * 1.02) == lip
    expect color_at(tab, x * 0.98, y * 0.98).b < 60
  }
}
