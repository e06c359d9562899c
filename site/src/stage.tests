import test_tabs { TestColor, wait }
import ./helpers { color_at, fit_crate, open_game, turn_crate_end_on, verdict }

with test_tabs

const flag_red = TestColor { r: 255, g: 64, b: 96, a: 255 }

test "a flag is drawn on the corner that sticks out, and on no other" {
  tab = open_game()
  turn_crate_end_on(tab)
  wait(200ms)
  expect verdict(tab) == "1 corner sticks out, by 3.2 mm"

  halves = [(20.8, 32.8), (16.5, 25.5), (-27.7, 21.1), (-32.1, 13.9)]
  corners = halves.flat_map(((x, y)) => [(x, y), (-x, -y)])
  expect corners.filter(((x, y)) => color_at(tab, x, y) == flag_red) == [(20.8, 32.8)]
}

test "a swallowed meal leaves the mouth, and its narrowest gap is marked" {
  tab = open_game()
  fit_crate(tab)
  wait(200ms)
  expect color_at(tab, 0.0, 0.0).r > 150
  wait(4s)
  expect color_at(tab, 0.0, 0.0).r < 40

  // This is halfway between the corner at (20.8, 28.8) and the lip.
  expect color_at(tab, 20.9, 29.05) == TestColor { r: 255, g: 224, b: 102, a: 255 }
}
