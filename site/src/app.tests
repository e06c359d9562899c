import test_tabs { css }
import ./helpers { color_at, open_game }

with test_tabs

test "the first meal is drawn in front of the mouth" {
  tab = open_game()

  // The crate is 50 × 48 × 150 mm, so its long diagonal is 165 mm.
  expect tab.texts(css(".tank h2, .span")) == ["Tea crate", "165 mm from end to end"]
  wood = color_at(tab, 0.0, 0.0)
  expect wood.r > wood.g > wood.b
}
