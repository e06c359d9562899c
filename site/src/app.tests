import test_tabs { css, open_tab, wait }

with test_tabs

test "the first meal is drawn in front of the mouth" {
  tab = open_tab("/")
  wait(100ms)

  // The crate is 50 × 48 × 150 mm, so its long diagonal is 165 mm.
  expect tab.texts(css(".tank hgroup > *")) == ["Tea crate", "165 mm from end to end"]
  wood = tab.color_at(css("#stage"), 640.0, 350.0)
  expect wood.r > wood.g > wood.b
}
