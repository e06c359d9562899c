import test_tabs { css }
import ./helpers { color_at, first_verdict, open_game, verdict }

with test_tabs

test "the first meal is drawn in front of the mouth" {
  tab = open_game()

  // The crate is 50 × 48 × 150 mm, so its long diagonal is 165 mm.
  expect tab.texts(css(".tank h2, .span")) == ["Tea crate", "165 mm from end to end"]
  wood = color_at(tab, 0.0, 0.0)
  expect wood.r > wood.g > wood.b
}

test "the help lists the keys, and they leave the meal alone while it's open" {
  tab = open_game()
  tab.click("How to play")
  expect tab.has_text(css("dialog"), "Spin clockwise")
  tab.press("w")
  tab.click("Got it")
  expect tab.count(css("dialog")) == 0 and verdict(tab) == first_verdict
}

test "the sound stays off after a reload" {
  tab = open_game()
  expect tab.attribute("Sound", "aria-pressed") == "true"
  tab.click("Sound")
  tab.reload()
  expect tab.attribute("Sound", "aria-pressed") == "false"
}

test "on a phone, the mouth and its controls fit on the first screen" {
  tab = open_game()
  tab.resize(360, 700)
  tab.click("Serve Amethyst cluster")
  expect not tab.overflows_horizontally(css("html"))
  (top, controls) = (tab.bounding_box(css("main")).y, tab.bounding_box(css(".controls")))
  expect controls.y + controls.height - top <= 700.0
}

test "random play never panics" {
  set_time_limit(180s)
  tab = open_game()
  tab.set_frame_rate(2)
  tab.run_random_steps(40)
}
