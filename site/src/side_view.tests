import test_tabs { BrowserTab, TestColor, css, wait }
import ./helpers { finish_gulp, fit_crate, is_wood, open_game, open_with_crate_eaten, press_keys }

with test_tabs

const picture = css("aside .side-view")

// The color at this share of the picture's width and height.
fn sample(tab: BrowserTab, across: F64, down: F64) -> TestColor {
  box = tab.bounding_box(picture)
  tab.color_at(picture, box.width * across, box.height * down)
}

fn is_belly(color: TestColor) -> Bool { color.b > color.r > color.g }

test "the side view shows a meal in front of the fish, and then stretching its belly" {
  tab = open_game()
  fit_crate(tab)
  wait(300ms)
  expect is_wood(sample(tab, 0.2, 0.6)) and not is_wood(sample(tab, 0.47, 0.7))
  expect not is_belly(sample(tab, 0.55, 0.79))
  wait(4s)
  expect is_wood(sample(tab, 0.47, 0.7)) and not is_wood(sample(tab, 0.15, 0.6))
  expect is_belly(sample(tab, 0.55, 0.79))
  expect tab.name_of(picture) == "The fish from the side, with 1 meal in its belly"
}

test "a second helping is out of the belly while it's held, and is never shown twice" {
  set_time_limit(120s)
  tab = open_with_crate_eaten()
  tab.click("Try again")
  wait(3s)
  expect is_wood(sample(tab, 0.2, 0.6)) and not is_wood(sample(tab, 0.47, 0.7))
  expect not is_belly(sample(tab, 0.55, 0.79))
  expect tab.name_of(picture) == "The fish from the side, with 0 meals in its belly"

  press_keys(tab, "up f")
  finish_gulp()
  expect is_wood(sample(tab, 0.47, 0.7)) and not is_wood(sample(tab, 0.15, 0.6))
  expect tab.name_of(picture) == "The fish from the side, with 1 meal in its belly"
}
