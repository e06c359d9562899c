import test_tabs { BrowserTab, css, wait }
import ./helpers { fit_crate, open_game }

with test_tabs

const picture = css("aside .side-view")

// Whether the crate's brown shows at this share of the picture's width and height. All else is
// blue.
fn shows_wood(tab: BrowserTab, across: F64, down: F64) -> Bool {
  box = tab.bounding_box(picture)
  color = tab.color_at(picture, box.width * across, box.height * down)
  color.r > color.g > color.b
}

test "the side view shows a meal in front of the fish, and then in its belly" {
  tab = open_game()
  fit_crate(tab)
  wait(300ms)
  expect shows_wood(tab, 0.2, 0.6) and not shows_wood(tab, 0.47, 0.7)
  wait(4s)
  expect shows_wood(tab, 0.47, 0.7) and not shows_wood(tab, 0.15, 0.6)
  expect tab.name_of(picture) == "The fish from the side, with 1 meal in its belly"
}
