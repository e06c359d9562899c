// Steps that the page tests share. The figures that those tests expect were worked out apart from
// this program, with Rodrigues' rotation formula and by measuring to points along each lip.
import json
import test_tabs { BrowserTab, TestColor, css, open_tab, wait }
import ./rules/belly { Belly, Swallowed }
import ./rules/meals { Meal, stored_pose }

pub const stage = css("#stage")
pub const hint_picture = css(".hint-picture")

// Every frame has to be drawn, so a low rate keeps the tests quick.
pub fn open_game() -> BrowserTab {
  tab = open_tab("/")
  tab.set_frame_rate(10)
  wait(200ms)
  tab
}

// What's saved once these meals have been eaten in their stored poses.
pub fn save_after(menu: [Meal]) -> Text {
  var eaten = Belly()
  for meal in menu {
    _ = eaten.swallow(Swallowed { meal, pose: stored_pose(meal) })
  }

  json.encode(eaten)
}

// What a tab saves once it has started over, and eaten these meals.
pub fn new_feast(number: Int, eaten: [Meal] = []) -> Text {
  var belly = Belly(feast_id: "feast {number}")
  for meal in eaten {
    _ = belly.swallow(Swallowed { meal, pose: stored_pose(meal) })
  }

  json.encode(belly)
}

pub const bad_save = `{"contents":[{"meal":"whale"}]}`

pub fn saved_list(tab: BrowserTab) -> List<Swallowed> {
  text = tab.stored(:unsent, "belly") else return []
  (json.try_decode<Belly>(text) else panic("the saved belly can't be read")).contents
}

// Opens a game in which these meals have already been eaten.
pub fn open_after(menu: [Meal]) -> BrowserTab {
  tab = open_tab("/")
  tab.store(:unsent, "belly", save_after(menu))
  tab.reload()
  tab.set_frame_rate(10)
  wait(200ms)
  tab
}

pub fn served(tab: BrowserTab) -> Text { tab.texts(css(".tank h2")).join("") }
pub fn belly_list(tab: BrowserTab) -> List<Text> { tab.texts(css(".swallowed .title")) }
pub fn verdict(tab: BrowserTab) -> Text { tab.texts(css(".verdict")).join("") }

pub fn report(tab: BrowserTab) -> List<Text> { tab.texts(css(".verdict, .standing > *")) }
pub fn entries(tab: BrowserTab) -> List<Text> { tab.texts(css(".swallowed li")) }
pub fn tally(tab: BrowserTab) -> Text { tab.texts(css(".tally")).join("") }

// How far the verdict says that the worst corner sticks out, in millimeters.
pub fn overhang(tab: BrowserTab) -> F64 {
  said = verdict(tab)
  figure = said.cut_text("by ").1 else panic("nothing sticks out: {said}")
  figure.replace(" mm", "").to_float() else panic("there's no figure: {said}")
}

pub const first_verdict = "8 corners stick out, the worst by 39.6 mm"
pub const showing_verdict = "Like this… Grab it to take over"
pub const shown_warning = "Counts as shown: no stars unless you Reset."

pub fn press_times(tab: BrowserTab, key: Str, times: Int) {
  for _ in 0..times { tab.press(key) }
}

// This leaves one corner of the crate 3.2 mm over the upper right lip.
pub fn turn_crate_end_on(tab: BrowserTab) {
  press_times(tab, "up", 7)
  press_times(tab, "right", 10)
}

// This leaves the crate 0.5 mm inside that lip.
pub fn fit_crate(tab: BrowserTab) {
  turn_crate_end_on(tab)
  press_times(tab, "s", 2)
}

// Presses each of these keys, which have spaces between them.
pub fn press_keys(tab: BrowserTab, keys: Str) {
  for key in keys.split(' ') { tab.press(key) }
}

pub fn feed(tab: BrowserTab) {
  tab.click("Feed")
  finish_gulp()
}

// Long enough for a meal to rest and go down, even at one frame a second.
pub fn finish_gulp() { wait(5s) }

// Opens a new game, and plays it as far as the report on the crate, which has 0.5 mm to spare.
pub fn open_with_crate_eaten() -> BrowserTab {
  tab = open_game()
  tab.set_frame_rate(1)
  fit_crate(tab)
  finish_gulp()
  tab
}

pub const serve_crate = css(`.meals [aria-label^="Serve Tea crate"]`)

pub fn start_over(tab: BrowserTab) {
  tab.click("Start over")
  tab.click("Empty it")
}

// Where on the stage a place is, if it's given in millimeters from the middle of the mouth.
pub fn pixel_of(tab: BrowserTab, x: F64, y: F64) -> (F64, F64) {
  box = tab.bounding_box(stage)

  // With a meal as small as the crate, the stage is 200 mm high.
  zoom = box.height / 200.0
  (box.width / 2.0 + x * zoom, box.height / 2.0 - y * zoom)
}

pub fn color_at(tab: BrowserTab, x: F64, y: F64) -> TestColor {
  (left, top) = pixel_of(tab, x, y)
  tab.color_at(stage, left, top)
}

pub fn point_at(tab: BrowserTab, x: F64, y: F64) {
  (left, top) = pixel_of(tab, x, y)
  tab.point_at(stage, left, top)
}

pub const flag_red = TestColor { r: 255, g: 64, b: 96, a: 255 }

// Nothing but a meal is brown.
pub fn is_wood(color: TestColor) -> Bool { color.r > color.g > color.b }
