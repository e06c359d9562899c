// Steps that the page tests share. The figures that those tests expect were worked out apart from
// this program, with Rodrigues' rotation formula and by measuring to points along each lip.
import json
import test_tabs { BrowserTab, TestColor, css, open_tab, wait }
import ./rules/belly { Belly, Swallowed }
import ./rules/meals { Meal, stored_pose }
import ./rules/pose { Pose }

pub const stage = css("#stage")
pub const hint_picture = css(".hint-picture")

// Opens the page in a new tab. `save` and `old_save` are put in storage first, if they're given.
pub fn open_game(save: Str? = none, old_save: Str? = none) -> BrowserTab {
  tab = open_tab("/")
  if save is not none { store_save(tab, save) }
  if old_save is not none { store_old_save(tab, old_save) }
  if save is not none or old_save is not none { tab.reload() }

  // Every frame has to be drawn, so a low rate keeps the tests quick.
  tab.set_frame_rate(10)
  wait(200ms)
  tab
}

// What a tab saves after these gulps. A meal's later ones are second helpings, and a game has a
// `feast_id` once it has been started over.
pub fn save_after(gulps: [Swallowed], feast_id: Str = "") -> Text {
  var eaten = Belly(feast_id: feast_id)
  for gulp in gulps {
    went_down = eaten.swallow(gulp) or eaten.swallow_again(gulp.meal, gulp.pose) != :refused
    if not went_down { panic("{gulp.meal.title} doesn't fit") }
  }

  json.encode(eaten)
}

// The meal, fed by hand in its stored pose.
pub fn at_par(meal: Meal) -> Swallowed { Swallowed { meal, pose: stored_pose(meal) } }

// The crate, fed by hand end-on, and raised by this many hundredths of a millimeter.
pub fn crate_at(up: Int) -> Swallowed { Swallowed { meal: :tea_crate, pose: Pose { up } } }

pub const shown_crate = Swallowed { ..at_par(:tea_crate), was_shown: true }

pub const bad_save = `{"contents":[{"meal":"whale"}]}`

const save_key = "belly"

// The page takes this for another tab's save, and misses it unless `is_heard`, as if it slept.
pub fn store_save(tab: BrowserTab, save: Str?, is_heard: Bool = true) {
  tab.store(:unsent, save_key, save, is_heard: is_heard)
}

// The same, in the place where earlier versions of the page saved.
pub fn store_old_save(tab: BrowserTab, save: Str?, is_heard: Bool = true) {
  tab.store(:local, save_key, save, is_heard: is_heard)
}

pub fn clear_all_but_the_saves(tab: BrowserTab) {
  for key in tab.stored_keys(:local) {
    if key != save_key { tab.store(:local, key, none, is_heard: false) }
  }
}

// This is in the one area that outlasts a killed browser.
pub fn saved_text(tab: BrowserTab) -> Text? { tab.stored(:unsent, save_key) }

pub fn saved_list(tab: BrowserTab) -> List<Swallowed> {
  text = saved_text(tab) else return []
  (json.try_decode<Belly>(text) else panic("the saved belly can't be read")).contents
}

pub fn served(tab: BrowserTab) -> Text { tab.texts(css(".tank h2")).join("") }
pub fn belly_list(tab: BrowserTab) -> List<Text> { tab.texts(css(".swallowed .title")) }
pub fn verdict(tab: BrowserTab) -> Text { tab.texts(css(".verdict")).join("") }

pub fn report(tab: BrowserTab) -> List<Text> { tab.texts(css(".verdict, .standing > *")) }
pub fn entries(tab: BrowserTab) -> List<Text> { tab.texts(css(".swallowed li")) }
pub fn tally(tab: BrowserTab) -> Text { tab.texts(css(".tally")).join("") }

// How far the verdict says that the worst corner sticks out, in millimeters.
pub fn overhang(tab: BrowserTab) -> F64 {
  said = verdict(tab)
  figure = said.cut_text("by ").1 else panic("nothing sticks out: {said}")
  figure.replace(" mm", "").to_float() else panic("there's no figure: {said}")
}

pub const first_verdict = "8 corners stick out, the worst by 39.6 mm"
pub const showing_verdict = "Like this… Grab it to take over"
pub const shown_warning = "Counts as shown: no stars unless you Reset."

pub fn press_times(tab: BrowserTab, key: Str, times: Int) {
  for _ in 0..times { tab.press(key) }
}

// This leaves one corner of the crate 3.2 mm over the upper right lip.
pub fn turn_crate_end_on(tab: BrowserTab) {
  press_times(tab, "up", 7)
  press_times(tab, "right", 10)
}

// This leaves the crate 0.5 mm inside that lip.
pub fn fit_crate(tab: BrowserTab) {
  turn_crate_end_on(tab)
  press_times(tab, "s", 2)
}

// Presses each of these keys, which have spaces between them.
pub fn press_keys(tab: BrowserTab, keys: Str) {
  for key in keys.split(' ') { tab.press(key) }
}

pub fn feed(tab: BrowserTab) {
  tab.click("Feed")
  finish_gulp()
}

// Long enough for a meal to rest and go down, even at one frame a second.
pub fn finish_gulp() { wait(5s) }

// How long it is from a press of Show me until the gulp has begun, and until the report. It glides
// for 1.6 s and rests for 0.7 s, and the gulp takes 2.4 s. A glide or a gulp begins and ends on a
// frame, so these leave enough for one frame a second.
pub const until_gulp = 4s
pub const until_report = 7s

// Opens a new game, and plays it as far as the report on the crate, which has 0.5 mm to spare.
pub fn open_with_crate_eaten() -> BrowserTab {
  tab = open_game()
  tab.set_frame_rate(1)
  fit_crate(tab)
  finish_gulp()
  tab
}

pub const serve_crate = css(`.meals [aria-label^="Serve Tea crate"]`)

pub fn start_over(tab: BrowserTab) {
  tab.click("Start over")
  tab.click("Empty it")
}

// Where on the stage a place is, if it's given in millimeters from the middle of the mouth.
pub fn pixel_of(tab: BrowserTab, x: F64, y: F64) -> (F64, F64) {
  box = tab.bounding_box(stage)

  // With a meal as small as the crate, the stage is 200 mm high.
  zoom = box.height / 200.0
  (box.width / 2.0 + x * zoom, box.height / 2.0 - y * zoom)
}

pub fn color_at(tab: BrowserTab, x: F64, y: F64) -> TestColor {
  (left, top) = pixel_of(tab, x, y)
  tab.color_at(stage, left, top)
}

pub fn point_at(tab: BrowserTab, x: F64, y: F64) {
  (left, top) = pixel_of(tab, x, y)
  tab.point_at(stage, left, top)
}

pub const flag_red = TestColor { r: 255, g: 64, b: 96, a: 255 }

// Nothing but a meal is brown.
pub fn is_wood(color: TestColor) -> Bool { color.r > color.g > color.b }
