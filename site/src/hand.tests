import test_tabs { BrowserTab, css, wait }
import ./helpers {
  bad_save, first_verdict, fit_crate, open_game, overhang, pixel_of, point_at, stage, store_save,
  turn_crate_end_on, verdict,
}

with test_tabs

fn drag_between(tab: BrowserTab, from: (F64, F64), to: (F64, F64)) {
  point_at(tab, from.0, from.1)
  tab.pointer_down()
  point_at(tab, to.0, to.1)
  tab.pointer_up()
}

test "a drag tumbles the meal, and moving without a press does nothing" {
  tab = open_game()
  point_at(tab, 50.0, 50.0)
  expect verdict(tab) == first_verdict
  drag_between(tab, (0.0, 0.0), (40.0, 20.0))
  point_at(tab, -50.0, 0.0)
  expect verdict(tab) == "6 corners stick out, the worst by 24.7 mm"
}

test "Spin turns the meal by the angle that the pointer sweeps" {
  tab = open_game()
  tab.click("Spin")
  drag_between(tab, (2.0, 0.0), (-2.0, 2.0))
  expect verdict(tab) == first_verdict
  drag_between(tab, (60.0, 0.0), (60.0, -60.0))
  expect verdict(tab) == "8 corners stick out, the worst by 36.9 mm"
}

test "the wheel spins the meal" {
  tab = open_game()
  tab.scroll_by(stage, 0.0, 1000.0)
  expect verdict(tab) == "8 corners stick out, the worst by 35.8 mm"
}

const after_nudge = "8 corners stick out, the worst by 46.7 mm"

test "Nudge slides the meal, and so does a drag with Shift" {
  tab = open_game()
  tab.key_down("shift")
  drag_between(tab, (0.0, 0.0), (-12.0, 20.0))
  tab.key_up("shift")
  expect verdict(tab) == after_nudge
  tab.click("Nudge")
  drag_between(tab, (0.0, 0.0), (12.0, -20.0))
  expect verdict(tab) == first_verdict
}

test "two fingers slide the meal" {
  tab = open_game()
  for finger in 1..=2 {
    (left, top) = pixel_of(tab, 30.0 * F64(finger), 0.0)
    tab.finger_down(stage, left, top, finger: finger)
  }

  for finger in 1..=2 {
    (left, top) = pixel_of(tab, 30.0 * F64(finger) - 12.0, 20.0)
    tab.finger_move(stage, left, top, finger: finger)
  }

  expect verdict(tab) == after_nudge
}

// The menu takes the button's release, so the page never hears it.
test "a context menu lets go of the meal" {
  tab = open_game()
  point_at(tab, 0.0, 0.0)
  tab.pointer_down()
  tab.fire_event(stage, "contextmenu")
  point_at(tab, 40.0, 20.0)
  expect verdict(tab) == first_verdict
}

// A place in the window stays where it is when the stage moves.
fn slide_finger_to(tab: BrowserTab, x: F64, y: F64, finger: Int = 1) {
  box = tab.bounding_box(stage)
  tab.finger_move(stage, x - box.x, y - box.y, finger: finger)
}

// Puts a finger on the middle of the stage, and returns that place in the window.
fn touch_middle(tab: BrowserTab) -> (F64, F64) {
  box = tab.bounding_box(stage)
  tab.finger_down(stage, box.width / 2.0, box.height / 2.0)
  (box.x + box.width / 2.0, box.y + box.height / 2.0)
}

fn verdict_after_drag(tab: BrowserTab) -> Text {
  (x, y) = touch_middle(tab)
  slide_finger_to(tab, x + 60.0, y)
  tab.finger_up()
  verdict(tab)
}

test "turning the phone under a finger leaves the meal in its pose, and the next drag tumbles it" {
  set_time_limit(120s)
  tab = open_game()
  tab.resize(390, 800)
  turn_crate_end_on(tab)
  (x, y) = touch_middle(tab)
  slide_finger_to(tab, x + 20.0, y)
  slide_finger_to(tab, x, y)
  before = overhang(tab)
  tab.resize(800, 390)
  slide_finger_to(tab, x + 1.0, y)
  expect verdict(tab).starts_with("1 corner sticks out") and overhang(tab).is_near(before, 1.0)

  // Once the camera has settled, a drag does what it would to a crate that was only turned by keys.
  tab.finger_up()
  wait(3s)
  after_turning = verdict_after_drag(tab)
  expect overhang(tab) > before + 1.0
  tab.click("Reset")
  turn_crate_end_on(tab)
  expect verdict_after_drag(tab) == after_turning
}

type Upset = turned | widened | notice | scrolled

fn upset_stage(tab: BrowserTab, upset: Upset) {
  before = tab.bounding_box(stage)
  match upset {
    :turned => tab.resize(800, 390)
    :widened => tab.resize(520, 800)
    :notice => store_save(tab, bad_save)
    :scrolled => tab.focus(css(".meals > :last-child"))
  }

  expect tab.bounding_box(stage) != before
}

test "whatever moves the stage in a drag, with any tool, a pixel moves the meal by a pixel at most" {
  set_time_limit(180s)
  tab = open_game()
  tab.set_frame_rate(2)
  tab.resize(390, 640)
  tab.click(each("Tumble", "Spin", "Nudge"))
  upset = each(Upset.turned, Upset.widened, Upset.notice, Upset.scrolled)
  fingers = each(1, 2)

  // The fingers are off the meal's middle, where Spin does nothing, and go far enough to be heard.
  top = tab.bounding_box(stage).y
  for finger in 1..=fingers {
    x = 60.0 * F64(finger)
    tab.finger_down(stage, x - 20.0, 260.0 - top, finger: finger)
    slide_finger_to(tab, x, 260.0, finger: finger)
  }

  expect verdict(tab) != first_verdict
  upset_stage(tab, upset)
  for finger in 1..=fingers {
    before = overhang(tab)
    slide_finger_to(tab, 60.0 * F64(finger) + 1.0, 260.0, finger: finger)

    // A pixel is less than a millimeter in each of these windows.
    expect overhang(tab).is_near(before, 1.0)
  }
}

test "a finger that lands after the stage has moved drags alone" {
  tab = open_game()
  _ = touch_middle(tab)
  tab.resize(1200, 700)
  (from, to) = (pixel_of(tab, 0.0, 0.0), pixel_of(tab, 40.0, 20.0))
  wait(3s)
  tab.finger_down(stage, from.0, from.1, finger: 2)
  tab.finger_move(stage, to.0, to.1, finger: 2)
  slide_finger_to(tab, 300.0, 300.0)
  expect verdict(tab) == "6 corners stick out, the worst by 24.7 mm"
}

test "the fish still waits for a finger whose drag has ended" {
  tab = open_game()
  (x, y) = touch_middle(tab)
  fit_crate(tab)
  tab.resize(1200, 700)
  slide_finger_to(tab, x + 30.0, y)
  wait(1s)
  expect verdict(tab) == "It fits! Let go."
  tab.finger_up()
  wait(1s)
  expect verdict(tab) == "Down it goes…"
}
