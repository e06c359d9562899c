import test_tabs { BrowserTab, TestColor, css, wait }
import ./helpers {
  belly_list, color_at, first_verdict, open_game, press_times, stage, turn_crate_end_on,
  until_report, verdict,
}

with test_tabs

test "the first meal is drawn in front of the mouth" {
  tab = open_game()

  // The crate is 50 × 48 × 150 mm, so its long diagonal is 165 mm.
  expect tab.texts(css(".tank h2, .span")) == ["Tea crate", "165 mm from end to end"]
  wood = color_at(tab, 0.0, 0.0)
  expect wood.r > wood.g > wood.b
}

test "a meal's par is shown with its length" {
  tab = open_game()
  expect tab.texts(css(".measures > *")) == ["165 mm from end to end", "Par 8.2 mm"]
  tab.click("Serve Grand piano")
  expect tab.texts(css(".par")) == ["Par 1.2 mm"]
}

test "the help lists the keys, and they leave the meal alone while it's open" {
  tab = open_game()
  tab.click("How to play")
  expect tab.has_text(css("dialog"), "Spin clockwise")
  tab.press("w")
  tab.click("Got it")
  expect tab.count(css("dialog")) == 0 and verdict(tab) == first_verdict
}

test "the help explains bests, stars and second helpings" {
  tab = open_game()
  tab.click("How to play")
  for words in ["two from half of the meal's par", "press Try again", "Feed a second helping"] {
    expect tab.has_text(css("dialog"), words)
  }
}

test "the help tells how to stop Show me, and whose meal it is then" {
  tab = open_game()
  tab.click("How to play")
  for words in ["grab the meal, move it, or press Stop", "with no stars, unless you press Reset"] {
    expect tab.has_text(css("dialog"), words)
  }
}

test "the sound stays off after a reload" {
  tab = open_game()
  expect tab.attribute("Sound", "aria-pressed") == "true"
  tab.click("Sound")
  tab.reload()
  expect tab.attribute("Sound", "aria-pressed") == "false"
}

test "on a phone, the mouth and its controls fit on the first screen" {
  tab = open_game()
  tab.resize(360, 700)
  tab.click("Serve Amethyst cluster")
  expect not tab.overflows_horizontally(css("html"))
  (top, controls) = (tab.bounding_box(css("main")).y, tab.bounding_box(css(".controls")))
  expect controls.y + controls.height - top <= 700.0
}

test "random play never panics" {
  set_time_limit(180s)
  tab = open_game()
  tab.set_frame_rate(2)
  tab.run_random_steps(40)
}

test "sound and reduced motion change nothing that's swallowed or reported" {
  set_time_limit(120s)
  tab = open_game()
  tab.set_reduced_motion(each(false, true))
  if each(false, true) { tab.click("Sound") }
  tab.reload()
  tab.set_frame_rate(4)

  turn_crate_end_on(tab)
  wait(1s)
  expect verdict(tab) == "1 corner sticks out, by 3.2 mm" and belly_list(tab).is_empty()
  press_times(tab, "s", 2)
  wait(300ms)
  expect verdict(tab) == "It fits!" and belly_list(tab).is_empty()
  wait(4s)
  expect verdict(tab) == "Narrowest clearance: 0.5 mm"

  tab.click("Next meal")
  tab.click("Show me")
  wait(until_report)
  expect verdict(tab) == "Narrowest clearance: 5.3 mm"
  tab.reload()
  expect tab.texts(css(".swallowed li")) == [
    "Tea crate 0.5 mm to spare Best 0.5 mm one star",
    "Wedge of cheese shown 5.3 mm to spare no stars yet",
  ]
  expect tab.texts(css(".tally")) == ["2 of 12 meals · 0.61 liters · 1 of 36 stars"]
}

// A column of pixels, at these shares of a picture's width and height.
fn column(tab: BrowserTab, picture: Str, across: F64, top: F64) -> List<TestColor> {
  box = tab.bounding_box(picture)
  List.filled_by(
    10,
    i => tab.color_at(picture, box.width * across, box.height * (top + 0.02 * F64(i))),
  )
}

test "reduced motion holds the fins still in both pictures" {
  tab = open_game()
  for is_reduced in [false, true] {
    tab.set_reduced_motion(is_reduced)
    wait(200ms)
    for (picture, across, top) in [(stage, 0.88, 0.55), (css(".side-view"), 0.88, 0.38)] {
      before = column(tab, picture, across, top)
      wait(500ms)
      expect (column(tab, picture, across, top) == before) == is_reduced
    }
  }
}
