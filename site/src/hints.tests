import test_tabs { css, wait }
import ./helpers {
  belly_list, color_at, first_verdict, fit_crate, open_game, saved_list, turn_crate_end_on, verdict,
}
import ./rules/belly { Swallowed }
import ./rules/meals { stored_pose }

with test_tabs

test "Reset puts the meal back as it arrived" {
  tab = open_game()
  turn_crate_end_on(tab)
  tab.press("w")
  tab.click("Reset")
  expect verdict(tab) == first_verdict
}

test "a hint gives a clue and a ghost of the stored pose, for that meal only" {
  tab = open_game()

  // In its stored pose, the crate's lower right corner is here.
  expect color_at(tab, 25.0, -29.3).g < 150
  tab.click("Hint")
  wait(200ms)
  expect color_at(tab, 25.0, -29.3).g > 200
  expect tab.has_text(css(".advice"), "Turn a small end") and verdict(tab) == first_verdict
  tab.click("Serve Anchor")
  expect tab.texts(css(".advice")) == ["Rich in iron."]
}

test "Show me feeds the stored pose, whatever is pressed meanwhile, and the list says so" {
  tab = open_game()
  tab.click("Show me")
  wait(1900ms)
  tab.press("w")
  wait(4s)
  expect verdict(tab) == "Narrowest clearance: 8.2 mm"
  expect tab.texts(css(".swallowed .badge")) == ["shown"]
}

test "picking another meal calls off Show me" {
  tab = open_game()
  tab.click("Serve Sofa")
  tab.click("Show me")
  wait(1s)
  tab.click("Serve Tea crate")
  wait(2s)
  expect verdict(tab) == first_verdict
  fit_crate(tab)
  wait(1s)
  expect belly_list(tab) == ["Tea crate"] and tab.count(css(".swallowed .badge")) == 0
}

test "Show me feeds all twelve meals, each once, and leaves the earlier entries alone" {
  set_time_limit(180s)
  tab = open_game()
  tab.set_frame_rate(1)
  var expected = List<Swallowed>()
  for meal in Meal.all.reversed() {
    tab.click("Serve {meal.title}")
    tab.click("Show me")
    wait(4s)
    expected.push(Swallowed { meal, pose: stored_pose(meal), was_shown: true })
    expect verdict(tab) == "Down it goes…" and saved_list(tab) == expected
  }

  expect belly_list(tab) == expected.map(item => copy item.meal.title)
}
