import test_tabs { css, wait }
import ./helpers {
  at_par, belly_list, crate_at, entries, first_verdict, fit_crate, open_game, point_at, save_after,
  served, start_over, until_report, verdict,
}
import ./rules/meals { Meal }

with test_tabs

test "the last meal leads to the ending, which sums up the feast" {
  set_time_limit(120s)
  tab = open_game(save_after(Meal.all[1..].map(at_par)))
  tab.set_frame_rate(4)
  tab.click("Show me")
  wait(until_report)
  tab.click("Admire the fish")
  expect tab.texts(css(".ending dt"))
    == ["Swallowed", "Fitted by you", "Earned", "Tightest: Grand piano"]
  expect tab.texts(css(".ending dd")) == ["3.68 liters", "11 of 12", "33 of 36 stars", "1.2 mm"]
  tab.reload()
  expect served(tab) == "Full." and belly_list(tab).size == 12
}

// Raised by 2.33 mm, the crate has 1.157 mm to spare, and raised by 2.23 mm it has 1.249.
test "the tightest meal is found by a finer measure than the tenths that are listed" {
  set_time_limit(120s)
  (up, tightest) = each((233, "Tea crate"), (223, "Grand piano"))
  tab = open_game(save_after([crate_at(up)] + Meal.all[1..].map(at_par)))
  for title in ["Tea crate", "Grand piano"] {
    expect entries(tab).any(entry => entry.starts_with("{title} 1.2 mm to spare"))
  }

  expect tab.texts(css(".ending dt")).last() == "Tightest: {tightest}"
}

test "starting over asks first, and empties the belly for good" {
  tab = open_game(save_after([at_par(:tea_crate), at_par(:sofa)]))
  tab.click("Start over")
  expect tab.has_text(css("dialog"), "bests and stars are forgotten")
  tab.click("Cancel")
  expect belly_list(tab) == ["Tea crate", "Sofa"]
  start_over(tab)
  expect belly_list(tab).is_empty() and verdict(tab) == first_verdict
  tab.reload()
  expect belly_list(tab).is_empty()
}

test "starting over in mid-gulp puts that meal back too" {
  tab = open_game()
  fit_crate(tab)
  wait(800ms)
  start_over(tab)
  wait(3s)
  expect belly_list(tab).is_empty() and verdict(tab) == first_verdict
}

test "a press that the ending cuts short doesn't hold on to the next game's meal" {
  set_time_limit(120s)
  tab = open_game(save_after(Meal.all[1..].map(at_par)))
  tab.set_frame_rate(2)
  fit_crate(tab)
  wait(5s)
  point_at(tab, 0.0, 0.0)
  tab.pointer_down()
  tab.press_in("Admire the fish", "enter")
  tab.pointer_up()
  start_over(tab)
  fit_crate(tab)
  wait(1s)
  expect belly_list(tab) == ["Tea crate"]
}
