import test_tabs { css, wait }
import ./helpers {
  belly_list, entries, first_verdict, fit_crate, open_after, open_game, point_at, save_after,
  served, verdict,
}
import ./rules/meals { Meal }

with test_tabs

test "the last meal leads to the ending, which sums up the feast" {
  set_time_limit(120s)
  tab = open_after(Meal.all[1..])
  tab.set_frame_rate(4)
  tab.click("Show me")
  wait(7s)
  tab.click("Admire the fish")
  expect tab.texts(css(".ending dt"))
    == ["Swallowed", "Fitted by you", "Earned", "Tightest: Grand piano"]
  expect tab.texts(css(".ending dd")) == ["3.68 liters", "11 of 12", "33 of 36 stars", "1.2 mm"]
  tab.reload()
  expect served(tab) == "Full." and belly_list(tab).size == 12
}

// Raised by 2.33 mm, the crate has 1.157 mm to spare, and raised by 2.23 mm it has 1.249.
test "the tightest meal is found by a finer measure than the tenths that are listed" {
  set_time_limit(120s)
  (up, tightest) = each((233, "Tea crate"), (223, "Grand piano"))
  crate = `{"meal":"tea_crate","pose":{"up":` + "{up}" + `}},`
  tab = open_game()
  tab.store(
    :unsent,
    "belly",
    save_after(Meal.all[1..]).replace(`"contents":[`, `"contents":[` + crate),
  )
  tab.reload()
  for title in ["Tea crate", "Grand piano"] {
    expect entries(tab).any(entry => entry.starts_with("{title} 1.2 mm to spare"))
  }

  expect tab.texts(css(".ending dt")).last() == "Tightest: {tightest}"
}

test "starting over asks first, and empties the belly for good" {
  tab = open_after([:tea_crate, :sofa])
  tab.click("Start over")
  expect tab.has_text(css("dialog"), "bests and stars are forgotten")
  tab.click("Cancel")
  expect belly_list(tab) == ["Tea crate", "Sofa"]
  tab.click("Start over")
  tab.click("Empty it")
  expect belly_list(tab).is_empty() and verdict(tab) == first_verdict
  tab.reload()
  expect belly_list(tab).is_empty()
}

test "starting over in mid-gulp puts that meal back too" {
  tab = open_game()
  fit_crate(tab)
  wait(800ms)
  tab.click("Start over")
  tab.click("Empty it")
  wait(3s)
  expect belly_list(tab).is_empty() and verdict(tab) == first_verdict
}

test "a tab at the ending starts over when another does" {
  set_time_limit(120s)
  (first, second) = (open_after(Meal.all), open_game())
  second.click("Start over")
  second.click("Empty it")
  wait(200ms)
  expect verdict(first) == first_verdict
}

test "a tab that hears late of another's starting over brings no meal back" {
  set_time_limit(120s)
  other = open_after([:sofa])
  other.click("Start over")
  other.click("Empty it")
  fit_crate(other)
  wait(1s)
  new_game = other.stored(:unsent, "belly")
  other.close()

  tab = open_after([:sofa, :anchor])
  tab.store(:unsent, "belly", new_game)
  expect belly_list(tab) == ["Tea crate"] and tab.stored(:unsent, "belly") == new_game
}

test "clearing the site's data empties the belly for good" {
  tab = open_after([:sofa])
  tab.store(:unsent, "belly", none)
  expect belly_list(tab).is_empty()
  tab.store(:unsent, "belly", save_after([:anchor]))
  expect belly_list(tab) == ["Anchor"]
}

test "a press that the ending cuts short doesn't hold on to the next game's meal" {
  set_time_limit(120s)
  tab = open_after(Meal.all[1..])
  tab.set_frame_rate(2)
  fit_crate(tab)
  wait(5s)
  point_at(tab, 0.0, 0.0)
  tab.pointer_down()
  tab.press_in("Admire the fish", "enter")
  tab.pointer_up()
  tab.click("Start over")
  tab.click("Empty it")
  fit_crate(tab)
  wait(1s)
  expect belly_list(tab) == ["Tea crate"]
}
