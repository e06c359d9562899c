import test_tabs { css, wait }
import ./helpers {
  at_par, belly_list, fit_crate, open_game, save_after, served, turn_crate_end_on, verdict,
}

with test_tabs

test "any meal can be served, and one that has been eaten shows its stars" {
  tab = open_game(save_after([at_par(:sofa)]))
  expect tab.name_of(css(".meals .eaten")) == "Serve Sofa again, three stars"
  expect tab.count(css(".meals .earned")) == 3 and tab.count(css(".meals :disabled")) == 0
  tab.click("Serve Grand piano")
  expect served(tab) == "Grand piano"
  expect tab.name_of(css(".meals [aria-pressed=true]")) == "Serve Grand piano"
}

test "picking the meal that's already out keeps the player's work" {
  tab = open_game()
  turn_crate_end_on(tab)
  tab.click("Serve Tea crate")
  expect verdict(tab) == "1 corner sticks out, by 3.2 mm"
}

test "a meal that's picked during a gulp isn't swallowed along with it" {
  tab = open_game()
  fit_crate(tab)
  wait(1s)
  tab.click("Serve Anchor")
  wait(3s)
  expect belly_list(tab) == ["Tea crate"] and served(tab) == "Anchor"
  expect verdict(tab).contains("corners stick out")
}
