// What one tab saves and loads, and how it goes on when it can't.
import test_tabs { role, wait }
import ./helpers {
  at_par, bad_save, belly_list, first_verdict, fit_crate, open_game, save_after, saved_text, served,
  start_over, store_save, until_gulp, verdict,
}

with test_tabs

test "a reload in mid-gulp keeps the meal, once" {
  tab = open_game()
  fit_crate(tab)
  wait(1s)
  tab.reload()
  expect belly_list(tab) == ["Tea crate"] and served(tab) == "Wedge of cheese"
}

// A test can't kill its browser, so this looks at where the meal went.
test "a meal is saved in the area that outlasts a killed browser" {
  tab = open_game()
  fit_crate(tab)
  wait(1s)
  expect saved_text(tab) is some(text) and text.contains("tea_crate")
}

test "a game that an earlier version saved goes on, until it's started over" {
  tab = open_game(old_save: `{"contents":[{"meal":"quartz","pose":{"up":-464}}]}`)
  expect belly_list(tab) == ["Quartz point"]
  fit_crate(tab)
  wait(1s)
  tab.reload()
  expect belly_list(tab) == ["Quartz point", "Tea crate"]

  start_over(tab)
  tab.reload()
  expect belly_list(tab).is_empty()
}

test "a save that can't be read starts a new game" {
  tab = open_game(save_after([at_par(:tea_crate)]))
  store_save(tab, bad_save)
  tab.reload()
  expect belly_list(tab).is_empty() and verdict(tab) == first_verdict
}

test "the game goes on when nothing can be saved" {
  tab = open_game()
  tab.set_storage_full(true)
  fit_crate(tab)
  wait(4s)
  expect verdict(tab) == "Narrowest clearance: 0.5 mm"
  tab.press("enter")
  expect belly_list(tab) == ["Tea crate"] and served(tab) == "Wedge of cheese"
}

test "a meal that couldn't be saved is still listed after the next one" {
  tab = open_game(save_after([at_par(:sofa)]))
  tab.set_frame_rate(2)
  tab.set_storage_full(true)
  fit_crate(tab)
  wait(5s)
  tab.press("enter")
  tab.set_storage_full(each(true, false))
  tab.press_in("Show me", "enter")
  wait(until_gulp)
  expect belly_list(tab) == ["Sofa", "Tea crate", "Wedge of cheese"]
}

// A slot that has failed to save keeps its own value, and stops following other tabs.
test "a meal that couldn't be saved stays listed, with a notice, and another tab's stays saved" {
  tab = open_game()
  tab.set_storage_full(true)
  fit_crate(tab)
  wait(1s)
  tab.set_storage_full(false)
  store_save(tab, save_after([at_par(:sofa)]))
  expect belly_list(tab) == ["Tea crate"] and tab.has_text(role(:alert), "couldn't be saved")
  expect saved_text(tab) == save_after([at_par(:sofa)])
}

test "no control but Start over changes what's in the belly" {
  tab = open_game(save_after([at_par(:sofa), at_par(:cheese)]))
  tab.set_frame_rate(2)
  for label in [
    "Spin", "Nudge", "Tumble", "Hint", "Reset", "Sound", "How to play", "Got it", "Show me",
    "Serve Anchor", "Start over", "Cancel",
  ] {
    tab.click(label)
    expect belly_list(tab) == ["Sofa", "Wedge of cheese"]
    expect saved_text(tab) == save_after([at_par(:sofa), at_par(:cheese)])
  }
}
