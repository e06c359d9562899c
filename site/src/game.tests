import random
import test_tabs { css, role, wait }
import ./helpers {
  at_par, bad_save, belly_list, entries, first_verdict, fit_crate, open_game, pixel_of, point_at,
  press_times, save_after, saved_list, saved_text, served, stage, start_over, store_save,
  turn_crate_end_on, until_gulp, verdict,
}

with test_tabs

test "a meal that fits goes down by itself, and its clearance is reported" {
  tab = open_game()
  expect tab.texts(css(".tally")) == ["0 of 12 meals · 0.00 liters · 0 of 36 stars"]
  fit_crate(tab)
  expect verdict(tab) == "It fits!"
  wait(1s)
  expect verdict(tab) == "Down it goes…"
  wait(3s)
  expect verdict(tab) == "Narrowest clearance: 0.5 mm"
  expect belly_list(tab) == ["Tea crate"] and tab.texts(css(".clearance")) == ["0.5 mm to spare"]
  expect tab.texts(css(".tally")) == ["1 of 12 meals · 0.36 liters · 1 of 36 stars"]

  tab.press("enter")
  expect served(tab) == "Wedge of cheese"
}

test "a meal with one corner out stays out" {
  tab = open_game()
  turn_crate_end_on(tab)
  wait(2s)
  expect belly_list(tab).is_empty()
}

test "a meal that only passes through a fit stays where it's left" {
  tab = open_game()
  fit_crate(tab)
  wait(300ms)
  press_times(tab, "w", 2)
  wait(1s)
  expect verdict(tab) == "1 corner sticks out, by 3.2 mm" and belly_list(tab).is_empty()
}

test "the fish waits for a dragged meal to be let go" {
  tab = open_game()
  point_at(tab, -40.0, -20.0)
  tab.pointer_down()
  point_at(tab, 38.0, 20.0)
  wait(1s)
  expect verdict(tab) == "It fits! Let go." and belly_list(tab).is_empty()
  tab.pointer_up()
  wait(1s)
  expect tab.texts(css(".clearance")) == ["2.3 mm to spare"]
}

test "however a mouse's press ends, the meal stays where it was left, and goes down" {
  tab = open_game()
  point_at(tab, -40.0, -20.0)
  tab.pointer_down()
  point_at(tab, 38.0, 20.0)
  match each("release", "leaving the tab", "menu") {
    "release" => tab.pointer_up()
    "leaving the tab" => {
      tab.hide()
      tab.show()
    }
    else => tab.fire_event(stage, "contextmenu")
  }

  point_at(tab, 0.0, 0.0)
  wait(1s)
  expect tab.texts(css(".clearance")) == ["2.3 mm to spare"]
}

test "a touch that's interrupted lets go of the meal" {
  tab = open_game()
  (from, to) = (pixel_of(tab, -40.0, -20.0), pixel_of(tab, 38.0, 20.0))
  tab.finger_down(stage, from.0, from.1)
  tab.finger_move(stage, to.0, to.1)
  tab.cancel_touch()
  wait(1s)
  expect belly_list(tab) == ["Tea crate"]
}

test "a meal can't be moved or swallowed again once it's on its way" {
  tab = open_game()
  fit_crate(tab)
  wait(1s)
  press_times(tab, "shift+s", 3)
  wait(3s)
  tab.press("shift+s")
  wait(1s)
  expect verdict(tab) == "Narrowest clearance: 0.5 mm" and belly_list(tab) == ["Tea crate"]
}

test "a reload in mid-gulp keeps the meal, once" {
  tab = open_game()
  fit_crate(tab)
  wait(1s)
  tab.reload()
  expect belly_list(tab) == ["Tea crate"] and served(tab) == "Wedge of cheese"
}

// A test can't kill its browser, so this looks at where the meal went.
test "a meal is saved in the area that outlasts a killed browser" {
  tab = open_game()
  fit_crate(tab)
  wait(1s)
  expect saved_text(tab) is some(text) and text.contains("tea_crate")
}

test "a game that an earlier version saved goes on, until it's started over" {
  tab = open_game(old_save: `{"contents":[{"meal":"quartz","pose":{"up":-464}}]}`)
  expect belly_list(tab) == ["Quartz point"]
  fit_crate(tab)
  wait(1s)
  tab.reload()
  expect belly_list(tab) == ["Quartz point", "Tea crate"]

  start_over(tab)
  tab.reload()
  expect belly_list(tab).is_empty()
}

test "the list is in the order of eating, and the next meal skips what's in it" {
  tab = open_game(save_after([at_par(:sofa), at_par(:cheese)]))
  fit_crate(tab)
  wait(4s)
  tab.click("Next meal")
  expect belly_list(tab) == ["Sofa", "Wedge of cheese", "Tea crate"]
  expect tab.texts(css(".clearance b")) == ["2.0 mm", "5.3 mm", "0.5 mm"]
  expect served(tab) == "Quartz point"
}

test "two tabs that fit the same meal at the same time add it once" {
  set_time_limit(120s)
  (first, second) = (open_game(), open_game())
  fit_crate(first)
  fit_crate(second)
  wait(1s)
  expect belly_list(first) == ["Tea crate"] and belly_list(second) == ["Tea crate"]
  expect [served(first), served(second)].sorted() == ["Tea crate", "Wedge of cheese"]
}

test "Show me is called off when another tab eats its meal, and doesn't go on to the next" {
  set_time_limit(120s)
  (first, second) = (open_game(), open_game())
  for tab in [first, second] { tab.set_frame_rate(2) }
  turn_crate_end_on(second)
  second.press("s")
  first.click("Show me")
  second.press("s")
  for time in [1s, 5s] {
    wait(time)
    expect served(first) == "Wedge of cheese"
    expect verdict(first) == "9 corners stick out, the worst by 45.3 mm"
  }

  for tab in [first, second] {
    expect entries(tab) == ["Tea crate 0.5 mm to spare Best 0.5 mm one star"]
  }
}

test "a meal stays in the belly when another tab saves its own at the same moment" {
  tab = open_game()
  fit_crate(tab)
  wait(600ms)
  store_save(tab, save_after([at_par(:sofa)]))
  wait(3s)
  expect belly_list(tab) == ["Sofa", "Tea crate"] and verdict(tab) == "Narrowest clearance: 0.5 mm"
  tab.reload()
  expect tab.texts(css(".clearance b")) == ["2.0 mm", "0.5 mm"]
}

test "each meal that either tab swallows is listed once, however stale the other's saves" {
  set_time_limit(180s)
  var dice = random.new(each(1, 2, 3)), menu = Meal.all.map(it => it)
  dice.shuffle(edit menu)
  tab = open_game()
  tab.set_frame_rate(1)

  // This is the belly as the other tab knows it.
  var theirs = List<Meal>()
  for done, meal in menu {
    if dice.below(2) == 0 {
      tab.click("Serve {meal.title}")
      tab.click("Show me")
      wait(until_gulp)
    } else {
      if dice.below(3) == 0 { theirs = saved_list(tab).map(item => item.meal) }
      theirs.push(meal)
      is_heard = dice.below(2) == 0
      store_save(tab, save_after(theirs.map(at_par)), is_heard: is_heard)
      if not is_heard { continue }
    }

    titles = menu[..=done].map(it => copy it.title).sorted()
    expect belly_list(tab).sorted() == titles
    expect saved_list(tab).map(item => copy item.meal.title) == belly_list(tab)
  }
}

test "a save that can't be read starts a new game" {
  tab = open_game(save_after([at_par(:tea_crate)]))
  store_save(tab, bad_save)
  tab.reload()
  expect belly_list(tab).is_empty() and verdict(tab) == first_verdict
}

test "the game goes on when nothing can be saved" {
  tab = open_game()
  tab.set_storage_full(true)
  fit_crate(tab)
  wait(4s)
  expect verdict(tab) == "Narrowest clearance: 0.5 mm"
  tab.press("enter")
  expect belly_list(tab) == ["Tea crate"] and served(tab) == "Wedge of cheese"
}

test "the fish waits for as long as the player keeps adjusting a fit" {
  tab = open_game()
  fit_crate(tab)
  for _ in 0..4 {
    wait(300ms)
    tab.press("shift+s")
  }

  // Moving down by 0.8 mm widens a gap of 0.52 mm by 12/13 of that.
  wait(1s)
  expect tab.texts(css(".clearance")) == ["1.3 mm to spare"]
}

test "a meal is added after one that another tab saved unheard" {
  tab = open_game()
  fit_crate(tab)
  store_save(tab, save_after([at_par(:sofa)]), is_heard: false)
  wait(1s)
  expect served(tab) == "Tea crate" and verdict(tab) == "Down it goes…"
  expect belly_list(tab) == ["Sofa", "Tea crate"]
}

test "there's no gulp for a meal that another tab ate unheard, and its entry stays" {
  tab = open_game()
  fit_crate(tab)
  store_save(tab, save_after([at_par(:tea_crate)]), is_heard: false)
  wait(1s)
  expect served(tab) == "Wedge of cheese" and verdict(tab).contains("corners stick out")
  expect saved_text(tab) == save_after([at_par(:tea_crate)])
}

test "a meal isn't given the clearance of the pose that another tab saved over it" {
  tab = open_game()
  fit_crate(tab)
  wait(each(1s, 4s))
  store_save(tab, save_after([at_par(:tea_crate)]))
  wait(3s)
  expect served(tab) == "Wedge of cheese" and verdict(tab).contains("corners stick out")
  expect tab.texts(css(".clearance")) == ["8.2 mm to spare"]
}

test "a meal that couldn't be saved is still listed after the next one" {
  tab = open_game(save_after([at_par(:sofa)]))
  tab.set_frame_rate(2)
  tab.set_storage_full(true)
  fit_crate(tab)
  wait(5s)
  tab.press("enter")
  tab.set_storage_full(each(true, false))
  tab.press_in("Show me", "enter")
  wait(until_gulp)
  expect belly_list(tab) == ["Sofa", "Tea crate", "Wedge of cheese"]
}

// A slot that has failed to save keeps its own value, and stops following other tabs.
test "a meal that couldn't be saved stays listed, with a notice, and another tab's stays saved" {
  tab = open_game()
  tab.set_storage_full(true)
  fit_crate(tab)
  wait(1s)
  tab.set_storage_full(false)
  store_save(tab, save_after([at_par(:sofa)]))
  expect belly_list(tab) == ["Tea crate"] and tab.has_text(role(:alert), "couldn't be saved")
  expect saved_text(tab) == save_after([at_par(:sofa)])
}

test "no control but Start over changes what's in the belly" {
  tab = open_game(save_after([at_par(:sofa), at_par(:cheese)]))
  tab.set_frame_rate(2)
  for label in [
    "Spin", "Nudge", "Tumble", "Hint", "Reset", "Sound", "How to play", "Got it", "Show me",
    "Serve Anchor", "Start over", "Cancel",
  ] {
    tab.click(label)
    expect belly_list(tab) == ["Sofa", "Wedge of cheese"]
    expect saved_text(tab) == save_after([at_par(:sofa), at_par(:cheese)])
  }
}
