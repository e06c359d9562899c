// What a tab does when another feeds the fish, starts over or clears the site's data. For bests,
// see shared_bests.tests, and for a tab that slept meanwhile, sleeping_tabs.tests.
import random
import test_tabs { css, wait }
import ./helpers {
  at_par, belly_list, entries, first_verdict, fit_crate, open_game, save_after, saved_list,
  saved_text, served, start_over, store_save, turn_crate_end_on, until_gulp, verdict,
}

with test_tabs

test "two tabs that fit the same meal at the same time add it once" {
  set_time_limit(120s)
  (first, second) = (open_game(), open_game())
  fit_crate(first)
  fit_crate(second)
  wait(1s)
  expect belly_list(first) == ["Tea crate"] and belly_list(second) == ["Tea crate"]
  expect [served(first), served(second)].sorted() == ["Tea crate", "Wedge of cheese"]
}

test "Show me is called off when another tab eats its meal, and doesn't go on to the next" {
  set_time_limit(120s)
  (first, second) = (open_game(), open_game())
  for tab in [first, second] { tab.set_frame_rate(2) }
  turn_crate_end_on(second)
  second.press("s")
  first.click("Show me")
  second.press("s")
  for time in [1s, 5s] {
    wait(time)
    expect served(first) == "Wedge of cheese"
    expect verdict(first) == "9 corners stick out, the worst by 45.3 mm"
  }

  for tab in [first, second] {
    expect entries(tab) == ["Tea crate 0.5 mm to spare Best 0.5 mm one star"]
  }
}

test "a meal stays in the belly when another tab saves its own at the same moment" {
  tab = open_game()
  fit_crate(tab)
  wait(600ms)
  store_save(tab, save_after([at_par(:sofa)]))
  wait(3s)
  expect belly_list(tab) == ["Sofa", "Tea crate"] and verdict(tab) == "Narrowest clearance: 0.5 mm"
  tab.reload()
  expect tab.texts(css(".clearance b")) == ["2.0 mm", "0.5 mm"]
}

test "each meal that either tab swallows is listed once, however stale the other's saves" {
  set_time_limit(180s)
  var dice = random.new(each(1, 2, 3)), menu = Meal.all.map(it => it)
  dice.shuffle(edit menu)
  tab = open_game()
  tab.set_frame_rate(1)

  // This is the belly as the other tab knows it.
  var theirs = List<Meal>()
  for done, meal in menu {
    if dice.below(2) == 0 {
      tab.click("Serve {meal.title}")
      tab.click("Show me")
      wait(until_gulp)
    } else {
      if dice.below(3) == 0 { theirs = saved_list(tab).map(item => item.meal) }
      theirs.push(meal)
      is_heard = dice.below(2) == 0
      store_save(tab, save_after(theirs.map(at_par)), is_heard: is_heard)
      if not is_heard { continue }
    }

    titles = menu[..=done].map(it => copy it.title).sorted()
    expect belly_list(tab).sorted() == titles
    expect saved_list(tab).map(item => copy item.meal.title) == belly_list(tab)
  }
}

test "a meal is added after one that another tab saved unheard" {
  tab = open_game()
  fit_crate(tab)
  store_save(tab, save_after([at_par(:sofa)]), is_heard: false)
  wait(1s)
  expect served(tab) == "Tea crate" and verdict(tab) == "Down it goes…"
  expect belly_list(tab) == ["Sofa", "Tea crate"]
}

test "there's no gulp for a meal that another tab ate unheard, and its entry stays" {
  tab = open_game()
  fit_crate(tab)
  store_save(tab, save_after([at_par(:tea_crate)]), is_heard: false)
  wait(1s)
  expect served(tab) == "Wedge of cheese" and verdict(tab).contains("corners stick out")
  expect saved_text(tab) == save_after([at_par(:tea_crate)])
}

test "a meal isn't given the clearance of the pose that another tab saved over it" {
  tab = open_game()
  fit_crate(tab)
  wait(each(1s, 4s))
  store_save(tab, save_after([at_par(:tea_crate)]))
  wait(3s)
  expect served(tab) == "Wedge of cheese" and verdict(tab).contains("corners stick out")
  expect tab.texts(css(".clearance")) == ["8.2 mm to spare"]
}

test "a tab at the ending starts over when another does" {
  set_time_limit(120s)
  (first, second) = (open_game(save_after(Meal.all.map(at_par))), open_game())
  start_over(second)
  wait(200ms)
  expect verdict(first) == first_verdict
}

test "a tab that hears late of another's starting over brings no meal back" {
  set_time_limit(120s)
  other = open_game(save_after([at_par(:sofa)]))
  start_over(other)
  fit_crate(other)
  wait(1s)
  new_game = saved_text(other)
  other.close()

  tab = open_game(save_after([at_par(:sofa), at_par(:anchor)]))
  store_save(tab, new_game)
  expect belly_list(tab) == ["Tea crate"] and saved_text(tab) == new_game
}

test "clearing the site's data empties the belly for good" {
  tab = open_game(save_after([at_par(:sofa)]))
  store_save(tab, none)
  expect belly_list(tab).is_empty()
  store_save(tab, save_after([at_par(:anchor)]))
  expect belly_list(tab) == ["Anchor"]
}
