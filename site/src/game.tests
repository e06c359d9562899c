import test_tabs { css, wait }
import ./helpers {
  at_par, belly_list, fit_crate, open_game, pixel_of, point_at, press_times, save_after, served,
  stage, turn_crate_end_on, verdict,
}

with test_tabs

test "a meal that fits goes down by itself, and its clearance is reported" {
  tab = open_game()
  expect tab.texts(css(".tally")) == ["0 of 12 meals · 0.00 liters · 0 of 36 stars"]
  fit_crate(tab)
  expect verdict(tab) == "It fits!"
  wait(1s)
  expect verdict(tab) == "Down it goes…"
  wait(3s)
  expect verdict(tab) == "Narrowest clearance: 0.5 mm"
  expect belly_list(tab) == ["Tea crate"] and tab.texts(css(".clearance")) == ["0.5 mm to spare"]
  expect tab.texts(css(".tally")) == ["1 of 12 meals · 0.36 liters · 1 of 36 stars"]

  tab.press("enter")
  expect served(tab) == "Wedge of cheese"
}

test "a meal with one corner out stays out" {
  tab = open_game()
  turn_crate_end_on(tab)
  wait(2s)
  expect belly_list(tab).is_empty()
}

test "a meal that only passes through a fit stays where it's left" {
  tab = open_game()
  fit_crate(tab)
  wait(300ms)
  press_times(tab, "w", 2)
  wait(1s)
  expect verdict(tab) == "1 corner sticks out, by 3.2 mm" and belly_list(tab).is_empty()
}

test "the fish waits for a dragged meal to be let go" {
  tab = open_game()
  point_at(tab, -40.0, -20.0)
  tab.pointer_down()
  point_at(tab, 38.0, 20.0)
  wait(1s)
  expect verdict(tab) == "It fits! Let go." and belly_list(tab).is_empty()
  tab.pointer_up()
  wait(1s)
  expect tab.texts(css(".clearance")) == ["2.3 mm to spare"]
}

test "however a mouse's press ends, the meal stays where it was left, and goes down" {
  tab = open_game()
  point_at(tab, -40.0, -20.0)
  tab.pointer_down()
  point_at(tab, 38.0, 20.0)
  match each("release", "leaving the tab", "menu") {
    "release" => tab.pointer_up()
    "leaving the tab" => {
      tab.hide()
      tab.show()
    }
    else => tab.fire_event(stage, "contextmenu")
  }

  point_at(tab, 0.0, 0.0)
  wait(1s)
  expect tab.texts(css(".clearance")) == ["2.3 mm to spare"]
}

test "a touch that's interrupted lets go of the meal" {
  tab = open_game()
  (from, to) = (pixel_of(tab, -40.0, -20.0), pixel_of(tab, 38.0, 20.0))
  tab.finger_down(stage, from.0, from.1)
  tab.finger_move(stage, to.0, to.1)
  tab.cancel_touch()
  wait(1s)
  expect belly_list(tab) == ["Tea crate"]
}

test "a meal can't be moved or swallowed again once it's on its way" {
  tab = open_game()
  fit_crate(tab)
  wait(1s)
  press_times(tab, "shift+s", 3)
  wait(3s)
  tab.press("shift+s")
  wait(1s)
  expect verdict(tab) == "Narrowest clearance: 0.5 mm" and belly_list(tab) == ["Tea crate"]
}

test "the list is in the order of eating, and the next meal skips what's in it" {
  tab = open_game(save_after([at_par(:sofa), at_par(:cheese)]))
  fit_crate(tab)
  wait(4s)
  tab.click("Next meal")
  expect belly_list(tab) == ["Sofa", "Wedge of cheese", "Tea crate"]
  expect tab.texts(css(".clearance b")) == ["2.0 mm", "5.3 mm", "0.5 mm"]
  expect served(tab) == "Quartz point"
}

test "the fish waits for as long as the player keeps adjusting a fit" {
  tab = open_game()
  fit_crate(tab)
  for _ in 0..4 {
    wait(300ms)
    tab.press("shift+s")
  }

  // Moving down by 0.8 mm widens a gap of 0.52 mm by 12/13 of that.
  wait(1s)
  expect tab.texts(css(".clearance")) == ["1.3 mm to spare"]
}
