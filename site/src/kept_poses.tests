// An uneaten meal comes back as the player last held it.
import random
import test_tabs { BrowserTab, css, wait }
import ./helpers {
  at_par, belly_list, first_verdict, fit_crate, open_game, press_times, save_after, served,
  showing_verdict, start_over, store_save, turn_crate_end_on, until_gulp, until_report, verdict,
}
import ./rules/meals { Meal }

with test_tabs

const turned_verdict = "1 corner sticks out, by 3.2 mm"

fn open_with_crate_turned() -> BrowserTab {
  tab = open_game()
  tab.set_frame_rate(2)
  turn_crate_end_on(tab)
  tab
}

test "a meal keeps its pose while another is reset, until a reload" {
  set_time_limit(120s)
  tab = open_with_crate_turned()
  tab.click("Serve Sofa")
  tab.click("Reset")
  tab.click("Serve Tea crate")
  expect verdict(tab) == turned_verdict and tab.stored_keys(:unsent).is_empty()
  tab.reload()
  expect verdict(tab) == first_verdict
}

test "a meal that was reset comes back reset" {
  set_time_limit(120s)
  tab = open_with_crate_turned()
  tab.click("Reset")
  tab.click("Serve Sofa")
  tab.click("Serve Tea crate")
  expect verdict(tab) == first_verdict
}

test "a meal that's left during Show me comes back as it was before" {
  set_time_limit(120s)
  tab = open_with_crate_turned()
  tab.set_frame_rate(10)
  tab.click("Show me")

  // By the later time, it has reached the stored pose.
  wait(each(1s, 2s))
  expect verdict(tab) == showing_verdict
  tab.click("Serve Sofa")
  tab.set_frame_rate(1)
  wait(until_report)
  tab.click("Serve Tea crate")
  wait(1s)
  expect verdict(tab) == turned_verdict and belly_list(tab).is_empty()
}

test "a meal that's left as it fits goes down half a second after it comes back" {
  set_time_limit(120s)
  tab = open_with_crate_turned()
  press_times(tab, "s", 2)
  tab.click("Serve Sofa")
  wait(5s)
  expect belly_list(tab).is_empty()
  tab.click("Serve Tea crate")
  wait(400ms)
  expect verdict(tab) == "It fits!" and belly_list(tab).is_empty()
  wait(200ms)
  expect tab.texts(css(".swallowed li")) == ["Tea crate 0.5 mm to spare Best 0.5 mm one star"]
}

test "a meal gets its own half second, even after another that fits in the very same pose" {
  set_time_limit(120s)
  tab = open_game()
  tab.set_frame_rate(2)
  for title in ["Tea crate", "Quartz point"] {
    tab.click("Serve {title}")
    press_times(tab, "up", 8)
    press_times(tab, "right", 9)
    press_times(tab, "s", 2)
    expect verdict(tab) == "It fits!"
  }

  wait(300ms)
  tab.click("Serve Tea crate")
  wait(300ms)
  expect belly_list(tab).is_empty()
  wait(300ms)
  expect belly_list(tab) == ["Tea crate"]
}

test "the next meal comes back as it was left, until Start over" {
  set_time_limit(120s)
  tab = open_with_crate_turned()
  tab.click("Serve The Great Shard")
  tab.click("Show me")
  wait(until_report)
  tab.click("Next meal")
  expect served(tab) == "Tea crate" and verdict(tab) == turned_verdict
  start_over(tab)
  expect verdict(tab) == first_verdict
}

test "a meal that's eaten doesn't go straight back down when the site's data is cleared" {
  set_time_limit(120s)
  tab = open_game()
  fit_crate(tab)
  wait(1s)
  store_save(tab, none)
  wait(1s)
  expect belly_list(tab).is_empty() and verdict(tab) == first_verdict
}

test "another tab's Start over puts back the meal on show and the rest, and calls off Show me" {
  set_time_limit(120s)
  (other, tab) = (open_game(save_after([at_par(:anchor)])), open_with_crate_turned())
  other.set_frame_rate(1)
  tab.click("Serve Sofa")
  sofa_as_served = verdict(tab)
  tab.press("w")
  expect verdict(tab) != sofa_as_served
  if each(false, true) { tab.click("Show me") }

  start_over(other)
  wait(until_gulp)
  expect served(tab) == "Sofa" and verdict(tab) == sofa_as_served and belly_list(tab).is_empty()
  tab.click("Serve Tea crate")
  expect verdict(tab) == first_verdict
}

test "a Start over that this tab only learns of by saving puts the poses back too" {
  set_time_limit(120s)
  tab = open_with_crate_turned()
  tab.click("Serve The Great Shard")
  tab.click("Show me")
  is_refused = each(false, true)
  save = save_after(if is_refused { [at_par(:great_shard)] } else { [] }, feast_id: "new")
  store_save(tab, save, is_heard: false)
  wait(until_report)
  if not is_refused { tab.click("Next meal") }
  expect served(tab) == "Tea crate" and verdict(tab) == first_verdict
}

test "another tab's meal, or clearing the site's data, isn't taken for a Start over" {
  set_time_limit(120s)
  tab = open_game(save_after([at_par(:anchor)]))
  tab.set_frame_rate(1)
  start_over(tab)
  turn_crate_end_on(tab)
  other = open_game()
  other.set_frame_rate(1)
  other.click("Serve Sofa")
  other.click("Show me")
  wait(until_gulp)
  expect belly_list(tab) == ["Sofa"] and verdict(tab) == turned_verdict
  store_save(tab, none)
  expect belly_list(tab).is_empty() and verdict(tab) == turned_verdict
}

// The verdict stands for the pose, since each of these keys changes it.
test "in any play, each meal comes back as it was last held" {
  set_time_limit(180s)
  var dice = random.new(each(1, 2))
  menu = [Meal.sofa, Meal.piano, Meal.great_shard]
  tab = open_game()
  tab.set_frame_rate(2)
  var as_served = Map<Meal, Text>()
  for meal in menu {
    tab.click("Serve {meal.title}")
    as_served[meal] = verdict(tab)
  }

  var as_left = copy as_served, at = menu.size - 1
  for round in 0..30 {
    for _ in 0..dice.below(3) { tab.press(["left", "q", "w"][dice.below(3)]) }
    as_left[menu[at]] = verdict(tab)
    match dice.below(8) {
      0 => {
        tab.click("Reset")
        as_left[menu[at]] = as_served[menu[at]]
      }
      1 | 2 => {
        tab.click("Show me")
        wait(1s)
      }
      3 => {
        store_save(tab, save_after([], feast_id: "feast {round}"))
        as_left = copy as_served
      }
      else => {}
    }

    at = (at + 1 + dice.below(2)) % menu.size
    tab.click("Serve {menu[at].title}")
    expect verdict(tab) == as_left[menu[at]]
  }
}
