// An uneaten meal comes back as the player last held it.
import test_tabs { BrowserTab, css, wait }
import ./helpers {
  belly_list, first_verdict, fit_crate, open_game, press_times, served, turn_crate_end_on, verdict,
}

with test_tabs

const turned_verdict = "1 corner sticks out, by 3.2 mm"

fn open_with_crate_turned() -> BrowserTab {
  tab = open_game()
  tab.set_frame_rate(2)
  turn_crate_end_on(tab)
  tab
}

fn start_over(tab: BrowserTab) {
  tab.click("Start over")
  tab.click("Empty it")
}

test "a meal keeps its pose while another is reset, until a reload" {
  set_time_limit(120s)
  tab = open_with_crate_turned()
  tab.click("Serve Sofa")
  tab.click("Reset")
  tab.click("Serve Tea crate")
  expect verdict(tab) == turned_verdict and tab.stored_keys(:unsent).is_empty()
  tab.reload()
  expect verdict(tab) == first_verdict
}

test "a meal that was reset comes back reset" {
  set_time_limit(120s)
  tab = open_with_crate_turned()
  tab.click("Reset")
  tab.click("Serve Sofa")
  tab.click("Serve Tea crate")
  expect verdict(tab) == first_verdict
}

test "a meal that's left during Show me comes back as it was before" {
  set_time_limit(120s)
  tab = open_with_crate_turned()
  tab.set_frame_rate(10)
  tab.click("Show me")

  // By the later time, it has reached the stored pose.
  wait(each(1s, 2s))
  expect verdict(tab) == "Like this…"
  tab.click("Serve Sofa")
  tab.set_frame_rate(1)
  wait(5s)
  tab.click("Serve Tea crate")
  wait(1s)
  expect verdict(tab) == turned_verdict and belly_list(tab).is_empty()
}

test "a meal that's left as it fits goes down half a second after it comes back" {
  set_time_limit(120s)
  tab = open_with_crate_turned()
  press_times(tab, "s", 2)
  tab.click("Serve Sofa")
  wait(5s)
  expect belly_list(tab).is_empty()
  tab.click("Serve Tea crate")
  wait(400ms)
  expect verdict(tab) == "It fits!" and belly_list(tab).is_empty()
  wait(200ms)
  expect tab.texts(css(".swallowed li")) == ["Tea crate 0.5 mm to spare"]
}

test "a meal gets its own half second, even after another that fits in the very same pose" {
  set_time_limit(120s)
  tab = open_game()
  tab.set_frame_rate(2)
  for title in ["Tea crate", "Quartz point"] {
    tab.click("Serve {title}")
    press_times(tab, "up", 8)
    press_times(tab, "right", 9)
    press_times(tab, "s", 2)
    expect verdict(tab) == "It fits!"
  }

  wait(300ms)
  tab.click("Serve Tea crate")
  wait(300ms)
  expect belly_list(tab).is_empty()
  wait(300ms)
  expect belly_list(tab) == ["Tea crate"]
}

test "the next meal comes back as it was left, until Start over" {
  set_time_limit(120s)
  tab = open_with_crate_turned()
  tab.click("Serve The Great Shard")
  tab.click("Show me")
  wait(7s)
  tab.click("Next meal")
  expect served(tab) == "Tea crate" and verdict(tab) == turned_verdict
  start_over(tab)
  expect verdict(tab) == first_verdict
}

test "a meal that's eaten doesn't go straight back down when the site's data is cleared" {
  set_time_limit(120s)
  tab = open_game()
  fit_crate(tab)
  wait(1s)
  tab.store(:unsent, "belly", none)
  wait(1s)
  expect belly_list(tab).is_empty() and verdict(tab) == first_verdict
}
