// Playing an eaten meal again, in one tab.
import test_tabs { css, role, wait }
import ./helpers {
  at_par, entries, feed, finish_gulp, first_verdict, fit_crate, hint_picture, open_game,
  open_with_crate_eaten, press_keys, press_times, report, save_after, serve_crate, served,
  shown_crate, start_over, tally, until_report, verdict,
}
import ./rules/meals { Meal }

with test_tabs

test "a second helping waits to be fed, and changes the meal's best but not its entry" {
  set_time_limit(120s)
  tab = open_with_crate_eaten()
  expect report(tab)
    == ["Narrowest clearance: 0.5 mm", "New best", "one star", "4.1 mm for two stars"]
  tab.click("Try again")
  wait(5s)
  expect verdict(tab) == "It fits, with 0.5 mm to spare"
  tab.press("up")
  expect verdict(tab) == "It fits, with 2.8 mm to spare"
  tab.click("Feed")
  expect verdict(tab) == "Down it goes…"
  finish_gulp()
  expect report(tab)
    == ["Narrowest clearance: 2.8 mm", "New best", "one star", "4.1 mm for two stars"]
  for _ in 0..2 {
    expect entries(tab) == ["Tea crate 0.5 mm to spare Best 2.8 mm one star"]
    expect tally(tab) == "1 of 12 meals · 0.36 liters · 1 of 36 stars"
    tab.reload()
  }
}

test "a second helping comes as it was left, or else as it was for its best" {
  set_time_limit(120s)
  tab = open_with_crate_eaten()
  tab.click("Try again")
  press_keys(tab, "up f")

  // The best was saved as the gulp began.
  tab.reload()
  tab.set_frame_rate(1)
  tab.click("Serve Tea crate again, one star")
  expect verdict(tab) == "It fits, with 2.8 mm to spare"
  tab.press("w")
  feed(tab)
  expect report(tab)[..2] == ["Narrowest clearance: 0.9 mm", "Your best is 2.8 mm"]
  tab.click("Try again")
  expect verdict(tab) == "It fits, with 2.8 mm to spare"

  press_keys(tab, "w w f")
  expect verdict(tab) == "1 corner sticks out, by 0.9 mm" and tab.is_disabled("Feed")
  tab.click("Done")
  expect served(tab) == "Wedge of cheese"
  tab.click(serve_crate)
  expect verdict(tab) == "1 corner sticks out, by 0.9 mm"
  tab.click("Reset")
  expect verdict(tab) == "It fits, with 2.8 mm to spare"
  feed(tab)
  expect report(tab)[..2] == ["Narrowest clearance: 2.8 mm", "Your best is 2.8 mm"]
}

test "the crate earns its second star at 4.1 mm, and its third at 6.6 mm" {
  set_time_limit(120s)
  tab = open_with_crate_eaten()
  tab.click("Try again")
  press_keys(tab, "s e e f")
  finish_gulp()
  expect report(tab)
    == ["Narrowest clearance: 4.1 mm", "New best", "two stars", "6.6 mm for three stars"]
  tab.click("Try again")
  press_times(tab, "shift+up", 4)
  press_keys(tab, "shift+right shift+right f")
  finish_gulp()
  expect report(tab) == ["Narrowest clearance: 6.6 mm", "New best", "three stars"]
  expect tab.name_of(serve_crate) == "Serve Tea crate again, three stars"

  start_over(tab)
  fit_crate(tab)
  finish_gulp()
  tab.click("Try again")
  press_keys(tab, "s e e up a a f")
  finish_gulp()
  expect entries(tab) == ["Tea crate 0.5 mm to spare Best 4.0 mm one star"]
}

test "a meal that was shown comes back in its first pose, and stays listed as shown" {
  set_time_limit(120s)
  tab = open_game()
  tab.set_frame_rate(2)
  tab.click("Show me")
  wait(until_report)
  tab.click("Try again")
  expect verdict(tab) == first_verdict and tab.is_disabled("Show me")
  tab.click("Hint")
  expect tab.has_text(css(".advice"), "Turn a small end") and tab.count(hint_picture) == 1
  press_keys(tab, "w")
  tab.click("Reset")
  fit_crate(tab)
  tab.click("Feed")
  expect entries(tab) == ["Tea crate shown 8.2 mm to spare Best 0.5 mm one star"]
}

const helping_advice = "Make all the room you can, then press Feed."

test "a second helping has advice of its own, which Hint replaces with the clue" {
  set_time_limit(120s)
  tab = open_game()
  tab.set_frame_rate(2)
  tab.click("Show me")
  wait(until_report)
  tab.click("Try again")
  expect tab.texts(css(".advice")) == [helping_advice] and tab.is_disabled("Show me")
  tab.click("Hint")
  expect tab.texts(css(".advice")) == ["Length doesn't matter. Turn a small end to face you."]
  tab.click("Done")
  expect tab.texts(css(".advice")) == ["Close, but off-center? Nudge it sideways."]
}

test "every second helping has that advice, until Start over makes it a first serving" {
  set_time_limit(120s)
  tab = open_game(save_after(Meal.all.map(at_par)))
  tab.set_frame_rate(1)
  for meal in Meal.all.reversed() {
    tab.click("Serve {meal.title} again, three stars")
    expect tab.texts(css(".advice")) == [helping_advice]
  }

  start_over(tab)
  expect tab.has_text(css(".advice"), "Drag to tumble it")
}

test "the ending has the menu, and counts the stars and the meals that have a best" {
  set_time_limit(120s)
  tab = open_game(save_after([shown_crate] + Meal.all[1..].map(at_par)))
  tab.set_frame_rate(1)
  expect tab.texts(role(:alert)).all(text => text.is_empty())
  expect tab.texts(css(".ending dd")) == ["3.68 liters", "11 of 12", "33 of 36 stars", "1.2 mm"]
  tab.click("Serve Tea crate again, no stars yet")
  tab.click("Done")
  expect served(tab) == "Full."

  tab.click(serve_crate)
  fit_crate(tab)
  feed(tab)
  tab.click("Admire the fish")
  expect tab.texts(css(".ending dd")) == ["3.68 liters", "12 of 12", "34 of 36 stars", "1.2 mm"]
  expect tab.is_visible("Tightest: Grand piano")
}

test "a reload ends a second helping, and keeps nothing that wasn't fed" {
  tab = open_with_crate_eaten()
  tab.click("Try again")
  tab.press("up")
  tab.reload()
  expect served(tab) == "Wedge of cheese"
  tab.click(serve_crate)
  expect verdict(tab) == "It fits, with 0.5 mm to spare"
}

test "F does nothing in a first serving, a gulp or a report" {
  tab = open_game()
  tab.set_frame_rate(1)
  fit_crate(tab)
  tab.press("f")
  expect verdict(tab) == "It fits!" and not tab.is_visible("Feed")
  finish_gulp()
  tab.click("Try again")
  press_keys(tab, "up shift+f f")
  finish_gulp()
  tab.press("f")
  expect report(tab)[..2] == ["Narrowest clearance: 2.8 mm", "New best"]
}

test "the keys go on working when Feed has the focus and is turned off" {
  tab = open_game(save_after([at_par(:tea_crate)]))
  tab.click(serve_crate)
  tab.focus("Feed")
  press_times(tab, "w", 5)
  wait(200ms)
  expect tab.is_disabled("Feed")
  press_times(tab, "s", 5)
  expect verdict(tab) == "It fits, with 8.2 mm to spare"
}
