// Second helpings in several tabs at once.
import random
import test_tabs { BrowserTab, css, wait }
import ./helpers {
  belly_list, crate_at, entries, feed, finish_gulp, first_verdict, fit_crate, open_game,
  open_with_crate_eaten, press_keys, report, save_after, saved_text, serve_crate, served,
  start_over, store_save, tally, verdict,
}

with test_tabs

fn open_another() -> BrowserTab {
  tab = open_game()
  tab.set_frame_rate(1)
  tab
}

// Each has a second helping of the crate, with 2.8 mm to spare in the first and 4.1 in the second.
fn open_two_helpings() -> (BrowserTab, BrowserTab) {
  (first, second) = (open_with_crate_eaten(), open_another())
  first.click(serve_crate)
  second.click(serve_crate)
  first.press("up")
  press_keys(second, "s e e")
  (first, second)
}

const with_two_stars: List<Text> = ["Tea crate 0.5 mm to spare Best 4.1 mm two stars"]

test "another tab's best is shared, and doesn't interrupt a second helping" {
  set_time_limit(120s)
  (first, second) = open_two_helpings()
  feed(second)
  expect verdict(first) == "It fits, with 2.8 mm to spare"
  feed(first)
  expect report(first)[..2] == ["Narrowest clearance: 2.8 mm", "Your best is 4.1 mm"]
  expect report(second)[..2] == ["Narrowest clearance: 4.1 mm", "New best"]
  for tab in [first, second, open_another()] { expect entries(tab) == with_two_stars }
}

test "a first gulp's report keeps its clearance when another tab beats its best" {
  set_time_limit(120s)
  (first, second) = (open_with_crate_eaten(), open_another())
  expect report(first)[..2] == ["Narrowest clearance: 0.5 mm", "New best"]
  second.click(serve_crate)
  press_keys(second, "up f")
  wait(1s)
  expect report(first)[..2] == ["Narrowest clearance: 0.5 mm", "Your best is 2.8 mm"]
}

test "the larger best wins when two tabs feed at the same moment, whichever saves last" {
  set_time_limit(120s)
  (first, second) = open_two_helpings()
  (sooner, later) = each((first, second), (second, first))
  before = saved_text(sooner)
  sooner.press("f")

  // The later tab then reads the belly as it was before that save.
  if each(false, true) { store_save(later, before, is_heard: false) }
  later.press("f")
  finish_gulp()
  expect report(first)[..2] == ["Narrowest clearance: 2.8 mm", "Your best is 4.1 mm"]
  expect verdict(second) == "Narrowest clearance: 4.1 mm"
  for tab in [first, second, open_another()] { expect entries(tab) == with_two_stars }
}

test "another tab's Start over makes a second helping a first serving" {
  set_time_limit(120s)
  tab = open_with_crate_eaten()
  tab.click("Try again")
  press_keys(tab, each("up", "up f"))
  start_over(open_another())
  wait(200ms)
  expect verdict(tab) == first_verdict
    and tally(tab) == "0 of 12 meals · 0.00 liters · 0 of 36 stars"
  fit_crate(tab)
  finish_gulp()
  expect entries(tab) == ["Tea crate 0.5 mm to spare Best 0.5 mm one star"]
}

// The crate is on show, with 3.3 mm to spare.
fn open_helping() -> BrowserTab {
  tab = open_another()
  store_save(tab, save_after([crate_at(0)]))
  tab.click(serve_crate)
  tab
}

test "no best is carried past a Start over, even one that this tab only learns of by feeding" {
  set_time_limit(120s)
  tab = open_helping()
  tab.press("s")
  is_eaten_again = each(false, true)
  save = save_after(if is_eaten_again { [crate_at(234)] } else { [] }, feast_id: "new")
  store_save(tab, save, is_heard: each(false, true))
  tab.press("f")
  finish_gulp()
  expect saved_text(tab) == save and verdict(tab).contains("corners stick out")
  expect served(tab) == if is_eaten_again { "Wedge of cheese" } else { "Tea crate" }
}

test "a second helping doesn't go down by itself when the site's data is cleared" {
  tab = open_helping()
  if each(false, true) { tab.click("Done") }
  store_save(tab, none)
  tab.click(serve_crate)
  wait(1s)
  expect belly_list(tab).is_empty() and verdict(tab) == first_verdict
}

test "a meal that has gone down in another tab since it was held here comes as it was for its best" {
  tab = open_another()
  tab.press("w")
  store_save(tab, save_after([crate_at(0)]))
  tab.click(serve_crate)
  expect verdict(tab) == "It fits, with 3.3 mm to spare"
  tab.press("w")
  tab.click("Done")
  store_save(tab, save_after([crate_at(0), crate_at(-100)]))
  tab.click(serve_crate)
  expect verdict(tab) == "It fits, with 4.2 mm to spare"
}

test "a first gulp's best outlasts another tab's saving its own entry over it" {
  tab = open_with_crate_eaten()
  store_save(tab, save_after([crate_at(358)]))
  tab.reload()
  expect entries(tab) == ["Tea crate under 0.1 mm to spare Best 0.5 mm one star"]
}

test "a best that couldn't be saved is still shown, with a notice" {
  tab = open_helping()
  tab.set_storage_full(true)
  tab.press("s")
  feed(tab)
  expect report(tab)[..2] == ["Narrowest clearance: 5.2 mm", "New best"]
  expect tab.has_text(css(".save-notices"), "couldn't be saved")
}

// This is worked out from the crate's upper corners and the lip, for a height from -4 to 3 mm.
fn room_at(up: Int) -> F64 { ((43.0 - 0.12 * F64(up)) / 13.0 * 10.0).round() / 10.0 }

test "the best is the largest that either tab has fed, however stale the other's saves" {
  set_time_limit(180s)
  var dice = random.new(each(1, 2, 3))
  tab = open_another()
  store_save(tab, save_after([crate_at(300)]))

  // The lower the crate, the more room it has.
  var best_up = 300
  for _ in 0..10 {
    tab.click(serve_crate)
    var up = best_up
    for _ in 0..dice.below(4) {
      is_lowered = dice.below(3) > 0 or up > 280
      tab.press(if is_lowered { "shift+s" } else { "shift+w" })
      up += if is_lowered { -20 } else { 20 }
    }

    if dice.below(3) > 0 {
      theirs = min(best_up - 40 + 20 * dice.below(7), 300)
      store_save(tab, save_after([crate_at(300), crate_at(theirs)]), is_heard: dice.below(2) == 0)
      best_up = min(best_up, theirs)
    }

    standing = if up < best_up {
      "New best"
    } else {
      "Your best is {room_at(best_up).to_fixed(1)} mm"
    }

    best_up = min(best_up, up)
    feed(tab)
    expect report(tab)[..2] == ["Narrowest clearance: {room_at(up).to_fixed(1)} mm", standing]
    expect saved_text(tab) == save_after([crate_at(300), crate_at(best_up)])
  }
}
