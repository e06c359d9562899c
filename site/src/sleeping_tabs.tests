// Nothing from before a Start over or a clearing comes back from a tab that slept through it.
import test_tabs { BrowserTab, wait }
import ./helpers {
  at_par, belly_list, clear_all_but_the_saves, entries, finish_gulp, open_game,
  open_with_crate_eaten, save_after, serve_crate, shown_crate, store_old_save, store_save,
  until_report, verdict,
}

with test_tabs

// How the sleeper came by its crate, which has a best.
type Past = fed_here | saved | saved_in_old_place

fn open_sleeper(past: Past) -> BrowserTab {
  save = save_after([at_par(:tea_crate)])
  tab = match past {
    :fed_here => open_with_crate_eaten()
    :saved => open_game(save)
    :saved_in_old_place => open_game(old_save: save)
  }

  tab.set_frame_rate(1)
  tab
}

// What another tab does meanwhile.
type Change = clears | clears_and_feeds_sofa | clears_and_shows_crate | starts_over_and_feeds_sofa

fn save_left_by(change: Change) -> Text? {
  match change {
    :clears => none
    :clears_and_feeds_sofa => save_after([at_par(:sofa)])
    :clears_and_shows_crate => save_after([shown_crate])
    :starts_over_and_feeds_sofa => save_after([at_par(:sofa)], feast_id: "new")
  }
}

fn entries_left_by(change: Change) -> List<Text> {
  match change {
    :clears => []
    :clears_and_shows_crate => ["Tea crate shown 8.2 mm to spare no stars yet"]
    else => ["Sofa 2.0 mm to spare Best 2.0 mm three stars"]
  }
}

// The tab can only find how things ended, and not the steps between.
fn sleep_through(tab: BrowserTab, change: Change, is_heard: Bool) {
  is_cleared = change != :starts_over_and_feeds_sofa
  if is_cleared { clear_all_but_the_saves(tab) }
  store_save(tab, save_left_by(change), is_heard: is_heard)
  if is_cleared { store_old_save(tab, none, is_heard: is_heard) }
}

test "no meal or best comes back, though the sleeper was about to feed it again" {
  set_time_limit(120s)
  tab = open_sleeper(each(Past.all))
  tab.click(serve_crate)
  expect verdict(tab).starts_with("It fits")
  change = each(Change.all)
  sleep_through(tab, change, is_heard: each(true, false))
  tab.press("f")
  finish_gulp()
  expect entries(tab) == entries_left_by(change)
  tab.reload()
  expect entries(tab) == entries_left_by(change)
}

test "a sleeper that hears nothing, and feeds another meal, adds only that" {
  set_time_limit(120s)
  tab = open_sleeper(each(Past.all))
  tab.click("Serve Wedge of cheese")
  change = each(Change.all)
  sleep_through(tab, change, is_heard: false)
  tab.click("Show me")
  wait(until_report)
  expected = entries_left_by(change) + ["Wedge of cheese shown 5.3 mm to spare no stars yet"]
  expect entries(tab) == expected
  tab.reload()
  expect entries(tab) == expected
}

test "after a clearing, the sleeper still puts back a new meal that's saved over" {
  set_time_limit(120s)
  tab = open_sleeper(each(Past.all))
  tab.click("Serve Wedge of cheese")
  sleep_through(tab, :clears, is_heard: each(true, false))
  tab.click("Show me")
  wait(until_report)
  store_save(tab, save_after([at_par(:sofa)]))
  expect belly_list(tab) == ["Sofa", "Wedge of cheese"]
}

test "a sleeper that hears first of the old save's clearing doesn't bring back the new one" {
  tab = open_sleeper(:saved_in_old_place)
  store_save(tab, save_after([at_par(:tea_crate), at_par(:anchor)]))
  clear_all_but_the_saves(tab)
  store_save(tab, save_after([at_par(:sofa)]), is_heard: false)
  store_old_save(tab, none)
  tab.click("Show me")
  wait(until_report)
  expect belly_list(tab) == ["Sofa", "Wedge of cheese"]
}
