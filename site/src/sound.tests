import test_tabs { wait }
import ./helpers {
  at_par, feed, fit_crate, open_game, press_times, save_after, serve_crate, turn_crate_end_on,
  verdict,
}

type Listener {}

Listener is Speaker {
  fn play(self, _note: Note) {}
}

with test_tabs, Speaker = Listener {}

fn pitches_heard() -> List<F64> { Speaker.play.calls.map(call => call.args.note.from) }

test "there's one chime when a meal fits, and one gulp as it goes down" {
  tab = open_game()
  turn_crate_end_on(tab)
  expect pitches_heard() == []
  press_times(tab, "s", 2)
  tab.press("shift+s")
  wait(1s)
  expect pitches_heard() == [880.0]
  wait(3s)
  expect pitches_heard() == [880.0, 340.0, 90.0, 520.0]
}

test "each meal that comes back fitting has its chime" {
  set_time_limit(120s)
  tab = open_game()
  for title in ["Tea crate", "Quartz point"] {
    tab.click("Serve {title}")
    press_times(tab, "s", 2)
    press_times(tab, "up", 8)
    press_times(tab, "right", 9)
  }

  expect pitches_heard() == [880.0, 880.0]
  tab.click("Serve Tea crate")
  expect pitches_heard() == [880.0, 880.0, 880.0]
}

test "a second helping chimes as it fits, and has the usual gulp" {
  set_time_limit(120s)
  tab = open_game(save_after([at_par(:tea_crate)]))
  tab.click(serve_crate)
  tab.press("w")
  expect pitches_heard() == [880.0]
  feed(tab)
  expect pitches_heard() == [880.0, 340.0, 90.0, 520.0]
}

test "nothing is heard with the sound off" {
  tab = open_game()
  tab.click("Sound")
  fit_crate(tab)
  wait(4s)
  expect pitches_heard() == [] and verdict(tab) == "Narrowest clearance: 0.5 mm"
}

test "turning the sound off in mid-gulp silences it, and the meal still goes down" {
  tab = open_game()
  fit_crate(tab)
  wait(1s)
  tab.click("Sound")
  wait(3s)
  expect pitches_heard() == [880.0] and verdict(tab) == "Narrowest clearance: 0.5 mm"
}
