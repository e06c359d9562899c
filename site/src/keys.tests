import test_tabs { css }
import ./helpers {
  finish_gulp, first_verdict, open_game, open_with_crate_eaten, overhang, press_keys, press_times,
  report, verdict,
}

with test_tabs

test "each key moves the meal its own way, and its opposite moves it back" {
  tab = open_game()
  for (key, opposite, corners, overhang) in [
    ("left", "right", 8, "39.9"),
    ("up", "down", 7, "39.2"),
    ("q", "e", 8, "40.0"),
    ("a", "d", 8, "38.0"),
    ("w", "s", 8, "40.8"),
    ("shift+d", "shift+a", 8, "39.8"),
    ("shift+left", "shift+right", 8, "39.7"),
  ] {
    tab.press(key)
    expect verdict(tab) == "{corners} corners stick out, the worst by {overhang} mm"
    tab.press(opposite)
    expect verdict(tab) == first_verdict
  }
}

test "a key that's held down keeps moving the meal" {
  tab = open_game()
  tab.key_down("right")
  for _ in 0..5 { tab.key_repeat("right") }
  tab.key_up("right")
  expect verdict(tab) == "6 corners stick out, the worst by 29.9 mm"
}

test "a meal can be nudged only so far, and comes straight back from there" {
  tab = open_game()
  for times in [40, 5] {
    press_times(tab, "d", times)
    expect verdict(tab) == "6 corners stick out, the worst by 110.1 mm"
  }

  tab.press("a")
  expect verdict(tab) == "6 corners stick out, the worst by 108.3 mm"
}

test "F feeds a second helping even with Shift held, and is the last of eleven keys in the help" {
  set_time_limit(120s)
  tab = open_with_crate_eaten()
  tab.click("Try again")
  press_keys(tab, "up shift+f")
  expect verdict(tab) == "Down it goes…"
  finish_gulp()
  expect report(tab)[..2] == ["Narrowest clearance: 2.8 mm", "New best"]

  tab.click("How to play")
  (labels, keys) = (tab.texts(css(".shortcuts dt")), tab.texts(css(".shortcuts dd")))
  expect labels.size == 11 and labels[10] == "Feed a second helping" and keys[10] == "F"
}
