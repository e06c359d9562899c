import test_tabs
import ./helpers { first_verdict, open_game, verdict }

with test_tabs

test "each key moves the meal its own way, and its opposite moves it back" {
  tab = open_game()
  for (key, opposite, corners, overhang) in [
    ("left", "right", 8, "39.9"),
    ("up", "down", 7, "39.2"),
    ("q", "e", 8, "40.0"),
    ("a", "d", 8, "38.0"),
    ("w", "s", 8, "40.8"),
    ("shift+d", "shift+a", 8, "39.8"),
    ("shift+left", "shift+right", 8, "39.7"),
  ] {
    tab.press(key)
    expect verdict(tab) == "{corners} corners stick out, the worst by {overhang} mm"
    tab.press(opposite)
    expect verdict(tab) == first_verdict
  }
}

test "a key that's held down keeps moving the meal" {
  tab = open_game()
  tab.key_down("right")
  for _ in 0..5 { tab.key_repeat("right") }
  tab.key_up("right")
  expect verdict(tab) == "6 corners stick out, the worst by 29.9 mm"
}
