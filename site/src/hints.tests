import test_tabs { BrowserTab, TestColor, css, wait }
import vectors { vec2, vec3 }
import ./helpers {
  belly_list, color_at, first_verdict, fit_crate, hint_picture, open_game, saved_list, start_over,
  turn_crate_end_on, until_gulp, until_report, verdict,
}
import ./plain_geometry { beyond, hull_of, place_of }
import ./rules/belly { Swallowed }
import ./rules/pose { Vec2 }

with test_tabs

test "Reset puts the meal back as it arrived" {
  tab = open_game()
  turn_crate_end_on(tab)
  tab.press("w")
  tab.click("Reset")
  expect verdict(tab) == first_verdict
}

test "a hint gives a clue and a ghost of the stored pose, for that meal only" {
  tab = open_game()

  // In its stored pose, the crate's lower right corner is here.
  expect color_at(tab, 25.0, -29.3).g < 150
  tab.click("Hint")
  wait(200ms)
  expect color_at(tab, 25.0, -29.3).g > 200
  expect tab.has_text(css(".advice"), "Turn a small end") and verdict(tab) == first_verdict
  tab.click("Serve Anchor")
  expect tab.texts(css(".advice")) == ["Rich in iron."]
}

// The picture's color at a place that's given in millimeters, if it shows the meal's stored pose.
fn pictured_at(tab: BrowserTab, meal: Meal, place: Vec2) -> TestColor {
  var low = vec2(100.0, 100.0), high = -low
  for corner in meal.solid().corners {
    low = low.min(place_of(corner, stored_pose(meal)))
    high = high.max(place_of(corner, stored_pose(meal)))
  }

  // It's square, and has 3 mm to spare round the meal.
  side = tab.bounding_box(hint_picture).width
  offset = (place - low.mix(high, 0.5)) * side / (max(high.x - low.x, high.y - low.y) + 6.0)
  tab.color_at(hint_picture, side / 2.0 + offset.x, side / 2.0 - offset.y)
}

test "each hint's picture is solid just where the stored pose is" {
  set_time_limit(180s)
  tab = open_game()
  tab.set_frame_rate(1)
  for meal in Meal.all {
    tab.click("Serve {meal.title}")
    expect tab.count(hint_picture) == 0
    tab.click("Hint")
    hulls = meal.solid().blocks_toward(vec3(0.0, 0.0, 1.0)).map(piece => {
      hull_of(piece.corners.map(corner => place_of(corner, stored_pose(meal))))
    })

    for x in -2..=2 {
      for y in -2..=2 {
        place = vec2(F64(x) * 13.0, F64(y) * 13.0 - 5.0)
        opacity = pictured_at(tab, meal, place).a
        if hulls.any(hull => beyond(hull, place) < -1.5) { expect opacity > 200 }
        if hulls.all(hull => beyond(hull, place) > 1.5) { expect opacity == 0 }
      }
    }
  }
}

test "the Amethyst cluster's picture has gray rock and purple crystals, and goes with the hint" {
  tab = open_game()
  tab.click("Serve Amethyst cluster")
  tab.click("Hint")
  expect verdict(tab) == "16 corners stick out, the worst by 76.4 mm"
  expect tab.name_of(hint_picture) == "Amethyst cluster, in a pose that fits"
  rock = pictured_at(tab, :amethyst, vec2(0.0, 14.0))
  expect (Int(rock.r) - rock.g).abs() < 25 and (Int(rock.b) - rock.g).abs() < 40 and rock.a == 255
  for x in [-28.0, 28.0] {
    crystal = pictured_at(tab, :amethyst, vec2(x, -8.0))
    expect crystal.b > crystal.r and Int(crystal.r) > Int(crystal.g) + 30
  }

  tab.click("Hint")
  expect tab.count(hint_picture) == 0
}

test "the picture stays through Show me, and goes with the ghost as the meal goes down" {
  tab = open_game()
  tab.set_frame_rate(2)
  tab.click("Hint")
  tab.click("Show me")
  wait(1s)
  expect tab.count(hint_picture) == 1
  wait(3s)
  expect verdict(tab) == "Down it goes…" and tab.count(hint_picture) == 0
}

fn is_pressed(tab: BrowserTab, label: Str) -> Bool {
  tab.attribute(label, "aria-pressed") == "true"
}

test "each serving begins with the hint off, and the tool stays as it is until a reload" {
  set_time_limit(120s)
  tab = open_game()
  tab.set_frame_rate(2)
  for label in ["Nudge", "Hint", "Show me"] { tab.click(label) }
  wait(until_report)
  tab.click("Try again")
  expect not is_pressed(tab, "Hint") and is_pressed(tab, "Nudge")
  expect tab.texts(css(".advice")) == ["Make all the room you can, then press Feed."]

  tab.click("Hint")
  expect is_pressed(tab, "Hint")
  start_over(tab)
  expect not is_pressed(tab, "Hint") and is_pressed(tab, "Nudge")
  tab.reload()
  expect is_pressed(tab, "Tumble") and not is_pressed(tab, "Nudge")
}

test "Show me feeds the stored pose, even if F is pressed meanwhile, and the list says so" {
  tab = open_game()
  tab.click("Show me")

  // At ten frames a second, it's resting after the first wait, and is down after the second.
  wait(1900ms)
  tab.press("f")
  wait(4s)
  expect verdict(tab) == "Narrowest clearance: 8.2 mm"
  expect tab.texts(css(".swallowed .badge")) == ["shown"]
}

test "picking another meal calls off Show me" {
  tab = open_game()
  tab.click("Serve Sofa")
  tab.click("Show me")
  wait(1s)
  tab.click("Serve Tea crate")
  wait(2s)
  expect verdict(tab) == first_verdict
  fit_crate(tab)
  wait(1s)
  expect belly_list(tab) == ["Tea crate"] and tab.count(css(".swallowed .badge")) == 0
}

test "Show me feeds all twelve meals, each once, and leaves the earlier entries alone" {
  set_time_limit(180s)
  tab = open_game()
  tab.set_frame_rate(1)
  var expected = List<Swallowed>()
  for meal in Meal.all.reversed() {
    tab.click("Serve {meal.title}")
    tab.click("Show me")
    wait(until_gulp)
    expected.push(Swallowed { meal, pose: stored_pose(meal), was_shown: true })
    expect verdict(tab) == "Down it goes…" and saved_list(tab) == expected
  }

  expect belly_list(tab) == expected.map(item => copy item.meal.title)
}
