// Where things are in the window. The meal, its flags and the lips are all drawn on the stage, so
// whatever keeps off the stage keeps off them, in any pose.
import test_tabs { BoundingBox, BrowserTab, css, open_blank_tab, role, wait }
import ./helpers {
  at_par, bad_save, color_at, feed, finish_gulp, first_verdict, fit_crate, flag_red, hint_picture,
  open_game, pixel_of, press_keys, save_after, serve_crate, showing_verdict, shown_warning, stage,
  store_save, until_report, verdict,
}
import ./plain_geometry { place_of }
import ./rules/meals { Meal }

with test_tabs

const upright_phones = [(320, 568), (360, 640), (360, 700), (390, 800)]
const sideways_phones = [(568, 320), (640, 360), (667, 375), (800, 390), (844, 390), (932, 430)]
const desktops = [(900, 600), (900, 700), (1280, 800), (1920, 1080)]

// These are just where one of the layouts in style.css gives way to another.
const edges_of_layouts = [(544, 320), (895, 512), (896, 512)]

const windows = upright_phones[..] + sideways_phones + desktops + edges_of_layouts

// The smallest windows can't show everything at once. These are the ones that have to find room
// for a large mouth, a second helping or a notice, along with all that's needed for play.
const roomy_sideways_phones = [(667, 375), (800, 390)]
const roomy_windows = roomy_sideways_phones[..] + [(390, 800), (900, 700), (1280, 800)]

// Whatever shows, apart from the stage, what it's in, and a tooltip.
const all_else = css("body *:not(#stage, :has(#stage), .floating-panel, .floating-panel *)")

fn boxes_over_stage(tab: BrowserTab) -> List<BoundingBox> {
  picture = tab.bounding_box(stage)
  tab.bounding_boxes(all_else).filter(box => box.overlaps(picture))
}

fn expect_stage_uncovered(tab: BrowserTab) {
  for (width, height) in windows {
    tab.resize(width, height)
    expect boxes_over_stage(tab) == [] and not tab.overflows_horizontally(css("html, .words"))
  }
}

test "nothing covers any of the stage, in any window" {
  set_time_limit(180s)
  tab = open_game()
  tab.set_frame_rate(2)
  expect_stage_uncovered(tab)
  tab.click("Hint")
  store_save(tab, bad_save)
  expect tab.is_visible("Dismiss")
  expect_stage_uncovered(tab)
  fit_crate(tab)
  wait(5s)
  expect tab.is_visible("Next meal")
  expect_stage_uncovered(tab)
  tab.click("Try again")
  tab.click("Hint")
  expect_stage_uncovered(tab)
  feed(tab)
  expect tab.is_visible("Your best is 0.5 mm")
  expect_stage_uncovered(tab)
}

// Where the stage is on the page, however far that has been scrolled.
fn stage_on_page(tab: BrowserTab) -> BoundingBox {
  box = tab.bounding_box(stage)
  BoundingBox { ..box, y: box.y - tab.bounding_box(css("main")).y }
}

test "no meal's hint moves or resizes the stage, in any window" {
  set_time_limit(240s)
  tab = open_game()
  tab.set_frame_rate(1)
  for (width, height) in windows {
    tab.resize(width, height)
    for meal in Meal.all {
      tab.click("Serve {meal.title}")
      before = stage_on_page(tab)
      tab.click("Hint")
      expect stage_on_page(tab) == before
    }
  }
}

// The stage gets whatever room the words and buttons leave, and its tighter side sets the zoom. So
// this keeps them from shrinking the mouth, for a wide meal or a tall one.
test "in a laptop's window, the stage is at least 795 by 527 pixels" {
  tab = open_game()
  tab.resize(1280, 800)
  box = tab.bounding_box(stage)
  expect box.width >= 795.0 and box.height >= 527.0
}

const for_play = ["Tumble", "Spin", "Nudge", "Reset", "Hint", "Show me", stage, css(".verdict")]

// Those of these that aren't wholly in the window, which mustn't have been scrolled.
fn out_of_sight(tab: BrowserTab, targets: [Text], width: Int, height: Int) -> List<Text> {
  expect tab.bounding_box(css("main")).y == 0.0
  targets.filter(target => {
    box = tab.bounding_box(target)
    min(box.x, box.y) < 0.0 or box.x + box.width > F64(width) or box.y + box.height > F64(height)
  })
}

// Words and buttons are larger on a touch screen.
fn open_on_either_screen() -> BrowserTab {
  tab = open_blank_tab()
  if each(false, true) { tab.add_touch_screen() }
  tab.visit("/")
  tab.set_frame_rate(1)
  tab
}

test "a phone that's held sideways has a large mouth and all that's needed in sight" {
  set_time_limit(120s)
  tab = open_on_either_screen()
  (width, height) = each(roomy_sideways_phones)
  tab.resize(width, height)
  wait(4s)
  expect out_of_sight(tab, for_play, width, height) == [] and verdict(tab) == first_verdict

  // The flags show that the stage is drawn at the scale that's measured here.
  expect pixel_of(tab, 52.0, 0.0).0 - pixel_of(tab, -52.0, 0.0).0 >= 140.0
  for corner in Meal.tea_crate.solid().corners {
    place = place_of(corner, Meal.tea_crate.first_pose())
    expect color_at(tab, place.x, place.y) == flag_red
  }

  tab.click("Show me")
  wait(until_report)
  expect verdict(tab) == "Narrowest clearance: 8.2 mm"
  expect out_of_sight(tab, [stage, css(".verdict"), "Next meal"], width, height) == []
}

test "on any phone that's held sideways, every meal can be played without scrolling" {
  set_time_limit(180s)
  tab = open_on_either_screen()
  for meal in Meal.all {
    // The page is wide while a meal is picked, so that picking it can't be what scrolls.
    tab.resize(1280, 800)
    tab.click("Serve {meal.title}")
    tab.click("Hint")
    for (width, height) in sideways_phones {
      tab.resize(width, height)
      expect out_of_sight(tab, for_play + [css(".advice"), hint_picture], width, height) == []
    }
  }

  tab.click("Show me")
  wait(until_report)
  for (width, height) in sideways_phones {
    tab.resize(width, height)
    expect out_of_sight(tab, for_play + ["Next meal"], width, height) == []
  }
}

test "Stop, its verdict and the warning after it are in sight, and cover and move nothing" {
  set_time_limit(180s)
  tab = open_on_either_screen()
  tab.set_frame_rate(4)
  steady = [stage, "Reset", "Hint"]
  warning = css("p", text: shown_warning)
  for (width, height) in windows {
    tab.resize(width, height)
    tab.click("Reset")
    before = steady.map(target => tab.bounding_box(target))
    tab.click("Show me")
    wait(500ms)
    expect verdict(tab) == showing_verdict and not tab.overflows_horizontally(css(".verdict"))
    expect out_of_sight(tab, [css(".verdict"), "Stop"], width, height) == []
    expect steady.map(target => tab.bounding_box(target)) == before

    // The warning is tried with the hint off, and then on.
    tab.click("Stop")
    for _ in 0..2 {
      expect out_of_sight(tab, [warning], width, height) == []
      expect steady.map(target => tab.bounding_box(target)) == before
      expect boxes_over_stage(tab) == []
      expect not for_play.any(it => tab.bounding_box(it).overlaps(tab.bounding_box(warning)))
      tab.click("Hint")
    }
  }
}

test "the notice of a bad save is in sight, and leaves room to play" {
  tab = open_on_either_screen()
  store_save(tab, bad_save)
  tab.click("Hint")
  for (width, height) in roomy_windows {
    tab.resize(width, height)
    expect out_of_sight(tab, for_play + [role(:alert), hint_picture], width, height) == []
  }
}

test "the notice of a failed save is in sight, and covers none of the stage" {
  set_time_limit(120s)
  tab = open_game()
  tab.set_frame_rate(2)
  tab.set_storage_full(true)
  fit_crate(tab)
  wait(5s)
  tab.press("enter")
  expect tab.has_text(role(:alert), "couldn't be saved")
  expect_stage_uncovered(tab)
  for (width, height) in roomy_windows {
    tab.resize(width, height)
    expect out_of_sight(tab, for_play + [role(:alert)], width, height) == []
  }
}

test "the longest clue keeps off the stage, and its picture is in sight, in any window" {
  set_time_limit(120s)
  tab = open_on_either_screen()
  tab.click("Serve The Great Shard")
  tab.click("Hint")
  for (width, height) in windows {
    tab.resize(width, height)
    expect out_of_sight(tab, [stage, hint_picture], width, height) == []
    expect tab.bounding_boxes(css(".tank h2, .span, .advice, .hint-picture")).size == 4
    expect boxes_over_stage(tab) == []
  }
}

const for_helping = for_play[..] + ["Feed", "Done"]

const for_report: List<Text> = [
  stage,
  css(".verdict"),
  css(".standing"),
  "Try again",
  css(".choices .primary"),
]

test "a second helping is played on a sideways phone without scrolling" {
  set_time_limit(120s)
  tab = open_on_either_screen()
  (width, height) = each(roomy_sideways_phones)
  tab.resize(width, height)
  fit_crate(tab)
  finish_gulp()
  expect out_of_sight(tab, for_report + [css(".meals")], width, height) == []
  tab.click("Try again")
  tab.press("up")
  expect verdict(tab) == "It fits, with 2.8 mm to spare"
  expect out_of_sight(tab, for_helping + [css(".meals")], width, height) == []
  expect pixel_of(tab, 52.0, 0.0).0 - pixel_of(tab, -52.0, 0.0).0 >= 140.0
  feed(tab)
  expect out_of_sight(tab, for_report, width, height) == []

  // The report is longer when it isn't of a new best, and a notice takes some of its room.
  tab.click("Try again")
  feed(tab)
  store_save(tab, bad_save)
  expect out_of_sight(tab, for_report + [role(:alert)], width, height) == []
  tab.click("Try again")
  expect out_of_sight(tab, for_helping + [role(:alert)], width, height) == []
}

test "a sideways phone has the ending and its menu in sight, and every meal's second helping" {
  set_time_limit(180s)
  tab = open_on_either_screen()
  store_save(tab, save_after(Meal.all.map(at_par)))
  for (width, height) in roomy_sideways_phones {
    tab.resize(width, height)
    expect out_of_sight(tab, [css(".ending dl"), css(".meals")], width, height) == []
    for meal in Meal.all {
      tab.click("Serve {meal.title} again, three stars")
      expect out_of_sight(tab, for_helping, width, height) == []
    }

    tab.click("Done")
  }
}

test "a second helping's verdict moves neither the stage nor Feed, in any window" {
  set_time_limit(120s)
  tab = open_on_either_screen()
  store_save(tab, save_after([at_par(:tea_crate)]))
  tab.click(serve_crate)
  for (width, height) in windows {
    tab.resize(width, height)
    before = (tab.bounding_box(stage), tab.bounding_box("Feed"))
    press_keys(tab, "s s s s s s")
    expect verdict(tab).starts_with("4 corners stick out")
    expect (tab.bounding_box(stage), tab.bounding_box("Feed")) == before
    press_keys(tab, "w w w w w w")
  }
}
