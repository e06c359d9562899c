import test_tabs { BrowserTab, TestColor, css, wait }
import ./helpers {
  color_at, fit_crate, flag_red, is_wood, open_game, open_with_crate_eaten, press_times, stage,
  turn_crate_end_on, verdict,
}
import ./plain_geometry { Side, beyond, hull_of, mouth, place_of }

with test_tabs

const gap_yellow = TestColor { r: 255, g: 224, b: 102, a: 255 }

test "a flag is drawn on the corner that sticks out, and on no other" {
  tab = open_game()
  turn_crate_end_on(tab)
  wait(200ms)
  expect verdict(tab) == "1 corner sticks out, by 3.2 mm"

  halves = [(20.8, 32.8), (16.5, 25.5), (-27.7, 21.1), (-32.1, 13.9)]
  corners = halves.flat_map(((x, y)) => [(x, y), (-x, -y)])
  expect corners.filter(((x, y)) => color_at(tab, x, y) == flag_red) == [(20.8, 32.8)]
}

test "a swallowed meal leaves the mouth, and its narrowest gap is marked" {
  tab = open_game()
  fit_crate(tab)
  wait(200ms)
  expect color_at(tab, 0.0, 0.0).r > 150
  wait(4s)
  expect color_at(tab, 0.0, 0.0).r < 40

  // This is halfway between the corner at (20.8, 28.8) and the lip.
  expect color_at(tab, 20.9, 29.05) == gap_yellow
}

test "a second helping's narrowest gap is marked while it fits, and the mark follows it" {
  set_time_limit(120s)
  tab = open_with_crate_eaten()
  tab.click("Try again")
  wait(1s)
  expect color_at(tab, 20.9, 29.05) == gap_yellow and is_wood(color_at(tab, 0.0, 0.0))

  // This takes the corner to (18.8, 28.8), which is 1.3 mm from the lip.
  tab.press("a")
  wait(1s)
  expect color_at(tab, 19.05, 29.4) == gap_yellow and color_at(tab, 20.9, 29.05) != gap_yellow
  tab.press("w")
  wait(1s)
  expect color_at(tab, 18.8, 30.8) == flag_red
}

test "the outline that's drawn is the one that's judged" {
  tab = open_game()
  turn_crate_end_on(tab)
  press_times(tab, "w", 3)
  wait(200ms)

  // These are the middles of its long sides, measured from its own middle, which is 6 mm up.
  for (x, y) in [(26.45, 9.45), (3.45, -26.95), (-26.45, -9.45), (-3.45, 26.95)] {
    expect is_wood(color_at(tab, x * 0.95, y * 0.95 + 6.0))
    expect not is_wood(color_at(tab, x * 1.05, y * 1.05 + 6.0))
  }
}

test "the lips that are drawn end where the mouth does" {
  tab = open_game()
  fit_crate(tab)
  wait(4s)

  lip = TestColor { r: 120, g: 101, b: 171, a: 255 }
  for (x, y) in [(0.0, -39.0), (40.0, -23.0), (44.0, 8.0), (-18.0, 30.5), (-44.0, 8.0)] {
    expect color_at(tab, x * 1.02, y * 1.02) == lip
    expect color_at(tab, x * 0.98, y * 0.98).b < 60
  }
}

// A meal on the stage. `middle` is in pixels, and a millimeter covers `zoom` of them.
data Scene { tab: BrowserTab, held: Pose, corners: List<Vec2>, middle: Vec2, zoom: F64 }

// Nudges the meal from where it arrives, and waits for the view to stop gliding.
fn scene_of(meal: Meal) -> Scene {
  tab = open_game()
  tab.set_frame_rate(1)

  // The line round a meal shows for just a pixel, so this gives it two of the canvas's. In a
  // shorter window, a piano's smallest block has no edge that's clear of the flags.
  tab.resize(1280, 856, pixel_ratio: 2.0)
  tab.click("Serve {meal.title}")
  press_times(tab, "a", 2)
  press_times(tab, "s", 3)
  wait(4s)
  scene_in(tab, meal, Pose { ..meal.first_pose(), right: -400, up: -600 })
}

fn scene_in(tab: BrowserTab, meal: Meal, held: Pose) -> Scene {
  corners = meal.solid().corners.map(corner => place_of(corner, held))
  var in_view = vec2(88.0, 100.0)
  for corner in corners { in_view = in_view.max(corner.abs() * 1.2) }

  box = tab.bounding_box(stage)
  middle = vec2(box.width.round(), box.height.round()) / 2.0
  Scene { tab, held, corners, middle, zoom: min(middle.x / in_view.x, middle.y / in_view.y) }
}

// The color this many pixels from a place that's given in millimeters. Both have y up.
fn Scene.color_near(self, place: Vec2, pixels: Vec2) -> TestColor {
  offset = place * @zoom + pixels
  @tab.color_at(stage, @middle.x + offset.x, @middle.y - offset.y)
}

// The rim of one flag may cross the middle of another, so this looks to each side too.
fn Scene.has_flag(self, place: Vec2) -> Bool {
  around = brush.points_of([(0, 0), (2, 0), (-2, 0), (0, 2), (0, -2)])
  around.any(pixels => @color_near(place, pixels) == flag_red)
}

test "every meal has a flag on each corner that sticks out, and on no other" {
  set_time_limit(180s)
  shown = scene_of(each(Meal.all))
  outside = shown.corners.filter(corner => beyond(mouth, corner) > 0.0)
  expect verdict(shown.tab).starts_with("{outside.size} corners stick out")
  expect outside.filter(corner => not shown.has_flag(corner)) == []

  // A corner that's inside may lie under a neighbor's flag.
  clear = shown.corners.filter(corner => {
    outside.all(flag => (flag - corner).length() * shown.zoom > 7.0)
  })

  expect clear.filter(corner => shown.has_flag(corner)) == []
}

test "a meal that's stopped is drawn where it had got to, with a flag on each corner that's out" {
  set_time_limit(120s)
  tab = open_game()
  tab.click("Show me")
  wait(500ms)
  tab.click("Stop")
  tab.set_frame_rate(1)
  wait(4s)

  // Half a second is this share of Show me's way, which slows as it goes.
  share = 1.0 - (1.1 / 1.6) * (1.1 / 1.6)
  held = Meal.tea_crate.first_pose().toward(stored_pose(:tea_crate), share)
  shown = scene_in(tab, :tea_crate, held)
  outside = shown.corners.filter(corner => beyond(mouth, corner) > 0.0)
  expect verdict(tab).starts_with("{outside.size} corners stick out")
  expect shown.corners.filter(corner => shown.has_flag(corner)) == outside
}

test "the Great Shard's ten flags are drawn with its hint on, which leaves the mouth where it was" {
  set_time_limit(120s)
  tab = open_game()
  tab.set_frame_rate(1)
  (width, height) = each((900, 700), (1280, 800), (390, 800), (800, 390))
  tab.resize(width, height)
  tab.click("Serve The Great Shard")
  before = tab.bounding_box(stage)
  tab.click("Hint")
  wait(4s)
  expect verdict(tab) == "10 corners stick out, the worst by 95.0 mm"
  expect tab.bounding_box(stage) == before

  shown = scene_in(tab, :great_shard, Meal.great_shard.first_pose())
  expect shown.corners.count(corner => shown.has_flag(corner)) == 10
}

fn is_ghost(color: TestColor) -> Bool { color.r > 200 and color.g > 170 and color.b < 130 }

test "the Amethyst cluster's ghost has its outer outline and no other line, until it's hidden" {
  set_time_limit(180s)
  shown = scene_of(:amethyst)
  blocks = Meal.amethyst.solid().blocks_toward(vectors.vec3(0.0, 0.0, 1.0))
  hulls = blocks.map(piece => {
    hull_of(piece.corners.map(corner => place_of(corner, stored_pose(:amethyst))))
  })

  // These are the middles of the blocks' sides, and the corners that are well inside a block.
  middles = hulls.flat_map(hull => hull.map(side => side.from.mix(side.to, 0.5)))
  corners = Meal.amethyst.solid().corners.map(corner => place_of(corner, stored_pose(:amethyst)))
  outer = middles.filter(place => hulls.count(hull => beyond(hull, place) < 1.0) == 1)
  inner = (middles + corners).filter(place => hulls.any(hull => beyond(hull, place) < -2.0))
  expect outer.size > 5 and inner.size > 20

  for has_hint in [true, false] {
    shown.tab.click("Hint")
    wait(1s)
    expect outer.all(place => is_ghost(shown.color_near(place, vec2(0.0, 0.0))) == has_hint)
    expect inner.filter(place => is_ghost(shown.color_near(place, vec2(0.0, 0.0)))) == []
  }
}

const outline_white = TestColor { r: 228, g: 248, b: 255, a: 255 }

// A slanting line blends with what's beside it, so this looks along it for a pixel that it fills.
fn Scene.has_outline(self, place: Vec2, outward: Vec2) -> Bool {
  steps = List.filled_by(8, step => outward.perpendicular() * F64(step) / 2.0)
  around = [1.0, 0.75, 1.25].flat_map(pixels => steps.map(along => along + outward * pixels))
  around.any(pixels => @color_near(place, pixels) == outline_white)
}

// Whether this place is on the meal's outline, and clear of the flags and lips that are drawn on
// top.
fn Scene.is_in_plain_view(self, place: Vec2, hulls: [List<Side>]) -> Bool {
  hulls.count(hull => beyond(hull, place) * @zoom < 4.0) == 1
    and beyond(mouth, place).abs() * @zoom > 8.0
    and @corners.all(corner => (corner - place).length() * @zoom > 8.0)
}

test "every meal's outline runs round all of its blocks" {
  set_time_limit(180s)
  meal = each(Meal.all)
  shown = scene_of(meal)
  blocks = meal.solid().blocks_toward(vectors.vec3(0.0, 0.0, 1.0))
  hulls = blocks.map(piece => hull_of(piece.corners.map(corner => place_of(corner, shown.held))))
  for hull in hulls {
    var places_seen = 0
    for side in hull {
      places = [0.5, 0.3, 0.7, 0.15, 0.85].map(share => side.from.mix(side.to, share))
      place = places.first_where(it => shown.is_in_plain_view(it, hulls)) else continue
      expect shown.has_outline(place, side.outward())
      places_seen += 1
    }

    expect places_seen > 0
  }
}
