import ../plain_geometry { beyond, hull_of }
import ../rules/meals { stored_pose }

test "a meal starts outside, and goes dead straight while it's between the lips" (meal: Meal) {
  start = place(meal, stored_pose(meal), 0, 0.0)
  expect start.corners().all(corner => corner.x < 0.0)
  for step in 0..=100 {
    now = place(meal, stored_pose(meal), 0, F64(step) / 100.0)
    if now.corners().any(corner => corner.x <= 0.0) {
      expect step < 100 and now.rotation == start.rotation and now.center.y == start.center.y
    }
  }
}

test "the end that faces the player goes in last" {
  // Unturned, the cheese has its point away from the player, 90 mm from its middle.
  cheese = place(:cheese, Pose {}, 0, 0.0)
  expect (cheese.corners()[0].x - cheese.center.x).is_near(90.0, 1e-9)
}

// The skin is drawn as a curve through the middle of each side, so this errs on the tight side.
fn corners_through_skin(contents: [Placed]) -> List<Vec2> {
  skin = skin_around(contents)
  sides = hull_of(List.filled_by(skin.size, i => skin[i].mix(skin[(i + 1) % skin.size], 0.5)))
  contents.flat_map(it => it.corners()).filter(corner => beyond(sides, corner) > 0.0)
}

test "the belly stretches round both tips of the Great Shard" {
  expect corners_through_skin([place(:great_shard, stored_pose(:great_shard), 0, 1.0)]) == []
}

test "the belly holds all of every meal, in any order and any pose" (eaten: List<(Meal, Pose)>) {
  var contents = List<Placed>()
  for berth, (meal, held) in eaten[..min(eaten.size, berths.size)] {
    contents.push(place(meal, held, berth, 1.0))
    expect corners_through_skin(contents) == []
  }
}
