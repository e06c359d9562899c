import math { pi }
import vectors { vec2, vec3 }

const corner = Corner { x: 30, y: 20, z: 100 }

fn appears_at(pose: Pose, x: F64, y: F64) -> Bool {
  (pose.project(corner).vector() - vec2(x, y)).length() < 1e-9
}

test "a quarter turn about each axis puts a corner where it belongs" {
  expect appears_at(Pose {}, 30.0, 20.0)
  expect appears_at(Pose {}.turned(vec3(pi / 2.0, 0.0, 0.0)), 30.0, -100.0)
  expect appears_at(Pose {}.turned(vec3(0.0, pi / 2.0, 0.0)), 100.0, 20.0)
  expect appears_at(Pose {}.turned(vec3(0.0, 0.0, pi / 2.0)), -20.0, 30.0)
}

test "turns and nudges follow the mouth's axes, however the meal is already held" {
  spun = Pose {}.turned(vec3(0.0, 0.0, pi / 2.0))
  expect appears_at(spun.turned(vec3(0.0, pi / 2.0, 0.0)), 100.0, 30.0)
  expect appears_at(spun.nudged(vec2(1.5, -4.0)), -18.5, 26.0)
}

test "a meal can't be nudged out of sight" {
  expect Pose {}.nudged(vec2(900.0, -900.0)).offset() == vec2(80.0, -80.0)
}

test "the exact projection agrees with the rotation that meals are drawn with" (
  pose: Pose,
  any_corner: Corner,
) {
  drawn = pose.turn.rotation().rotate(any_corner.vector()).xy() + pose.offset()
  expect (pose.project(any_corner).vector() - drawn).length() < 1e-9
}

test "halfway to another pose is half the turn and half the nudge" {
  // This turn is a quarter of the way round, though it's written as three quarters the other way.
  halfway = Pose {}.toward(Pose { turn: Turn { z: -1, w: -1 }, up: 1000 }, 0.5)
  point = halfway.project(Corner { x: 10, y: 10, z: 0 }).vector()
  expect (point - vec2(0.0, 19.14)).length() < 0.01
}
