// The state of play.
import ./rules/fit
import ./rules/meals { Meal }
import ./rules/pose { Vec2, Vec3 }

pub var meal = Meal.tea_crate
pub var held = @meal.first_pose()

pub live flagged = fit.flagged(@meal.solid().corners, @held)
pub live overhang = fit.overhang(@meal.solid().corners, @held)

pub fn turn(radians: Vec3) { @held = @held.turned(radians) }
pub fn nudge(millimeters: Vec2) { @held = @held.nudged(millimeters) }
