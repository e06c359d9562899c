// The state of play.
import ./rules/meals { Meal }

pub var meal = Meal.tea_crate
pub var held = @meal.first_pose()
