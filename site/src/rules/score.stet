// A clearance, and what it's worth.
import ./fit
import ./meals { Meal, stored_pose }
import ./mouth { lips }
import ./pose { Pose }

// Clearances are compared as they're shown, in tenths of a millimeter.
pub type Tenths = Int

// A gap's width has been rounded down to a hundredth, which rounds to the same tenth as the true
// gap. One that's shown as "under 0.1 mm" counts as zero.
pub fn to_tenths(width: fit.Hundredths) -> Tenths {
  claim if width < 10 { result == 0 } else { 10 * result - 5 <= width < 10 * result + 5 }

  if width < 10 { 0 } else { (width - 5) / 10 + 1 }
}

pub fn clearance(meal: Meal, held: Pose) -> Tenths {
  // It's the narrowest gap between any corner and any lip.
  claim every corner in meal.solid().corners {
    every lip in lips { result <= to_tenths(lip.gap_to(held.project(corner))) }
  }

  claim any corner in meal.solid().corners {
    any lip in lips { result == to_tenths(lip.gap_to(held.project(corner))) }
  }

  to_tenths(fit.narrowest_gap(meal.solid().corners, held).width)
}

pub fn par(meal: Meal) -> Tenths { clearance(meal, stored_pose(meal)) }

pub const most_stars = 3
pub type Stars = Int where 0 <= it <= most_stars

pub fn stars(meal: Meal, best: Tenths?) -> Stars {
  claim (result == 0) == (best is none)
  claim if best is some(room) {
    (result >= 2) == (2 * room >= par(meal)) and (result == 3) == (5 * room >= 4 * par(meal))
  }

  room = best else return 0
  if 5 * room >= 4 * par(meal) { 3 } else if 2 * room >= par(meal) { 2 } else { 1 }
}

pub data Goal { stars: Stars, clearance: Tenths }

// The next star, and the least clearance that earns it.
pub fn next_goal(meal: Meal, best: Tenths) -> Goal? {
  claim (result is none) == (stars(meal, best) == most_stars)

  // The player who makes just that much room gets the star, and no less would have done.
  claim if result is some(goal) {
    goal.stars == stars(meal, best) + 1
      and stars(meal, goal.clearance) >= goal.stars
      and stars(meal, goal.clearance - 1) < goal.stars
  }

  match stars(meal, best) {
    1 => Goal { stars: 2, clearance: par(meal).ceil_div(2) }
    2 => Goal { stars: 3, clearance: (4 * par(meal)).ceil_div(5) }
    else => none
  }
}
