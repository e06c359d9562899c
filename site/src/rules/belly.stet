// What the fish has eaten. This is what the page saves, and its claims are tested again on loading.
import json { Json }
import ./fit
import ./meals { Meal }
import ./pose { Pose }

// A meal, and how it was held as it went down. `was_shown` says that the page found the pose.
pub data Swallowed { key meal: Meal, pose: Pose, was_shown: Bool = false }
pub Swallowed is Json

pub fn Swallowed.clearance(self) -> fit.Gap {
  // Nothing that went down is reported to have overlapped a lip.
  claim if @meal.fits(@pose) { result.width >= 0 }

  fit.narrowest_gap(@meal.solid().corners, @pose)
}

pub type Belly { pub readonly contents: List<Swallowed> = [] }
  // Nothing is in the belly that couldn't have come through the mouth.
  claim every item in @contents { item.meal.fits(item.pose) }
  // No meal is listed twice.
  // allow(slow-guard): there are twelve meals, so a longer list fails by its thirteenth item.
  claim every later in 0..@contents.size {
    every earlier in 0..later { @contents[earlier].meal != @contents[later].meal }
  }
  // No method drops, changes or reorders what's listed.
  claim every method {
    @contents.size >= old @contents.size and @contents[..old @contents.size] == old @contents
  }

pub Belly is Json

pub fn Belly.new() -> Belly { Belly {} }

pub fn Belly.has(self, meal: Meal) -> Bool {
  claim result == any item in @contents { item.meal == meal }

  @contents.any(item => item.meal == meal)
}

// Returns whether the meal went down.
pub fn Belly.swallow(edit self, item: Swallowed) -> Bool {
  claim result == (item.meal.fits(item.pose) and not (old self).has(item.meal))
  claim if result { @contents == old @contents + [item] } else { identical(self, old self) }

  if @has(item.meal) or not item.meal.fits(item.pose) { return false }
  @contents.push(item)
  true
}

// The first meal from this one on that's still to be eaten, going round to the start if need be.
pub fn Belly.next_uneaten(self, from: Meal) -> Meal? {
  claim if result is some(meal) {
    not @has(meal)
  } else {
    every meal: Meal { @has(meal) }
  }

  Meal.all.first_where(meal => Int(meal) >= Int(from) and not @has(meal))
    else Meal.all.first_where(meal => not @has(meal))
}

pub fn Belly.liters(self) -> F64 { @contents.sum(item => item.meal.solid().liters) }

pub fn Belly.tightest(self) -> Swallowed? { @contents.min_by(item => item.clearance().width) }
