// What the fish has eaten. This is what the page saves, and its claims are tested again on loading.
import json { Json }
import ./fit
import ./meals { Meal }
import ./mouth { lips }
import ./pose { Pose }

// A meal, and how it was held as it went down. `was_shown` says that the page found the pose.
pub data Swallowed { key meal: Meal, pose: Pose, was_shown: Bool = false }
pub Swallowed is Json

pub fn Swallowed.clearance(self) -> fit.Gap {
  // It's the narrowest gap of this meal, in the pose that it went down in.
  claim @meal.solid().corners.has(result.corner) and lips.has(result.lip)
  claim result.width == result.lip.gap_to(@pose.project(result.corner))
  claim every corner in @meal.solid().corners {
    every lip in lips { result.width <= lip.gap_to(@pose.project(corner)) }
  }

  // Nothing that went down is reported to have overlapped a lip.
  claim if @meal.fits(@pose) { result.width >= 0 }

  fit.narrowest_gap(@meal.solid().corners, @pose)
}

// Starting over begins a new feast, which tells an emptied belly from one that has lost a meal.
pub type Belly { pub readonly contents: List<Swallowed> = [], feast_id: Text = "" }
  // Nothing is in the belly that couldn't have come through the mouth.
  claim every item in @contents { item.meal.fits(item.pose) }
  // No meal is listed twice.
  // allow(slow-guard): there are twelve meals, so a longer list fails by its thirteenth item.
  claim every later in 0..@contents.size {
    every earlier in 0..later { @contents[earlier].meal != @contents[later].meal }
  }
  // No method drops, changes or reorders what's listed.
  claim every method {
    @contents.size >= old @contents.size and @contents[..old @contents.size] == old @contents
  }

pub Belly is Json

pub fn Belly.new(feast_id: Str = "") -> Belly { Belly { feast_id } }

pub fn Belly.has(self, meal: Meal) -> Bool {
  claim result == any item in @contents { item.meal == meal }

  @contents.any(item => item.meal == meal)
}

// Returns whether the meal went down.
pub fn Belly.swallow(edit self, item: Swallowed) -> Bool {
  claim result == (item.meal.fits(item.pose) and not (old self).has(item.meal))
  claim if result { @contents == old @contents + [item] } else { identical(self, old self) }

  if @has(item.meal) or not item.meal.fits(item.pose) { return false }
  @contents.push(item)
  true
}

// Puts back any meal that was in the belly earlier in this feast, and is missing now.
pub fn Belly.recover(edit self, earlier: Belly) {
  claim @feast_id == old @feast_id
  claim if @feast_id == earlier.feast_id {
    every item in earlier.contents { @has(item.meal) }
  } else {
    identical(self, old self)
  }

  // Nothing is listed that wasn't swallowed.
  claim every item in @contents { (old @contents).has(item) or earlier.contents.has(item) }

  if @feast_id != earlier.feast_id { return }
  for item in earlier.contents {
    if not @has(item.meal) { @contents.push(item) }
  }
}

pub fn Belly.has_lost_meals(self, earlier: Belly) -> Bool {
  @feast_id == earlier.feast_id and earlier.contents.any(item => not @has(item.meal))
}

// A belly that has never been started over has no id, and nor has one whose save was cleared.
pub fn Belly.was_started_over_since(self, earlier: Belly) -> Bool {
  @feast_id != earlier.feast_id and not @feast_id.is_empty()
}

// The first meal from this one on that's still to be eaten, going round to the start if need be.
pub fn Belly.next_uneaten(self, from: Meal) -> Meal? {
  claim if result is some(meal) {
    not @has(meal)
  } else {
    every meal: Meal { @has(meal) }
  }

  Meal.all.first_where(meal => Int(meal) >= Int(from) and not @has(meal))
    else Meal.all.first_where(meal => not @has(meal))
}

pub fn Belly.liters(self) -> F64 { @contents.sum(item => item.meal.solid().liters) }

pub fn Belly.tightest(self) -> Swallowed? { @contents.min_by(item => item.clearance().width) }
