// What the fish has eaten. This is what the page saves, and its claims are tested again on loading.
import json { Json }
import ./fit
import ./meals { Meal }
import ./pose { Pose }
import ./score

// A meal, and how it was held as it went down. `was_shown` says that the page found the pose.
pub data Swallowed { key meal: Meal, pose: Pose, was_shown: Bool = false }
pub Swallowed is Json

// Starting over begins a new feast, which tells an emptied belly from one that has lost a meal.
pub type Belly {
  pub readonly contents: List<Swallowed> = [],
  feast_id: Text = "",
  // These have outdone a meal's entry, which is otherwise its best unless it was shown.
  later_bests: Map<Meal, Pose> = Map(),
}
  // Nothing is in the belly that couldn't have come through the mouth.
  claim every item in @contents { item.meal.fits(item.pose) }
  // No meal is listed twice.
  // allow(slow-guard): there are twelve meals, so a longer list fails by its thirteenth item.
  claim every later in 0..@contents.size {
    every earlier in 0..later { @contents[earlier].meal != @contents[later].meal }
  }
  // No method drops, changes or reorders what's listed.
  claim every method {
    @contents.size >= old @contents.size and @contents[..old @contents.size] == old @contents
  }
  // A best is a pose that fits, of a meal that has been eaten.
  // allow(slow-guard): the map and the list have twelve meals at most.
  claim every meal, held in @later_bests {
    meal.fits(held) and any item in @contents { item.meal == meal }
  }
  // No method takes a best away or makes it smaller.
  claim every method {
    every meal: Meal {
      if (old self).best(meal) is some(was) { @best(meal) is some(now) and now >= was }
    }
  }
  // A tie keeps the earlier pose.
  claim every method {
    every meal: Meal {
      @best_pose(meal) == (old self).best_pose(meal) or @has_better(meal, old self)
    }
  }

pub Belly is Json

pub fn Belly.new(feast_id: Str = "") -> Belly { Belly { feast_id } }

pub fn Belly.has(self, meal: Meal) -> Bool {
  claim result == any item in @contents { item.meal == meal }

  @contents.any(item => item.meal == meal)
}

// How the meal was held when it was fed by hand with the most clearance.
pub fn Belly.best_pose(self, meal: Meal) -> Pose? {
  claim if result is some(held) { meal.fits(held) and @has(meal) }

  @later_bests.get(meal)
    else @contents.first_where(item => item.meal == meal and not item.was_shown)?.pose
}

// The clearance of that pose.
pub fn Belly.best(self, meal: Meal) -> score.Tenths? { score.clearance(meal, try @best_pose(meal)) }

// Where a meal starts from, and where Reset puts it.
pub fn Belly.starting_pose(self, meal: Meal) -> Pose { @best_pose(meal) else meal.first_pose() }

fn Belly.is_beaten_by(self, meal: Meal, held: Pose) -> Bool {
  best = @best(meal) else return true
  score.clearance(meal, held) > best
}

fn Belly.has_better(self, meal: Meal, other: Belly) -> Bool {
  claim result == (@best(meal) is some(room) and room > (other.best(meal) else -1))

  @best_pose(meal) is some(held) and other.is_beaten_by(meal, held)
}

// Returns whether the meal went down.
pub fn Belly.swallow(edit self, item: Swallowed) -> Bool {
  claim result == (item.meal.fits(item.pose) and not (old self).has(item.meal))
  claim if result { @contents == old @contents + [item] } else { identical(self, old self) }

  // A first gulp by hand is the meal's best, and Show me sets none.
  claim if result {
    @best_pose(item.meal) == (if item.was_shown { none } else { some(item.pose) })
  }

  claim every other: Meal {
    other == item.meal or @best_pose(other) == (old self).best_pose(other)
  }

  if @has(item.meal) or not item.meal.fits(item.pose) { return false }
  @contents.push(item)
  true
}

pub type Outcome = refused | no_better | new_best

// Takes a second helping of a meal, which the player has fed by hand.
pub fn Belly.swallow_again(edit self, meal: Meal, held: Pose) -> Outcome {
  claim (result != :refused) == (meal.fits(held) and (old self).has(meal))
  claim if result != :refused {
    (result == :no_better)
      == ((old self).best(meal) is some(best) and best >= score.clearance(meal, held))
  }

  claim if result == :new_best { @best_pose(meal) == held } else { identical(self, old self) }

  // It changes nothing but that meal's best.
  claim @contents == old @contents and @feast_id == old @feast_id
  claim every other: Meal {
    other == meal or @best_pose(other) == (old self).best_pose(other)
  }

  if not @has(meal) or not meal.fits(held) { return :refused }
  if not @is_beaten_by(meal, held) { return :no_better }
  @later_bests[meal] = held
  :new_best
}

// Puts back any meal or best that was in the belly earlier in this feast, and is missing now.
pub fn Belly.recover(edit self, earlier: Belly) {
  claim @feast_id == old @feast_id
  claim if @feast_id == earlier.feast_id {
    every item in earlier.contents { @has(item.meal) }
  } else {
    identical(self, old self)
  }

  // Nothing is listed that wasn't swallowed.
  claim every item in @contents { (old @contents).has(item) or earlier.contents.has(item) }

  // No best is made up, and none is smaller than the earlier belly's.
  claim every meal: Meal {
    @best_pose(meal) == (old self).best_pose(meal)
      or earlier.was_fed_by_hand(meal, @best_pose(meal))
  }

  claim if @feast_id == earlier.feast_id {
    every meal: Meal { not earlier.has_better(meal, self) }
  }

  if @feast_id != earlier.feast_id { return }
  for at, item in earlier.contents {
    invariant @feast_id == old @feast_id
    invariant @contents.size >= old @contents.size
      and @contents[..old @contents.size] == old @contents
    invariant every listed in @contents {
      (old @contents).has(listed) or earlier.contents.has(listed)
    }

    invariant every done in earlier.contents[..at] {
      @has(done.meal) and not earlier.has_better(done.meal, self)
    }

    invariant every meal: Meal {
      @best_pose(meal) == (old self).best_pose(meal)
        or (@has_better(meal, old self) and earlier.was_fed_by_hand(meal, @best_pose(meal)))
    }

    if not @has(item.meal) { @contents.push(item) }
    if earlier.best_pose(item.meal) is some(held) { _ = @swallow_again(item.meal, held) }
  }
}

spec fn Belly.was_fed_by_hand(self, meal: Meal, held: Pose?) -> Bool {
  held is some(pose) and (@best_pose(meal) == pose or @contents.has(Swallowed { meal, pose }))
}

pub fn Belly.has_losses_since(self, earlier: Belly) -> Bool {
  @feast_id == earlier.feast_id
    and earlier.contents.any(item => not @has(item.meal) or earlier.has_better(item.meal, self))
}

// A belly that has never been started over has no id, and nor has one whose save was cleared.
pub fn Belly.was_started_over_since(self, earlier: Belly) -> Bool {
  @feast_id != earlier.feast_id and not @feast_id.is_empty()
}

// The first meal from this one on that's still to be eaten, going round to the start if need be.
pub fn Belly.next_uneaten(self, from: Meal) -> Meal? {
  claim if result is some(meal) {
    not @has(meal)
  } else {
    every meal: Meal { @has(meal) }
  }

  Meal.all.first_where(meal => Int(meal) >= Int(from) and not @has(meal))
    else Meal.all.first_where(meal => not @has(meal))
}

pub fn Belly.stars(self, meal: Meal) -> score.Stars { score.stars(meal, @best(meal)) }

pub fn Belly.total_stars(self) -> Int { @contents.sum(item => Int(@stars(item.meal))) }

pub fn Belly.liters(self) -> F64 { @contents.sum(item => item.meal.solid().liters) }

// The entry that had the least room. Two may be listed with the same clearance, which is in tenths,
// so this compares their gaps, which are in hundredths.
pub fn Belly.tightest(self) -> Swallowed? {
  claim (result is none) == @contents.is_empty()
  claim if result is some(found) {
    spec least = fit.narrowest_gap(found.meal.solid().corners, found.pose).width
    @contents.has(found) and least >= 0 and every item in @contents {
      least <= fit.narrowest_gap(item.meal.solid().corners, item.pose).width
    }
  }

  @contents.min_by(item => fit.narrowest_gap(item.meal.solid().corners, item.pose).width)
}
