// The meal that's on show, how it's held and how far it has got, and how the others were left.
import ./belly { Belly }
import ./meals { Meal }
import ./pose { Pose }

pub type Phase = aiming | showing | gulping | reporting | full

pub type Serving {
  pub readonly meal: Meal,
  pub readonly held: Pose,
  pub readonly phase: Phase,
  pub readonly is_second_helping: Bool = false,
  moved: Map<Meal, Pose> = Map(),  // This is how the player last held each meal that they've moved.
}
  // No meal is seen to go down, or has a clearance reported, while any of it sticks out.
  claim if @phase is :gulping | :reporting { @meal.fits(@held) }
  // There's no other way into a gulp, and the meal and its pose stay as they are during one.
  claim every method except [begin_gulp] {
    if @phase == :gulping {
      old @phase == :gulping and @meal == old @meal and @held == old @held
    }
  }
  // A report follows a gulp of the same meal in the same pose.
  claim every method {
    if @phase == :reporting {
      (old @phase) is :gulping | :reporting and @meal == old @meal and @held == old @held
    }
  }
  // The player is only ever handed a meal in a pose of their own, and never one that Show me found.
  claim if @phase == :aiming { @held == @own_pose(@meal) }
  // Show me is off in a second helping.
  claim if @is_second_helping { @phase is :aiming | :gulping | :reporting }
  // Switching to an uneaten meal and Show me leave every such pose as it was.
  claim every method except [move_by_hand, serve_again, begin_gulp, forget_pose, forget_poses] {
    every meal: Meal { @own_pose(meal) == (old self).own_pose(meal) }
  }

pub fn Serving.new(meal: Meal) -> Serving {
  claim result.phase == :aiming
  claim every other: Meal { result.own_pose(other) == other.first_pose() }

  Serving { meal, held: meal.first_pose(), phase: :aiming }
}

// How the player last held this meal, or else how it first arrives.
pub fn Serving.own_pose(self, meal: Meal) -> Pose { @moved.get(meal) else meal.first_pose() }

pub fn Serving.switch_to(edit self, meal: Meal) {
  claim @phase == :aiming and @meal == meal and @held == (old self).own_pose(meal)
  claim not @is_second_helping

  @held = @own_pose(meal)
  @meal = meal
  @phase = :aiming
  @is_second_helping = false
}

pub fn Serving.serve_again(edit self, meal: Meal, eaten: Belly) {
  claim @phase == :aiming and @meal == meal and @is_second_helping

  // It comes as it was last held, or else as it was for its best, or else as it first arrived.
  claim @held == ((old @moved).get(meal) else eaten.best_pose(meal) else meal.first_pose())
  claim every other: Meal {
    other == meal or @own_pose(other) == (old self).own_pose(other)
  }

  @held = @moved.get_or_insert(meal, eaten.starting_pose(meal))
  @meal = meal
  @phase = :aiming
  @is_second_helping = true
}

pub fn Serving.move_by_hand(edit self, to: Pose) {
  claim @meal == old @meal and @phase == old @phase
  claim if @phase == :aiming { @held == to } else { identical(self, old self) }

  // Moving one meal never changes another's pose.
  claim every other: Meal {
    other == @meal or @own_pose(other) == (old self).own_pose(other)
  }

  if @phase != :aiming { return }
  @held = to
  @moved[@meal] = to
}

// Puts every meal back to its first serving and its first pose, and calls off Show me. A gulp goes
// on.
pub fn Serving.forget_poses(edit self) {
  claim not @is_second_helping and every meal: Meal { @own_pose(meal) == meal.first_pose() }
  claim @meal == old @meal and @phase == (if old @phase == :showing { :aiming } else { old @phase })

  @forget_pose(@meal)
  @moved = Map()
}

// Does the same for one meal.
pub fn Serving.forget_pose(edit self, meal: Meal) {
  claim @meal == old @meal and @own_pose(meal) == meal.first_pose()
  claim every other: Meal {
    other == meal or @own_pose(other) == (old self).own_pose(other)
  }

  _ = @moved.swap_remove(meal)
  if meal != @meal { return }
  @is_second_helping = false
  if @phase is :aiming | :showing {
    @held = @meal.first_pose()
    @phase = :aiming
  }
}

pub fn Serving.begin_showing(edit self) {
  if @phase == :aiming and not @is_second_helping { @phase = :showing }
}

pub fn Serving.glide(edit self, to: Pose) {
  if @phase == :showing { @held = to }
}

// The meal's pose is forgotten, so that its next helping starts from its best.
pub fn Serving.begin_gulp(edit self) {
  proved require @meal.fits(@held)
  claim @phase == :gulping and @meal == old @meal and @held == old @held
  claim every meal: Meal {
    @own_pose(meal) == (if meal == @meal { meal.first_pose() } else { (old self).own_pose(meal) })
  }

  _ = @moved.swap_remove(@meal)
  @phase = :gulping
}

pub fn Serving.end_gulp(edit self) {
  if @phase == :gulping { @phase = :reporting }
}

pub fn Serving.end_feast(edit self) {
  @phase = :full
  @is_second_helping = false
}
