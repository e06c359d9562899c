// The meal that's on show, how it's held and how far it has got, and how the others were left.
import ./belly { Belly }
import ./meals { Meal }
import ./pose { Pose }

pub type Phase = aiming | showing | gulping | reporting | full

// How the player last held a meal. `was_shown` says that Show me took it part of the way there.
pub data Kept { pose: Pose, was_shown: Bool = false }

pub type Serving {
  pub readonly meal: Meal,
  pub readonly held: Pose,
  pub readonly phase: Phase,
  pub readonly is_second_helping: Bool = false,
  moved: Map<Meal, Kept> = Map(),  // This has each meal that the player has moved or taken over.
}
  // No meal is seen to go down, or has a clearance reported, while any of it sticks out.
  claim if @phase is :gulping | :reporting { @meal.fits(@held) }
  // There's no other way into a gulp, and the meal and its pose stay as they are during one.
  claim every method except [begin_gulp] {
    if @phase == :gulping {
      old @phase == :gulping and @meal == old @meal and @held == old @held
    }
  }
  // A report follows a gulp of the same meal in the same pose.
  claim every method {
    if @phase == :reporting {
      (old @phase) is :gulping | :reporting and @meal == old @meal and @held == old @held
    }
  }
  // The player is only ever handed a meal in the pose that's kept for it.
  claim if @phase == :aiming { @held == @kept(@meal).pose }
  // Show me is off in a second helping, and has had no part in its pose.
  claim if @is_second_helping {
    @phase is :aiming | :gulping | :reporting and not @kept(@meal).was_shown
  }
  // Once Show me has stopped, nothing but asking for it again starts it.
  claim every method except [begin_showing] {
    if @phase == :showing { old @phase == :showing }
  }
  // Nothing makes a meal that Show me has moved the player's own, short of starting it afresh.
  claim every method except [reset, serve_again] {
    every meal: Meal {
      if (old self).kept(meal).was_shown { @kept(meal).was_shown or @kept(meal) == untouched(meal) }
    }
  }
  // Switching to an uneaten meal and Show me, until it's stopped, leave all that's kept as it was.
  claim every method except [
    move_by_hand,
    reset,
    stop_showing,
    serve_again,
    begin_gulp,
    forget_pose,
    forget_poses,
  ] {
    every meal: Meal { @kept(meal) == (old self).kept(meal) }
  }

pub fn Serving.new(meal: Meal) -> Serving {
  claim result.phase == :aiming
  claim every other: Meal { result.kept(other) == untouched(other) }

  Serving { meal, held: meal.first_pose(), phase: :aiming }
}

// How the player last held this meal, or else how it first arrives.
pub fn Serving.kept(self, meal: Meal) -> Kept { @moved.get(meal) else untouched(meal) }

fn untouched(meal: Meal) -> Kept {
  claim result.pose == meal.first_pose() and not result.was_shown

  Kept { pose: meal.first_pose() }
}

pub fn Serving.switch_to(edit self, meal: Meal) {
  claim @phase == :aiming and @meal == meal and @held == (old self).kept(meal).pose
  claim not @is_second_helping

  @held = @kept(meal).pose
  @meal = meal
  @phase = :aiming
  @is_second_helping = false
}

pub fn Serving.serve_again(edit self, meal: Meal, eaten: Belly) {
  claim @phase == :aiming and @meal == meal and @is_second_helping

  // It comes as it was last held, or else as it was for its best, or else as it first arrived.
  claim @held
    == (if (old @moved).get(meal) is some(left) and not left.was_shown {
      left.pose
    } else {
      eaten.best_pose(meal) else meal.first_pose()
    })

  claim every other: Meal { other == meal or @kept(other) == (old self).kept(other) }

  // A pose that Show me helped with could otherwise become a best.
  if @kept(meal).was_shown { _ = @moved.swap_remove(meal) }
  @held = @moved.get_or_insert(meal, Kept { pose: eaten.starting_pose(meal) }).pose
  @meal = meal
  @phase = :aiming
  @is_second_helping = true
}

pub fn Serving.move_by_hand(edit self, to: Pose) {
  claim @meal == old @meal and @phase == old @phase
  claim if @phase == :aiming { @held == to } else { identical(self, old self) }
  claim @kept(@meal).was_shown == (old self).kept(@meal).was_shown

  // Moving one meal never changes another's pose.
  claim every other: Meal { other == @meal or @kept(other) == (old self).kept(other) }

  if @phase != :aiming { return }
  @moved[@meal] = Kept { ..@kept(@meal), pose: to }
  @held = to
}

// This undoes whatever Show me did, so the meal is the player's own again.
pub fn Serving.reset(edit self, eaten: Belly) {
  claim @meal == old @meal and @phase == old @phase
  claim if @phase == :aiming {
    @kept(@meal) == Kept { pose: eaten.best_pose(@meal) else @meal.first_pose() }
  } else {
    identical(self, old self)
  }

  claim every other: Meal { other == @meal or @kept(other) == (old self).kept(other) }

  if @phase != :aiming { return }
  @held = eaten.starting_pose(@meal)
  @moved[@meal] = Kept { pose: @held }
}

// Puts every meal back to its first serving and its first pose, and calls off Show me. A gulp goes
// on.
pub fn Serving.forget_poses(edit self) {
  claim not @is_second_helping and every meal: Meal { @kept(meal) == untouched(meal) }
  claim @meal == old @meal and @phase == (if old @phase == :showing { :aiming } else { old @phase })

  @forget_pose(@meal)
  @moved = Map()
}

// Does the same for one meal.
pub fn Serving.forget_pose(edit self, meal: Meal) {
  claim @meal == old @meal and @kept(meal) == untouched(meal)
  claim every other: Meal { other == meal or @kept(other) == (old self).kept(other) }

  _ = @moved.swap_remove(meal)
  if meal != @meal { return }
  @is_second_helping = false
  if @phase is :aiming | :showing {
    @held = @meal.first_pose()
    @phase = :aiming
  }
}

pub fn Serving.begin_showing(edit self) {
  claim @meal == old @meal and @held == old @held

  if @phase == :aiming and not @is_second_helping { @phase = :showing }
}

pub fn Serving.glide(edit self, to: Pose) {
  claim if old @phase == :showing { @held == to } else { identical(self, old self) }

  if @phase == :showing { @held = to }
}

// Hands the meal to the player, where it has got to.
pub fn Serving.stop_showing(edit self) {
  claim @meal == old @meal and @held == old @held
  claim if old @phase == :showing { @phase == :aiming } else { identical(self, old self) }
  claim every other: Meal { other == @meal or @kept(other) == (old self).kept(other) }

  // It's still the player's own just if it was, and Show me hasn't moved it.
  spec before = (old self).kept(old @meal)
  claim if old @phase == :showing {
    @kept(@meal).was_shown == (before.was_shown or @held != before.pose)
  }

  if @phase != :showing { return }
  if @held != @kept(@meal).pose { @moved[@meal] = Kept { pose: @held, was_shown: true } }
  @phase = :aiming
}

// The meal's pose is forgotten, so that its next helping starts from its best.
pub fn Serving.begin_gulp(edit self) {
  proved require @meal.fits(@held)
  claim @phase == :gulping and @meal == old @meal and @held == old @held
  claim every meal: Meal {
    @kept(meal) == (if meal == @meal { untouched(meal) } else { (old self).kept(meal) })
  }

  _ = @moved.swap_remove(@meal)
  @phase = :gulping
}

pub fn Serving.end_gulp(edit self) {
  if @phase == :gulping { @phase = :reporting }
}

pub fn Serving.end_feast(edit self) {
  @phase = :full
  @is_second_helping = false
}
