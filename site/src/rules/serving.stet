// The meal that's on show, how it's held, and how far it has got.
import ./meals { Meal }
import ./pose { Pose }

pub type Phase = aiming | showing | gulping | reporting | full

pub type Serving { pub readonly meal: Meal, pub readonly held: Pose, pub readonly phase: Phase }
  // No meal is seen to go down, or has a clearance reported, while any of it sticks out.
  claim if @phase is :gulping | :reporting { @meal.fits(@held) }
  // There's no other way into a gulp, and the meal and its pose stay as they are during one.
  claim every method except [begin_gulp] {
    if @phase == :gulping { identical(self, old self) }
  }
  // A report follows a gulp of the same meal in the same pose.
  claim every method {
    if @phase == :reporting {
      (old @phase) is :gulping | :reporting and @meal == old @meal and @held == old @held
    }
  }

pub fn Serving.new(meal: Meal) -> Serving {
  claim result.phase == :aiming

  Serving { meal, held: meal.first_pose(), phase: :aiming }
}

pub fn Serving.move_by_hand(edit self, to: Pose) {
  if @phase == :aiming { @held = to }
}

pub fn Serving.begin_showing(edit self) {
  if @phase == :aiming { @phase = :showing }
}

pub fn Serving.glide(edit self, to: Pose) {
  if @phase == :showing { @held = to }
}

pub fn Serving.begin_gulp(edit self) {
  proved require @meal.fits(@held)
  claim @phase == :gulping and @meal == old @meal and @held == old @held

  @phase = :gulping
}

pub fn Serving.end_gulp(edit self) {
  if @phase == :gulping { @phase = :reporting }
}

pub fn Serving.end_feast(edit self) { @phase = :full }
