// The state of play.
import storage
import ./rules/belly { Belly, Swallowed }
import ./rules/fit
import ./rules/meals { Meal, stored_pose }
import ./rules/pose { Vec2, Vec3 }

pub type Phase = aiming | showing | gulping | reporting | full

const showing_milliseconds = 1600.0
const gulp_milliseconds = 2400.0

live saved = storage.slot("belly", Belly(), on.outside_change: catch_up())
pub live eaten = @saved.value

pub var meal = @eaten.next_uneaten(:tea_crate) else Meal.tea_crate
pub var held = @meal.first_pose()
pub var phase: Phase = if @eaten.has(@meal) { :full } else { :aiming }

pub var has_hint = false

// How far the meal has gone down, from 0 to 1.
pub var gulp = 0.0

pub live flagged = fit.flagged(@meal.solid().corners, @held)
pub live overhang = fit.overhang(@meal.solid().corners, @held)
pub live can_swallow = @phase == :aiming and @meal.fits(@held)

// The belly's entry for the meal that has just gone down.
pub live just_eaten = @eaten.contents.first_where(item => item.meal == @meal)

pub fn turn(radians: Vec3) {
  if @phase == :aiming { @held = @held.turned(radians) }
}

pub fn nudge(millimeters: Vec2) {
  if @phase == :aiming { @held = @held.nudged(millimeters) }
}

pub fn reset_pose() {
  if @phase == :aiming { @held = @meal.first_pose() }
}

pub fn toggle_hint() { @has_hint = not @has_hint }

pub fn show_answer() {
  if @phase == :aiming { @phase = :showing }
}

task glide_to_stored_pose {
  run while @phase == :showing

  (from, goal) = (@held, stored_pose(@meal))
  start = await Window.next_frame()
  while @held != goal {
    left = 1.0 - ((await Window.next_frame()) - start) / showing_milliseconds
    @held = if left > 0.0 { from.toward(goal, 1.0 - left * left) } else { goal }
  }

  await sleep(700ms)
  swallow()
}

// Serves this meal, or if it has been eaten, the next that hasn't.
pub fn serve(wanted: Meal) {
  next = @eaten.next_uneaten(wanted) else {
    @phase = :full
    return
  }

  @meal = next
  @held = next.first_pose()
  @phase = :aiming
  @has_hint = false
  @gulp = 0.0
}

// The meal is saved before it starts to slide, so that closing the page halfway doesn't lose it.
pub fn swallow() {
  item = Swallowed { meal: @meal, pose: @held, was_shown: @phase == :showing }
  if @saved.change(it => it.swallow(item)) { @phase = :gulping } else { serve(@meal) }
}

task slide_down {
  run while @phase == :gulping

  start = await Window.next_frame()
  while @gulp < 1.0 {
    now = await Window.next_frame()
    @gulp = min((now - start) / gulp_milliseconds, 1.0)
  }

  @phase = :reporting
}

pub fn empty_belly() {
  @saved.set(Belly())
  serve(:tea_crate)
}

// Another tab has fed the fish or emptied it, which may leave this one holding the wrong meal.
fn catch_up() {
  is_stale = match @phase {
    :aiming | :showing => @eaten.has(@meal)
    :gulping | :reporting => not @eaten.has(@meal)
    :full => true
  }

  if is_stale { serve(@meal) }
}
