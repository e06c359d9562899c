// The state of play.
import page
import storage
import ./rules/belly { Belly, Swallowed }
import ./rules/fit
import ./rules/meals { Meal, stored_pose }
import ./rules/pose { Vec2, Vec3 }
import ./rules/serving { Serving }

const showing_milliseconds = 1600.0
const gulp_milliseconds = 2400.0

// Earlier versions of the page saved here. It's only read, and stands in until the first save.
live old_save = storage.slot("belly", Belly())

// Only this area outlasts a browser that's killed.
live saved = storage.slot("belly", @old_save.value, area: :unsent, on.outside_change: catch_up())
pub live eaten = @saved.value

// Whether the old save has been replaced. A slot's `found` also holds what it has failed to save.
var has_new_save = @saved.found is not none

pub live is_save_unreadable =
  @saved.is_unreadable or (@old_save.is_unreadable and not @has_new_save)

task watch_for_new_save {
  run while not @saved.has_failed
  restart on @saved.found

  @has_new_save = @saved.found is not none
}

// The belly as it was after this tab last changed it, or heard from another.
var last_seen = @eaten

var on_show = first_serving(@eaten)
pub live meal = @on_show.meal
pub live held = @on_show.held
pub live phase = @on_show.phase

pub var has_hint = false

// How far the meal has gone down, from 0 to 1.
pub var gulp = 0.0

pub live flagged = fit.flagged(@meal.solid().corners, @held)
pub live overhang = fit.overhang(@meal.solid().corners, @held)
pub live can_swallow = @phase == :aiming and @meal.fits(@held)

// The belly's entry for the meal that has just gone down.
pub live just_eaten = @eaten.contents.first_where(item => item.meal == @meal)

// Whatever other tabs do, the clearance that's reported is that of the pose on show.
tested claim if @phase is :gulping | :reporting { @just_eaten?.pose == @held }

pub live best = @eaten.best(@meal)

// Whether the gulp on show set that best.
pub live is_new_best = @eaten.best_pose(@meal) == @held

fn first_serving(eaten: Belly) -> Serving {
  var first = Serving(eaten.next_uneaten(:tea_crate) else Meal.tea_crate)
  if eaten.has(first.meal) { first.end_feast() }
  first
}

pub fn turn(radians: Vec3) { @on_show.move_by_hand(@held.turned(radians)) }

pub fn nudge(millimeters: Vec2) { @on_show.move_by_hand(@held.nudged(millimeters)) }

pub fn reset_pose() { @on_show.move_by_hand(@meal.first_pose()) }

pub fn toggle_hint() { @has_hint = not @has_hint }

pub fn show_answer() { @on_show.begin_showing() }

task glide_to_stored_pose {
  run while @phase == :showing

  (from, goal) = (@held, stored_pose(@meal))
  start = await Window.next_frame()
  while @held != goal {
    left = 1.0 - ((await Window.next_frame()) - start) / showing_milliseconds
    @on_show.glide(if left > 0.0 { from.toward(goal, 1.0 - left * left) } else { goal })
  }

  await sleep(700ms)
  swallow()
}

// Serves this meal, or if it has been eaten, the next that hasn't.
pub fn serve(wanted: Meal) {
  next = @eaten.next_uneaten(wanted) else {
    @on_show.end_feast()
    return
  }

  @on_show.switch_to(next)
  @has_hint = false
  @gulp = 0.0
}

// The meal is saved before it starts to slide, so that closing the page halfway doesn't lose it.
pub fn swallow() {
  // Saving may run `catch_up`, so this holds on to the meal that's offered.
  var shown = @on_show
  earlier = @last_seen
  item = Swallowed { meal: shown.meal, pose: shown.held, was_shown: shown.phase != :aiming }
  if offer(item) {
    shown.begin_gulp()
    @on_show = shown
    note_changes_since(earlier)
  } else {
    serve(@meal)
  }
}

// Returns whether the saved belly took the meal.
fn offer(item: Swallowed) -> Bool {
  proved require item.meal == @on_show.meal and item.pose == @on_show.held

  // No pose is listed as the player's unless it's how they last held that meal.
  proved require item.was_shown or item.pose == @on_show.own_pose(item.meal)
  claim if result { item.meal.fits(item.pose) }

  @saved.change(it => it.swallow(item))
}

task slide_down {
  run while @phase == :gulping

  start = await Window.next_frame()
  while @gulp < 1.0 {
    now = await Window.next_frame()
    @gulp = min((now - start) / gulp_milliseconds, 1.0)
  }

  @on_show.end_gulp()
}

pub fn empty_belly() {
  @saved.set(Belly(feast_id: page.uuid()))
  note_changes_since(@last_seen)
  serve(:tea_crate)
}

// Starting over, in this tab or another, puts every meal back to its first pose.
fn note_changes_since(earlier: Belly) {
  if @eaten.was_started_over_since(earlier) { @on_show.forget_poses() }
  @last_seen = @eaten
}

// Storage has no lock, so a tab that saves at the same moment as another overwrites its meal or
// best.
fn recover_meals(earlier: Belly) { @saved.change(it => it.recover(earlier)) }

// Another tab has fed the fish or emptied it, which may leave this one holding the wrong meal.
fn catch_up() {
  // If the save has gone altogether, the player has cleared the site's data.
  if @saved.found is not none and @eaten.has_losses_since(@last_seen) { recover_meals(@last_seen) }
  note_changes_since(@last_seen)

  is_stale = match @phase {
    :aiming | :showing => @eaten.has(@meal)
    :gulping | :reporting => @just_eaten?.pose != @held
    :full => true
  }

  if is_stale { serve(@meal) }
}
