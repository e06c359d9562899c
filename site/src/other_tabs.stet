// Keeps this tab's play in step with the saved belly, which any tab may feed, empty or save over.
import ./game
import ./rules/meals { Meal }
import ./save
import ./sighting { Sighting }

// The belly as it was after this tab last changed it, or heard from another.
pub var last_seen = sighting.look_and_leave_token(save.eaten)

pub fn mark_belly_as_seen() { @last_seen = sighting.look_and_leave_token(save.eaten) }

// This runs whenever the save turns out to have been changed from outside.
pub fn catch_up() {
  save.read_again()
  repair_if_saved_over()
  forget_outdated_poses(@last_seen)
  mark_belly_as_seen()
  if is_serving_outdated() { game.serve(game.meal) }
}

// Storage has no lock, so a tab that saves at the same moment as another overwrites its meal or
// best. If there's no save at all, nothing was saved over.
fn repair_if_saved_over() {
  earlier = @last_seen
  is_same_game = earlier.fate(save.eaten).goes_on()
  if save.exists and is_same_game and save.eaten.has_losses_since(earlier.belly) {
    save.put_back_meals_and_bests(earlier.belly)
  }
}

// Starting over, in this tab or another, puts every meal back to its first pose. Otherwise a pose
// is kept until its meal goes down or leaves the belly, though no gulp interrupts a second helping.
pub fn forget_outdated_poses(earlier: Sighting) {
  fate = earlier.fate(save.eaten)
  if fate.was_started_over { return game.forget_poses() }
  for meal in Meal.all {
    was_eaten = earlier.belly.has(meal)
    has_come_or_gone = save.eaten.has(meal) != was_eaten or (fate.was_cleared and was_eaten)
    has_new_best = save.eaten.best_pose(meal) != earlier.belly.best_pose(meal)
    is_out = game.is_second_helping and meal == game.meal
    if has_come_or_gone or (has_new_best and not is_out) { game.forget_pose(meal) }
  }
}

// Whether the belly no longer agrees with what's on show. A second helping is left to go on, since
// one whose meal has left the belly has already become a first serving.
fn is_serving_outdated() -> Bool {
  if game.is_second_helping { return false }
  match game.phase {
    :aiming | :showing => save.eaten.has(game.meal)
    :gulping | :reporting => game.entry?.pose != game.held
    :full => true
  }
}
