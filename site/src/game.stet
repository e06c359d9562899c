// The state of play.
import page
import storage
import ./rules/belly { Belly, Outcome, Swallowed }
import ./rules/fit
import ./rules/meals { Meal, stored_pose }
import ./rules/pose { Pose, Vec2, Vec3 }
import ./rules/score
import ./rules/serving { Kept, Serving }
import ./sighting { Sighting }

const showing_milliseconds = 1600.0
const gulp_milliseconds = 2400.0

// Earlier versions of the page saved here. It's only read, and stands in until the first save.
live old_save = storage.slot("belly", Belly(), on.outside_change: catch_up())

// Only this area outlasts a browser that's killed.
live saved = storage.slot("belly", @old_save.value, area: :unsent, on.outside_change: catch_up())
pub live eaten = @saved.value

// Whether the old save has been replaced. A slot's `found` also holds what it has failed to save.
var has_new_save = @saved.found is not none

pub live is_save_unreadable =
  @saved.is_unreadable or (@old_save.is_unreadable and not @has_new_save)

task watch_for_new_save {
  run while not @saved.has_failed
  restart on @saved.found

  @has_new_save = @saved.found is not none
}

// The belly as it was after this tab last changed it, or heard from another.
var last_seen = Sighting(@eaten)

var on_show = first_serving(@eaten)
pub live meal = @on_show.meal
pub live held = @on_show.held
pub live phase = @on_show.phase
pub live is_second_helping = @on_show.is_second_helping

// Whether the player has taken this meal over from Show me, so that it will earn no stars.
pub live counts_as_shown = @on_show.kept(@meal).was_shown

pub var has_hint = false

// How far the meal has gone down, from 0 to 1.
pub var gulp = 0.0

pub live flagged = fit.flagged(@meal.solid().corners, @held)
pub live overhang = fit.overhang(@meal.solid().corners, @held)
pub live narrowest_gap = fit.narrowest_gap(@meal.solid().corners, @held)
pub live clearance = score.clearance(@meal, @held)
pub live is_fitting = @phase == :aiming and @meal.fits(@held)

pub live is_holding_second = @phase == :aiming and @is_second_helping

// A first serving goes down by itself, and a second helping only when it's fed.
pub live can_swallow = @is_fitting and not @is_second_helping
pub live can_feed = @is_fitting and @is_second_helping

// Whether the meal on show is listed in the belly, but isn't at rest there.
pub live is_out_of_belly = @phase == :gulping or @is_holding_second

// How the belly lists the meal on show.
live entry = @eaten.contents.first_where(item => item.meal == @meal)

pub live best = @eaten.best(@meal)

// Whatever other tabs do, a first gulp is listed in the pose on show, and the best that's reported
// with a second helping is at least its clearance.
tested claim if @phase is :gulping | :reporting {
  if @is_second_helping {
    @best is some(room) and room >= @clearance
  } else {
    @entry?.pose == @held
  }
}

// The best that the latest gulp set is new until another tab beats it.
var has_set_best = false
pub live is_new_best = @has_set_best and @eaten.best_pose(@meal) == @held

fn first_serving(eaten: Belly) -> Serving {
  var first = Serving(eaten.next_uneaten(:tea_crate) else Meal.tea_crate)
  if eaten.has(first.meal) { first.end_feast() }
  first
}

fn move_to(pose: Pose) {
  stop_showing()
  @on_show.move_by_hand(pose)
}

pub fn turn(radians: Vec3) { move_to(@held.turned(radians)) }

pub fn nudge(millimeters: Vec2) { move_to(@held.nudged(millimeters)) }

pub fn reset_pose() { @on_show.reset(@eaten) }

pub fn toggle_hint() { @has_hint = not @has_hint }

pub fn show_answer() { @on_show.begin_showing() }

pub fn stop_showing() { @on_show.stop_showing() }

task glide_to_stored_pose {
  run while @phase == :showing

  (from, goal) = (@held, stored_pose(@meal))
  start = await Window.next_frame()
  while @held != goal {
    left = 1.0 - ((await Window.next_frame()) - start) / showing_milliseconds

    // With no time gone, a step would only round the pose afresh, and that would count as help.
    if left == 1.0 { continue }
    @on_show.glide(if left > 0.0 { from.toward(goal, 1.0 - left * left) } else { goal })
  }

  await sleep(700ms)
  swallow()
}

// Serves this meal, or if it has been eaten, the next that hasn't.
pub fn serve(wanted: Meal) {
  next = @eaten.next_uneaten(wanted) else {
    @on_show.end_feast()
    return
  }

  @on_show.switch_to(next)
  @has_hint = false
  @gulp = 0.0
}

// Serves this meal, as a second helping if it has been eaten.
pub fn pick(wanted: Meal) {
  if not @eaten.has(wanted) { return serve(wanted) }
  @on_show.serve_again(wanted, @eaten)
  @has_hint = false
  @gulp = 0.0
}

// The meal is saved before it starts to slide, so that closing the page halfway doesn't lose it.
pub fn swallow() {
  // Saving may run `catch_up`, so this holds on to the meal that's offered.
  var shown = @on_show
  earlier = @last_seen
  was_shown = shown.phase != :aiming or @counts_as_shown
  item = Swallowed { meal: shown.meal, pose: shown.held, was_shown }
  if offer(item) {
    shown.begin_gulp()
    @on_show = shown
    @has_set_best = not item.was_shown
    note_changes_since(earlier)
  } else {
    serve(@meal)
  }
}

// Returns whether the saved belly took the meal.
fn offer(item: Swallowed) -> Bool {
  proved require item.meal == @on_show.meal and item.pose == @on_show.held

  // No pose is listed as the player's unless it's how they last held that meal, unhelped.
  proved require item.was_shown
    or @on_show.kept(item.meal) == Kept { pose: item.pose, was_shown: false }

  // A meal in the player's hands goes down as shown just if the page warns that it will.
  proved require if @on_show.phase == :aiming { item.was_shown == @counts_as_shown }
  claim if result { item.meal.fits(item.pose) }

  read_saves()
  @saved.change(it => it.swallow(item))
}

// Sends a second helping down. As in `swallow`, what it earns is saved first.
pub fn feed() {
  var shown = @on_show
  if not @can_feed { return }

  earlier = @last_seen
  outcome = offer_again(shown.meal, shown.held)
  if outcome == :refused {
    note_changes_since(earlier)
    return serve(@meal)
  }

  shown.begin_gulp()
  @on_show = shown
  @has_set_best = outcome == :new_best
  note_changes_since(earlier)
}

fn offer_again(fed: Meal, pose: Pose) -> Outcome {
  // No pose becomes a best unless it's how the player is holding a second helping.
  proved require @on_show.is_second_helping and @on_show.phase == :aiming
  proved require fed == @on_show.meal and @on_show.kept(fed) == Kept { pose, was_shown: false }
  claim if result != :refused { fed.fits(pose) }

  // This tab may not have heard yet of a clearing or a Start over, which ends the second helping.
  (earlier, was_cleared) = (@last_seen.belly, @last_seen.was_cleared())
  read_saves()
  if was_cleared { return :refused }
  @saved.change(it => {
    if it.was_started_over_since(earlier) { Outcome.refused } else { it.swallow_again(fed, pose) }
  })
}

task slide_down {
  run while @phase == :gulping

  start = await Window.next_frame()
  while @gulp < 1.0 {
    now = await Window.next_frame()
    @gulp = min((now - start) / gulp_milliseconds, 1.0)
  }

  @on_show.end_gulp()
}

pub fn empty_belly() {
  @saved.set(Belly(feast_id: page.uuid()))
  note_changes_since(@last_seen)
  serve(:tea_crate)
}

// Starting over, in this tab or another, puts every meal back to its first pose. Otherwise a pose
// is kept until its meal goes down or leaves the belly, though no gulp interrupts a second helping.
fn note_changes_since(sighting: Sighting) {
  (earlier, was_cleared) = (sighting.belly, sighting.was_cleared())
  if @eaten.was_started_over_since(earlier) { @on_show.forget_poses() }
  for other in Meal.all {
    is_out = @is_second_helping and other == @meal
    has_new_best = @eaten.best_pose(other) != earlier.best_pose(other)
    has_come_or_gone =
      @eaten.has(other) != earlier.has(other) or (was_cleared and earlier.has(other))
    if has_come_or_gone or (has_new_best and not is_out) { @on_show.forget_pose(other) }
  }

  @last_seen = Sighting(@eaten)
}

// A tab hears of the two saves one at a time, and of neither while it sleeps. A stale one could
// bring back a belly that has been cleared.
fn read_saves() {
  @old_save.read_again()
  @saved.read_again()
}

// Storage has no lock, so a tab that saves at the same moment as another overwrites its meal or
// best.
fn recover_meals(earlier: Sighting) {
  if not earlier.was_cleared() { @saved.change(it => it.recover(earlier.belly)) }
}

// Another tab has fed the fish or emptied it, which may leave this one holding the wrong meal.
fn catch_up() {
  read_saves()

  // If the save has gone altogether, the player has cleared the site's data.
  if @saved.found is not none and @eaten.has_losses_since(@last_seen.belly) {
    recover_meals(@last_seen)
  }

  note_changes_since(@last_seen)

  if @is_second_helping { return }
  is_stale = match @phase {
    :aiming | :showing => @eaten.has(@meal)
    :gulping | :reporting => @entry?.pose != @held
    :full => true
  }

  if is_stale { serve(@meal) }
}
