// The state of play: the meal on show, and what the player can do with it. save.stet keeps the
// belly, and other_tabs.stet deals with changes that are made to it elsewhere.
import ./other_tabs
import ./rules/belly { Belly, Outcome, Swallowed }
import ./rules/fit
import ./rules/meals { Meal, stored_pose }
import ./rules/pose { Pose, Vec2, Vec3 }
import ./rules/score
import ./rules/serving { Kept, Serving }
import ./save
import ./sighting { Sighting }

const showing_milliseconds = 1600.0
const gulp_milliseconds = 2400.0

pub live eaten = save.eaten

var on_show = opening_scene(@eaten)
pub live meal = @on_show.meal
pub live held = @on_show.held
pub live phase = @on_show.phase
pub live is_second_helping = @on_show.is_second_helping

// Whether the player has taken this meal over from Show me, so that it will earn no stars.
pub live counts_as_shown = @on_show.kept(@meal).was_shown

pub var has_hint = false

// How far the meal has gone down, from 0 to 1.
pub var gulp = 0.0

pub live flagged = fit.flagged(@meal.solid().corners, @held)
pub live overhang = fit.overhang(@meal.solid().corners, @held)
pub live narrowest_gap = fit.narrowest_gap(@meal.solid().corners, @held)
pub live clearance = score.clearance(@meal, @held)
pub live is_fitting = @phase == :aiming and @meal.fits(@held)

pub live is_holding_second = @phase == :aiming and @is_second_helping

// A first serving goes down by itself, and a second helping only when it's fed.
pub live can_swallow = @is_fitting and not @is_second_helping
pub live can_feed = @is_fitting and @is_second_helping

// Whether the meal on show is listed in the belly, but isn't at rest there.
pub live is_out_of_belly = @phase == :gulping or @is_holding_second

// How the belly lists the meal on show.
pub live entry = @eaten.contents.first_where(item => item.meal == @meal)

pub live best = @eaten.best(@meal)

// Whatever other tabs do, a first gulp is listed in the pose on show, and the best that's reported
// with a second helping is at least its clearance.
tested claim if @phase is :gulping | :reporting {
  if @is_second_helping {
    @best is some(room) and room >= @clearance
  } else {
    @entry?.pose == @held
  }
}

// The best that the latest gulp set is new until another tab beats it.
var has_set_best = false
pub live is_new_best = @has_set_best and @eaten.best_pose(@meal) == @held

// The page opens on the first meal that's still to be eaten, or else on the ending.
fn opening_scene(eaten: Belly) -> Serving {
  var scene = Serving(eaten.next_uneaten(:tea_crate) else Meal.tea_crate)
  if eaten.has(scene.meal) { scene.end_feast() }
  scene
}

fn move_to(pose: Pose) {
  stop_showing()
  @on_show.move_by_hand(pose)
}

pub fn turn(radians: Vec3) { move_to(@held.turned(radians)) }

pub fn nudge(millimeters: Vec2) { move_to(@held.nudged(millimeters)) }

pub fn reset_pose() { @on_show.reset(@eaten) }

pub fn forget_pose(outdated: Meal) { @on_show.forget_pose(outdated) }

pub fn forget_poses() { @on_show.forget_poses() }

pub fn toggle_hint() { @has_hint = not @has_hint }

pub fn show_answer() { @on_show.begin_showing() }

pub fn stop_showing() { @on_show.stop_showing() }

task glide_to_stored_pose {
  run while @phase == :showing

  (from, goal) = (@held, stored_pose(@meal))
  start = await Window.next_frame()
  while @held != goal {
    left = 1.0 - ((await Window.next_frame()) - start) / showing_milliseconds

    // With no time gone, a step would only round the pose afresh, and that would count as help.
    if left == 1.0 { continue }
    @on_show.glide(if left > 0.0 { from.toward(goal, 1.0 - left * left) } else { goal })
  }

  await sleep(700ms)
  swallow()
}

// Serves this meal, or if it has been eaten, the next that hasn't.
pub fn serve(wanted: Meal) {
  next = @eaten.next_uneaten(wanted) else {
    @on_show.end_feast()
    return
  }

  @on_show.switch_to(next)
  clear_hint_and_gulp()
}

// Serves this meal, as a second helping if it has been eaten.
pub fn pick(wanted: Meal) {
  if not @eaten.has(wanted) { return serve(wanted) }
  @on_show.serve_again(wanted, @eaten)
  clear_hint_and_gulp()
}

fn clear_hint_and_gulp() {
  @has_hint = false
  @gulp = 0.0
}

// Sends a first serving down, from the player's hands or at the end of Show me.
pub fn swallow() {
  (offered, earlier) = (@on_show, other_tabs.last_seen)
  was_shown = @phase != :aiming or @counts_as_shown
  gulp_or_move_on(offered, earlier, offer(Swallowed { meal: @meal, pose: @held, was_shown }))
}

// Sends a second helping down.
pub fn feed() {
  if not @can_feed { return }
  (offered, earlier) = (@on_show, other_tabs.last_seen)
  gulp_or_move_on(offered, earlier, offer_again(@meal, @held))
}

// A meal is saved before it starts to slide, so that closing the page halfway doesn't lose it.
// Saving may bring news from another tab that changes what's on show, so `offered` and `earlier`
// are from just before the offer.
fn gulp_or_move_on(take offered: Serving, earlier: Sighting, outcome: Outcome) {
  proved require outcome == :refused or offered.meal.fits(offered.held)

  if outcome != :refused {
    offered.begin_gulp()
    @on_show = offered
    @has_set_best = outcome == :new_best
  }

  other_tabs.forget_outdated_poses(earlier)
  other_tabs.mark_belly_as_seen()
  if outcome == :refused { serve(@meal) }
}

// A first serving that fits is refused only if another tab has eaten that meal. It belongs to no
// earlier game, so it goes into whichever belly is saved now.
fn offer(item: Swallowed) -> Outcome {
  proved require item.meal == @on_show.meal and item.pose == @on_show.held

  // No pose is listed as the player's unless it's how they last held that meal, unhelped.
  proved require item.was_shown
    or @on_show.kept(item.meal) == Kept { pose: item.pose, was_shown: false }

  // A meal in the player's hands goes down as shown just if the page warns that it will.
  proved require if @on_show.phase == :aiming { item.was_shown == @counts_as_shown }
  claim if result != :refused { item.meal.fits(item.pose) }

  save.read_again()
  if not save.add_meal(item) { return :refused }
  if item.was_shown { :no_better } else { :new_best }
}

// A second helping belongs to the game in which its meal was eaten. So it's refused after a
// clearing or a Start over, which this tab may not have heard of yet.
fn offer_again(fed: Meal, pose: Pose) -> Outcome {
  // No pose becomes a best unless it's how the player is holding a second helping.
  proved require @on_show.is_second_helping and @on_show.phase == :aiming
  proved require fed == @on_show.meal and @on_show.kept(fed) == Kept { pose, was_shown: false }
  claim if result != :refused { fed.fits(pose) }

  earlier = other_tabs.last_seen
  save.read_again()
  save.add_second_helping(fed, pose, earlier.fate(@eaten))
}

task slide_down {
  run while @phase == :gulping

  start = await Window.next_frame()
  while @gulp < 1.0 {
    now = await Window.next_frame()
    @gulp = min((now - start) / gulp_milliseconds, 1.0)
  }

  @on_show.end_gulp()
}

pub fn empty_belly() {
  save.begin_new_feast()
  other_tabs.forget_outdated_poses(other_tabs.last_seen)
  other_tabs.mark_belly_as_seen()
  serve(:tea_crate)
}
