// Playing with a mouse, a pen or fingers.
import browser
import icons { Icon }
import page
import vectors { vec2, vec3 }
import extra/gestures { Motion }
import extra/space
import ./game
import ./rules/pose { Vec2 }

table Tool | label: Str | tip: Str                     | keys: Str {
  tumble   | "Tumble"   | "Drag to roll the meal over" | "Arrows"
  spin     | "Spin"     | "Drag around the meal, or use the wheel at any time" | "Q E"
  nudge    | "Nudge"    | "Drag to slide the meal, or Shift-drag at any time" | "W A S D"
}

const radians_per_wheel_pixel = 0.0007

// Near a meal's middle, the least slip would whirl it round.
const shortest_spin_arm = 6.0

var tool = Tool.tumble
var pointers = gestures.Pointers.new()

pub live is_holding = @pointers.count() > 0

// Where the stage is on the glass. A pointer's place is measured from the stage, so two places can
// be compared only if this is the same for both.
data Footing { box: page.Rect?, window_at: (F64, F64), screen_angle: Int }

fn current_footing() -> Footing {
  Footing {
    box: page.rect("#stage"),
    window_at: (window.screen_x, window.screen_y),
    screen_angle: window.screen.orientation.angle,
  }
}

// A drag that has lost its footing still holds the meal, but no longer moves it.
type Drag = not_begun | begun_on(Footing) | lost_footing

var latest_drag = Drag.not_begun

pub fn press(event: PointerEvent) {
  game.stop_showing()

  // A finger that's still down from before the stage moved was measured from another place. If it
  // joined this drag, its next move would throw the meal.
  drag_from_here = Drag.begun_on(current_footing())
  if @latest_drag != drag_from_here { release_all() }
  @latest_drag = drag_from_here
  @pointers.press(event)
}

pub fn release(event: PointerEvent) { @pointers.cancel(event) }
pub fn release_all() { @pointers = gestures.Pointers.new() }

// A context menu takes the release of a button that's down. A finger that rests asks for a menu
// too, but its press goes on.
pub fn release_for_menu(event: PointerEvent) {
  if not event.touch { release_all() }
}

// A button that's let go in another window may never be reported.
task release_on_leaving {
  loop {
    await Window.wait_for(["blur"])
    release_all()
  }
}

// `zoom` is how many pixels a millimeter covers.
pub fn drag(event: PointerEvent, zoom: F64) {
  if not @is_holding { return }
  if @latest_drag != :begun_on(current_footing()) {
    @latest_drag = :lost_footing
    return
  }

  motion = @pointers.move(event) else return
  moved = vec2(motion.dx, -motion.dy) / zoom
  place = vec2(motion.x - event.width / 2.0, event.height / 2.0 - motion.y) / zoom
  match tool_for(event, motion) {
    :tumble => tumble(moved)
    :spin => spin(place - moved - game.held.offset(), place - game.held.offset())
    :nudge => game.nudge(moved)
  }
}

fn tool_for(event: PointerEvent, motion: Motion) -> Tool {
  if event.shift or motion.pointer_count > 1 { :nudge } else { @tool }
}

// A meal's nearest tip keeps pace with the pointer, so a long one turns more gently.
fn tumble(moved: Vec2) {
  game.turn(vec3(-moved.y, moved.x, 0.0) / game.meal.solid().reach)
}

fn spin(from: Vec2, to: Vec2) {
  if min(from.length(), to.length()) < shortest_spin_arm { return }
  game.turn(vec3(0.0, 0.0, space.signed_angle_between(from, to)))
}

pub fn roll_wheel(event: PointerEvent) {
  // With Ctrl, the wheel is the browser's zoom.
  if event.ctrl { return }
  event.prevent_default()
  game.turn(vec3(0.0, 0.0, -event.dy * radians_per_wheel_pixel))
}

pub view Tools() {
  <div class="segmented" role="group" aria-label="What dragging does">
    for choice in Tool.all {
      <button
        aria-pressed={choice == @tool}
        data-tip={choice.tip}
        data-tip-keys={choice.keys}
        on.click={@tool = choice}
      >
        match choice {
          :tumble => <Icon name={icons.rotate_3d}/>
          :spin => <Icon name={icons.rotate_cw}/>
          :nudge => <Icon name={icons.move}/>
        }
        {choice.label}
      </button>
    }
  </div>
}
