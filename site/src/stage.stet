// The head-on view, where the player holds a meal up to the mouth.
import browser
import vectors { vec2 }
import ./art/animation { animate }
import ./art/brush { Pen, ease }
import ./art/camera { Camera }
import ./art/face { Expression, draw_face }
import ./art/facets { Facet, draw_facets, facets_of }
import ./art/marks
import ./art/outline { outline_of }
import ./game
import ./hand
import ./rules/meals { Meal, stored_pose }
import ./rules/pose { Pose, Vec2 }

const ghosts: List<List<Vec2>> =
  Meal.all.map(meal => outline_of(facets_in(meal, stored_pose(meal))))

// How many pixels a millimeter covered in the latest frame. It's none until the first.
var zoom: F64? = none

fn run_stage(canvas: HTMLCanvasElement) {
  // If the last canvas was removed during a press, it never heard that press end.
  hand.release_all()

  await animate(canvas, wanted_shot, (pen, shot, seconds) => {
    @zoom = shot.zoom
    draw(pen, 1.0 / shot.zoom, seconds)
  })
}

// The view is centered on the mouth and takes in the face. It backs away if a meal needs more room.
fn wanted_shot(pixels: Vec2) -> Camera {
  var reach = vec2(88.0, 100.0)
  for corner in game.meal.solid().corners {
    reach = reach.max(game.held.project(corner).vector().abs() * 1.2)
  }

  Camera.framing([-reach, reach], 0.0, pixels)
}

fn draw(pen: Pen, pixel: F64, seconds: F64) {
  draw_face(pen, expression(seconds))
  facets = facets_in(game.meal, game.held)
  match game.phase {
    :aiming | :showing => {
      flags = game.flagged.map(corner => game.held.project(corner).vector())
      ghost = if game.has_hint { some(ghosts[Int(game.meal)][..]) } else { none }
      marks.draw_against_lips(pen, facets, ghost, flags, pixel)
      if game.can_feed { marks.draw_gap(pen, closest_corner(), pixel) }
    }
    :gulping => draw_receding(pen, facets, pixel)
    :reporting => marks.draw_trace(pen, facets, closest_corner(), pixel)
    :full => return
  }
}

fn closest_corner() -> Vec2 { game.held.project(game.narrowest_gap.corner).vector() }

fn facets_in(meal: Meal, held: Pose) -> List<Facet> {
  facets_of(meal.solid(), held.turn.rotation(), held.offset())
}

fn expression(seconds: F64) -> Expression {
  grin = ease(game.gulp, 0.5, 0.58) - ease(game.gulp, 0.88, 1.0)
  on_its_way = if game.is_out_of_belly { ease(game.gulp, 0.85, 0.45) } else { 0.0 }
  Expression {
    seconds,
    looking_at: game.held.offset(),
    teeth: max(ease(game.overhang, 6.0, 24.0), grin),
    grin,
    liters: max(game.eaten.liters() - game.meal.solid().liters * on_its_way, 0.0),
  }
}

// From the front, a meal that slides straight in dwindles into the dark.
fn draw_receding(pen: Pen, facets: [Facet], pixel: F64) {
  size = 1.0 - 0.7 * ease(game.gulp, 0.0, 0.6)
  pen.save()
  pen.scale(size, size)
  pen.global_alpha = ease(game.gulp, 0.52, 0.15)
  draw_facets(pen, facets, pixel)
  pen.restore()
}

pub view Stage() {
  <canvas
    id="stage"
    class.held={hand.is_holding}
    role="img"
    aria-label="{game.meal.title}, seen head-on against the fish's mouth"
    on.mount={await run_stage(element)}
    on.pointerdown={if event.button == 0 { hand.press(event) }}
    on.pointermove={if @zoom is some(zoom) { hand.drag(event, zoom) }}
    on.pointerup={hand.release(event)}
    on.pointercancel={hand.release(event)}
    on.contextmenu={hand.release_for_menu(event)}
    on.wheel={hand.roll_wheel(event)}
  ></canvas>
}
