// The head-on view, where the player holds a meal up to the mouth.
import browser
import vectors { vec2 }
import ./art/brush { Pen, Sheet, ease }
import ./art/face { Expression, draw_face }
import ./art/facets { Facet, draw_facets, facets_of }
import ./art/marks
import ./art/sea
import ./game
import ./hand
import ./rules/pose { Vec2 }

// Pixels to a millimeter. It's none until the first frame.
var zoom: F64? = none

fn animate(canvas: HTMLCanvasElement) {
  var last_frame = 0.0
  loop {
    now = await Window.next_frame()
    sheet = brush.fresh_sheet(canvas) else continue
    wanted = zoom_to_fit(sheet.size)
    eased = wanted + ((@zoom else wanted) - wanted) * ((last_frame - now) / 250.0).exp()
    @zoom = eased
    last_frame = now
    draw(sheet, eased, now / 1000.0)
  }
}

// The view always takes in the fish's face, and backs away for a meal that needs more room.
fn zoom_to_fit(size: Vec2) -> F64 {
  var reach = vec2(88.0, 100.0)
  for corner in game.meal.solid().corners {
    reach = reach.max(game.held.project(corner).vector().abs() * 1.08)
  }

  min(size.x / reach.x, size.y / reach.y) / 2.0
}

fn draw(sheet: Sheet, scale: F64, seconds: F64) {
  sea.draw_snow(sheet, seconds)
  sheet.look_at(vec2(0.0, 0.0), scale)
  draw_face(sheet.pen, expression(seconds))
  facets = facets_of(game.meal.solid(), game.held.turn.rotation(), game.held.offset())
  match game.phase {
    :aiming => {
      flags = game.flagged.map(corner => game.held.project(corner).vector())
      marks.draw_against_lips(sheet.pen, facets, flags, 1.0 / scale)
    }
    :gulping => draw_receding(sheet.pen, facets, 1.0 / scale)
    :reporting => if game.just_eaten is some(item) {
      marks.draw_trace(
        sheet.pen,
        facets,
        item.pose.project(item.clearance().corner).vector(),
        1.0 / scale,
      )
    }
    :full => return
  }
}

fn expression(seconds: F64) -> Expression {
  grin = ease(game.gulp, 0.5, 0.58) - ease(game.gulp, 0.88, 1.0)
  on_its_way = if game.phase == :gulping { ease(game.gulp, 0.85, 0.45) } else { 0.0 }
  Expression {
    seconds,
    looking_at: game.held.offset(),
    teeth: max(ease(game.overhang, 6.0, 24.0), grin),
    grin,
    liters: max(game.eaten.liters() - game.meal.solid().liters * on_its_way, 0.0),
  }
}

// From the front, a meal that slides straight in dwindles into the dark.
fn draw_receding(pen: Pen, facets: [Facet], pixel: F64) {
  size = 1.0 - 0.7 * ease(game.gulp, 0.0, 0.6)
  pen.save()
  pen.scale(size, size)
  pen.global_alpha = ease(game.gulp, 0.52, 0.15)
  draw_facets(pen, facets, pixel)
  pen.restore()
}

pub view Stage() {
  <canvas
    id="stage"
    class.held={hand.is_holding}
    role="img"
    aria-label="{game.meal.title}, seen head-on against the fish's mouth"
    on.mount={await animate(element)}
    on.pointerdown={if event.button == 0 { hand.press(event) }}
    on.pointermove={if @zoom is some(zoom) { hand.drag(event, zoom) }}
    on.pointerup={hand.release(event)}
    on.pointercancel={hand.release(event)}
    on.wheel={hand.roll_wheel(event)}
  ></canvas>
}
