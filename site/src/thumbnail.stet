// A small picture of a meal.
import browser
import vectors { vec2 }
import ./art/brush
import ./art/camera { Camera }
import ./art/facets { draw_facets, facets_of }
import ./rules/meals { Meal }
import ./rules/pose { Pose }

fn draw(canvas: HTMLCanvasElement, meal: Meal, held: Pose) {
  sheet = brush.fresh_sheet(canvas) else return
  all = facets_of(meal.solid(), held.turn.rotation(), vec2(0.0, 0.0))
  shot = Camera.framing(all.flat_map(facet => facet.points), 3.0, sheet.size)
  sheet.look_through(shot)
  draw_facets(sheet.pen, all, 0.5 / shot.zoom)
}

// A browser wipes every canvas when it restarts its graphics. One that's hidden then has no size,
// so it's drawn when it next has one.
pub fn keep_drawn(canvas: HTMLCanvasElement, meal: Meal, held: Pose) {
  draw(canvas, meal, held)
  canvas.on_contextrestored(_ => draw(canvas, meal, held))
  ResizeObserver(_ => draw(canvas, meal, held)).observe(canvas)
}

pub view Thumbnail(meal: Meal) {
  <canvas
    class="thumbnail"
    aria-hidden="true"
    on.mount={keep_drawn(element, meal, meal.first_pose())}
  ></canvas>
}
