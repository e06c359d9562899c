// A small picture of a meal.
import browser
import vectors { vec2 }
import ./art/brush
import ./art/camera { Camera }
import ./art/facets { draw_facets, facets_of }
import ./rules/meals { Meal }
import ./rules/pose { Pose }

pub fn draw(canvas: HTMLCanvasElement, meal: Meal, held: Pose) {
  sheet = brush.fresh_sheet(canvas) else return
  all = facets_of(meal.solid(), held.turn.rotation(), vec2(0.0, 0.0))
  shot = Camera.framing(all.flat_map(facet => facet.points), 3.0, sheet.size)
  sheet.look_through(shot)
  draw_facets(sheet.pen, all, 0.5 / shot.zoom)
}

pub view Thumbnail(meal: Meal) {
  <canvas
    class="thumbnail"
    aria-hidden="true"
    on.mount={draw(element, meal, meal.first_pose())}
  ></canvas>
}
