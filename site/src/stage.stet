// The head-on view, where the player holds a meal up to the mouth.
import browser
import vectors { vec2 }
import ./art/brush { Sheet }
import ./art/face { Expression, draw_face }
import ./art/facets { facets_of }
import ./art/marks
import ./art/sea
import ./game

fn animate(canvas: HTMLCanvasElement) {
  loop {
    now = await Window.next_frame()
    if brush.fresh_sheet(canvas) is some(sheet) { draw(sheet, now / 1000.0) }
  }
}

fn draw(sheet: Sheet, seconds: F64) {
  zoom = min(sheet.size.x, sheet.size.y) / 200.0
  sea.draw_snow(sheet, seconds)
  sheet.look_at(vec2(0.0, 0.0), zoom)
  teeth = brush.ease(game.overhang, 6.0, 24.0)
  draw_face(sheet.pen, Expression { seconds, looking_at: game.held.offset(), teeth })
  facets = facets_of(game.meal.solid(), game.held.turn.rotation(), game.held.offset())
  flags = game.flagged.map(corner => game.held.project(corner).vector())
  marks.draw_against_lips(sheet.pen, facets, flags, 1.0 / zoom)
}

pub view Stage() {
  <canvas
    id="stage"
    role="img"
    aria-label="{game.meal.title}, seen head-on against the fish's mouth"
    on.mount={await animate(element)}
  ></canvas>
}
