// Paints a canvas afresh on every frame, with marine snow behind the subject.
import browser
import ./brush { Pen }
import ./camera { Camera }
import ./sea
import ../rules/pose { Vec2 }

// The camera glides toward `wanted_shot`, which is given the canvas's size in pixels. `draw` is
// given the shot that the camera has got to, and the time in seconds for fins to move by.
pub fn animate(
  canvas: HTMLCanvasElement,
  wanted_shot: fn(Vec2) -> Camera,
  draw: fn(Pen, Camera, F64),
) {
  var previous: Camera? = none, last_frame = 0.0
  loop {
    seconds = (await Window.next_frame()) / 1000.0
    sheet = brush.fresh_sheet(canvas) else continue
    shot = wanted_shot(sheet.size).approached_from(previous, seconds - last_frame)
    previous = shot
    last_frame = seconds

    idle = brush.idle_time(seconds)
    sea.draw_snow(sheet, idle)
    sheet.look_through(shot)
    draw(sheet.pen, shot, idle)
  }
}
