// Marine snow, which drifts down in front of the water's color in style.css.
import random
import vectors { vec2 }
import ./brush { Sheet, circle, fill }

const pixels_per_flake = 7000.0

pub fn draw_snow(sheet: Sheet, seconds: F64) {
  // The same seed on every frame gives the same flakes.
  var dice = random.new(7)
  for _ in 0..(sheet.size.x * sheet.size.y / pixels_per_flake).to_int_clamped(0, 150) {
    nearness = dice.float()
    x = dice.float() * sheet.size.x + (seconds * 0.3 + nearness * 40.0).sin() * 12.0
    y = (dice.float() * sheet.size.y + seconds * (3.0 + 11.0 * nearness)).floor_mod(sheet.size.y)
    circle(sheet.pen, vec2(x, y), 0.5 + 1.4 * nearness * nearness)
    fill(sheet.pen, "rgb(175 220 255 / {0.1 + 0.3 * nearness})")
  }
}
