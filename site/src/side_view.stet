// The view from the side, where a meal is seen to slide in and stretch the belly.
import browser
import ./art/animation { animate }
import ./art/brush { Pen }
import ./art/camera { Camera }
import ./art/profile
import ./art/stomach { Placed, place }
import ./game
import ./rules/pose { Vec2 }

live placed: List<Placed> = place_meals()
live skin = stomach.skin_around(@placed)
live everything = profile.extremes + @skin + @placed.flat_map(it => it.corners())

fn place_meals() -> List<Placed> {
  var all = List<Placed>()
  for berth, item in game.eaten.contents {
    if game.is_out_of_belly and item.meal == game.meal {
      // A second helping goes in as it's held, and turns as it sinks to lie as it did before.
      pose = game.held.toward(item.pose, stomach.sunk_by(game.gulp))
      all.push(place(item.meal, pose, berth, game.gulp))
    } else {
      all.push(place(item.meal, item.pose, berth, 1.0))
    }
  }

  if not game.eaten.has(game.meal) { all.push(place(game.meal, game.held, all.size, 0.0)) }
  all
}

fn wanted_shot(pixels: Vec2) -> Camera { Camera.framing(@everything, 26.0, pixels) }

fn draw(pen: Pen, seconds: F64) {
  grin = if game.phase == :full { 1.0 } else { brush.ease(game.gulp, 0.5, 0.58) }
  profile.draw_profile(pen, @placed, @skin, grin, seconds)
}

pub view SideView() {
  live inside = game.eaten.contents.size - (if game.is_holding_second { 1 } else { 0 })

  <canvas
    class="side-view"
    role="img"
    aria-label="The fish from the side, with {@inside.with_noun("meal", "meals")} in its belly"
    on.mount={await animate(element, wanted_shot, (pen, _, seconds) => draw(pen, seconds))}
  ></canvas>
}
