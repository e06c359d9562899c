// The view from the side, where a meal is seen to slide in and stretch the belly.
import browser
import ./art/brush
import ./art/camera { Camera }
import ./art/profile
import ./art/sea
import ./art/stomach { Placed, place }
import ./game

live placed: List<Placed> = place_meals()
live skin = stomach.skin_around(@placed)
live everything = profile.extremes + @skin + @placed.flat_map(it => it.corners())

fn place_meals() -> List<Placed> {
  var all = List<Placed>()
  for berth, item in game.eaten.contents {
    if game.is_out_of_belly and item.meal == game.meal {
      // A second helping goes in as it's held, and turns as it sinks to lie as it did before.
      pose = game.held.toward(item.pose, stomach.sunk_by(game.gulp))
      all.push(place(item.meal, pose, berth, game.gulp))
    } else {
      all.push(place(item.meal, item.pose, berth, 1.0))
    }
  }

  if not game.eaten.has(game.meal) { all.push(place(game.meal, game.held, all.size, 0.0)) }
  all
}

fn animate(canvas: HTMLCanvasElement) {
  var previous: Camera? = none, last_frame = 0.0
  loop {
    seconds = (await Window.next_frame()) / 1000.0
    sheet = brush.fresh_sheet(canvas) else continue
    shot =
      Camera.framing(@everything, 26.0, sheet.size).approached_from(previous, seconds - last_frame)
    previous = shot
    last_frame = seconds

    idle = brush.idle_time(seconds)
    sea.draw_snow(sheet, idle)
    sheet.look_through(shot)
    grin = if game.phase == :full { 1.0 } else { brush.ease(game.gulp, 0.5, 0.58) }
    profile.draw_profile(sheet.pen, @placed, @skin, grin, idle)
  }
}

pub view SideView() {
  live inside = game.eaten.contents.size - (if game.is_holding_second { 1 } else { 0 })

  <canvas
    class="side-view"
    role="img"
    aria-label="The fish from the side, with {@inside.with_noun("meal", "meals")} in its belly"
    on.mount={await animate(element)}
  ></canvas>
}
