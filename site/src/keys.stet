// Playing from the keyboard.
import vectors { vec2, vec3 }
import widgets/shortcuts { Command }
import ./game

table Move     | label: Str              | shortcut: Str {
  tumble_left  | "Tumble left"           | "left"
  tumble_right | "Tumble right"          | "right"
  tumble_up    | "Tumble up"             | "up"
  tumble_down  | "Tumble down"           | "down"
  spin_left    | "Spin counterclockwise" | "q"
  spin_right   | "Spin clockwise"        | "e"
  nudge_left   | "Nudge left"            | "a"
  nudge_right  | "Nudge right"           | "d"
  nudge_up     | "Nudge up"              | "w"
  nudge_down   | "Nudge down"            | "s"
}

table Stride | prefix: Str | degrees: F64 | millimeters: F64 {
  coarse     | ""          | 5.0          | 2.0
  fine       | "shift+"    | 0.5          | 0.2
}

type Order = move(Move, Stride) | feed

fn move_commands(stride: Stride) -> List<Command<Order>> {
  Move.all.map(move => Command {
    id: Order.move(move, stride),
    label: move.label,
    keys: "{stride.prefix}{move.shortcut}",
  })
}

const feed_command = Command { id: Order.feed, label: "Feed a second helping", keys: "f" }
const listed_commands = move_commands(:coarse) + [feed_command]

// F works with Shift too, which the player may still be holding after a fine move.
const all_commands =
  listed_commands + move_commands(:fine) + [Command { ..feed_command, keys: "shift+f" }]

var listener = shortcuts.Listener()

// Written inside `press`, this call leaves the prover stuck on the claims in app.stet.
fn order_for(event: KeyEvent) -> Order? { @listener.press(event, all_commands) }

pub fn press(event: KeyEvent) {
  order = order_for(event) else return
  match order {
    :move(move, stride) => make_move(move, stride)
    :feed => game.feed()
  }
}

fn make_move(move: Move, stride: Stride) {
  (angle, distance) = (stride.degrees.to_radians(), stride.millimeters)
  match move {
    :tumble_left => game.turn(vec3(0.0, -angle, 0.0))
    :tumble_right => game.turn(vec3(0.0, angle, 0.0))
    :tumble_up => game.turn(vec3(-angle, 0.0, 0.0))
    :tumble_down => game.turn(vec3(angle, 0.0, 0.0))
    :spin_left => game.turn(vec3(0.0, 0.0, angle))
    :spin_right => game.turn(vec3(0.0, 0.0, -angle))
    :nudge_left => game.nudge(vec2(-distance, 0.0))
    :nudge_right => game.nudge(vec2(distance, 0.0))
    :nudge_up => game.nudge(vec2(0.0, distance))
    :nudge_down => game.nudge(vec2(0.0, -distance))
  }
}

pub view KeyList() {
  <shortcuts.Sheet commands={listed_commands}/>
  <p>"Hold Shift with a key that moves the meal, for a tenth of the step."</p>
}
