// Playing from the keyboard.
import vectors { vec2, vec3 }
import widgets/shortcuts { Command }
import ./game

table Move     | label: Str              | shortcut: Str {
  tumble_left  | "Tumble left"           | "left"
  tumble_right | "Tumble right"          | "right"
  tumble_up    | "Tumble up"             | "up"
  tumble_down  | "Tumble down"           | "down"
  spin_left    | "Spin counterclockwise" | "q"
  spin_right   | "Spin clockwise"        | "e"
  nudge_left   | "Nudge left"            | "a"
  nudge_right  | "Nudge right"           | "d"
  nudge_up     | "Nudge up"              | "w"
  nudge_down   | "Nudge down"            | "s"
  feed         | "Feed a second helping" | "f"
}

table Stride | prefix: Str | degrees: F64 | millimeters: F64 {
  coarse     | ""          | 5.0          | 2.0
  fine       | "shift+"    | 0.5          | 0.2
}

fn commands(stride: Stride) -> List<Command<(Move, Stride)>> {
  Move.all.map(move => Command {
    id: (move, stride),
    label: move.label,
    keys: "{stride.prefix}{move.shortcut}",
  })
}

const all_commands = commands(:coarse) + commands(:fine)

var listener = shortcuts.Listener()

fn command_for(event: KeyEvent) -> (Move, Stride)? { @listener.press(event, all_commands) }

pub fn press(event: KeyEvent) {
  (move, stride) = command_for(event) else return
  (angle, distance) = (stride.degrees.to_radians(), stride.millimeters)
  match move {
    :tumble_left => game.turn(vec3(0.0, -angle, 0.0))
    :tumble_right => game.turn(vec3(0.0, angle, 0.0))
    :tumble_up => game.turn(vec3(-angle, 0.0, 0.0))
    :tumble_down => game.turn(vec3(angle, 0.0, 0.0))
    :spin_left => game.turn(vec3(0.0, 0.0, angle))
    :spin_right => game.turn(vec3(0.0, 0.0, -angle))
    :nudge_left => game.nudge(vec2(-distance, 0.0))
    :nudge_right => game.nudge(vec2(distance, 0.0))
    :nudge_up => game.nudge(vec2(0.0, distance))
    :nudge_down => game.nudge(vec2(0.0, -distance))
    :feed => game.feed()
  }
}

pub view KeyList() {
  <shortcuts.Sheet commands={commands(:coarse)}/>
  <p>"Hold Shift with a key that moves the meal, for a tenth of the step."</p>
}
