// A chime when a meal fits, and a gulp when it goes down.
import browser
import icons { Icon }
import storage
import ./game

live is_on = storage.slot("sound", true)

// A note that slides between two pitches as it dies away. Times are in seconds.
pub data Note { from: F64, to: F64, length: F64, volume: F64, delay: F64 }

// A test can't listen to the browser, so it listens here.
pub port Speaker {
  play(note: Note)
}

pub data WebAudio {}

pub WebAudio is Speaker {
  fn play(self, note: Note) { synthesize(note) }
}

// A browser allows sound only after a press, so this is made for the first note.
var audio: AudioContext? = none

fn synthesize(note: Note) {
  if @audio is none and window.supports("AudioContext") { @audio = AudioContext() }
  context = @audio else return
  start = context.current_time + note.delay

  tone = OscillatorNode(context, type: :sine)
  tone.frequency.set_value_at_time(note.from, start)
  tone.frequency.exponential_ramp_to_value_at_time(note.to, start + note.length)
  loudness = GainNode(context)
  loudness.gain.set_value_at_time(0.001, start)
  loudness.gain.exponential_ramp_to_value_at_time(note.volume, start + 0.02)
  loudness.gain.exponential_ramp_to_value_at_time(0.001, start + note.length)

  tone.connect(loudness)
  loudness.connect(context.destination)
  tone.start(start)
  tone.stop(start + note.length)
}

fn play(from: F64, to: F64, length: F64, volume: F64, delay: F64 = 0.0) {
  if @is_on.value { Speaker.play(Note { from, to, length, volume, delay }) }
}

task chime {
  run while game.is_fitting
  restart on game.meal

  play(880.0, 880.0, 0.35, 0.07)
}

task gulp {
  run while game.phase == :gulping and game.gulp > 0.5

  play(340.0, 80.0, 0.24, 0.35)
  play(90.0, 260.0, 0.3, 0.35, delay: 0.2)
  play(520.0, 900.0, 0.09, 0.08, delay: 0.62)
}

fn toggle() { @is_on.set(not @is_on.value) }

pub view SoundButton() {
  <button
    class="ghost icon"
    aria-label="Sound"
    aria-pressed={@is_on.value}
    data-tip={if @is_on.value { "Turn sound off" } else { "Turn sound on" }}
    on.click={toggle()}
  >
    if @is_on.value { <Icon name={icons.volume_2}/> } else { <Icon name={icons.volume_x}/> }
  </button>
}
