// Plays a line's rhythm on a pair of drums, roughly like a tabla's.
import browser
import icons { Icon }
import ../rules/chart { Foot }
import ../rules/tune { Note, Voice, notes_of }

// A browser allows sound only after a click, so this is made for the first note.
var audio: AudioContext? = none

// Each press takes the next turn, which silences any other line that's playing.
var turn = 0

data Playing { voice: Voice, turn: Int }

// `lit` is set to the tile that's sounding.
pub view Drum(feet: [Foot], edit lit: (Size, Size)?) {
  var playing: Playing? = none
  live voice = if @playing is some(it) and it.turn == @turn { some(it.voice) } else { none }

  task play {
    restart on @voice

    @lit = none
    for note in notes_of(feet, @voice else return) {
      @lit = note.tile
      strike(note)
      await sleep(note.time())
    }

    @playing = none
  }

  task stop_when_the_line_changes {
    restart on feet

    @playing = none
  }

  fn press(pressed: Voice) {
    was_playing = @voice == pressed
    @turn += 1
    @playing = if was_playing { none } else { Playing { voice: pressed, turn: @turn } }
  }

  has_fault = feet.any(foot => foot.tiles.any(tile => tile.fault is not none))

  <div class="row">
    for each in Voice.all {
      if each == :pattern and not has_fault { continue }
      <button class="small" aria-pressed={@voice == each} on.click={press(each)}>
        <Icon name={if @voice == each { icons.square } else { icons.play }}/>
        "Hear the {each.name}"
      </button>
    }
  </div>
}

fn strike(note: Note) {
  if @audio is none and window.supports("AudioContext") { @audio = AudioContext() }
  context = @audio else return
  match note.weight {
    :long => ring(context, pitch: 294.0, fade: 0.55)
    :short => ring(context, pitch: 440.0, fade: 0.12)
  }

  if note.starts_foot { ring(context, pitch: 110.0, fade: 0.4) }
}

// A drumhead is a little sharp when it's struck, and settles as it dies away.
fn ring(context: AudioContext, pitch: F64 = 440.0, fade: F64 = 0.5) {
  now = context.current_time
  tone = OscillatorNode(context, type: :triangle)
  tone.frequency.set_value_at_time(pitch * 1.5, now)
  tone.frequency.exponential_ramp_to_value_at_time(pitch, now + 0.025)
  volume = GainNode(context)
  volume.gain.set_value_at_time(0.3, now)
  volume.gain.exponential_ramp_to_value_at_time(0.001, now + fade)
  tone.connect(volume)
  volume.connect(context.destination)
  tone.start(now)
  tone.stop(now + fade)
}
