// The circus band, which plays a few notes on cue.
import browser
import icons { Icon }
import storage

pub type Cue = tick | chop | snap | growl | fanfare | disgrace

// The pitch is in semitones from middle C, and slides by `bend`. The times are in seconds.
data Note { pitch: Int, start: F64, length: F64, bend: Int = 0 }

live switch = storage.slot("sound", true, shows_notice: false)
live is_playing = @switch.value

// A browser allows sound only after a click or a key press, so this is made for the first note.
var audio: AudioContext? = none

pub view BandSwitch(...button) {
  <button aria-label="Sound" aria-pressed={@is_playing} on.click={@switch.set(not @is_playing)} ...>
    <Icon name={if @is_playing { icons.volume_2 } else { icons.volume_x }}/>
  </button>
}

pub fn play(cue: Cue) {
  if not @is_playing { return }
  if @audio is none and window.supports("AudioContext") { @audio = AudioContext() }
  context = @audio else return
  for note in score(cue) { sound(context, note) }
}

// A snap or a growl waits for the slice to land.
fn score(cue: Cue) -> List<Note> {
  match cue {
    :tick => [Note { pitch: 22, start: 0.0, length: 0.025 }]
    :chop => [Note { pitch: 4, start: 0.0, length: 0.18, bend: -24 }]
    :snap => [Note { pitch: 7, start: 0.6, length: 0.3, bend: 24 }]
    :growl => [
      Note { pitch: -7, start: 0.9, length: 0.7, bend: -3 },
      Note { pitch: -6, start: 0.9, length: 0.7, bend: -3 },
    ]
    :fanfare => tune([0, 4, 7, 12, 12, 7, 12, 16], 0.15)
    :disgrace => tune([-2, -3, -4, -5], 0.4)
  }
}

// The last note is held.
fn tune(pitches: [Int], beat: F64) -> List<Note> {
  List.filled_by(pitches.size, i => {
    length = if i == pitches.size - 1 { 1.2 } else { beat * 1.5 }
    Note { pitch: pitches[i], start: F64(i) * beat, length }
  })
}

fn hertz(pitch: Int) -> F64 { 261.63 * (F64(pitch) / 12.0).exp2() }

fn sound(context: AudioContext, note: Note) {
  start = context.current_time + note.start
  end = start + note.length
  tone = OscillatorNode(context, type: :triangle)
  tone.frequency.set_value_at_time(hertz(note.pitch), start)
  tone.frequency.exponential_ramp_to_value_at_time(hertz(note.pitch + note.bend), end)
  volume = GainNode(context)
  volume.gain.set_value_at_time(0.16, start)
  volume.gain.exponential_ramp_to_value_at_time(0.004, end)
  tone.connect(volume)
  volume.connect(context.destination)
  tone.start(start)
  tone.stop(end)
}
