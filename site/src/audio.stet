// The shell trumpet, the knots and a few notes on a flute. It's silent until it's switched on.
import browser
import ./rules/cues { Cue }

// The pitch is in hertz, and the times are in seconds.
data Note { pitch: F64, delay: F64 = 0.0, length: F64 = 0.25, attack: F64 = 0.005 }

var context: AudioContext? = none
pub var is_on = false

// Every note goes through this, so that they can all be cut off at once.
var outlet: GainNode? = none

fn tune(pitches: [F64], beat: F64) -> List<Note> {
  List.filled_by(pitches.size, i => Note {
    pitch: pitches[i],
    delay: F64(i) * beat,
    length: 3.0 * beat,
    attack: 0.05,
  })
}

table notes_for(cue: Cue) -> List<Note> {
  :trumpet        => [Note { pitch: 294.0, length: 1.0, attack: 0.2 }, Note { pitch: 294.0, delay: 0.7, length: 2.6, attack: 0.35 }]
  :knot(:hundred) => [Note { pitch: 220.0, length: 0.5 }]
  :knot(:ten)     => [Note { pitch: 330.0 }]
  :knot(:one)     => [Note { pitch: 587.0, length: 0.15 }]
  :vision         => tune([440.0, 523.0, 659.0], 0.18)
  :gift           => tune([440.0, 523.0, 587.0, 659.0, 880.0], 0.28)
  :farewell       => tune([659.0, 587.0, 523.0, 440.0, 392.0, 440.0], 0.55)
}

pub fn toggle() {
  @is_on = not @is_on
  if @is_on { Speaker.play(:trumpet) } else { Speaker.hush() }
}

pub fn play(cue: Cue) {
  if @is_on { Speaker.play(cue) }
}

// This is a port so that a test can listen.
pub port Speaker {
  play(cue: Cue)

  // Cuts off every note, even those that have yet to start.
  hush()
}

pub data BrowserSpeaker {}

pub BrowserSpeaker is Speaker {
  fn play(self, cue: Cue) { play_notes(notes_for(cue)) }

  fn hush(self) {
    if audio.outlet is some(outlet) { outlet.disconnect() }
    audio.outlet = none
  }
}

// A browser allows sound only after a click, so the context waits for the first cue.
fn play_notes(notes: [Note]) {
  if @context is none and window.supports("AudioContext") { @context = AudioContext() }
  output = @context else return
  mixer = @outlet else GainNode(output)
  mixer.connect(output.destination)
  @outlet = mixer
  for note in notes { blow(output, mixer, note) }
}

// A blown note starts a little flat, and rises to its pitch as the breath builds.
fn blow(output: AudioContext, mixer: GainNode, note: Note) {
  start = output.current_time + note.delay
  tone = OscillatorNode(output, type: :triangle)
  tone.frequency.set_value_at_time(note.pitch * 0.92, start)
  tone.frequency.linear_ramp_to_value_at_time(note.pitch, start + note.attack)

  volume = GainNode(output)
  volume.gain.set_value_at_time(0.0, start)
  volume.gain.linear_ramp_to_value_at_time(0.2, start + note.attack)
  volume.gain.linear_ramp_to_value_at_time(0.15, start + 3.0 * note.attack)
  volume.gain.exponential_ramp_to_value_at_time(0.001, start + note.length)

  tone.connect(volume)
  volume.connect(mixer)
  tone.start(start)
  tone.stop(start + note.length)
}
