// Plays notes and tunes. Only one tune plays at a time.
import browser
import icons { Icon }
import ../../share/notes { Note }

const whole_note = 2s

// A browser allows sound only after a click or a key press, so this is made for the first note.
var audio: AudioContext? = none

// The id of the tune that's playing, and which of its notes is sounding.
var playing: (Text, Int)? = none

pub fn sounding_note(tune_id: Str) -> Int? {
  if @playing is some((id, index)) and id == tune_id { index } else { none }
}

pub view ListenButton(tune_id: Str, title: Str, tune: [Note]) {
  live is_playing = sounding_note(tune_id) is not none
  live verb = if @is_playing { "Stop" } else { "Listen" }

  <button
    type="button"
    aria-label="{@verb}: {title}"
    disabled={tune.is_empty()}
    on.click={if @is_playing { stop() } else { play(tune_id, tune) }}
  >
    <Icon name={if @is_playing { icons.square } else { icons.play }}/>
    {@verb}
  </button>
}

action play(tune_id: Text, tune: List<Note>) {
  restart if running

  for index, note in tune {
    @playing = (tune_id, index)
    strike(note)
    await sleep(duration(note))
  }

  @playing = none
}

fn stop() {
  play.stop()
  @playing = none
}

// The sound dies away as a piano's does, so that a repeated note is heard twice.
pub fn strike(note: Note) {
  if @audio is none and window.supports("AudioContext") { @audio = AudioContext() }
  context = @audio else return
  start = context.current_time
  end = start + F64(duration(note).ms()) / 1000.0 + 0.4
  tone = OscillatorNode(context, frequency: frequency(note), type: :triangle)
  volume = GainNode(context)
  volume.gain.set_value_at_time(0.0, start)
  volume.gain.linear_ramp_to_value_at_time(0.35, start + 0.01)
  volume.gain.exponential_ramp_to_value_at_time(0.002, end)
  tone.connect(volume)
  volume.connect(context.destination)
  tone.start(start)
  tone.stop(end)
}

fn duration(note: Note) -> Duration {
  plain = whole_note / note.length.per_whole
  if note.is_dotted { plain * 3 / 2 } else { plain }
}

fn frequency(note: Note) -> F64 { 440.0 * 2.0.pow(F64(note.pitch() - 69) / 12.0) }

expect frequency(Note { letter: :a, octave: 3 }) == 220.0
expect frequency(Note { letter: :c, octave: 4 }).to_fixed(1) == "261.6"
expect duration(Note { letter: :c, octave: 4, length: :eighth, is_dotted: true }) == 375ms
