// Plays notes and tunes. Only one tune plays at a time.
import browser
import icons { Icon }
import page
import ../../share/notes { Note }

const whole_note = 2s

// A browser allows sound only after a click or a key press, so this is made for the first note.
var audio: AudioContext? = none

var playing_id: Text? = none

// A tune stops when another is started, or when the view that's playing it goes.
pub helper playback(tune: [Note]) {
  var id: Text = "{page.uuid()}"
  var position = 0
  pub live is_playing = @playing_id == @id
  pub live sounding: Int? = if @is_playing { @position } else { none }

  pub fn toggle() {
    @playing_id = if @is_playing { none } else { @id }
  }

  task play {
    run while @is_playing

    for index, note in tune {
      @position = index
      strike(note)
      await sleep(duration(note))
    }

    @playing_id = none
  }
}

pub view ListenButton(playing: playback, title: Str) {
  live verb = if playing.is_playing { "Stop" } else { "Listen" }

  <button type="button" aria-label="{@verb}: {title}" on.click={playing.toggle()}>
    <Icon name={if playing.is_playing { icons.square } else { icons.play }}/>
    {@verb}
  </button>
}

// The sound dies away as a piano's does, so that a repeated note is heard twice.
pub fn strike(note: Note) {
  if @audio is none and window.supports("AudioContext") { @audio = AudioContext() }
  context = @audio else return
  start = context.current_time
  end = start + F64(duration(note).ms()) / 1000.0 + 0.4
  tone = OscillatorNode(context, frequency: frequency(note), type: :triangle)
  volume = GainNode(context)
  volume.gain.set_value_at_time(0.0, start)
  volume.gain.linear_ramp_to_value_at_time(0.35, start + 0.01)
  volume.gain.exponential_ramp_to_value_at_time(0.002, end)
  tone.connect(volume)
  volume.connect(context.destination)
  tone.start(start)
  tone.stop(end)
}

fn duration(note: Note) -> Duration {
  plain = whole_note / note.length.per_whole
  if note.is_dotted { plain * 3 / 2 } else { plain }
}

fn frequency(note: Note) -> F64 { 440.0 * 2.0.pow(F64(note.pitch() - 69) / 12.0) }

expect frequency(Note { letter: :a, octave: 3 }) == 220.0
expect frequency(Note { letter: :c, octave: 4 }).to_fixed(1) == "261.6"
expect duration(Note { letter: :c, octave: 4, length: :eighth, is_dotted: true }) == 375ms
