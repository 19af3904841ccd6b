// Two octaves of piano keys for entering notes, with a choice of how long the next one is.
import icons { Icon }
import ../../share/notation
import ../../share/notes { Length, Letter, Note, Octave }
import ./sound

pub view Piano(on.play: Note) {
  var length = Length.quarter
  var is_dotted = false
  var uses_flats = false
  var low_octave: Octave = 4

  fn press(pitch: Note) {
    note = Note { ..pitch, length: @length, is_dotted: @is_dotted }
    sound.strike(note)
    on.play(note)
    @is_dotted = false
  }

  <div class="row">
    <div class="segmented" role="group" aria-label="Length of the next note">
      for choice in Length.all {
        <button type="button" aria-pressed={choice == @length} on.click={@length = choice}>
          if choice is :whole { "Whole" } else { "1/{choice.per_whole}" }
        </button>
      }
    </div>
    <label><input type="checkbox" checked={edit @is_dotted}/>"Dotted"</label>
    <label><input type="checkbox" checked={edit @uses_flats}/>"Flats"</label>
    <div class="row end">
      <button type="button" class="ghost" disabled={@low_octave == 1} on.click={@low_octave -= 1}>
        <Icon name={icons.chevron_left}/>"Lower"
      </button>
      <button type="button" class="ghost" disabled={@low_octave == 6} on.click={@low_octave += 1}>
        "Higher"<Icon name={icons.chevron_right}/>
      </button>
    </div>
  </div>
  <div class="piano" role="group" aria-label="Piano keys">
    for octave in @low_octave..=@low_octave + 1 {
      for letter in Letter.all {
        white = Note { letter, octave }
        <div>
          <Key pitch={white} class="white" on.click={press(white)}/>
          if black_key_above(white, @uses_flats) is some(black) {
            <Key pitch={black} class="black" on.click={press(black)}/>
          }
        </div>
      }
    }
  </div>
}

view Key(pitch: Note, ...button) {<button type="button" ...>{notation.pitch_name(pitch)}</button>}

fn black_key_above(white: Note, uses_flats: Bool) -> Note? {
  if white.letter is :e | :b { return none }
  if not uses_flats { return Note { ..white, accidental: :sharp } }
  Note { ..white, letter: Letter.all[Int(white.letter) + 1], accidental: :flat }
}
