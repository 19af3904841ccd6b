// The field for a theme's notes, which a seller can play or type.
import editing { Draft }
import icons { Icon }
import unicode
import ../../share/notation
import ../../share/notes { Note, max_notes, min_notes }
import ./piano { Piano }
import ./sound { ListenButton }
import ./staff { Staff }

// The text is what's saved. The piano adds to it, and the staff draws what can be read of it.
pub view NotesField(heading: Str, edit typed: Draft<Text>) {
  live words: List<Text> = unicode.words(@typed.text()).map(word => Text(word))
  live tune = @words.filter_map(word => notation.read_note(word))
  live playing = sound.playback(@tune)
  live unreadable = @words.first_where(word => notation.read_note(word) is none)

  fn append(note: Note) { @typed.set((@words + [notation.write_note(note)]).join(" ")) }
  fn take_back() { @typed.set(@words[..@words.size - 1].join(" ")) }

  <div class="row">
    <h2>{heading}</h2>
    <span class="muted note-count">"{@tune.size} so far. Enter {min_notes} to {max_notes}."</span>
    <button type="button" class="end" disabled={@words.is_empty()} on.click={take_back()}>
      <Icon name={icons.delete}/>"Remove last note"
    </button>
    <ListenButton playing={@playing} title="these notes"/>
  </div>

  // The staff comes second, so that the keys stay still as it grows.
  <Piano on.play={append(value)}/>
  <Staff tune={@tune} sounding={@playing.sounding}/>
  <div>
    <label>
      "Notes as text"
      <textarea value={edit @typed} spellcheck="false" autocapitalize="off"></textarea>
    </label>
    if @unreadable is some(word) {
      <small class="warning">"The staff leaves out “{word}”."</small>
    } else {
      <small class="muted">
        "C4 is middle C. F#4 and Bb4 are black keys, G4/8 is an eighth note, and G4/2. is a dotted half. Enter tied notes as one."
      </small>
    }
  </div>
}
