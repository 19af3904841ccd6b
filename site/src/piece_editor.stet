// Where a seller enters a piece or corrects one, by playing its opening or typing it. Each form
// has an Autosave, since the page by itself keeps only what's typed, and not what the piano adds.
import drafts
import editing { Draft }
import icons { Icon }
import router
import unicode
import ../../share/notation
import ../../share/notes { Note, max_notes, min_notes }
import ../../src/pieces { Details }
import ./layout { Field, Layout }
import ./piano { Piano }
import ./sound { ListenButton }
import ./staff { Staff }

view NewPieceScreen() at "/new-piece" in Layout {
  live composers = await Server.pieces.composers()
  var draft = Draft<Details>.blank()

  <title>"Add a piece"</title>
  <h1>"Add a piece"</h1>
  <form
    class="card"
    edits={edit @draft}
    key={1}
    on.submit={
      id = await Server.pieces.add(form)
      form.reset()
      router.push("/pieces/{id}")
    }
  >
    <PieceFields piece={edit @draft} composers={@composers}/>
    <drafts.Autosave name="piece"/>
    <footer>
      <button
        type="button"
        on.click={
          form.reset()
          router.push("/pieces")
        }
      >
        "Cancel"
      </button>
      <button class="primary">"Add to the catalog"</button>
    </footer>
  </form>
}

view EditPieceScreen(id: Text) at "/pieces/{id}/edit" in Layout {
  live composers = await Server.pieces.composers()
  live saved = await Server.pieces.to_edit(id)
  var draft = Draft.of(@saved)

  <title>"Edit {@saved.title}"</title>
  <h1>"Edit {@saved.title}"</h1>
  <form
    class="card"
    edits={edit @draft}
    key={id}
    on.submit={
      await Server.pieces.change(id, form)
      router.push("/pieces/{id}")
    }
  >
    <PieceFields piece={edit @draft} composers={@composers}/>
    <drafts.Autosave name="piece"/>
    <footer>
      <button
        type="button"
        on.click={
          form.reset()
          router.push("/pieces/{id}")
        }
      >
        "Cancel"
      </button>
      <button class="primary">"Save"</button>
    </footer>
  </form>
}

view PieceFields(edit piece: Draft<Details>, composers: [Text]) {
  <div class="columns">
    <Field label="Title" value={edit @piece.title} required/>
    <Field label="Composer" value={edit @piece.composer} list="composers" required/>
    <datalist id="composers">
      for composer in composers { <option value={composer}></option> }
    </datalist>
  </div>
  <NotesField heading="Opening notes" typed={edit @piece.notes}/>
}

// The text is what's saved. The piano adds to it, and the staff draws what can be read of it.
pub view NotesField(heading: Str, edit typed: Draft<Text>) {
  live words: List<Text> = unicode.words(@typed.text()).map(word => Text(word))
  live tune = @words.filter_map(word => notation.read_note(word))
  live playing = sound.playback(@tune)
  live unreadable = @words.first_where(word => notation.read_note(word) is none)

  fn append(note: Note) { @typed.set((@words + [notation.write_note(note)]).join(" ")) }
  fn take_back() { @typed.set(@words[..@words.size - 1].join(" ")) }

  <div class="row">
    <h2>{heading}</h2>
    <span class="muted note-count">"{@tune.size} so far. Enter {min_notes} to {max_notes}."</span>
    <button type="button" class="end" disabled={@words.is_empty()} on.click={take_back()}>
      <Icon name={icons.delete}/>"Remove last note"
    </button>
    <ListenButton playing={@playing} title="these notes"/>
  </div>

  // The staff comes second, so that the keys stay still as it grows.
  <Piano on.play={append(value)}/>
  <Staff tune={@tune} sounding={@playing.sounding}/>
  <div>
    <label>
      "Notes as text"
      <textarea value={edit @typed} spellcheck="false" autocapitalize="off"></textarea>
    </label>
    if @unreadable is some(word) {
      <small class="warning">"The staff leaves out “{word}”."</small>
    } else {
      <small class="muted">
        "C4 is middle C. F#4 and Bb4 are black keys, G4/8 is an eighth note, and G4/2. is a dotted half. Enter tied notes as one."
      </small>
    }
  </div>
}
