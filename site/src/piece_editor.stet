// Where a seller enters a piece or corrects one, by playing its opening or typing it.
import drafts
import editing { Draft }
import router
import ../../src/pieces { Details }
import ./editor { Editor }
import ./layout { Field, Layout }
import ./notes_field { NotesField }

view NewPieceScreen() at "/new-piece" in Layout {
  live composers = await Server.pieces.composers()
  var draft = Draft<Details>.blank()

  <Editor
    heading="Add a piece"
    save_label="Add to the catalog"
    cancel_to="/pieces"
    edits={edit @draft}
    key={1}
    on.submit={
      id = await Server.pieces.add(form)
      form.reset()
      router.push("/pieces/{id}")
    }
  >
    <PieceFields piece={edit @draft} composers={@composers}/>
    <drafts.Autosave name="piece"/>
  </Editor>
}

view EditPieceScreen(id: Text) at "/pieces/{id}/edit" in Layout {
  live composers = await Server.pieces.composers()
  live saved = await Server.pieces.to_edit(id)
  var draft = Draft.of(@saved)

  <Editor
    heading="Edit {@saved.title}"
    save_label="Save"
    cancel_to="/pieces/{id}"
    edits={edit @draft}
    key={id}
    on.submit={
      await Server.pieces.change(id, form)
      router.push("/pieces/{id}")
    }
  >
    <PieceFields piece={edit @draft} composers={@composers}/>
    <drafts.Autosave name="piece"/>
  </Editor>
}

view PieceFields(edit piece: Draft<Details>, composers: [Text]) {
  <div class="columns">
    <Field label="Title" value={edit @piece.title} required/>
    <Field label="Composer" value={edit @piece.composer} list="composers" required/>
    <datalist id="composers">
      for composer in composers { <option value={composer}></option> }
    </datalist>
  </div>
  <NotesField heading="Opening notes" typed={edit @piece.notes}/>
}
