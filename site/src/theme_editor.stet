// Where a seller adds a theme to a piece or corrects one, in the same way as its opening.
import drafts
import editing { Draft }
import router
import ../../src/pieces
import ../../src/themes { Details }
import ./editor { Editor }
import ./layout { Field, Layout }
import ./notes_field { NotesField }

view NewThemeScreen(piece_id: Text) at "/pieces/{piece_id}/new-theme" in Layout {
  live piece = await Server.pieces.to_edit(piece_id)
  var draft = Draft<Details>.blank()

  <Editor
    heading="Add a theme to {@piece.title}"
    save_label="Add the theme"
    cancel_to="/pieces/{piece_id}"
    edits={edit @draft}
    key={piece_id}
    on.submit={
      _ = await Server.themes.add(piece_id, form)
      form.reset()
      router.push("/pieces/{piece_id}")
    }
  >
    <ThemeFields theme={edit @draft}/>
    <drafts.Autosave name="theme"/>
  </Editor>
}

view EditThemeScreen(piece_id: Text, id: Text) at "/pieces/{piece_id}/themes/{id}" in Layout {
  live piece = await Server.pieces.to_edit(piece_id)
  live saved = await Server.themes.to_edit(piece_id, id)
  var draft = Draft.of(@saved)

  <Editor
    heading="Edit {@piece.title}: {@saved.name}"
    save_label="Save"
    cancel_to="/pieces/{piece_id}"
    edits={edit @draft}
    key={id}
    on.submit={
      await Server.themes.change(piece_id, id, form)
      router.push("/pieces/{piece_id}")
    }
  >
    <ThemeFields theme={edit @draft}/>
    <drafts.Autosave name="theme"/>
  </Editor>
}

view ThemeFields(edit theme: Draft<Details>) {
  <div class="short-form">
    <Field label="Name" value={edit @theme.name} autocomplete="off" required/>
  </div>
  <NotesField heading="Notes" typed={edit @theme.notes}/>
}
