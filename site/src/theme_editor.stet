// Where a seller adds a theme to a piece or corrects one, in the same way as its opening.
import drafts
import editing { Draft }
import router
import ../../src/pieces
import ../../src/themes { Details }
import ./layout { Field, Layout }
import ./piece_editor { NotesField }

view NewThemeScreen(piece_id: Text) at "/pieces/{piece_id}/new-theme" in Layout {
  live piece = await Server.pieces.to_edit(piece_id)
  var draft = Draft<Details>.blank()

  <title>"Add a theme to {@piece.title}"</title>
  <h1>"Add a theme to {@piece.title}"</h1>
  <form
    class="card"
    edits={edit @draft}
    key={piece_id}
    on.submit={
      _ = await Server.themes.add(piece_id, form)
      form.reset()
      router.push("/pieces/{piece_id}")
    }
  >
    <ThemeFields theme={edit @draft}/>
    <drafts.Autosave name="theme"/>
    <footer>
      <button
        type="button"
        on.click={
          form.reset()
          router.push("/pieces/{piece_id}")
        }
      >
        "Cancel"
      </button>
      <button class="primary">"Add the theme"</button>
    </footer>
  </form>
}

view EditThemeScreen(piece_id: Text, id: Text) at "/pieces/{piece_id}/themes/{id}" in Layout {
  live piece = await Server.pieces.to_edit(piece_id)
  live saved = await Server.themes.to_edit(piece_id, id)
  var draft = Draft.of(@saved)

  <title>"Edit {@piece.title}: {@saved.name}"</title>
  <h1>"Edit {@piece.title}: {@saved.name}"</h1>
  <form
    class="card"
    edits={edit @draft}
    key={id}
    on.submit={
      await Server.themes.change(piece_id, id, form)
      router.push("/pieces/{piece_id}")
    }
  >
    <ThemeFields theme={edit @draft}/>
    <drafts.Autosave name="theme"/>
    <footer>
      <button
        type="button"
        on.click={
          form.reset()
          router.push("/pieces/{piece_id}")
        }
      >
        "Cancel"
      </button>
      <button class="primary">"Save"</button>
    </footer>
  </form>
}

view ThemeFields(edit theme: Draft<Details>) {
  <div class="short-form">
    <Field label="Name" value={edit @theme.name} autocomplete="off" required/>
  </div>
  <NotesField heading="Notes" typed={edit @theme.notes}/>
}
