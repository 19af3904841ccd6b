// The dialogs in which a seller adds an edition or changes one.
import editing { Draft }
import widgets/dialog
import ../../share/editions { Instrument, Level, currency }
import ../../src/stock { Details, Stocked }
import ./layout { Field }

pub view NewEditionDialog(piece_id: Str, on.close) {
  var draft = Draft<Details>.blank()

  <dialog.AlertDialog aria-label="New edition" class="edition-dialog" on.close={on.close()}>
    <form
      edits={edit @draft}
      key={piece_id}
      on.submit={
        _ = await Server.stock.add(piece_id, form)
        on.close()
      }
    >
      <h2>"New edition"</h2>
      <EditionFields edition={edit @draft} on.cancel={on.close()}/>
    </form>
  </dialog.AlertDialog>
}

pub view EditEditionDialog(row: Stocked, on.close) {
  var draft = Draft.of(row.details)

  <dialog.AlertDialog aria-label="Edit edition" class="edition-dialog" on.close={on.close()}>
    <form
      edits={edit @draft}
      key={row.id}
      on.submit={
        await Server.stock.change(row.id, form)
        on.close()
      }
    >
      <h2>"Edit edition"</h2>
      <EditionFields edition={edit @draft} on.cancel={on.close()}/>
    </form>
  </dialog.AlertDialog>
}

view EditionFields(edit edition: Draft<Details>, on.cancel) {
  <Field label="Publisher or series" value={edit @edition.description.name} required autofocus/>
  <div class="field-pair">
    <label>
      "For"
      <select value={edit @edition.description.instrument}>
        for instrument in Instrument.all {
          <option value={instrument.name}>{instrument.label}</option>
        }
      </select>
    </label>
    <label>
      "Difficulty"
      <select value={edit @edition.description.level}>
        for level in Level.all {
          <option value={level.name}>"{level.label} ({level.grades})"</option>
        }
      </select>
    </label>
    <Field
      label="Price in {currency}"
      inputmode="decimal"
      value={edit @edition.description.price}
      required
    />
    <Field label="Copies in the shop" inputmode="numeric" value={edit @edition.copies} required/>
  </div>
  <small class="muted">"Count the copies that are set aside too."</small>
  <footer>
    <button type="button" on.click={on.cancel()}>"Cancel"</button>
    <button class="primary">"Save"</button>
  </footer>
}
