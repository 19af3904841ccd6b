// One piece, with its opening to read and hear.
import ../../src/catalog
import ./layout { Layout }
import ./sound { ListenButton }
import ./staff { Staff }

view PieceScreen(id: Text) at "/pieces/{id}" in Layout {
  live entry = await Server.catalog.one(id)

  <title>{@entry.title}</title>
  <header>
    <hgroup><h1>{@entry.title}</h1><p>{@entry.composer}</p></hgroup>
    <ListenButton tune_id={id} title={@entry.title} tune={@entry.opening}/>
  </header>
  <div class="card"><Staff tune={@entry.opening} sounding={sound.sounding_note(id)}/></div>
}
