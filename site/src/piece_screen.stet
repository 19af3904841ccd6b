// One piece, with its opening to read and hear, and its editions.
import calls
import router
import widgets/dialog
import ../../src/account
import ../../src/catalog { Entry }
import ../../src/pieces
import ./layout { Layout }
import ./offers { OtherOffers, PlayableOffers }
import ./player { PlayerPicker }
import ./sound { ListenButton }
import ./staff { Staff }
import ./stock_table { StockTable }

view PieceScreen(id: Text) at "/pieces/{id}" in Layout {
  live entry = await Server.catalog.one(id)
  live playing = sound.playback(@entry.themes[0].notes)
  live me = await Server.account.me()
  live is_seller = @me?.is_seller == true

  <title>{@entry.title}</title>
  <header>
    <hgroup><h1>{@entry.title}</h1><p>{@entry.composer}</p></hgroup>
    <ListenButton playing={@playing} title={@entry.title}/>
    if @is_seller { <SellerButtons entry={@entry}/> }
  </header>
  <div class="card">
    <Staff tune={@entry.themes[0].notes} sounding={@playing.sounding} is_large={true}/>
  </div>
  if @is_seller {
    <StockTable piece_id={id}/>
  } else {
    <section>
      <h2>"Editions for you"</h2>
      <div class="short-form"><PlayerPicker/></div>
      <PlayableOffers offers={@entry.offers}/>
    </section>
    <OtherOffers offers={@entry.offers}/>
  }
}

view SellerButtons(entry: Entry) {
  live decision = calls.deciding_on(entry)

  fn remove() {
    detail = "Its editions go with it, and customers will no longer find it."
    if await dialog.confirm(
      "Remove {entry.title}?",
      detail,
      accept: "Remove",
      is_destructive: true,
    ) {
      await Server.pieces.remove(@decision.seen)
      router.push("/pieces")
    }
  }

  <a class="button" href="/pieces/{entry.id}/edit">"Edit piece"</a>
  <button class="ghost" on.click={await remove()}>"Remove piece"</button>
}
