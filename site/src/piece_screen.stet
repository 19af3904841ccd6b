// One piece, with its themes to read and hear, and its editions.
import calls
import icons { Icon }
import router
import widgets/dialog
import ../../share/notes { Theme, max_later_themes }
import ../../src/account
import ../../src/catalog { Entry }
import ../../src/pieces
import ../../src/themes
import ./layout { Layout }
import ./offers { OtherOffers, PlayableOffers }
import ./player { PlayerPicker }
import ./sound { ListenButton }
import ./staff { Staff }
import ./stock_table { StockTable }

view PieceScreen(id: Text) at "/pieces/{id}" in Layout {
  live entry = await Server.catalog.one(id)
  live me = await Server.account.me()
  live is_seller = @me?.is_seller == true
  live later_theme_count = @entry.themes.size - 1  // The first is the opening.

  <title>{@entry.title}</title>
  <header>
    <hgroup><h1>{@entry.title}</h1><p>{@entry.composer}</p></hgroup>
    if @is_seller { <SellerButtons entry={@entry}/> }
  </header>
  for i, theme in @entry.themes {
    <ThemeCard entry={@entry} theme={theme} is_opening={i == 0} is_seller={@is_seller}/>
  }
  if @is_seller {
    if @later_theme_count < max_later_themes {
      <p>
        <a class="button" href="/pieces/{id}/new-theme"><Icon name={icons.plus}/>"Add a theme"</a>
      </p>
    } else {
      <p class="muted">"A piece can have up to {max_later_themes} themes besides its opening."</p>
    }
    <StockTable piece_id={id} title={@entry.title}/>
  } else {
    <section>
      <h2>"Editions for you"</h2>
      <div class="short-form"><PlayerPicker/></div>
      <PlayableOffers offers={@entry.offers}/>
    </section>
    <OtherOffers offers={@entry.offers}/>
  }
}

view ThemeCard(entry: Entry, theme: Theme, is_opening: Bool, is_seller: Bool) {
  live playing = sound.playback(theme.notes)
  live title: Text = if is_opening { entry.title } else { "{entry.title}, {theme.name}" }

  <article class="card stack theme">
    <div class="row">
      <h2>{theme.name}</h2>
      <ListenButton playing={@playing} title={@title}/>

      // The opening is corrected with the rest of the piece.
      if is_seller and not is_opening { <ThemeButtons piece_id={entry.id} theme={theme}/> }
    </div>
    <Staff tune={theme.notes} sounding={@playing.sounding} is_large={true}/>
  </article>
}

view ThemeButtons(piece_id: Str, theme: Theme) {
  live decision = calls.deciding_on(theme)

  fn remove() {
    detail =
      "Customers will no longer find the piece by it. Editions and reservations stay as they are."
    if await dialog.confirm(
      "Remove {theme.name}?",
      detail,
      accept: "Remove",
      is_destructive: true,
    ) {
      await Server.themes.remove(piece_id, @decision.seen)
    }
  }

  <a
    class="button"
    aria-label="Edit theme: {theme.name}"
    href="/pieces/{piece_id}/themes/{theme.id}"
  >
    "Edit"
  </a>
  <button class="ghost" aria-label="Remove theme: {theme.name}" on.click={await remove()}>
    "Remove"
  </button>
}

view SellerButtons(entry: Entry) {
  live decision = calls.deciding_on(entry)

  fn remove() {
    detail = "Its editions go with it, and customers will no longer find it."
    if await dialog.confirm(
      "Remove {entry.title}?",
      detail,
      accept: "Remove",
      is_destructive: true,
    ) {
      await Server.pieces.remove(@decision.seen)
      router.push("/pieces")
    }
  }

  <a class="button" href="/pieces/{entry.id}/edit">"Edit piece"</a>
  <button class="ghost" on.click={await remove()}>"Remove piece"</button>
}
