// A customer's own reservations.
import locale
import widgets/dialog
import ../../share/editions { Money }
import ../../src/reservations { OwnReservation }
import ./edition_parts { LevelMeter, price_text }
import ./layout { Layout }

view ReservationsScreen() at "/reservations" in Layout {
  live all = await Server.reservations.mine()
  live open = @all.filter(it => it.status.is_open())
  live past = @all.filter(it => not it.status.is_open())
  live total = Money.units(@open.sum(it => it.terms.description.price.units))

  <title>"My reservations"</title>
  <h1>"My reservations"</h1>
  if @open.is_empty() {
    <div class="empty">
      <p>"We aren't keeping anything for you at the moment."</p>
      <a class="button primary" href="/">"Find a piece"</a>
    </div>
  } else {
    <div class="card open">
      <ul class="list">
        for reservation in @open { <ReservationRow reservation={reservation}/> }
      </ul>
      <p class="total">"To pay when you collect: " <strong>{price_text(@total)}</strong></p>
    </div>
  }
  if not @past.is_empty() {
    <section class="past">
      <h2>"Earlier"</h2>
      <ul class="list">
        for reservation in @past { <ReservationRow reservation={reservation}/> }
      </ul>
    </section>
  }
}

view ReservationRow(reservation: OwnReservation) {
  live terms = reservation.terms
  live edition = @terms.description

  fn cancel() {
    question = "Give up your copy of {@terms.title}?"
    if await dialog.confirm(
      question,
      "Someone else may then take it.",
      accept: "Give it up",
      decline: "Keep it",
    ) {
      await Server.reservations.cancel(reservation.id)
    }
  }

  <li>
    <div class="what">
      <a class="title" href="/pieces/{@terms.piece_id}">{@terms.title}</a>
      <small>
        "{@edition.name} · {@edition.instrument.label} · " <LevelMeter level={@edition.level}/>
      </small>
    </div>
    <div class="progress">
      <span class="badge" class.success={reservation.status is :ready}>
        {reservation.status.label}
      </span>
      <small>
        if reservation.status is :asked {
          "We're fetching it"
        } else {
          "{locale.date_time(reservation.since)}"
        }
      </small>
    </div>
    <strong class="price">{price_text(@edition.price)}</strong>
    if reservation.status.is_open() {
      <button aria-label="Cancel {@terms.title}, {@edition.name}" on.click={await cancel()}>
        "Cancel"
      </button>
    }
  </li>
}
