// A piece's editions, as they're offered to a customer.
import ../../share/editions { Offer }
import ./edition_parts { LevelMeter, price_text }
import ./player

// Lists those that the customer can play, beginning with the suggested one.
pub view PlayableOffers(offers: [Offer]) {
  live suggested = player.current.suggestion(offers)
  live others =
    offers.filter(offer => player.current.can_play(offer.description) and offer != @suggested)

  if @suggested is none and @others.is_empty() {
    <p class="muted">
      if offers.is_empty() {
        "We don't stock an edition of this yet."
      } else {
        "We have no edition of this for your instrument and level."
      }
    </p>
  } else {
    <ul class="list offers playable">
      if @suggested is some(offer) {
        <OfferRow key={offer.id} offer={offer} is_suggested={true}/>
      }
      for offer in @others { <OfferRow offer={offer}/> }
    </ul>
  }
}

pub view OtherOffers(offers: [Offer]) {
  live others = offers.filter(offer => not player.current.can_play(offer.description))

  if not @others.is_empty() {
    <section>
      <h2>"Other editions"</h2>
      <ul class="list offers others">
        for offer in @others { <OfferRow offer={offer}/> }
      </ul>
    </section>
  }
}

view OfferRow(offer: Offer, is_suggested: Bool = false) {
  live edition = offer.description

  <li class.suggested={is_suggested}>
    <div class="what">
      <span class="name">{@edition.name}</span>
      if is_suggested { <span class="badge primary">"Suggested for you"</span> }
      <small>"{@edition.instrument.label} · " <LevelMeter level={@edition.level}/></small>
    </div>
    <div class="cost">
      <span class="price">{price_text(@edition.price)}</span>
      <small class="stock" class.warning={offer.available == 1}>
        match offer.available {
          0 => "None available"
          1 => "Last copy"
          else => "{offer.available} available"
        }
      </small>
    </div>
  </li>
}
