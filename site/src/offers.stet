// A piece's editions, as they're offered to a customer.
import calls
import icons { Icon }
import widgets/toasts
import ../../share/editions { Offer }
import ../../src/reservations
import ./edition_parts { LevelMeter, price_text }
import ./player
import ./sign_in { SignInButton }

// Lists those that the customer can play. Their order doesn't follow the stock, so that no button
// moves while it's being pressed.
pub view PlayableOffers(offers: [Offer]) {
  live playable = player.current.playable(offers)
  live holdings = Server.reservations.holdings()
  live suggested = player.current.suggestion(offers, @holdings)

  if @playable.is_empty() {
    <p class="muted">
      if offers.is_empty() {
        "We don't stock an edition of this yet."
      } else {
        "We have no edition of this for your instrument and level."
      }
    </p>
  } else {
    <ul class="list offers playable">
      for offer in @playable {
        <OfferRow offer={offer} is_suggested={offer == @suggested}/>
      }
    </ul>
  }
}

pub view OtherOffers(offers: [Offer]) {
  live others = player.current.others(offers)

  if not @others.is_empty() {
    <section>
      <h2>"Other editions"</h2>
      <ul class="list offers others">
        for offer in @others { <OfferRow offer={offer}/> }
      </ul>
    </section>
  }
}

view OfferRow(offer: Offer, is_suggested: Bool = false) {
  live edition = offer.description

  <li class.suggested={is_suggested}>
    <div class="what">
      <span class="name">{@edition.name}</span>
      if is_suggested { <span class="badge primary">"Suggested for you"</span> }
      <small>"{@edition.instrument.label} · " <LevelMeter level={@edition.level}/></small>
    </div>
    <div class="cost">
      <span class="price">{price_text(@edition.price)}</span>
      <small class="stock" class.warning={offer.available == 1}>
        match offer.available {
          0 => "None available"
          1 => "Last copy"
          else => "{offer.available} available"
        }
      </small>
    </div>
    <div class="action"><ReserveButton offer={offer} is_suggested={is_suggested}/></div>
  </li>
}

// The count may be out of date by the time that this is pressed. The server decides, and its
// refusal is shown.
view ReserveButton(offer: Offer, is_suggested: Bool) {
  live holdings = Server.reservations.holdings()
  live decision = calls.deciding_on(offer.description)
  live label = "Set aside {offer.description.name}"

  fn reserve() {
    _ = await Server.reservations.reserve(offer.id, @decision.seen)
    toasts.show("We'll keep a copy for you. Pay when you collect it.", kind: :success)
  }

  mine = @holdings else return

  if mine.edition_ids.has(offer.id) {
    <a class="badge success" href="/reservations"><Icon name={icons.check}/>"Reserved"</a>
  } else if offer.available == 0 {
    <button aria-label={@label} disabled>"Set aside"</button>
  } else if mine.is_signed_in {
    <button class.primary={is_suggested} aria-label={@label} on.click={await reserve()}>
      "Set aside"
    </button>
  } else {
    <SignInButton class.primary={is_suggested} aria-label={@label}>"Set aside"</SignInButton>
  }
}
