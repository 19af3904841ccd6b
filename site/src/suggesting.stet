// Which editions a customer can play, and which of those to suggest.
import json { Json }
import ../../share/editions { Description, Instrument, Level, Offer }
import ../../src/reservations { Holdings }

// Each is none until the customer has said.
pub data Player { instrument: Instrument? = none, level: Level? = none }

pub Player is Json

fn Player.can_play(self, edition: Description) -> Bool {
  claim result == suits(self, edition)

  is_their_instrument = @instrument is none or @instrument == edition.instrument
  is_too_hard = @level is some(level) and edition.level.difficulty > level.difficulty
  is_their_instrument and not is_too_hard
}

// This keeps their order, and those that are out of stock.
pub fn Player.playable(self, offers: [Offer]) -> List<Offer> {
  claim result == offers.filter(offer => suits(self, offer.description))

  offers.filter(offer => @can_play(offer.description))
}

pub fn Player.others(self, offers: [Offer]) -> List<Offer> {
  // No choice hides an edition, or lists it twice.
  claim is_permutation(@playable(offers) + result, offers)

  offers.filter(offer => not @can_play(offer.description))
}

// Of the editions in stock that they can play, this is the closest to their level, and then the
// cheapest. Nothing is suggested to someone who hasn't said both what they play and how well, or
// who has already reserved one of these. `holdings` is none until the server has said.
pub fn Player.suggestion(self, offers: [Offer], holdings: Holdings?) -> Offer? {
  spec wants_one = @instrument is not none
    and @level is not none
    and holdings is some(known)
    and every offer in offers { not known.edition_ids.has(offer.id) }
  claim (result is not none) == (wants_one and any offer in offers { would_do(self, offer) })
  claim if result is some(best) { @playable(offers).has(best) and would_do(self, best) }
  claim if result is some(best) {
    every other in offers {
      not (would_do(self, other) and is_better(other.description, best.description))
    }
  }

  if @instrument is none or @level is none { return none }
  reserved_ids = try holdings?.edition_ids
  if offers.any(offer => reserved_ids.has(offer.id)) { return none }
  in_stock = @playable(offers).filter(offer => offer.available > 0)
  in_stock.min_by(offer => (-offer.description.level.difficulty, offer.description.price.units))
}

spec fn suits(player: Player, edition: Description) -> Bool {
  match (player.instrument, player.level) {
    (none, none) => true
    (some(instrument), none) => edition.instrument == instrument
    (none, some(level)) => Int(edition.level) <= Int(level)
    (some(instrument), some(level)) =>
      edition.instrument == instrument and Int(edition.level) <= Int(level)
  }
}

spec fn would_do(player: Player, offer: Offer) -> Bool {
  offer.available >= 1 and suits(player, offer.description)
}

spec fn is_better(a: Description, b: Description) -> Bool {
  Int(a.level) > Int(b.level) or (a.level == b.level and a.price < b.price)
}
