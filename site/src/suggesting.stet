// Which editions a customer can play, and which of those to suggest.
import json { Json }
import ../../share/editions { Description, Instrument, Level, Offer }

// Each is none until the customer has said.
pub data Player { instrument: Instrument? = none, level: Level? = none }

pub Player is Json

pub fn Player.can_play(self, edition: Description) -> Bool {
  is_their_instrument = @instrument is none or @instrument == edition.instrument
  is_too_hard = @level is some(level) and edition.level.difficulty > level.difficulty
  is_their_instrument and not is_too_hard
}

// Of the editions in stock that they can play, this is the closest to their level, and then the
// cheapest.
pub fn suggest(instrument: Instrument, level: Level, offers: [Offer]) -> Offer? {
  claim (result is not none) == (any offer in offers { would_do(offer, instrument, level) })
  claim if result is some(best) { offers.has(best) and would_do(best, instrument, level) }
  claim if result is some(best) {
    every other in offers {
      not (would_do(other, instrument, level) and is_better(other.description, best.description))
    }
  }

  player = Player { instrument, level }
  playable = offers.filter(offer => offer.available > 0 and player.can_play(offer.description))
  playable.min_by(offer => (-offer.description.level.difficulty, offer.description.price.units))
}

spec fn would_do(offer: Offer, instrument: Instrument, level: Level) -> Bool {
  offer.available >= 1
    and offer.description.instrument == instrument
    and Int(offer.description.level) <= Int(level)
}

spec fn is_better(a: Description, b: Description) -> Bool {
  Int(a.level) > Int(b.level) or (a.level == b.level and a.price < b.price)
}

// Nothing is suggested to someone who hasn't said both what they play and how well.
pub fn Player.suggestion(self, offers: [Offer]) -> Offer? {
  suggest(try @instrument, try @level, offers)
}
