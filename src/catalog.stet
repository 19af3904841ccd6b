// The shop's pieces, as anyone may see them.
import fields
import ../share/editions { Instrument, Offer }
import ../share/notes { Theme }
import ./state { Piece, State }

// `instruments` names those that it has an edition for, and `available` counts the free copies of
// them all.
pub data Listing { key id: Text, title: Text, composer: Text, instruments: Text, available: Int }

pub Listing is fields.Fields

export query list(db: State) -> List<Listing> by anyone {
  db.pieces.all().map(row => {
    (piece, offers) = (row.value(), offers_for(db, row.key()))
    instruments =
      Instrument.all.filter(it => offers.any(offer => offer.description.instrument == it))
    Listing {
      id: row.key(),
      title: piece.title,
      composer: piece.composer,
      instruments: instruments.map(it => it.label).join(", "),
      available: offers.sum(offer => offer.available),
    }
  })
}

pub data Entry {
  key id: Text,
  title: Text,
  composer: Text,
  themes: List<Theme>,  // The first is the opening.
  offers: List<Offer>,
}

export query one(db: State, id: Text) -> Entry by anyone {
  claim succeeds == (db.pieces.row(id) is not none)
  claim if succeeds {
    db.pieces.row(id) is some(saved) and shows(result, (id, saved))
  }

  claim if succeeds { are_offers_for(result.offers, db, id) }

  entry_for(db, id)
}

pub fn entry_for(db: State, id: Str) -> Entry {
  claim if db.pieces.row(id) is some(saved) {
    succeeds and shows(result, (id, saved))
  } else {
    fails
  }

  claim if succeeds { are_offers_for(result.offers, db, id) }

  piece = db.piece(id)
  Entry {
    id,
    title: piece.title,
    composer: piece.composer,
    themes: piece.themes(),
    offers: offers_for(db, id),
  }
}

pub spec fn shows(entry: Entry, row: (Text, Piece)) -> Bool {
  (id, piece) = row
  entry.id == id
    and entry.title == piece.title
    and entry.composer == piece.composer
    and entry.themes == piece.themes()
}

fn offers_for(db: State, piece_id: Str) -> List<Offer> {
  claim are_offers_for(result, db, piece_id)

  db.editions_of(piece_id).map(((id, edition)) => {
    Offer { id, description: edition.description, available: edition.available() }
  })
}

// Whether these are all of the piece's editions and no others, each with its count of free copies.
pub spec fn are_offers_for(offers: [Offer], db: State, piece_id: Str) -> Bool {
  are_stocked = every offer in offers {
    db.editions.row(offer.id) is some(edition)
      and edition.piece_id == piece_id
      and offer.description == edition.description
      and offer.available == edition.copies - edition.reserved
  }

  are_stocked and every id: Text {
    if db.editions.row(id)?.piece_id == piece_id {
      any offer in offers { offer.id == id }
    }
  }
}
