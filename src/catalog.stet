// The shop's pieces, as anyone may see them.
import fields
import ../share/editions { Offer }
import ../share/notes { Note }
import ./access
import ./state { State }

pub data Listing { key id: Text, title: Text, composer: Text }

pub Listing is fields.Fields

export query list(db: State) -> List<Listing> by anyone {
  db.pieces.all().map(row => {
    piece = row.value()
    Listing { id: row.key(), title: piece.title, composer: piece.composer }
  })
}

pub data Entry {
  key id: Text,
  title: Text,
  composer: Text,
  opening: List<Note>,
  offers: List<Offer>,
}

export query one(db: State, id: Text) -> Entry by anyone { entry_for(db, id) }

pub fn entry_for(db: State, id: Str) -> Entry {
  piece = access.piece(db, id)
  Entry {
    id,
    title: piece.title,
    composer: piece.composer,
    opening: piece.opening,
    offers: offers_for(db, id),
  }
}

fn offers_for(db: State, piece_id: Str) -> List<Offer> {
  access.editions_of(db, piece_id).map(((id, edition)) => {
    Offer { id, description: edition.description, available: edition.available() }
  })
}
