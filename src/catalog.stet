// The shop's pieces, as anyone may see them.
import fields
import ./state { State }

pub data Listing { key id: Text, title: Text, composer: Text }

pub Listing is fields.Fields

export query list(db: State) -> List<Listing> by anyone {
  db.pieces.all().map(row => {
    piece = row.value()
    Listing { id: row.key(), title: piece.title, composer: piece.composer }
  })
}
