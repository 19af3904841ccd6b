// Who may see and do what. Anyone may read the catalog, and the exports that change it take
// `Staff`.
import calls
import server/backend { User }
import ./roles { Role }
import ./state { Edition, Piece, State }

pub fn is_seller(user: User) -> Bool { user.role >= Role.seller.rank() }

pub fn piece(db: State, id: Str) -> Piece {
  db.pieces.get(id) else fail calls.not_found("That piece isn't in the catalog.")
}

pub fn edition(db: State, id: Str) -> Edition {
  db.editions.get(id) else fail calls.not_found("The shop no longer stocks that edition.")
}

// Gives each with its id, by instrument and then from easiest to hardest.
pub fn editions_of(db: State, piece_id: Str) -> List<(Text, Edition)> {
  rows = db.editions.all_with_key(it => it.piece, piece_id).to_list()
  rows.sorted_by(((_, it)) => (Int(it.description.instrument), it.description.level.difficulty))
}
