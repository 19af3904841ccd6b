// Who may see and do what. Anyone may read the catalog, and the exports that change it take
// `Staff`.
import calls
import server/backend { User }
import ./roles { Role }
import ./state { Piece, State }

pub fn is_seller(user: User) -> Bool { user.role >= Role.seller.rank() }

pub fn piece(db: State, id: Str) -> Piece {
  db.pieces.get(id) else fail calls.not_found("That piece isn't in the catalog.")
}
