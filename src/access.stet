// Who may see and do what. Anyone may read the catalog, and the exports that change it take
// `Staff`.
import server/backend { User }
import ./roles { Role }

pub fn is_seller(user: User) -> Bool { user.role >= Role.seller.rank() }
