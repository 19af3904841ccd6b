// Proves that what a customer is sent doesn't depend on anyone else's reservations. Nothing calls
// this code. The counts of free copies are public, and are in another table.
import calls { Seen }
import server/backend { Tx, User }
import ../share/editions { Description }
import ./catalog
import ./finder
import ./reservations
import ./roles { Role }
import ./state { Reservation, State }

type Outcome<T, E> = replied(T) | refused(E)

fn outcome<T, E>(call: fn() -> T fails E) -> Outcome<T, E> {
  :replied(call() catch refusal { return :refused(refusal) })
}

fn dry_run<E>(db: State, change: fn(edit State) fails E) -> Outcome<(), E> {
  var trial = copy db

  // allow(lost-edit): only how the change ends is compared.
  outcome(() => change(edit trial))
}

// Whether saving `row` under `id` is none of this user's business.
spec fn is_hidden(db: State, user: User, id: Str, row: Reservation) -> Bool {
  user.role < Role.seller.rank()
    and row.customer_id != user.id
    and db.saved_reservation(id)?.customer_id != user.id
}

pub fn own_lists_give_nothing_away(
  edit db: State,
  user: User,
  id: Str,
  row: Reservation,
) -> ProofOnly<Bool> fails nothing {
  claim result

  spec is_secret = is_hidden(db, user, id, row)
  before = outcome(() => reservations.mine(user, db))
  held_before = outcome(() => reservations.holdings(user, db))
  db.put_reservation(id, row)
  after = outcome(() => reservations.mine(user, db))
  held_after = outcome(() => reservations.holdings(user, db))
  proof_only(not is_secret or (identical(before, after) and identical(held_before, held_after)))
}

pub fn browsing_gives_nothing_away(
  edit db: State,
  piece_id: Text,
  id: Str,
  row: Reservation,
) -> ProofOnly<Bool> fails nothing {
  claim result

  before = (
    outcome(() => catalog.list(db)),
    outcome(() => catalog.one(db, piece_id)),
    outcome(() => reservations.holdings(none, db)),
  )
  db.put_reservation(id, row)
  after = (
    outcome(() => catalog.list(db)),
    outcome(() => catalog.one(db, piece_id)),
    outcome(() => reservations.holdings(none, db)),
  )
  proof_only(identical(before, after))
}

pub fn searching_gives_nothing_away(
  edit db: State,
  presses: Text,
  page: Int,
  group: finder.Group,
  id: Str,
  row: Reservation,
) -> ProofOnly<Bool> fails nothing {
  claim result

  before = outcome(() => finder.search(db, presses, page, group: group))
  db.put_reservation(id, row)
  after = outcome(() => finder.search(db, presses, page, group: group))
  proof_only(identical(before, after))
}

pub fn canceling_gives_nothing_away(
  edit db: State,
  user: User,
  edit tx: Tx,
  asked_id: Text,
  id: Str,
  row: Reservation,
) -> ProofOnly<Bool> fails nothing {
  claim result

  spec is_secret = is_hidden(db, user, id, row)
  before = dry_run(db, trial => reservations.cancel(user, edit trial, edit tx, asked_id))
  db.put_reservation(id, row)
  after = dry_run(db, trial => reservations.cancel(user, edit trial, edit tx, asked_id))
  proof_only(not is_secret or identical(before, after))
}

// This compares whether it's refused and why, but not the new reservation's id.
pub fn reserving_gives_nothing_away(
  edit db: State,
  user: User,
  edit tx: Tx,
  edition_id: Text,
  seen: Seen<Description>,
  id: Str,
  row: Reservation,
) -> ProofOnly<Bool> fails nothing {
  claim result

  spec is_secret = is_hidden(db, user, id, row)
  before = dry_run(db, trial => {
    _ = reservations.reserve(user, edit trial, edit tx, edition_id, seen)
  })

  db.put_reservation(id, row)
  prove if is_secret { db.saved_for(user.id) == (old db).saved_for(user.id) }
  after = dry_run(db, trial => {
    _ = reservations.reserve(user, edit trial, edit tx, edition_id, seen)
  })

  proof_only(not is_secret or identical(before, after))
}
