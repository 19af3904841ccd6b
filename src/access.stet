// Who may see what. The table of reservations is private to State, so queries and mutations can
// only reach it through these functions.
part of state

pub fn is_seller(user: User) -> Bool { user.role >= Role.seller.rank() }

// ## The catalog
// Anyone may read it, and the exports that change it take `Staff`.

pub fn State.piece(self, id: Str) -> Piece {
  @pieces.get(id) else fail calls.not_found("That piece isn't in the catalog.")
}

pub fn State.edition(self, id: Str) -> Edition {
  @editions.get(id) else fail calls.not_found("The shop no longer stocks that edition.")
}

// Gives each with its id, by instrument and then from easiest to hardest.
pub fn State.editions_of(self, piece_id: Str) -> List<(Text, Edition)> {
  rows = @editions.all_with_key(it => it.piece, piece_id).to_list()
  rows.sorted_by(((_, it)) => (Int(it.description.instrument), it.description.level.difficulty))
}

// Whether every other piece is as it was, and so is every edition and reservation.
pub spec fn State.differs_only_in_piece(self, was: State, id: Str) -> Bool {
  @pieces.differs_only_at(was.pieces, id)
    and identical(@editions, was.editions)
    and identical(@reservations, was.reservations)
}

// ## Reservations

pub fn State.reservation(self, user: User, id: Str) -> Reservation {
  claim if succeeds {
    result.customer_id == user.id or user.role >= Role.seller.rank()
  }

  if @reservations.get(id) is some(found) and (found.customer_id == user.id or is_seller(user)) {
    return found
  }

  fail calls.not_found("There's no such reservation.")
}

// Gives each with its id, oldest first.
pub fn State.own_reservations(self, user: User) -> List<(Text, Reservation)> {
  claim every row in result { row.1.customer_id == user.id }
  claim result == @saved_for(user.id)

  @reservations_of(user.id)
}

fn State.reservations_of(self, customer_id: Str) -> List<(Text, Reservation)> {
  claim result == @saved_for(customer_id)

  rows = @reservations.all_with_key(it => it.customer, customer_id).to_list()
  prove rows.strictly_sorted((a, b) => a.0 < b.0)
  prove @saved_for(customer_id).strictly_sorted((a, b) => a.0 < b.0)
  prove every row in rows {
    any other in @saved_for(customer_id) { identical(row, other) }
  }

  prove every row in @saved_for(customer_id) {
    any other in rows { identical(row, other) }
  }

  proof same_members_sorted(rows, @saved_for(customer_id), (a, b) => a.0 < b.0)
  rows
}

// Only a seller's request comes with a Staff, so nobody else can be given these three lists.
pub fn State.open_ids_of(self, _: Staff, customer_id: Str) -> List<Text> {
  @reservations_of(customer_id).filter(((_, it)) => it.status.is_open()).map(((id, _)) => id)
}

pub fn State.open_reservations(self, _: Staff) -> List<(Text, Reservation)> {
  @reservations.all_by(it => it.open).to_list()
}

pub fn State.last_ended(self, _: Staff, count: Size) -> List<(Text, Reservation)> {
  @reservations.all_by(it => it.ended).reversed().limit(count).to_list()
}

// Only claims can call these, so they show a row to nobody.
pub spec fn State.saved_reservation(self, id: Str) -> Reservation? { @reservations.row(id) }

pub spec fn State.saved_for(self, customer_id: Str) -> [(Text, Reservation)] {
  @reservations.entries().filter(((_, it)) => it.customer_id == customer_id)
}

pub spec fn State.keeps_other_reservations(self, was: State, id: Str) -> Bool {
  @reservations.differs_only_at(was.reservations, id)
}

// `State.rules` says who may make each change.
pub fn State.add_reservation(edit self, id: Str, take row: Reservation) {
  claim @unattended(row.customer_id, row.since)
    <= (old self).unattended(row.customer_id, row.since) + 1

  @reservations.insert(id, row)
}

pub fn State.put_reservation(edit self, id: Str, take row: Reservation) {
  @reservations.put(id, row)
}
