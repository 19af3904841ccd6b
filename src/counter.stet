// What a seller does with customers' reservations. A reservation's terms never change, so these
// mutations need only its id.
import fields
import server/backend { Now, Staff, Tx, User }
import ../share/status { Status }
import ./account
import ./reservations { can_advance, has_advanced }
import ./roles { Role }
import ./state { database, Reservation, State, Terms }

const time_to_collect = 14 * 24h
const max_past = 500

pub data Ticket {
  key id: Text,
  customer: Text,
  email: Text,
  terms: Terms,
  status: Status,
  since: Moment,
  is_overdue: Bool,
  status_label: Text,  // What its row shows, and so what the search goes by.
}

pub Ticket is fields.Fields

// Gives the one that has waited longest first.
export query open(staff: Staff, now: Now) -> List<Ticket> {
  database.state().open_reservations(staff).map(((id, it)) => ticket(id, it, now))
}

export query past(staff: Staff, now: Now) -> List<Ticket> {
  database.state().last_ended(staff, max_past).map(((id, it)) => ticket(id, it, now))
}

fn ticket(id: Str, reservation: Reservation, now: Moment) -> Ticket {
  Reservation { customer_id, terms, status, since } = reservation
  is_overdue = status is :ready and now - since > time_to_collect
  Ticket {
    id,
    customer: account.name_of(database.state(), customer_id),
    email: database.members().get(customer_id)?.name else "",
    terms,
    status,
    since,
    is_overdue,
    status_label: match status {
      :asked => "To fetch"
      :ready if is_overdue => "Overdue"
      :ready => "Set aside"
      else => status.label
    },
  }
}

// The server only gives a Staff to a seller, but a proof doesn't know that, so these claims ask.
export mutation mark_ready(staff: Staff, edit db: State, edit tx: Tx, id: Text) {
  claim if staff.role >= Role.seller.rank() { succeeds == can_advance(old db, id, :ready) }
  claim if succeeds { has_advanced(old db, db, id, :ready, tx.now) }

  reservations.advance(edit db, User.of_staff(staff), id, :ready, tx.now)
}

export mutation mark_collected(staff: Staff, edit db: State, edit tx: Tx, id: Text) {
  claim if staff.role >= Role.seller.rank() { succeeds == can_advance(old db, id, :collected) }
  claim if succeeds { has_advanced(old db, db, id, :collected, tx.now) }

  reservations.advance(edit db, User.of_staff(staff), id, :collected, tx.now)
}

export mutation put_back(staff: Staff, edit db: State, edit tx: Tx, id: Text) {
  claim if staff.role >= Role.seller.rank() { succeeds == can_advance(old db, id, :put_back) }
  claim if succeeds { has_advanced(old db, db, id, :put_back, tx.now) }

  reservations.advance(edit db, User.of_staff(staff), id, :put_back, tx.now)
}
