// How a customer has a copy set aside, and changes their mind.
import calls { Seen }
import server/backend { Staff, Tx, User }
import ../share/editions { Description }
import ../share/status { Status }
import ./roles { Role }
import ./state { Edition, Reservation, State, Terms }

// So that one account can't tie up the whole shop.
const max_open = 5

// Each canceled reservation is kept for good, so one account mustn't be able to pile them up.
const max_canceled_in_a_day = 20

pub data OwnReservation { key id: Text, terms: Terms, status: Status, since: Moment }

// Gives the newest first.
export query mine(user: User, db: State) -> List<OwnReservation> {
  db.own_reservations(user).reversed().map(((id, it)) => {
    OwnReservation { id, terms: it.terms, status: it.status, since: it.since }
  })
}

// What the page needs to know before it offers a copy.
pub data Holdings { is_signed_in: Bool, edition_ids: List<Text> = [] }

export query holdings(user: User?, db: State) -> Holdings by anyone {
  customer = user else return Holdings { is_signed_in: false }
  Holdings { is_signed_in: true, edition_ids: editions_held(db, customer) }
}

fn editions_held(db: State, user: User) -> List<Text> {
  open = db.own_reservations(user).filter(((_, it)) => it.status.is_open())
  open.map(((_, it)) => it.terms.edition_id)
}

// `seen` has the price that the customer was shown, so they can't be given a different one.
export mutation reserve(
  user: User,
  edit db: State,
  edit tx: Tx,
  edition_id: Text,
  seen: Seen<Description>,
) -> Text {
  claim succeeds == may_reserve(old db, user.id, edition_id, seen.value, tx.now)
  claim if succeeds {
    db.saved_reservation(result) is some(made)
      and made.customer_id == tx.user_id
      and made.status is :asked
      and made.since == tx.now
      and made.terms.edition_id == edition_id
      and made.terms.description == seen.value
  }

  claim if succeeds {
    (old db).saved_reservation(result) is none and db.keeps_other_reservations(old db, result)
  }

  claim if succeeds { moves_counts(old db, db, edition_id, copies: 0, reserved: 1) }

  if user.id != tx.user_id { panic("the limits are checked for whoever gets the copy") }
  edition = db.edition(edition_id)
  seen.check_unchanged(edition.description)
  check_limits(db, user, edition_id, tx.now)
  hold_copy(edit db, edition_id)

  Edition { piece_id, description, .. } = edition
  terms = Terms { edition_id, piece_id, title: db.piece(piece_id).title, description }
  id = tx.new_id()
  db.add_reservation(id, Reservation {
    customer_id: tx.user_id,
    terms,
    status: :asked,
    since: tx.now,
  })

  id
}

spec fn may_reserve(
  db: State,
  customer_id: Str,
  edition_id: Str,
  seen: Description,
  now: Moment,
) -> Bool {
  edition = db.editions.row(edition_id) else return false
  open = db.saved_for(customer_id).filter(((_, it)) => it.status is :asked | :ready)
  just_canceled =
    db.saved_for(customer_id).count(((_, it)) => it.status is :canceled and now - it.since < 24h)
  db.pieces.row(edition.piece_id) is not none
    and edition.description == seen
    and edition.reserved < edition.copies
    and open.size < 5
    and just_canceled < 20
    and every row in open { row.1.terms.edition_id != edition_id }
}

fn check_limits(db: State, user: User, edition_id: Str, now: Moment) {
  claim if succeeds { db.unattended(user.id, now) < 25 }

  proof state.unattended_are_open_or_just_canceled(db, user.id, now)
  held = editions_held(db, user)
  if held.has(edition_id) {
    fail calls.invalid("You've already reserved a copy of that edition.")
  }

  if held.size >= max_open {
    fail calls.invalid(
      "You can reserve up to {max_open} copies at a time. Collect or cancel one first."
    )
  }

  canceled =
    db.own_reservations(user).count(((_, it)) => it.status is :canceled and now - it.since < 24h)
  if canceled >= max_canceled_in_a_day {
    fail calls.invalid(
      "You've canceled {canceled} reservations in the last 24 hours. Please try again tomorrow."
    )
  }
}

// The rules would hold if everyone were refused, so this claims that a free copy is always given.
fn hold_copy(edit db: State, edition_id: Text) {
  claim succeeds
    == ((old db).editions.row(edition_id) is some(found) and found.reserved < found.copies)

  edition = db.edition(edition_id)
  if edition.available() == 0 { fail calls.invalid("Sorry, the last copy has just gone.") }
  db.editions.put(edition_id, Edition { ..edition, reserved: edition.reserved + 1 })
}

export mutation cancel(user: User, edit db: State, edit tx: Tx, id: Text) {
  spec is_theirs = (old db).saved_reservation(id)?.customer_id == user.id
  claim if user.id == tx.user_id {
    succeeds == (is_theirs and can_advance(old db, id, :canceled))
  }

  claim if succeeds { has_advanced(old db, db, id, :canceled, tx.now) }

  if db.reservation(user, id).customer_id != tx.user_id {
    fail calls.forbidden("Only the customer can cancel. Put the copy back instead.")
  }

  advance(edit db, user, id, :canceled, tx.now)
}

// Gives a reservation its next status, and keeps its edition's counts in step.
pub fn advance(edit db: State, user: User, id: Str, status: Status, now: Moment) {
  proved require status is not :asked
  claim succeeds
    == ((old db).saved_reservation(id) is some(found)
      and (found.customer_id == user.id or user.role >= Role.seller.rank())
      and can_advance(old db, id, status))
  claim if succeeds { has_advanced(old db, db, id, status, now) }

  saved = db.reservation(user, id)
  if not saved.status.is_open() or saved.status == status {
    fail calls.invalid(too_late(saved.status))
  }

  db.put_reservation(id, Reservation { ..saved, status, since: now })
  if status.is_open() { return }

  edition = db.editions.get(saved.terms.edition_id) else panic("a reserved edition isn't removed")
  copies = if status is :collected { edition.copies - 1 } else { edition.copies }
  db.editions.put(saved.terms.edition_id, Edition {
    ..edition,
    copies,
    reserved: edition.reserved - 1,
  })
}

pub fn put_back_all(edit db: State, staff: Staff, customer_id: Str, now: Moment) {
  claim if staff.role >= Role.seller.rank() { succeeds }
  claim if succeeds { has_put_back_all(old db, db, customer_id, now) }

  ids = db.open_ids_of(staff, customer_id)
  for done, id in ids {
    invariant every other: Text {
      if ids[..done].has(other) and (old db).saved_reservation(other) is some(was) {
        db.saved_reservation(other) == Reservation { ..was, status: :put_back, since: now }
      } else {
        db.saved_reservation(other) == (old db).saved_reservation(other)
      }
    }

    advance(edit db, User.of_staff(staff), id, :put_back, now)
  }
}

pub spec fn can_advance(db: State, id: Str, status: Status) -> Bool {
  reservation = db.saved_reservation(id) else return false
  reservation.status is :asked or (reservation.status is :ready and status is not :ready)
}

// Whether the reservation has its new status and its edition has the right counts, while every
// other reservation and edition is as it was.
pub spec fn has_advanced(
  before: State,
  after: State,
  id: Str,
  status: Status,
  now: Moment,
) -> Bool {
  reservation = before.saved_reservation(id) else return false
  edition_id = reservation.terms.edition_id
  after.saved_reservation(id) == Reservation { ..reservation, status, since: now }
    and after.keeps_other_reservations(before, id)
    and match status {
      :asked | :ready => identical(after.editions, before.editions)
      :collected => moves_counts(before, after, edition_id, copies: -1, reserved: -1)
      :canceled | :put_back => moves_counts(before, after, edition_id, copies: 0, reserved: -1)
    }
}

// Whether each of the customer's open reservations is now put back, and every other is as it was.
pub spec fn has_put_back_all(before: State, after: State, customer_id: Str, now: Moment) -> Bool {
  every id: Text {
    if before.saved_reservation(id) is some(was)
        and was.customer_id == customer_id
        and was.status is :asked | :ready {
      after.saved_reservation(id) == Reservation { ..was, status: :put_back, since: now }
    } else {
      after.saved_reservation(id) == before.saved_reservation(id)
    }
  }
}

// Whether the only change to the editions is that this one's counts have gone up by so much.
spec fn moves_counts(before: State, after: State, id: Str, copies: Int, reserved: Int) -> Bool {
  (some(was), some(now)) = (before.editions.row(id), after.editions.row(id)) else return false
  now.copies == was.copies + copies
    and now.reserved == was.reserved + reserved
    and now.piece_id == was.piece_id
    and now.description == was.description
    and after.editions.differs_only_at(before.editions, id)
}

table too_late(status: Status) -> Str {
  :asked     => "That copy has already been asked for."
  :ready     => "That copy has already been set aside."
  :collected => "That copy has already been collected."
  :canceled  => "That reservation has been canceled."
  :put_back  => "That copy has been put back on the shelf."
}
