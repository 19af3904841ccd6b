// What the server saves, and the rules that it follows. Rows are held in memory, and each change is
// synced to a log on disk before the reply is sent.
part access

import calls
import server/backend { Staff, User }
import server/members
import server/saved_state
import server/store
import ../share/editions { Description }
import ../share/notes { LaterThemes, ThemeNotes, Theme }
import ../share/status { Status }
import ./roles { Role }

// A form shows the message that follows each `where`.
pub type UserName = Text
  where not it.is_blank() and it.char_count() <= 100, "Enter a name of up to 100 characters."

pub type Title = Text
  where not it.is_blank() and it.char_count() <= 120, "Enter a title of up to 120 characters."

pub type Composer = Text
  where not it.is_blank() and it.char_count() <= 80, "Enter a composer of up to 80 characters."

pub data Piece {
  title: Title,
  composer: Composer,
  opening: ThemeNotes,
  later_themes: LaterThemes = [],
}

// Gives the opening, and then the others in the order that they were entered.
pub fn Piece.themes(self) -> List<Theme> {
  [Theme { id: "opening", name: "Opening", notes: @opening }] + @later_themes
}

// The search and its claims both read a piece through `themes`, so this pins that down.
pub proof fn no_theme_is_left_out(piece: Piece) {
  claim piece.themes()[0].name == "Opening" and piece.themes()[0].notes == piece.opening
  claim piece.themes()[1..] == piece.later_themes
}

pub spec fn Piece.adds_a_theme_to(self, was: Piece) -> Bool {
  @opening == was.opening
    and @later_themes.size == was.later_themes.size + 1
    and every i in 0..was.later_themes.size { @later_themes[i] == was.later_themes[i] }
}

pub type Copies = Int where 0 <= it <= 9_999, "Enter a number from 0 to 9,999."

// `copies` counts all that are in the shop, including those that are reserved.
pub data Edition { piece_id: Text, description: Description, copies: Copies, reserved: Copies = 0 }
  where reserved <= copies

pub fn Edition.available(self) -> Int { @copies - @reserved }

pub data EditionIndexes { piece: store.Index<Text> }

pub EditionIndexes is store.Indexes<Text, Edition> {
  fn add_keys(edit self, _id: Text, edition: Edition) { @piece.add(edition.piece_id) }
}

// What a customer reserved, as it was then. It still makes sense if the catalog changes.
pub data Terms { edition_id: Text, piece_id: Text, title: Text, description: Description }

// A reservation is for one copy. `since` is when it got its status.
pub data Reservation { customer_id: Text, terms: Terms, status: Status, since: Moment }

pub data ReservationIndexes {
  customer: store.Index<Text>,
  open: store.Index<Moment>,
  ended: store.Index<Moment>,
}

pub ReservationIndexes is store.Indexes<Text, Reservation> {
  fn add_keys(edit self, _id: Text, reservation: Reservation) {
    Reservation { customer_id, status, since, .. } = reservation
    @customer.add(customer_id)
    if status.is_open() { @open.add(since) } else { @ended.add(since) }
  }
}

pub type State {
  // By user id. Show these to others, and not email addresses.
  pub names: store.Table<Text, UserName> = store.Table(),
  pub pieces: store.Table<Text, Piece> = store.Table(),  // by id, and so oldest first
  pub editions: store.Table<Text, Edition, store.InMemory, EditionIndexes> = store.Table(),

  // This is private, and access.stet says who may see its rows.
  reservations: store.Table<Text, Reservation, store.InMemory, ReservationIndexes> = store.Table(),
}

pub State is store.Tables

pub const database = saved_state.Database<State>.new()

// Users sign in with an email address that they've shown is theirs. Their session is in a cookie.
pub const store_options: saved_state.Options = saved_state.Options {
  members: members.Options {
    token_transport: :cookie,
    names: :confirmed_emails,
    // So that an admin who leaves can be removed by another.
    top_role: Role.admin.rank(),
  },
}

pub State is saved_state.Stored {
  keeps_members = true
  keeps_jobs = true
  staff_role = Role.seller.rank()  // The lowest rank for an export that takes `Staff`.

  // This runs after every change, whichever mutation, job or sign-up made it. If a rule is broken,
  // nothing is saved. Each `proved require` has `stet prove` show that no mutation breaks its rule.
  fn rules(before: State, after: State, edit tx: saved_state.Tx) {
    State { names, pieces, editions, reservations } = after
    is_seller = tx.role >= Role.seller.rank()

    only_own_name = names.all_changes(before.names, (member_id, _, _) => member_id == tx.user_id)
    kept_names =
      tx.keeps_rule("only a seller can set someone else's name", only_own_name or is_seller)
    proved require kept_names

    is_catalog_unchanged = pieces.all_changes(before.pieces, (_, _, _) => false)
      and editions.all_changes(before.editions, (_, was, now) => changes_only_reserved(was, now))
    kept_catalog =
      tx.keeps_rule("only a seller changes the catalog", is_seller or is_catalog_unchanged)
    proved require kept_catalog

    is_by_right_person = reservations.all_changes(before.reservations, (_, _, now) => {
      reservation = now else return false
      match reservation.status {
        :asked | :canceled => reservation.customer_id == tx.user_id
        :ready | :collected | :put_back => is_seller
      }
    })

    kept_people =
      tx.keeps_rule("a customer asks and cancels, and a seller does the rest", is_by_right_person)
    proved require kept_people

    is_in_order =
      reservations.all_changes(before.reservations, (_, was, now) => moves_forward(was, now))
    kept_order = tx.keeps_rule("a reservation keeps its terms, and only moves forward", is_in_order)
    proved require kept_order

    has_current_terms = reservations.all_new_values(
      before.reservations,
      reservation => reservation.terms,
      terms => before.is_offering(terms),
    )
    kept_terms =
      tx.keeps_rule("a new reservation has the terms that were on offer", has_current_terms)
    proved require kept_terms

    // This isn't an invariant, since an earlier release may have saved an edition that differs from
    // its reservations.
    stays_playable =
      editions.all_changes(before.editions, (_, was, now) => keeps_reserved_music(was, now))
    kept_music = tx.keeps_rule("a reserved edition keeps its instrument and level", stays_playable)
    proved require kept_music

    // A seller may recount her shelves, but not in a change that makes or moves a reservation.
    follows_collecting = reservations.all_changes(before.reservations, (_, _, _) => false)
      or reservations.totals_match(
        before.reservations,
        key: reservation => reservation.terms.edition_id,
        amount: reservation => if reservation.status is :collected { -1 } else { 0 },
        totals: editions,
        totals_before: before.editions,
        total: edition => edition.copies,
      )
    kept_stock =
      tx.keeps_rule("a reserved copy leaves the stock just when it's collected", follows_collecting)
    proved require kept_stock

    // Rows are kept for good, so this is what stops one account from filling the table.
    is_within_limit = reservations.all_changes(before.reservations, (_, was, now) => {
      (none, some(added)) = (was, now) else return true
      after.unattended_today(added.customer_id, tx.now) <= 25
    })

    kept_limit =
      tx.keeps_rule("a customer saves at most 25 reservations a day unaided", is_within_limit)
    proved require kept_limit
  }

  // These run after every change too, and on all the rows when a new release starts.
  fn invariants(before: State, after: State, edit checks: saved_state.Checks) {
    State { pieces, editions, reservations, .. } = after

    has_piece = editions.all_new_values(
      before.editions,
      edition => edition.piece_id,
      id => pieces.has(id),
    )
      and pieces.all_changes(
        before.pieces,
        (id, _, _) => pieces.has(id) or editions.count_by(it => it.piece, id) == 0,
      )
    kept_piece = checks.keeps_rule("every edition is of a piece in the catalog", has_piece)
    proved require kept_piece

    // An Edition can't have more reserved than it has copies. So this is what stops two customers
    // from both having the last one, and a reserved edition from being removed.
    is_counted = reservations.totals_match(
      before.reservations,
      key: reservation => reservation.terms.edition_id,
      amount: reservation => if reservation.status.is_open() { 1 } else { 0 },
      totals: editions,
      totals_before: before.editions,
      total: edition => edition.reserved,
    )
    kept_count = checks.keeps_rule("every open reservation has a copy of its own", is_counted)
    proved require kept_count
  }
}

fn changes_only_reserved(was: Edition?, now: Edition?) -> Bool {
  (some(a), some(b)) = (was, now) else return false
  a.piece_id == b.piece_id and a.description == b.description and a.copies == b.copies
}

fn keeps_reserved_music(was: Edition?, now: Edition?) -> Bool {
  (some(a), some(b)) = (was, now) else return true
  if a.reserved == 0 and b.reserved == 0 { return true }
  a.description.instrument == b.description.instrument
    and a.description.level == b.description.level
}

fn State.is_offering(self, terms: Terms) -> Bool {
  edition = @editions.get(terms.edition_id) else return false
  piece = @pieces.get(edition.piece_id) else return false
  terms.piece_id == edition.piece_id
    and terms.title == piece.title
    and terms.description == edition.description
}

fn State.unattended_today(self, customer_id: Str, now: Moment) -> Int {
  claim result == @unattended(customer_id, now)

  @reservations_of(customer_id).count(((_, it)) => is_unattended(it, now))
}

pub spec fn State.unattended(self, customer_id: Str, now: Moment) -> Int {
  @saved_for(customer_id).count(((_, it)) => is_unattended(it, now))
}

pub proof fn unattended_are_open_or_just_canceled(db: State, customer_id: Str, now: Moment) {
  spec rows = db.saved_for(customer_id)
  claim db.unattended(customer_id, now)
    <= rows.filter(((_, it)) => it.status.is_open()).size
      + rows.count(((_, it)) => it.status is :canceled and now - it.since < 24h)
}

// Whether its customer gave it its status, in the last 24 hours.
fn is_unattended(row: Reservation, now: Moment) -> Bool {
  row.status is :asked | :canceled and now - row.since < 24h
}

// `was` is none for a row that's being added, and `now` for one that's being removed.
fn moves_forward(was: Reservation?, now: Reservation?) -> Bool {
  later = now else return false
  earlier = was else return later.status is :asked
  is_same_deal = earlier.customer_id == later.customer_id and earlier.terms == later.terms
  is_same_deal and earlier.status.is_open() and later.status is not :asked
}
