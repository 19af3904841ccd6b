// These tests break each rule in `State.rules` on purpose. The mutations never do, so nothing else
// would notice if a rule were weakened or removed.
import ../share/editions { Money }
import ../share/notes { Note }

fn drone() -> Piece {
  Piece {
    title: "Drone",
    composer: "Anon",
    opening: List.filled(8, Note { letter: :c, octave: 4 }),
  }
}

fn urtext(copies: Copies, reserved: Copies = 0) -> Edition {
  Edition {
    piece_id: "drone",
    description: Description { name: "Urtext", price: 9.00 },
    copies,
    reserved,
  }
}

fn reservation(customer_id: Str, status: Status, price: Money = 9.00) -> Reservation {
  terms = Terms {
    edition_id: "urtext",
    piece_id: "drone",
    title: "Drone",
    description: Description { name: "Urtext", price },
  }

  Reservation { customer_id, terms, status, since: Moment.epoch() }
}

// Ann has reserved a copy, after canceling once.
fn small_shop(copies: Copies) -> State {
  var shop = State {}
  shop.pieces.insert("drone", drone())
  shop.editions.insert("urtext", urtext(copies, reserved: 1))
  shop.reservations.insert("ended", reservation("ann", :canceled))
  shop.reservations.insert("open", reservation("ann", :asked))
  shop
}

// Returns the name of the rule that `user_id` would break by making this edit to the small shop.
// It has one seller, and everyone else is a customer.
fn broken_rule(
  user_id: Str,
  seller_id: Str = "sue",
  copies: Copies = 1,
  make_edit: fn(edit State),
) -> Text? {
  before = small_shop(copies)
  role = if user_id == seller_id { Role.seller } else { Role.customer }
  var after = copy before, tx = saved_state.fake_tx(user_id, Moment.epoch(), role.rank())
  make_edit(edit after)
  saved_state.run_rules(before, after, edit tx)
  tx.broken_rule.map(rule => "{rule.text()}")
}

test "only a seller can set someone else's name" {
  expect broken_rule(each("ann", "sue"), shop => shop.names.put("ann", "Ann")) is none
  expect broken_rule("bo", shop => shop.names.put("ann", "Ann"))
    == "only a seller can set someone else's name"
}

test "only a seller changes the catalog" {
  rule = "only a seller changes the catalog"
  expect broken_rule("sue", shop => shop.pieces.put("new", drone())) is none
  expect broken_rule(each("ann", ""), shop => shop.pieces.put("new", drone())) == rule
  expect broken_rule(
    "ann",
    shop => shop.editions.put(each("urtext", "new"), urtext(3, reserved: 1)),
  ) == rule
}

test "every edition is of a piece in the catalog" {
  rule = "every edition is of a piece in the catalog"
  expect broken_rule("sue", shop => shop.pieces.remove("drone")) == rule
  expect broken_rule("sue", shop => shop.editions.put("new", Edition {
    ..urtext(1),
    piece_id: "gone",
  })) == rule
}

// Saves a reservation, along with its edition's counts.
fn broken_by_saving(
  user_id: Str,
  id: Str,
  saved: Reservation,
  reserved: Copies,
  copies: Copies = 1,
) -> Text? {
  broken_rule(user_id, shop => {
    shop.reservations.put(id, saved)
    shop.editions.put("urtext", urtext(copies, reserved))
  })
}

test "every open reservation has a copy of its own" {
  rule = "every open reservation has a copy of its own"
  expect broken_by_saving("bo", "new", reservation("bo", :asked), 1) == rule
  expect broken_rule(each("bo", "sue"), shop => shop.editions.put("urtext", urtext(1))) == rule
  expect broken_rule("sue", shop => shop.editions.remove("urtext")) == rule
}

test "a customer asks and cancels, and a seller does the rest" {
  rule = "a customer asks and cancels, and a seller does the rest"
  expect broken_by_saving("ann", "open", reservation("ann", :canceled), 0) is none
  expect broken_by_saving("sue", "open", reservation("ann", :collected), 0, copies: 0) is none
  expect broken_by_saving("bo", "open", reservation("ann", :canceled), 0) == rule
  expect broken_by_saving("ann", "open", reservation("ann", each(:ready, :collected, :put_back)), 0)
    == rule
  expect broken_by_saving(each("bo", "sue"), "new", reservation("ann", :asked), 1) == rule
}

test "a reservation keeps its terms, and only moves forward" {
  rule = "a reservation keeps its terms, and only moves forward"
  expect broken_by_saving("sue", "ended", reservation("ann", :collected), 1) == rule
  expect broken_by_saving("sue", "new", reservation("ann", :collected), 1) == rule
  expect broken_by_saving("sue", "open", reservation("ann", :ready, price: 90.00), 1) == rule
  expect broken_by_saving("sue", "open", reservation("bo", :ready), 1) == rule
}

test "a reserved copy leaves the stock just when it's collected" {
  rule = "a reserved copy leaves the stock just when it's collected"
  (collected, put_back) = (reservation("ann", :collected), reservation("ann", :put_back))
  expect broken_by_saving("sue", "open", collected, 0, copies: 0) is none
  expect broken_by_saving("sue", "open", collected, 0, copies: 1) == rule
  expect broken_by_saving("sue", "open", put_back, 0, copies: 1) is none
  expect broken_by_saving("sue", "open", put_back, 0, copies: each(0, 2)) == rule
  expect broken_by_saving("sue", "open", reservation("ann", :ready), 1, copies: 2) == rule
  expect broken_rule("sue", shop => shop.editions.put("urtext", urtext(5, reserved: 1))) is none
}

test "a seller's own reserving and canceling leave the stock alone too" {
  rule = "a reserved copy leaves the stock just when it's collected"
  expect broken_by_saving("sue", "new", reservation("sue", :asked), 2, copies: 2) == rule

  copies: Copies = each(0, 1, 2)
  broken = broken_rule("ann", seller_id: "ann", shop => {
    shop.reservations.put("open", reservation("ann", :canceled))
    shop.editions.put("urtext", urtext(copies))
  })

  expect if copies == 1 { broken is none } else { broken == rule }
}

// The shop has a second copy, and Sue asks for it.
fn broken_by_asking(terms: Terms, edition: Edition) -> Text? {
  broken_rule("sue", copies: 2, shop => {
    shop.reservations.put("new", Reservation { ..reservation("sue", :asked), terms })
    shop.editions.put("urtext", edition)
  })
}

test "a new reservation has the terms that were on offer" {
  rule = "a new reservation has the terms that were on offer"
  terms = reservation("sue", :asked).terms
  expect broken_by_asking(terms, urtext(2, reserved: 2)) is none

  cheaper = Description { ..terms.description, price: 0.01 }
  other_terms = each(
    Terms { ..terms, edition_id: "gone" },
    Terms { ..terms, piece_id: "air" },
    Terms { ..terms, title: "Air" },
    Terms { ..terms, description: cheaper },
    Terms { ..terms, description: Description { ..terms.description, level: :expert } },
  )
  expect broken_by_asking(other_terms, urtext(2, reserved: 2)) == rule

  // It doesn't help to change the edition to match.
  repriced = Edition { ..urtext(2, reserved: 2), description: cheaper }
  expect broken_by_asking(Terms { ..terms, description: cheaper }, repriced) == rule
}

test "a reserved edition keeps its instrument and level" {
  rule = "a reserved edition keeps its instrument and level"
  reserved = urtext(1, reserved: 1)
  renamed = Edition { ..reserved, description: Description { name: "Facsimile", price: 1.00 } }
  expect broken_rule("sue", shop => shop.editions.put("urtext", copy renamed)) is none

  description = each(
    Description { ..reserved.description, instrument: :violin },
    Description { ..reserved.description, level: :easy },
  )
  expect broken_rule("sue", shop => shop.editions.put("urtext", Edition {
    ..reserved,
    description,
  })) == rule

  // It doesn't help to hand the copy over in the same change.
  broken = broken_rule("sue", shop => {
    shop.reservations.put("open", reservation("ann", :collected))
    shop.editions.put("urtext", Edition { ..urtext(0), description })
  })

  expect broken == rule
}

test "a reservation can be ended even if an earlier release rewrote its edition" {
  description = Description { ..urtext(1).description, instrument: :violin, level: :expert }
  var before = small_shop(1)
  before.editions.put("urtext", Edition { ..urtext(1, reserved: 1), description })

  status = each(Status.canceled, :collected, :put_back)
  var after = copy before, tx = saved_state.fake_tx("ann", Moment.epoch(), Role.seller.rank())
  after.reservations.put("open", reservation("ann", status))
  left = urtext(if status is :collected { 0 } else { 1 })
  after.editions.put("urtext", Edition { ..left, description })
  saved_state.run_rules(before, after, edit tx)
  expect tx.broken_rule is none
}

// Ann already has two rows in the small shop, and asks for a second copy after this many more.
fn broken_by_asking_after(count: Int, earlier: Reservation) -> Text? {
  var before = small_shop(2), tx = saved_state.fake_tx("ann", Moment.epoch(), Role.customer.rank())
  for number in 0..count { before.reservations.insert("earlier-{number}", copy earlier) }
  var after = copy before
  after.reservations.insert("new", reservation("ann", :asked))
  after.editions.put("urtext", urtext(2, reserved: 2))
  saved_state.run_rules(before, after, edit tx)
  tx.broken_rule.map(rule => "{rule.text()}")
}

test "a customer saves at most 25 reservations a day unaided" {
  canceled = reservation("ann", :canceled)
  expect broken_by_asking_after(22, canceled) is none
  expect broken_by_asking_after(23, canceled)
    == "a customer saves at most 25 reservations a day unaided"

  harmless = each(
    Reservation { ..canceled, since: Moment.epoch() - 24h },
    reservation("bo", :canceled),
    reservation("ann", :collected),
    reservation("ann", :put_back),
  )
  expect broken_by_asking_after(100, harmless) is none
}
