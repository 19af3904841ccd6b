// These tests break each rule in `State.rules` on purpose. The mutations never do, so nothing else
// would notice if a rule were weakened or removed.
import ../share/notes { Note }

fn drone() -> Piece {
  Piece {
    title: "Drone",
    composer: "Anon",
    opening: List.filled(8, Note { letter: :c, octave: 4 }),
  }
}

fn urtext(copies: Copies, reserved: Copies = 0) -> Edition {
  Edition {
    piece_id: "drone",
    description: Description { name: "Urtext", price: 9.00 },
    copies,
    reserved,
  }
}

fn small_shop() -> State {
  var shop = State {}
  shop.pieces.insert("drone", drone())
  shop.editions.insert("urtext", urtext(2))
  shop
}

// Returns the name of the rule that `user_id` would break by making this edit to the small shop.
// Sue is its seller, and everyone else is a customer.
fn broken_rule(user_id: Str, make_edit: fn(edit State)) -> Text? {
  before = small_shop()
  role = if user_id == "sue" { Role.seller } else { Role.customer }
  var after = copy before, tx = saved_state.fake_tx(user_id, Moment.epoch(), role.rank())
  make_edit(edit after)
  saved_state.run_rules(before, after, edit tx)
  tx.broken_rule.map(rule => "{rule.text()}")
}

test "only a seller can set someone else's name" {
  expect broken_rule(each("ann", "sue"), shop => shop.names.put("ann", "Ann")) is none
  expect broken_rule("bo", shop => shop.names.put("ann", "Ann"))
    == "only a seller can set someone else's name"
}

test "only a seller changes the catalog" {
  rule = "only a seller changes the catalog"
  expect broken_rule("sue", shop => shop.pieces.put("new", drone())) is none
  expect broken_rule(each("ann", ""), shop => shop.pieces.put("new", drone())) == rule
  expect broken_rule("ann", shop => shop.editions.put(each("urtext", "new"), urtext(3))) == rule
}

test "every edition is of a piece in the catalog" {
  rule = "every edition is of a piece in the catalog"
  expect broken_rule("sue", shop => shop.pieces.remove("drone")) == rule
  expect broken_rule("sue", shop => shop.editions.put("new", Edition {
    ..urtext(1),
    piece_id: "gone",
  })) == rule
}
