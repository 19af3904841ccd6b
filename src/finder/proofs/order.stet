// The order of the cards, on a page and from one page to the next.
part of finder

// Each theme may be moved to a key of its own. Titles and names may change too, since they can name
// a key.
pub proof fn key_never_affects_a_page(
  pieces: [(Text, Piece)],
  moved: [(Text, Piece)],
  presses: [Step],
  group: Group,
  asked: Int,
  was: Results,
  now: Results,
) {
  require moved.size == pieces.size
  require every i in 0..pieces.size {
    moved[i].0 == pieces[i].0
      and ranking.are_transposed(notes_of(pieces[i].1), notes_of(moved[i].1))
  }

  require is_page(was, group, asked, pieces, presses) and is_page(now, group, asked, moved, presses)
  claim now.group == was.group and now.long_shot_count == was.long_shot_count
  claim now.total == was.total and now.found.size == was.found.size
  claim every i, found in now.found {
    found.rank == was.found[i].rank and found.entry.id == was.found[i].entry.id
  }

  ranking.key_never_affects_rank(presses, all_notes(pieces), all_notes(moved))
}

pub proof fn a_piece_is_never_listed_below_a_lower_score(
  pieces: [(Text, Piece)],
  presses: [Step],
  one: Results,
  i: Size,
  later: Results,
  j: Size,
) {
  require is_some_page(one, pieces, presses) and i < one.found.size
  require is_some_page(later, pieces, presses) and j < later.found.size
  require is_above(one, i, later, j)
  claim score(one.found[i], presses) >= score(later.found[j], presses)

  // Whatever a slip costs, nothing may push down a theme that begins with all that was remembered.
  claim if later.found[j].verdict is :exact and later.found[j].start == 0 {
    one.found[i].verdict is :exact and one.found[i].start == 0
  }

  // A card's rank says which match it shows, and the matches are in order.
  a_card_has_its_score(pieces, presses, one.found[i], one.found[i].rank - 1)
  a_card_has_its_score(pieces, presses, later.found[j], later.found[j].rank - 1)
}

// ## Ties

spec fn is_in_id_order(pieces: [(Text, Piece)]) -> Bool {
  every i in 0..pieces.size {
    every j in 0..i { pieces[j].0 < pieces[i].0 }
  }
}

pub proof fn saved_pieces_are_in_id_order(db: State) { claim is_in_id_order(db.pieces.entries()) }

spec fn wins_any_tie(a: Found, b: Found, presses: [Step]) -> Bool {
  score(a, presses) != score(b, presses)
    or slips_of(a, presses) < slips_of(b, presses)
    or (slips_of(a, presses) == slips_of(b, presses) and a.entry.id < b.entry.id)
}

pub proof fn a_tie_goes_to_fewer_slips_and_then_the_lower_id(
  pieces: [(Text, Piece)],
  presses: [Step],
  one: Results,
  i: Size,
  later: Results,
  j: Size,
) {
  require is_in_id_order(pieces)
  require is_some_page(one, pieces, presses) and i < one.found.size
  require is_some_page(later, pieces, presses) and j < later.found.size
  require is_above(one, i, later, j)
  claim wins_any_tie(one.found[i], later.found[j], presses)

  prove one.found[i].rank < later.found[j].rank
}
