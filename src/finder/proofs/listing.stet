// Which pieces a search lists: each that's close enough, just once, and no other.
part of finder

pub proof fn every_close_piece_is_on_a_page(
  pieces: [(Text, Piece)],
  presses: [Step],
  pages: [Results],
  position: Size,
) {
  require position < pieces.size and are_all_pages(pages, pieces, presses)
  require ranking.is_close_enough(presses, ranking.contours(notes_of(pieces[position].1)))
  claim any page in pages {
    any found in page.found { shows(found.entry, pieces[position]) }
  }

  matches = ranking.search(presses, all_notes(pieces))
  index = matches.find_where(it => it.position == position) else return
  if index < pages[0].total {
    prove shows(pages[index / page_size].found[index % page_size].entry, pieces[position])
  } else {
    // The long shots begin on a new page.
    (at, page) =
      (index - pages[0].total, pages[0].page_count + (index - pages[0].total) / page_size)
    prove shows(pages[page].found[at % page_size].entry, pieces[position])
  }
}

pub proof fn only_close_pieces_are_on_a_page(
  pieces: [(Text, Piece)],
  presses: [Step],
  page: Results,
) {
  require is_some_page(page, pieces, presses)
  claim every found in page.found { ranking.is_allowed(presses, tune_of(found), found.start) }
}

// `meant` is what a customer with a perfect ear would press for one theme of the piece at `right`,
// from its first note or from a later one where ten presses are compared.
pub proof fn one_mistake_leaves_the_piece_on_a_page(
  pieces: [(Text, Piece)],
  presses: [Step],
  meant: [Step],
  at: Size,
  pages: [Results],
  right: Size,
  theme: Size,
  start: Size,
) {
  require right < pieces.size and are_all_pages(pages, pieces, presses)
  require theme < pieces[right].1.themes().size

  spec tune = contour.of(pieces[right].1.themes()[theme].notes)

  require start == 0 or (presses.size >= 10 and tune.size - start >= 10)
  require slips.agree(meant, tune[start..], 0, 0)
  require presses == meant or slips.has_one_mistake(presses, meant, at)

  claim any page in pages {
    any found in page.found { shows(found.entry, pieces[right]) }
  }

  ranking.one_mistake_is_allowed(presses, meant, at, tune, start)
  every_close_piece_is_on_a_page(pieces, presses, pages, right)
}

// `was` lists the piece at `position`, which has another theme in `later`. The other pieces may
// have changed in any way.
pub proof fn adding_a_theme_never_drops_a_piece_or_lowers_its_score(
  pieces: [(Text, Piece)],
  later: [(Text, Piece)],
  position: Size,
  presses: [Step],
  was: Results,
  i: Size,
  pages: [Results],
  now: Results,
  j: Size,
) {
  require position < pieces.size and position < later.size
  require later[position].1.adds_a_theme_to(pieces[position].1)
  require is_some_page(was, pieces, presses) and i < was.found.size
  require shows(was.found[i].entry, pieces[position]) and are_all_pages(pages, later, presses)
  require is_some_page(now, later, presses)
  claim any page in pages {
    any found in page.found { shows(found.entry, later[position]) }
  }

  claim if j < now.found.size and shows(now.found[j].entry, later[position]) {
    score(now.found[j], presses) >= score(was.found[i], presses)
  }

  // The match that it was listed by is still one of its matches.
  spec before = was.found[i]
  only_close_pieces_are_on_a_page(pieces, presses, was)
  prove later[position].1.themes()[before.theme].notes == before.entry.themes[before.theme].notes
  every_close_piece_is_on_a_page(later, presses, pages, position)
  if j < now.found.size and shows(now.found[j].entry, later[position]) {
    no_allowed_match_beats_the_one_shown(later, presses, now, j, before.theme, before.start)
  }
}

// ## Each is counted once

spec fn has_unique_ids(pieces: [(Text, Piece)]) -> Bool {
  every i in 0..pieces.size {
    every j in 0..i { pieces[i].0 != pieces[j].0 }
  }
}

pub proof fn saved_ids_are_unique(db: State) { claim has_unique_ids(db.pieces.entries()) }

pub proof fn no_piece_is_listed_twice(
  pieces: [(Text, Piece)],
  presses: [Step],
  one: Results,
  i: Size,
  other: Results,
  j: Size,
) {
  require has_unique_ids(pieces)
  require is_some_page(one, pieces, presses) and i < one.found.size
  require is_some_page(other, pieces, presses) and j < other.found.size
  claim if one.found[i].entry.id == other.found[j].entry.id {
    one.group == other.group and one.page == other.page and i == j
  }
}

// The heading's pages come first. This is about the one at `at`, and those before it.
pub proof fn the_heading_counts_its_cards_and_ranks_have_no_gap(
  pieces: [(Text, Piece)],
  presses: [Step],
  pages: [Results],
  at: Size,
) {
  require are_all_pages(pages, pieces, presses) and at < pages[0].page_count

  spec cards_before = pages[..at].sum(page => Int(page.found.size))

  claim every i, found in pages[at].found { found.rank == cards_before + i + 1 }
  claim if at == pages[0].page_count - 1 {
    every page in pages[..at + 1] { page.total == cards_before + pages[at].found.size }
  }

  if at > 0 {
    the_heading_counts_its_cards_and_ranks_have_no_gap(pieces, presses, pages, at - 1)
  }
}
