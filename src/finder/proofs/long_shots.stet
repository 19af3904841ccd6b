// Which results are long shots, and which never are.
part of finder

// `first` is the page that a press leads to, so its first card is the best of the whole search.
pub proof fn a_long_shot_is_more_than_four_below_the_best(
  pieces: [(Text, Piece)],
  presses: [Step],
  first: Results,
  page: Results,
  i: Size,
) {
  require is_page(first, :likely, 1, pieces, presses)
  require is_some_page(page, pieces, presses) and i < page.found.size
  claim first.found.size > 0 and first.found[0].rank == 1
  claim (page.group is :long_shots)
    == (score(first.found[0], presses) - score(page.found[i], presses) > 4)

  matches = ranking.search(presses, all_notes(pieces))
  index = page.found[i].rank - 1
  a_card_has_its_score(pieces, presses, first.found[0], 0)
  a_card_has_its_score(pieces, presses, page.found[i], index)
  prove every other in matches { ranking.score_of(other) <= ranking.score_of(matches[0]) }
}

pub proof fn a_search_that_finds_anything_shows_a_card(
  pieces: [(Text, Piece)],
  presses: [Step],
  page: Results,
  position: Size,
) {
  require position < pieces.size and is_some_page(page, pieces, presses)
  require ranking.is_close_enough(presses, ranking.contours(notes_of(pieces[position].1)))
  claim page.found.size > 0
}

pub proof fn no_presses_have_no_long_shots(
  pieces: [(Text, Piece)],
  presses: [Step],
  page: Results,
) {
  require presses.is_empty() and is_some_page(page, pieces, presses)
  claim page.long_shot_count == 0
}

// Whatever else is in the catalog, nobody has to open the long shots for a piece that has every
// press right, or that begins with them but for one slip.
pub proof fn a_good_match_is_never_a_long_shot(
  pieces: [(Text, Piece)],
  presses: [Step],
  page: Results,
  i: Size,
  theme: Size,
  start: Size,
) {
  require is_some_page(page, pieces, presses) and i < page.found.size
  require theme < page.found[i].entry.themes.size

  spec tune = contour.of(page.found[i].entry.themes[theme].notes)

  require start + presses.size <= tune.size and (start == 0 or presses.size >= 10)
  require ranking.slips_from(presses, tune, start) <= (if start == 0 { 1 } else { 0 })

  claim page.group is :likely

  no_allowed_match_beats_the_one_shown(pieces, presses, page, i, theme, start)
}
