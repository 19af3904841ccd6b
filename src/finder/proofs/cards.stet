// Which match a card shows, and what it calls that match.
part of finder

// The result is the piece's best match, among all of its themes and all of their notes.
pub proof fn no_allowed_match_beats_the_one_shown(
  pieces: [(Text, Piece)],
  presses: [Step],
  page: Results,
  i: Size,
  theme: Size,
  start: Size,
) {
  require is_some_page(page, pieces, presses) and i < page.found.size

  spec found = page.found[i]

  require theme < found.entry.themes.size

  spec tune = contour.of(found.entry.themes[theme].notes)

  require ranking.is_allowed(presses, tune, start)

  claim score(found, presses) >= ranking.score_from(presses, tune, start)
  claim if score(found, presses) == ranking.score_from(presses, tune, start) {
    (slips_of(found, presses), found.theme, found.start)
      <= (ranking.slips_from(presses, tune, start), theme, start)
  }

  // The card shows the match that was kept as its piece's best.
  a_card_has_its_score(pieces, presses, found, found.rank - 1)
}

pub proof fn an_exact_match_begins_with_every_press(
  verdict: Verdict,
  presses: [Step],
  tune: [Step],
) {
  require is_fair(verdict, presses, tune)
  claim (verdict is :exact) == (presses.size <= tune.size and tune[..presses.size] == presses)

  slips.no_mistake_is_no_slip(presses, tune, 0, 0)
}
