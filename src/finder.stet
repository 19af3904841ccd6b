// Searching the catalog by a tune's ups and downs.
import ../share/contour { Step }
import ../share/notes { ThemeNotes }
import ./catalog { Entry, shows }
import ./ranking { Match }
import ./slips { Mark }
import ./state { Piece, State }

// `matches_first` is for a piece whose theme ran out before the presses did, with no slip.
pub type Verdict = exact | matches_first(presses: Int) | slipped(slips: Int)

// `theme` says which of the entry's themes matched, and `start` from which note, each from 0. The
// marks begin at that note.
pub data Found {
  entry: Entry,
  rank: Int,
  theme: Size,
  start: Size,
  verdict: Verdict,
  marks: List<Mark>,
}

// Long shots have pages of their own. They aren't dropped, since one slip can make the right piece
// one of them.
pub type Group = likely | long_shots

// One page of the `total` pieces in a group. Each group's pages are numbered from 1.
pub data Results {
  group: Group,
  found: List<Found>,
  total: Size,
  page: Size,
  page_count: Size,
  long_shot_count: Size,
}

const page_size = 6

// `presses` is written as it is in the address. A page that's past the end gives the last one, and
// asking for long shots when there are none gives the likely pieces.
export query search(
  db: State,
  presses: Text,
  page: Int,
  group: Group = :likely,
) -> Results by anyone {
  claim succeeds and is_page(result, group, page, db.pieces.entries(), contour.read(presses))
  claim succeeds and every found in result.found {
    catalog.are_offers_for(found.entry.offers, db, found.entry.id)
  }

  steps = contour.read(presses)
  pieces = db.pieces.all().to_list()
  matches = ranking.search(steps, pieces.map(((_, piece)) => notes_of(piece)))

  likely_count = ranking.count_likely(matches)
  long_shot_count = matches.size - likely_count
  shown = if long_shot_count > 0 { group } else { Group.likely }
  (from, total) = if shown is :likely { (0, likely_count) } else { (likely_count, long_shot_count) }

  page_count = max(1, total.ceil_div(page_size))
  var results = Results {
    group: shown,
    found: [],
    total,
    page: page.clamp(1, page_count),
    page_count,
    long_shot_count,
  }

  first = from + (results.page - 1) * page_size
  for index in first..min(first + page_size, from + total) {
    invariant results.found.size == index - first
    invariant every i, found in results.found {
      found.rank == first + i + 1 and is_result_for(found, matches[first + i], pieces, steps)
    }

    Match { position, theme, start, .. } = matches[index]
    (id, piece) = pieces[position]
    results.found.push(Found {
      entry: catalog.entry_for(db, id),
      rank: index + 1,
      theme,
      start,
      verdict: verdict_on(matches[index], steps.size),
      marks: slips.explain(steps, contour.of(piece.themes()[theme].notes)[start..]),
    })
  }

  results
}

fn notes_of(piece: Piece) -> List<ThemeNotes> { piece.themes().map(theme => theme.notes) }

fn verdict_on(found: Match, press_count: Size) -> Verdict {
  if found.slips > 0 { return :slipped(found.slips) }
  if found.compared == press_count { :exact } else { :matches_first(found.compared) }
}

// ## What a page has to hold

// Whether `results` is the right answer to someone who asks for page `asked` of `group`.
spec fn is_page(
  results: Results,
  group: Group,
  asked: Int,
  pieces: [(Text, Piece)],
  presses: [Step],
) -> Bool {
  if not (ranking.search(presses, all_notes(pieces)) returns _) { return false }
  matches = ranking.search(presses, all_notes(pieces))
  if not (ranking.count_likely(matches) returns _) { return false }
  likely_count = ranking.count_likely(matches)
  from = if results.group is :likely { 0 } else { likely_count }
  to = if results.group is :likely { likely_count } else { matches.size }
  skipped = from + (results.page - 1) * page_size
  results.long_shot_count == matches.size - likely_count
    and (results.group is :long_shots) == (group is :long_shots and results.long_shot_count > 0)
    and results.total == to - from
    and results.page_count == max(1, pages_for(results.total))
    and results.page == min(max(asked, 1), results.page_count)
    and results.found.size == min(page_size, to - skipped)
    and every i, found in results.found {
      found.rank == skipped + i + 1 and is_result_for(found, matches[skipped + i], pieces, presses)
    }
}

spec fn pages_for(count: Int) -> Int { (count + page_size - 1) / page_size }

spec fn is_some_page(results: Results, pieces: [(Text, Piece)], presses: [Step]) -> Bool {
  is_page(results, results.group, results.page, pieces, presses)
}

spec fn is_result_for(found: Found, best: Match, pieces: [(Text, Piece)], presses: [Step]) -> Bool {
  shows(found.entry, pieces[best.position])
    and found.theme == best.theme < found.entry.themes.size
    and found.start == best.start <= tune_of(found).size
    and slips.explains(found.marks, presses, tune_of(found)[found.start..])
    and is_fair(found.verdict, presses, tune_of(found)[found.start..])
}

// The contour of the theme that a result draws.
spec fn tune_of(found: Found) -> [Step] { contour.of(found.entry.themes[found.theme].notes) }

spec fn is_fair(verdict: Verdict, presses: [Step], tune: [Step]) -> Bool {
  slip_count = slips.fewest(presses, tune, 0, 0)
  match verdict {
    :exact => slip_count == 0 and presses.size <= tune.size
    :matches_first(count) => slip_count == 0 and count == tune.size < presses.size
    :slipped(count) => count == slip_count > 0
  }
}

spec fn all_notes(pieces: [(Text, Piece)]) -> [List<ThemeNotes>] {
  pieces.map(((_, piece)) => notes_of(piece))
}

// Whether these are the answers to someone who asks for each page in turn, and then for each page
// of the long shots that the first page tells of.
spec fn are_all_pages(pages: [Results], pieces: [(Text, Piece)], presses: [Step]) -> Bool {
  first = pages.first() else return false
  pages.size == first.page_count + pages_for(first.long_shot_count)
    and is_page(first, :likely, 1, pieces, presses)
    and every i, page in pages {
      if i < first.page_count {
        is_page(page, :likely, i + 1, pieces, presses)
      } else {
        is_page(page, :long_shots, i + 1 - first.page_count, pieces, presses)
      }
    }
}

// Whether someone who reads every page comes to card `i` of `one` before card `j` of `later`.
spec fn is_above(one: Results, i: Size, later: Results, j: Size) -> Bool {
  if one.group != later.group { return one.group is :likely }
  one.page < later.page or (one.page == later.page and i < j)
}

// ## What follows for a customer

pub proof fn every_close_piece_is_on_a_page(
  pieces: [(Text, Piece)],
  presses: [Step],
  pages: [Results],
  position: Size,
) {
  require position < pieces.size and are_all_pages(pages, pieces, presses)
  require ranking.is_close_enough(presses, ranking.contours(notes_of(pieces[position].1)))
  claim any page in pages {
    any found in page.found { shows(found.entry, pieces[position]) }
  }

  matches = ranking.search(presses, all_notes(pieces))
  index = matches.find_where(it => it.position == position) else return
  if index < pages[0].total {
    prove shows(pages[index / page_size].found[index % page_size].entry, pieces[position])
  } else {
    // The long shots begin on a new page.
    (at, page) =
      (index - pages[0].total, pages[0].page_count + (index - pages[0].total) / page_size)
    prove shows(pages[page].found[at % page_size].entry, pieces[position])
  }
}

// `meant` is what a customer with a perfect ear would press for one theme of the piece at `right`,
// from its first note or from a later one where ten presses are compared.
pub proof fn one_mistake_leaves_the_piece_on_a_page(
  pieces: [(Text, Piece)],
  presses: [Step],
  meant: [Step],
  at: Size,
  pages: [Results],
  right: Size,
  theme: Size,
  start: Size,
) {
  require right < pieces.size and are_all_pages(pages, pieces, presses)
  require theme < pieces[right].1.themes().size

  spec tune = contour.of(pieces[right].1.themes()[theme].notes)

  require start == 0 or (presses.size >= 10 and tune.size - start >= 10)
  require slips.agree(meant, tune[start..], 0, 0)
  require presses == meant or slips.has_one_mistake(presses, meant, at)

  claim any page in pages {
    any found in page.found { shows(found.entry, pieces[right]) }
  }

  ranking.one_mistake_is_allowed(presses, meant, at, tune, start)
  every_close_piece_is_on_a_page(pieces, presses, pages, right)
}

pub proof fn only_close_pieces_are_on_a_page(
  pieces: [(Text, Piece)],
  presses: [Step],
  page: Results,
) {
  require is_some_page(page, pieces, presses)
  claim every found in page.found { ranking.is_allowed(presses, tune_of(found), found.start) }
}

// The result is the piece's best match, among all of its themes and all of their notes.
pub proof fn no_allowed_match_beats_the_one_shown(
  pieces: [(Text, Piece)],
  presses: [Step],
  page: Results,
  i: Size,
  theme: Size,
  start: Size,
) {
  require is_some_page(page, pieces, presses) and i < page.found.size

  spec found = page.found[i]

  require theme < found.entry.themes.size

  spec tune = contour.of(found.entry.themes[theme].notes)

  require ranking.is_allowed(presses, tune, start)

  claim score(found, presses) >= ranking.score_from(presses, tune, start)
  claim if score(found, presses) == ranking.score_from(presses, tune, start) {
    (slips_of(found, presses), found.theme, found.start)
      <= (ranking.slips_from(presses, tune, start), theme, start)
  }

  // The card shows the match that was kept as its piece's best.
  a_card_has_its_score(pieces, presses, found, found.rank - 1)
}

// `was` lists the piece at `position`, which has another theme in `later`. The other pieces may
// have changed in any way.
pub proof fn adding_a_theme_never_drops_a_piece_or_lowers_its_score(
  pieces: [(Text, Piece)],
  later: [(Text, Piece)],
  position: Size,
  presses: [Step],
  was: Results,
  i: Size,
  pages: [Results],
  now: Results,
  j: Size,
) {
  require position < pieces.size and position < later.size
  require later[position].1.adds_a_theme_to(pieces[position].1)
  require is_some_page(was, pieces, presses) and i < was.found.size
  require shows(was.found[i].entry, pieces[position]) and are_all_pages(pages, later, presses)
  require is_some_page(now, later, presses)
  claim any page in pages {
    any found in page.found { shows(found.entry, later[position]) }
  }

  claim if j < now.found.size and shows(now.found[j].entry, later[position]) {
    score(now.found[j], presses) >= score(was.found[i], presses)
  }

  // The match that it was listed by is still one of its matches.
  spec before = was.found[i]
  only_close_pieces_are_on_a_page(pieces, presses, was)
  prove later[position].1.themes()[before.theme].notes == before.entry.themes[before.theme].notes
  every_close_piece_is_on_a_page(later, presses, pages, position)
  if j < now.found.size and shows(now.found[j].entry, later[position]) {
    no_allowed_match_beats_the_one_shown(later, presses, now, j, before.theme, before.start)
  }
}

spec fn has_unique_ids(pieces: [(Text, Piece)]) -> Bool {
  every i in 0..pieces.size {
    every j in 0..i { pieces[i].0 != pieces[j].0 }
  }
}

pub proof fn saved_ids_are_unique(db: State) { claim has_unique_ids(db.pieces.entries()) }

pub proof fn no_piece_is_listed_twice(
  pieces: [(Text, Piece)],
  presses: [Step],
  one: Results,
  i: Size,
  other: Results,
  j: Size,
) {
  require has_unique_ids(pieces)
  require is_some_page(one, pieces, presses) and i < one.found.size
  require is_some_page(other, pieces, presses) and j < other.found.size
  claim if one.found[i].entry.id == other.found[j].entry.id {
    one.group == other.group and one.page == other.page and i == j
  }
}

pub proof fn a_piece_is_never_listed_below_a_lower_score(
  pieces: [(Text, Piece)],
  presses: [Step],
  one: Results,
  i: Size,
  later: Results,
  j: Size,
) {
  require is_some_page(one, pieces, presses) and i < one.found.size
  require is_some_page(later, pieces, presses) and j < later.found.size
  require is_above(one, i, later, j)
  claim score(one.found[i], presses) >= score(later.found[j], presses)

  // Whatever a slip costs, nothing may push down a theme that begins with all that was remembered.
  claim if later.found[j].verdict is :exact and later.found[j].start == 0 {
    one.found[i].verdict is :exact and one.found[i].start == 0
  }

  // A card's rank says which match it shows, and the matches are in order.
  a_card_has_its_score(pieces, presses, one.found[i], one.found[i].rank - 1)
  a_card_has_its_score(pieces, presses, later.found[j], later.found[j].rank - 1)
}

spec fn score(found: Found, presses: [Step]) -> Int {
  ranking.score_from(presses, tune_of(found), found.start)
}

spec fn slips_of(found: Found, presses: [Step]) -> Int {
  ranking.slips_from(presses, tune_of(found), found.start)
}

pub proof fn an_exact_match_begins_with_every_press(
  verdict: Verdict,
  presses: [Step],
  tune: [Step],
) {
  require is_fair(verdict, presses, tune)
  claim (verdict is :exact) == (presses.size <= tune.size and tune[..presses.size] == presses)

  slips.no_mistake_is_no_slip(presses, tune, 0, 0)
}

spec fn is_in_id_order(pieces: [(Text, Piece)]) -> Bool {
  every i in 0..pieces.size {
    every j in 0..i { pieces[j].0 < pieces[i].0 }
  }
}

pub proof fn saved_pieces_are_in_id_order(db: State) { claim is_in_id_order(db.pieces.entries()) }

pub proof fn a_tie_goes_to_fewer_slips_and_then_the_lower_id(
  pieces: [(Text, Piece)],
  presses: [Step],
  one: Results,
  i: Size,
  later: Results,
  j: Size,
) {
  require is_in_id_order(pieces)
  require is_some_page(one, pieces, presses) and i < one.found.size
  require is_some_page(later, pieces, presses) and j < later.found.size
  require is_above(one, i, later, j)
  claim wins_any_tie(one.found[i], later.found[j], presses)

  prove one.found[i].rank < later.found[j].rank
}

spec fn wins_any_tie(a: Found, b: Found, presses: [Step]) -> Bool {
  score(a, presses) != score(b, presses)
    or slips_of(a, presses) < slips_of(b, presses)
    or (slips_of(a, presses) == slips_of(b, presses) and a.entry.id < b.entry.id)
}

// Each theme may be moved to a key of its own. Titles and names may change too, since they can name
// a key.
pub proof fn key_never_affects_a_page(
  pieces: [(Text, Piece)],
  moved: [(Text, Piece)],
  presses: [Step],
  group: Group,
  asked: Int,
  was: Results,
  now: Results,
) {
  require moved.size == pieces.size
  require every i in 0..pieces.size {
    moved[i].0 == pieces[i].0
      and ranking.are_transposed(notes_of(pieces[i].1), notes_of(moved[i].1))
  }

  require is_page(was, group, asked, pieces, presses) and is_page(now, group, asked, moved, presses)
  claim now.group == was.group and now.long_shot_count == was.long_shot_count
  claim now.total == was.total and now.found.size == was.found.size
  claim every i, found in now.found {
    found.rank == was.found[i].rank and found.entry.id == was.found[i].entry.id
  }

  ranking.key_never_affects_rank(presses, all_notes(pieces), all_notes(moved))
}

// ## Long shots

// `first` is the page that a press leads to, so its first card is the best of the whole search.
pub proof fn a_long_shot_is_more_than_four_below_the_best(
  pieces: [(Text, Piece)],
  presses: [Step],
  first: Results,
  page: Results,
  i: Size,
) {
  require is_page(first, :likely, 1, pieces, presses)
  require is_some_page(page, pieces, presses) and i < page.found.size
  claim first.found.size > 0 and first.found[0].rank == 1
  claim (page.group is :long_shots)
    == (score(first.found[0], presses) - score(page.found[i], presses) > 4)

  matches = ranking.search(presses, all_notes(pieces))
  index = page.found[i].rank - 1
  a_card_has_its_score(pieces, presses, first.found[0], 0)
  a_card_has_its_score(pieces, presses, page.found[i], index)
  prove every other in matches { ranking.score_of(other) <= ranking.score_of(matches[0]) }
}

proof fn a_card_has_its_score(pieces: [(Text, Piece)], presses: [Step], found: Found, index: Int) {
  require ranking.search(presses, all_notes(pieces)) returns _

  spec matches = ranking.search(presses, all_notes(pieces))

  require 0 <= index < matches.size and is_result_for(found, matches[index], pieces, presses)

  claim score(found, presses) == ranking.score_of(matches[index])
}

pub proof fn a_search_that_finds_anything_shows_a_card(
  pieces: [(Text, Piece)],
  presses: [Step],
  page: Results,
  position: Size,
) {
  require position < pieces.size and is_some_page(page, pieces, presses)
  require ranking.is_close_enough(presses, ranking.contours(notes_of(pieces[position].1)))
  claim page.found.size > 0
}

// The heading's pages come first. This is about the one at `at`, and those before it.
pub proof fn the_heading_counts_its_cards_and_ranks_have_no_gap(
  pieces: [(Text, Piece)],
  presses: [Step],
  pages: [Results],
  at: Size,
) {
  require are_all_pages(pages, pieces, presses) and at < pages[0].page_count

  spec cards_before = pages[..at].sum(page => Int(page.found.size))

  claim every i, found in pages[at].found { found.rank == cards_before + i + 1 }
  claim if at == pages[0].page_count - 1 {
    every page in pages[..at + 1] { page.total == cards_before + pages[at].found.size }
  }

  if at > 0 {
    the_heading_counts_its_cards_and_ranks_have_no_gap(pieces, presses, pages, at - 1)
  }
}

pub proof fn no_presses_have_no_long_shots(
  pieces: [(Text, Piece)],
  presses: [Step],
  page: Results,
) {
  require presses.is_empty() and is_some_page(page, pieces, presses)
  claim page.long_shot_count == 0
}

// Whatever else is in the catalog, nobody has to open the long shots for a piece that has every
// press right, or that begins with them but for one slip.
pub proof fn a_good_match_is_never_a_long_shot(
  pieces: [(Text, Piece)],
  presses: [Step],
  page: Results,
  i: Size,
  theme: Size,
  start: Size,
) {
  require is_some_page(page, pieces, presses) and i < page.found.size
  require theme < page.found[i].entry.themes.size

  spec tune = contour.of(page.found[i].entry.themes[theme].notes)

  require start + presses.size <= tune.size and (start == 0 or presses.size >= 10)
  require ranking.slips_from(presses, tune, start) <= (if start == 0 { 1 } else { 0 })

  claim page.group is :likely

  no_allowed_match_beats_the_one_shown(pieces, presses, page, i, theme, start)
}
