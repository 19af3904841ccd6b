// Searching the catalog by a tune's ups and downs. `search` is proved to give the page that
// `is_page` describes, and the parts in finder/proofs prove what follows from that for a customer.
part finder/proofs/terms
part finder/proofs/listing
part finder/proofs/cards
part finder/proofs/order
part finder/proofs/long_shots

import ../share/contour { Step }
import ../share/notes { ThemeNotes }
import ./catalog { Entry, shows }
import ./ranking { Match }
import ./slips { Mark }
import ./state { Piece, State }

// `matches_first` is for a piece whose theme ran out before the presses did, with no slip.
pub type Verdict = exact | matches_first(presses: Int) | slipped(slips: Int)

// `theme` says which of the entry's themes matched, and `start` from which note, each from 0. The
// marks begin at that note.
pub data Found {
  entry: Entry,
  rank: Int,
  theme: Size,
  start: Size,
  verdict: Verdict,
  marks: List<Mark>,
}

// Long shots have pages of their own. They aren't dropped, since one slip can make the right piece
// one of them.
pub type Group = likely | long_shots

// One page of the `total` pieces in a group. Each group's pages are numbered from 1.
pub data Results {
  group: Group,
  found: List<Found>,
  total: Size,
  page: Size,
  page_count: Size,
  long_shot_count: Size,
}

const page_size = 6

// `presses` is written as it is in the address.
export query search(
  db: State,
  presses: Text,
  page: Int,
  group: Group = :likely,
) -> Results by anyone {
  claim succeeds and is_page(result, group, page, db.pieces.entries(), contour.read(presses))
  claim succeeds and every found in result.found {
    catalog.are_offers_for(found.entry.offers, db, found.entry.id)
  }

  steps = contour.read(presses)
  pieces = db.pieces.all().to_list()
  matches = ranking.search(steps, pieces.map(((_, piece)) => notes_of(piece)))

  likely_count = ranking.count_likely(matches)
  list = choose_list(group, likely_count, matches.size)
  shown = choose_page(list, page)

  var cards = List<Found>()
  for index in shown.from..shown.to {
    invariant cards.size == index - shown.from
    invariant every i, found in cards {
      found.rank == shown.from + i + 1
        and is_result_for(found, matches[shown.from + i], pieces, steps)
    }

    cards.push(card_for(db, pieces, matches[index], index + 1, steps))
  }

  Results {
    group: list.group,
    found: cards,
    total: list.total(),
    page: shown.number,
    page_count: shown.count,
    long_shot_count: matches.size - likely_count,
  }
}

fn notes_of(piece: Piece) -> List<ThemeNotes> { piece.themes().map(theme => theme.notes) }

// Each of these has the search's matches at `from..to`. A page is one of `count` in its list.
data MatchList { group: Group, from: Size, to: Size }
data Page { number: Size, count: Size, from: Size, to: Size }

fn MatchList.total(self) -> Size { @to - @from }

// Asking for long shots when there are none gives the likely pieces.
fn choose_list(asked: Group, likely_count: Size, match_count: Size) -> MatchList {
  if asked is :long_shots and likely_count < match_count {
    MatchList { group: :long_shots, from: likely_count, to: match_count }
  } else {
    MatchList { group: :likely, from: 0, to: likely_count }
  }
}

// Asking for a page that isn't there gives the nearest. An empty list has one empty page.
fn choose_page(list: MatchList, asked: Int) -> Page {
  count = max(1, list.total().ceil_div(page_size))
  number = asked.clamp(1, count)
  from = list.from + (number - 1) * page_size
  Page { number, count, from, to: min(from + page_size, list.to) }
}

fn card_for(db: State, pieces: [(Text, Piece)], best: Match, rank: Int, presses: [Step]) -> Found {
  Match { position, theme, start, .. } = best
  (id, piece) = pieces[position]
  Found {
    entry: catalog.entry_for(db, id),
    rank,
    theme,
    start,
    verdict: verdict_on(best, presses.size),
    marks: slips.explain(presses, contour.of(piece.themes()[theme].notes)[start..]),
  }
}

fn verdict_on(found: Match, press_count: Size) -> Verdict {
  if found.slips > 0 { return :slipped(found.slips) }
  if found.compared == press_count { :exact } else { :matches_first(found.compared) }
}

// ## What a page has to hold

// Whether `results` is the right answer to someone who asks for page `asked` of `group`.
spec fn is_page(
  results: Results,
  group: Group,
  asked: Int,
  pieces: [(Text, Piece)],
  presses: [Step],
) -> Bool {
  if not (ranking.search(presses, all_notes(pieces)) returns _) { return false }
  matches = ranking.search(presses, all_notes(pieces))
  if not (ranking.count_likely(matches) returns _) { return false }
  likely_count = ranking.count_likely(matches)
  from = if results.group is :likely { 0 } else { likely_count }
  to = if results.group is :likely { likely_count } else { matches.size }
  skipped = from + (results.page - 1) * page_size
  results.long_shot_count == matches.size - likely_count
    and (results.group is :long_shots) == (group is :long_shots and results.long_shot_count > 0)
    and results.total == to - from
    and results.page_count == max(1, pages_for(results.total))
    and results.page == min(max(asked, 1), results.page_count)
    and results.found.size == min(page_size, to - skipped)
    and every i, found in results.found {
      found.rank == skipped + i + 1 and is_result_for(found, matches[skipped + i], pieces, presses)
    }
}

spec fn pages_for(count: Int) -> Int { (count + page_size - 1) / page_size }

spec fn is_result_for(found: Found, best: Match, pieces: [(Text, Piece)], presses: [Step]) -> Bool {
  shows(found.entry, pieces[best.position])
    and found.theme == best.theme < found.entry.themes.size
    and found.start == best.start <= tune_of(found).size
    and slips.explains(found.marks, presses, tune_of(found)[found.start..])
    and is_fair(found.verdict, presses, tune_of(found)[found.start..])
}

// The contour of the theme that a result draws.
spec fn tune_of(found: Found) -> [Step] { contour.of(found.entry.themes[found.theme].notes) }

spec fn is_fair(verdict: Verdict, presses: [Step], tune: [Step]) -> Bool {
  slip_count = slips.fewest(presses, tune, 0, 0)
  match verdict {
    :exact => slip_count == 0 and presses.size <= tune.size
    :matches_first(count) => slip_count == 0 and count == tune.size < presses.size
    :slipped(count) => count == slip_count > 0
  }
}

spec fn all_notes(pieces: [(Text, Piece)]) -> [List<ThemeNotes>] {
  pieces.map(((_, piece)) => notes_of(piece))
}
