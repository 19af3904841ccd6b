// Searching the catalog by a tune's ups and downs. `search` is proved to give the page that
// `is_page` describes, and the parts in finder/proofs prove what follows from that for a customer.
part finder/proofs/terms
part finder/proofs/listing
part finder/proofs/cards
part finder/proofs/order
part finder/proofs/long_shots

import ../share/contour { Step }
import ../share/notes { ThemeNotes }
import ./catalog { Entry, shows }
import ./ranking { Match }
import ./slips { Mark }
import ./state { Piece, State }

// `matches_first` is for a piece whose theme ran out before the presses did, with no slip.
pub type Verdict = exact | matches_first(presses: Int) | slipped(slips: Int)

// `theme` says which of the entry's themes matched, and `start` from which note, each from 0. The
// marks begin at that note.
pub data Found {
  entry: Entry,
  rank: Int,
  theme: Size,
  start: Size,
  verdict: Verdict,
  marks: List<Mark>,
}

// Long shots have pages of their own. They aren't dropped, since one slip can make the right piece
// one of them.
pub type Group = likely | long_shots

// One page of the `total` pieces in a group. Each group's pages are numbered from 1.
pub data Results {
  group: Group,
  found: List<Found>,
  total: Size,
  page: Size,
  page_count: Size,
  long_shot_count: Size,
}

const page_size = 6

// `presses` is written as it is in the address. A page that's past the end gives the last one, and
// asking for long shots when there are none gives the likely pieces.
export query search(
  db: State,
  presses: Text,
  page: Int,
  group: Group = :likely,
) -> Results by anyone {
  claim succeeds and is_page(result, group, page, db.pieces.entries(), contour.read(presses))
  claim succeeds and every found in result.found {
    catalog.are_offers_for(found.entry.offers, db, found.entry.id)
  }

  steps = contour.read(presses)
  pieces = db.pieces.all().to_list()
  matches = ranking.search(steps, pieces.map(((_, piece)) => notes_of(piece)))

  likely_count = ranking.count_likely(matches)
  long_shot_count = matches.size - likely_count
  shown = if long_shot_count > 0 { group } else { Group.likely }
  (from, total) = if shown is :likely { (0, likely_count) } else { (likely_count, long_shot_count) }

  page_count = max(1, total.ceil_div(page_size))
  var results = Results {
    group: shown,
    found: [],
    total,
    page: page.clamp(1, page_count),
    page_count,
    long_shot_count,
  }

  first = from + (results.page - 1) * page_size
  for index in first..min(first + page_size, from + total) {
    invariant results.found.size == index - first
    invariant every i, found in results.found {
      found.rank == first + i + 1 and is_result_for(found, matches[first + i], pieces, steps)
    }

    Match { position, theme, start, .. } = matches[index]
    (id, piece) = pieces[position]
    results.found.push(Found {
      entry: catalog.entry_for(db, id),
      rank: index + 1,
      theme,
      start,
      verdict: verdict_on(matches[index], steps.size),
      marks: slips.explain(steps, contour.of(piece.themes()[theme].notes)[start..]),
    })
  }

  results
}

fn notes_of(piece: Piece) -> List<ThemeNotes> { piece.themes().map(theme => theme.notes) }

fn verdict_on(found: Match, press_count: Size) -> Verdict {
  if found.slips > 0 { return :slipped(found.slips) }
  if found.compared == press_count { :exact } else { :matches_first(found.compared) }
}

// ## What a page has to hold

// Whether `results` is the right answer to someone who asks for page `asked` of `group`.
spec fn is_page(
  results: Results,
  group: Group,
  asked: Int,
  pieces: [(Text, Piece)],
  presses: [Step],
) -> Bool {
  if not (ranking.search(presses, all_notes(pieces)) returns _) { return false }
  matches = ranking.search(presses, all_notes(pieces))
  if not (ranking.count_likely(matches) returns _) { return false }
  likely_count = ranking.count_likely(matches)
  from = if results.group is :likely { 0 } else { likely_count }
  to = if results.group is :likely { likely_count } else { matches.size }
  skipped = from + (results.page - 1) * page_size
  results.long_shot_count == matches.size - likely_count
    and (results.group is :long_shots) == (group is :long_shots and results.long_shot_count > 0)
    and results.total == to - from
    and results.page_count == max(1, pages_for(results.total))
    and results.page == min(max(asked, 1), results.page_count)
    and results.found.size == min(page_size, to - skipped)
    and every i, found in results.found {
      found.rank == skipped + i + 1 and is_result_for(found, matches[skipped + i], pieces, presses)
    }
}

spec fn pages_for(count: Int) -> Int { (count + page_size - 1) / page_size }

spec fn is_result_for(found: Found, best: Match, pieces: [(Text, Piece)], presses: [Step]) -> Bool {
  shows(found.entry, pieces[best.position])
    and found.theme == best.theme < found.entry.themes.size
    and found.start == best.start <= tune_of(found).size
    and slips.explains(found.marks, presses, tune_of(found)[found.start..])
    and is_fair(found.verdict, presses, tune_of(found)[found.start..])
}

// The contour of the theme that a result draws.
spec fn tune_of(found: Found) -> [Step] { contour.of(found.entry.themes[found.theme].notes) }

spec fn is_fair(verdict: Verdict, presses: [Step], tune: [Step]) -> Bool {
  slip_count = slips.fewest(presses, tune, 0, 0)
  match verdict {
    :exact => slip_count == 0 and presses.size <= tune.size
    :matches_first(count) => slip_count == 0 and count == tune.size < presses.size
    :slipped(count) => count == slip_count > 0
  }
}

spec fn all_notes(pieces: [(Text, Piece)]) -> [List<ThemeNotes>] {
  pieces.map(((_, piece)) => notes_of(piece))
}
