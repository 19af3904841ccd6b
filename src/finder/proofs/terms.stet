// The words that the other proofs are stated in, and a lemma that several of them use.
part of finder

// ## Pages

spec fn is_some_page(results: Results, pieces: [(Text, Piece)], presses: [Step]) -> Bool {
  is_page(results, results.group, results.page, pieces, presses)
}

// Whether these are the answers to someone who asks for each page in turn, and then for each page
// of the long shots that the first page tells of.
spec fn are_all_pages(pages: [Results], pieces: [(Text, Piece)], presses: [Step]) -> Bool {
  first = pages.first() else return false
  pages.size == first.page_count + pages_for(first.long_shot_count)
    and is_page(first, :likely, 1, pieces, presses)
    and every i, page in pages {
      if i < first.page_count {
        is_page(page, :likely, i + 1, pieces, presses)
      } else {
        is_page(page, :long_shots, i + 1 - first.page_count, pieces, presses)
      }
    }
}

// Whether someone who reads every page comes to card `i` of `one` before card `j` of `later`.
spec fn is_above(one: Results, i: Size, later: Results, j: Size) -> Bool {
  if one.group != later.group { return one.group is :likely }
  one.page < later.page or (one.page == later.page and i < j)
}

// ## Scores

spec fn score(found: Found, presses: [Step]) -> Int {
  ranking.score_from(presses, tune_of(found), found.start)
}

spec fn slips_of(found: Found, presses: [Step]) -> Int {
  ranking.slips_from(presses, tune_of(found), found.start)
}

// This lets a proof about cards use what ranking.stet proves about matches.
proof fn a_card_has_its_score(pieces: [(Text, Piece)], presses: [Step], found: Found, index: Int) {
  require ranking.search(presses, all_notes(pieces)) returns _

  spec matches = ranking.search(presses, all_notes(pieces))

  require 0 <= index < matches.size and is_result_for(found, matches[index], pieces, presses)

  claim score(found, presses) == ranking.score_of(matches[index])
}
