// Decides which pieces a search finds, and in what order. It's given only their openings, oldest
// first, so not even a title that names a key can move one.
import ../share/contour { Step }
import ../share/notes { Opening }
import ./slips

// `position` says which of the openings this is, and `compared` is how many presses it's long
// enough to be compared with.
pub data Match { position: Size, slips: Int, compared: Size }

fn Match.score(self) -> Int { @compared - 4 * @slips }

// The list is never cut short, since the right piece could be last among many that are as close.
pub fn search(presses: [Step], openings: [Opening]) -> List<Match> {
  claim every i in 1..result.size { comes_before(result[i - 1], result[i]) }

  rank(presses, openings.map(opening => contour.of(opening)))
}

// These claims leave just one possible result.
fn rank(presses: [Step], tunes: [List<Step>]) -> List<Match> {
  claim every found in result {
    found.position < tunes.size
      and found.slips == slips.fewest(presses, tunes[found.position], 0, 0)
      and found.compared == min(presses.size, tunes[found.position].size)
  }

  claim every i in 0..tunes.size {
    (any found in result { found.position == i }) == is_close_enough(presses, tunes[i])
  }

  claim every i in 0..result.size {
    every j in i + 1..result.size {
      result[i].position != result[j].position and comes_before(result[i], result[j])
    }
  }

  var matches = List<Match>()
  for position, tune in tunes {
    invariant every found in matches { found.position < position }
    invariant every i in 0..matches.size {
      every j in i + 1..matches.size { matches[i].position < matches[j].position }
    }

    found = Match {
      position,
      slips: slips.count(presses, tune),
      compared: min(presses.size, tune.size),
    }

    if found.slips <= slips_allowed(found.compared) { matches.push(found) }
  }

  matches.sort_by(found => (-found.score(), found.slips))
  matches
}

fn slips_allowed(compared: Size) -> Int { max(1, compared / 5) }

// One slip is always allowed, and more if there are five presses to compare for each.
pub spec fn is_close_enough(presses: [Step], tune: [Step]) -> Bool {
  slip_count = slips.fewest(presses, tune, 0, 0)
  slip_count <= 1 or (5 * slip_count <= presses.size and 5 * slip_count <= tune.size)
}

// The higher score comes first, then fewer slips, and then the older piece.
spec fn comes_before(a: Match, b: Match) -> Bool {
  (score_a, score_b) = (a.compared - 4 * a.slips, b.compared - 4 * b.slips)
  if score_a != score_b { return score_a > score_b }
  if a.slips != b.slips { return a.slips < b.slips }
  a.position < b.position
}

// Each piece may be moved to a key of its own.
pub proof fn key_never_affects_rank(presses: [Step], openings: [Opening], moved: [Opening]) {
  require moved.size == openings.size
  require every i in 0..openings.size { contour.is_transposed(openings[i], moved[i]) }
  claim search(presses, moved) == search(presses, openings)

  // Each piece keeps its contour, and a search sees nothing else.
  prove every i in 0..openings.size { contour.of(moved[i]) == contour.of(openings[i]) } by {
    contour.ignores_key(openings[i], moved[i])  // Every note moves by as much.
  }
}

// `meant` is what a customer with a perfect ear would press for the piece at `right`.
pub proof fn one_mistake_never_drops_the_piece(
  presses: [Step],
  meant: [Step],
  at: Size,
  openings: [Opening],
  right: Size,
) {
  require right < openings.size and slips.agree(meant, contour.of(openings[right]), 0, 0)
  require presses == meant or slips.has_one_mistake(presses, meant, at)
  claim any found in search(presses, openings) { found.position == right }

  tune = contour.of(openings[right])
  if presses == meant {
    slips.no_mistake_is_no_slip(presses, tune, 0, 0)
  } else {
    slips.one_mistake_is_one_slip(presses, meant, at, tune)
  }
}
