// Decides which pieces a search finds, and in what order. It's given only the notes of their
// themes, oldest piece first, so not even a title that names a key can move one.
import ../share/contour { Step, min_presses_from_middle }
import ../share/notes { ThemeNotes }
import ./slips

// `position` says which of the pieces this is, `theme` which of its themes, and `start` which note
// of that, each from 0. `compared` is how many presses the rest of the theme is long enough for.
pub data Match { position: Size, theme: Size, start: Size, slips: Int, compared: Size }

fn Match.score(self) -> Int {
  @compared - 4 * @slips - (if @start == 0 { 0 } else { 3 })
}

// A theme has so many later notes that a loose match from one of them could be chance.
fn Match.is_close(self) -> Bool {
  if @start == 0 { return @slips <= max(1, @compared / 5) }
  @compared >= min_presses_from_middle and @slips <= @compared / 7
}

fn Match.sort_key(self) -> (Int, Int) { (-@score(), @slips) }

// The list is never cut short, since the right piece could be last among many that are as close.
pub fn search(presses: [Step], pieces: [List<ThemeNotes>]) -> List<Match> {
  claim every i in 1..result.size { comes_before(result[i - 1], result[i]) }
  claim every i in 0..pieces.size {
    (any found in result { found.position == i }) == is_close_enough(presses, contours(pieces[i]))
  }

  rank(presses, pieces.map(themes => contours(themes)))
}

pub fn contours(themes: [ThemeNotes]) -> List<List<Step>> {
  claim result.size == themes.size
  claim every i in 0..themes.size { result[i] == contour.of(themes[i]) }

  themes.map(theme => contour.of(theme))
}

// These claims leave just one possible result.
fn rank(presses: [Step], pieces: [List<List<Step>>]) -> List<Match> {
  claim every found in result {
    found.position < pieces.size and is_best(found, presses, pieces[found.position])
  }

  claim every i in 0..pieces.size {
    (any found in result { found.position == i }) == is_close_enough(presses, pieces[i])
  }

  claim every i in 0..result.size {
    every j in i + 1..result.size {
      result[i].position != result[j].position and comes_before(result[i], result[j])
    }
  }

  var matches = List<Match>()
  for position, tunes in pieces {
    invariant every found in matches { found.position < position }
    invariant every i in 0..matches.size {
      every j in i + 1..matches.size { matches[i].position < matches[j].position }
    }

    if best_match(presses, tunes, position) is some(found) { matches.push(found) }
  }

  matches.sort_by(found => found.sort_key())
  matches
}

fn best_match(presses: [Step], tunes: [List<Step>], position: Size) -> Match? {
  claim (result is not none) == is_close_enough(presses, tunes)
  claim if result is some(found) {
    found.position == position and is_best(found, presses, tunes)
  }

  var best: Match? = none
  for theme, tune in tunes {
    for start, slip_count in slips.count_from_each_note(presses, tune) {
      invariant if best is some(it) {
        it.position == position
          and (it.theme < theme or (it.theme == theme and it.start < start))
          and is_counted(it, presses, tunes)
      }

      invariant every t in 0..theme {
        every s in 0..=tunes[t].size { holds_off(best, presses, tunes[t], t, s) }
      }

      invariant every s in 0..start { holds_off(best, presses, tune, theme, s) }

      compared = min(presses.size, tune.size - start)
      found = Match { position, theme, start, slips: slip_count, compared }
      if not found.is_close() { continue }
      if best is some(earlier) and earlier.sort_key() <= found.sort_key() { continue }
      best = found
    }
  }

  best
}

// A result that scores more than this below the best is a long shot.
const likely_margin = 4

// Given what a search found, says how many come before its long shots.
pub fn count_likely(matches: [Match]) -> Size {
  claim min(1, matches.size) <= result <= matches.size
  claim if is_in_order(matches) {
    every i, found in matches { (i >= result) == is_long_shot(found, matches) }
  }

  best = matches.first() else return 0
  matches.find_where(found => found.score() < best.score() - likely_margin) else matches.size
}

// ## The rules, as the shop gives them
// A match is counted as if its theme began at `start`.

pub spec fn slips_from(presses: [Step], tune: [Step], start: Int) -> Int {
  slips.fewest(presses, tune[start..], 0, 0)
}

pub spec fn compared_from(presses: [Step], tune: [Step], start: Int) -> Int {
  min(presses.size, tune.size - start)
}

pub spec fn score_from(presses: [Step], tune: [Step], start: Int) -> Int {
  evidence = compared_from(presses, tune, start) - 4 * slips_from(presses, tune, start)
  if start > 0 { evidence - 3 } else { evidence }
}

// From the first note one slip is always allowed, and more if five presses are compared for each.
// From a later one it takes ten presses, and seven for each slip.
pub spec fn is_allowed(presses: [Step], tune: [Step], start: Int) -> Bool {
  if not (0 <= start <= tune.size) { return false }
  (slip_count, compared) = (slips_from(presses, tune, start), compared_from(presses, tune, start))
  if start == 0 { return slip_count <= 1 or 5 * slip_count <= compared }
  compared >= 10 and 7 * slip_count <= compared
}

pub spec fn is_close_enough(presses: [Step], tunes: [List<Step>]) -> Bool {
  any theme in 0..tunes.size {
    any start in 0..=tunes[theme].size { is_allowed(presses, tunes[theme], start) }
  }
}

// Whether `found` is an allowed match, counted rightly, and the piece has no better one.
pub spec fn is_best(found: Match, presses: [Step], tunes: [List<Step>]) -> Bool {
  is_counted(found, presses, tunes) and every theme in 0..tunes.size {
    every start in 0..=tunes[theme].size { holds_off(found, presses, tunes[theme], theme, start) }
  }
}

spec fn is_counted(found: Match, presses: [Step], tunes: [List<Step>]) -> Bool {
  found.theme < tunes.size
    and is_allowed(presses, tunes[found.theme], found.start)
    and found.slips == slips_from(presses, tunes[found.theme], found.start)
    and found.compared == compared_from(presses, tunes[found.theme], found.start)
}

// Within a piece the higher score wins, then fewer slips, the earlier theme and the earlier note.
spec fn holds_off(best: Match?, presses: [Step], tune: [Step], theme: Int, start: Int) -> Bool {
  if not is_allowed(presses, tune, start) { return true }
  found = best else return false
  (score, slip_count) = (score_from(presses, tune, start), slips_from(presses, tune, start))
  if score_of(found) != score { return score_of(found) > score }
  if found.slips != slip_count { return found.slips < slip_count }
  if found.theme != theme { found.theme < theme } else { found.start <= start }
}

// Between pieces the higher score comes first, then fewer slips, and then the older piece.
spec fn comes_before(a: Match, b: Match) -> Bool {
  if score_of(a) != score_of(b) { return score_of(a) > score_of(b) }
  if a.slips != b.slips { return a.slips < b.slips }
  a.position < b.position
}

spec fn is_in_order(matches: [Match]) -> Bool {
  every i in 0..matches.size {
    every j in i + 1..matches.size { comes_before(matches[i], matches[j]) }
  }
}

spec fn is_long_shot(found: Match, matches: [Match]) -> Bool {
  any other in matches { score_of(other) - score_of(found) > 4 }
}

pub spec fn score_of(found: Match) -> Int {
  evidence = found.compared - 4 * found.slips
  if found.start > 0 { evidence - 3 } else { evidence }
}

// ## What follows from them

// Whether each theme of a piece has been moved to a key of its own.
pub spec fn are_transposed(themes: [ThemeNotes], moved: [ThemeNotes]) -> Bool {
  moved.size == themes.size
    and every i in 0..themes.size { contour.is_transposed(themes[i], moved[i]) }
}

pub proof fn key_never_affects_rank(
  presses: [Step],
  pieces: [List<ThemeNotes>],
  moved: [List<ThemeNotes>],
) {
  require moved.size == pieces.size
  require every i in 0..pieces.size { are_transposed(pieces[i], moved[i]) }
  claim search(presses, moved) == search(presses, pieces)

  // Each theme keeps its contour, and a search sees nothing else.
  prove every i in 0..pieces.size { contours(moved[i]) == contours(pieces[i]) } by {
    prove every j in 0..pieces[i].size { contour.of(moved[i][j]) == contour.of(pieces[i][j]) } by {
      contour.ignores_key(pieces[i][j], moved[i][j])  // Every note moves by as much.
    }
  }
}

// `meant` is what a customer with a perfect ear would press for `tune`, from its note at `start`.
pub proof fn one_mistake_is_allowed(
  presses: [Step],
  meant: [Step],
  at: Size,
  tune: [Step],
  start: Size,
) {
  require start == 0 or (presses.size >= 10 and tune.size - start >= 10)
  require slips.agree(meant, tune[start..], 0, 0)
  require presses == meant or slips.has_one_mistake(presses, meant, at)
  claim is_allowed(presses, tune, start)

  if presses == meant {
    slips.no_mistake_is_no_slip(presses, tune[start..], 0, 0)
  } else {
    slips.one_mistake_is_one_slip(presses, meant, at, tune[start..])
  }
}
