import random
import ../share/notation

fn order(presses: Str, tunes: [Str]) -> List<Size> {
  rank(contour.read(presses), tunes.map(tune => [contour.read(tune)])).map(found => found.position)
}

test "closer tunes come first, and distant ones are left out" {
  expect order("UUDDSUUDDS", ["UUDSSUUSDS", "DDUUSDDUUS", "UUDDSUUSDS", "UUDDSUUDDS"]) == [3, 2, 0]
}

test "of tunes with as many slips, the one checked further comes first, and then the older" {
  expect order("UDUDUDUDU", ["UDUDUDU", "UDUDUDUDU", "UDUDUDUDUDUD"]) == [1, 2, 0]
}

test "a slip costs as much as four presses, and fewer slips win a tie" {
  with_a_slip = "UUUDUUUUUUUU"  // Its score is 12 - 4.
  expect order("U".repeat(12), ["UUUUUUU", with_a_slip]) == [1, 0]
  expect order("U".repeat(12), [with_a_slip, "UUUUUUUU"]) == [1, 0]
}

test "a second slip is only allowed from ten presses on" {
  expect order("UDUUUDUUU", ["UUUUUUUUUUUU"]).is_empty()
  expect order("UDUUUDUUUU", ["UUUUUUUUUUUU"]) == [0]
}

test "a third slip is only allowed from fifteen presses on" {
  expect order("UDUUUDUUUDUUUU", ["U".repeat(20)]).is_empty()
  expect order("UDUUUDUUUDUUUUU", ["U".repeat(20)]) == [0]
}

test "pressing on past a short theme earns it no more slips" {
  expect order("UDUUUDUUUUUUUUU", ["UUUUUUU"]).is_empty()
}

test "no presses find everything, and an empty shop has nothing to find" {
  expect order("", ["UUU", "DDD"]) == [0, 1]
  expect order("UD", []).is_empty()
}

test "the same tune in three keys matches equally well" {
  in_keys = [
    "C4 C4 G4 G4 A4 A4 G4 F4",
    "F#5 F#5 C#6 C#6 D#6 D#6 C#6 B5",
    "Gb2 F#2 Db3 C#3 Eb3 Eb3 Db3 Cb3",
  ]
  matches = search(contour.read("SUSDSDD"), in_keys.map(text => [notation.read_theme_notes(text)]))
  expect matches.map(found => (found.position, found.slips)) == [(0, 1), (1, 1), (2, 1)]
}

// ## Later themes and later notes

// Gives the theme, the starting note and the score by which a piece is listed, counting from 1.
fn best(presses: Str, tunes: [Str]) -> (Int, Int, Int)? {
  found = try best_match(contour.read(presses), tunes.map(contour.read), 0)
  (found.theme + 1, found.start + 1, found.score())
}

test "a later note needs ten presses compared, and scores three less" {
  expect best("U".repeat(10), ["DDD{"U".repeat(10)}"]) == (1, 4, 7)
  expect best("U".repeat(9), ["DDD{"U".repeat(20)}"]) is none
  expect best("U".repeat(20), ["DDDDDDD{"U".repeat(8)}"]) is none
}

test "a later note is allowed one slip for each full seven presses compared" {
  tune = "SSSSSS{"U".repeat(30)}"
  expect best("UUUDUUUUUU", [tune]) == (1, 7, 3)
  expect best("UUUDUUUDUUUUU", [tune]) is none
  expect best("UUUDUUUDUUUUUU", [tune]) == (1, 7, 3)
  expect best("UUUDUUUDUUUDUUUUUUUU", [tune]) is none
  expect best("UUUDUUUDUUUDUUUUUUUUU", [tune]) == (1, 7, 6)
}

test "a match never runs on into the next theme" {
  expect best("UUUUUUDDDDDD", ["SSSSUUUUUU", "DDDDDDSSSS"]) is none
  expect best("UUUUUUUDDDDD", ["UUUUUUU", "DDDDDDD"]) == (1, 1, 7)
}

test "a piece's best match has the highest score, then fewer slips, and then is the earliest" {
  (presses, later) = ("U".repeat(12), "SSS{"U".repeat(14)}")
  expect best(presses, [later, "U".repeat(10)]) == (2, 1, 10)
  expect best(presses, ["UUUDUUUUUUUU", "U".repeat(8)]) == (2, 1, 8)
  expect best(presses, [later, "U".repeat(9)]) == (1, 4, 9)
  expect best(presses, ["U".repeat(9), later]) == (1, 1, 9)
}

test "a match that isn't allowed doesn't hide one with a lower score that is" {
  expect best("UUUDUUUUU", ["SSSUUUDUUUUU", "UUUUUUU"]) == (2, 1, 3)
}

test "Greensleeves and Ode to Joy get the scores that the shop worked out by hand" {
  (greensleeves, ode) = (["UUUUDDDDUUUDSDUUDD", "SDDDDDUUUDSDUUDD"], ["SUUSDDDDSUUSDS"])
  expect best("SDDDDDUUUD", greensleeves) == (2, 1, 10)
  expect best("DDDDUUUDSDUU", greensleeves) == (1, 5, 9)
  expect best("DDDDDUUUDSDU", greensleeves) == (2, 2, 9)
  expect best(each("DDDDSUUSDS", "DDDDSUUSDSSUU"), ode) == (1, 5, 7)
  expect best("USDDDDSUUSDS", ode) == (1, 3, 9)
  expect best(each("USDDUDSUUSDS", "USDDDDSUDUSDS"), ode) == (1, 3, 5)
  expect best("USDDDSUUSDS", ode) == (1, 3, 4)
}

// ## Long shots

fn likely_count(presses: Str, tunes: [Str]) -> Size {
  count_likely(rank(contour.read(presses), tunes.map(tune => [contour.read(tune)])))
}

// Gives a tune that's all ups, which scores its length if there are that many presses of Up.
fn ups(count: Int) -> Text { "U".repeat(count) }

test "four below the best is likely, and five below is a long shot" {
  expect likely_count(ups(12), [ups(8), ups(12)]) == 2
  expect likely_count(ups(12), [ups(7), ups(12)]) == 1
}

test "a long shot is measured from the best, and not from the result above it" {
  expect likely_count(ups(13), [ups(7), ups(10), ups(13)]) == 2
}

test "there are no long shots in a tie, however low, or with no presses or no results" {
  expect likely_count("U", ["DDDDDDD", "SSSSSSS"]) == 2
  expect likely_count("", [ups(7), ups(39)]) == 2
  expect likely_count("UD", []) == 0
}

// ## Against a plain model, which tries every start by itself

// The usual table of edit distances, in which either side may stop at the other's end.
fn plain_slips(presses: [Step], tune: [Step]) -> Int {
  var row = List.filled_by(tune.size + 1, j => Int(j)), least: Int = tune.size
  for i, press in presses {
    var next: List<Int> = [i + 1]
    for j, step in tune {
      next.push(min(row[j] + (if press == step { 0 } else { 1 }), min(row[j + 1], next[j]) + 1))
    }

    row = next
    least = min(least, row[tune.size])
  }

  min(least, row.min() else panic("a row is never empty"))
}

// Each row is the score negated, the slips, the piece, the theme and the start.
fn plain_search(presses: [Step], pieces: [List<List<Step>>]) -> List<List<Int>> {
  var allowed = List<List<Int>>()
  for position, tunes in pieces {
    for theme, tune in tunes {
      for start in 0..=tune.size {
        (slip_count, compared) =
          (plain_slips(presses, tune[start..]), min(presses.size, tune.size - start))
        (limit, penalty) = if start == 0 { (max(1, compared / 5), 0) } else { (compared / 7, 3) }
        if slip_count <= limit and (start == 0 or compared >= 10) {
          allowed.push([4 * slip_count + penalty - compared, slip_count, position, theme, start])
        }
      }
    }
  }

  var listed = List<List<Int>>()
  for row in allowed.sorted() {
    if not listed.any(it => it[2] == row[2]) { listed.push(row) }
  }

  listed
}

fn plain_long_shots(listed: [List<Int>]) -> List<List<Int>> {
  listed.filter(row => listed.any(other => row[0] - other[0] > 4))
}

fn any_steps(edit rng: random.Rng, count: Int) -> List<Step> {
  List.filled_by(count, _ => Step.all[rng.below(3)])
}

// A theme at random would seldom match, so this has the presses in it, more or less.
fn theme_near(edit rng: random.Rng, presses: [Step]) -> List<Step> {
  var steps = any_steps(edit rng, rng.below(3) * rng.below(4))
  for press in presses {
    if rng.below(15) > 0 { steps.push(press) }
    if rng.below(15) == 0 { steps.append(any_steps(edit rng, 1)) }
  }

  steps.append(any_steps(edit rng, 7))
  steps.truncate(7 + rng.below(33))
  steps
}

test "a search agrees with the plain model" (seed: u32) {
  var rng = random.new(Int(seed))
  presses = any_steps(edit rng, rng.below(26))
  pieces =
    List.filled_by(4, _ => List.filled_by(1 + rng.below(3), _ => theme_near(edit rng, presses)))
  (matches, listed) = (rank(presses, pieces), plain_search(presses, pieces))
  ranked: List<List<Int>> =
    matches.map(it => [-it.score(), it.slips, it.position, it.theme, it.start])
  expect ranked == listed
  expect ranked[count_likely(matches)..] == plain_long_shots(listed)
}
