import ../share/notation

fn order(presses: Str, tunes: [Str]) -> List<Size> {
  rank(contour.read(presses), tunes.map(contour.read)).map(found => found.position)
}

test "closer tunes come first, and distant ones are left out" {
  expect order("UUDDSUUDDS", ["UUDSSUUSDS", "DDUUSDDUUS", "UUDDSUUSDS", "UUDDSUUDDS"]) == [3, 2, 0]
}

test "of tunes with as many slips, the one checked further comes first, and then the older" {
  expect order("UDUDUDUDU", ["UDUDUDU", "UDUDUDUDU", "UDUDUDUDUDUD"]) == [1, 2, 0]
}

test "a slip costs as much as four presses, and fewer slips win a tie" {
  with_a_slip = "UUUDUUUUUUUU"  // Its score is 12 - 4.
  expect order("U".repeat(12), ["UUUUUUU", with_a_slip]) == [1, 0]
  expect order("U".repeat(12), [with_a_slip, "UUUUUUUU"]) == [1, 0]
}

test "a second slip is only allowed from ten presses on" {
  expect order("UDUUUDUUU", ["UUUUUUUUUUUU"]).is_empty()
  expect order("UDUUUDUUUU", ["UUUUUUUUUUUU"]) == [0]
}

test "a third slip is only allowed from fifteen presses on" {
  expect order("UDUUUDUUUDUUUU", ["U".repeat(20)]).is_empty()
  expect order("UDUUUDUUUDUUUUU", ["U".repeat(20)]) == [0]
}

test "pressing on past a short opening earns it no more slips" {
  expect order("UDUUUDUUUUUUUUU", ["UUUUUUU"]).is_empty()
}

test "no presses find everything, and an empty shop has nothing to find" {
  expect order("", ["UUU", "DDD"]) == [0, 1]
  expect order("UD", []).is_empty()
}

test "the same tune in three keys matches equally well" {
  in_keys = [
    "C4 C4 G4 G4 A4 A4 G4 F4",
    "F#5 F#5 C#6 C#6 D#6 D#6 C#6 B5",
    "Gb2 F#2 Db3 C#3 Eb3 Eb3 Db3 Cb3",
  ]
  matches = search(contour.read("SUSDSDD"), in_keys.map(text => notation.read_opening(text)))
  expect matches.map(found => (found.position, found.slips)) == [(0, 1), (1, 1), (2, 1)]
}
