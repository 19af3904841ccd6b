expect read_note("C4") == Note { letter: :c, octave: 4 }
expect read_note("b4") == Note { letter: :b, octave: 4 }
expect read_note("bb3/8") == Note { letter: :b, accidental: :flat, octave: 3, length: :eighth }

expect read_note("F♯5/2.")
  == Note { letter: :f, accidental: :sharp, octave: 5, length: :half, is_dotted: true }

test "a word that isn't a note isn't read as one" {
  expect read_note(
    each("", "C", "H4", "C0", "C8", "C44", "C-4", "C##4", "C4/", "C4/3", "C4..", "é4")
  ) is none
}

test "a note is read back as it was written" (note: Note) {
  expect read_note(write_note(note)) == note
}

// The proofs about keys take each note's pitch on trust, so this tries every note that there is.
test "each note has the pitch of its key on a piano" {
  white_keys = "C.D.EF.G.A.B"
  for octave in 1..=7 {
    for letter in ["A", "B", "C", "D", "E", "F", "G"] {
      natural = 60 + 12 * (octave - 4) + (try white_keys.find_bytes(letter))
      pitches = ["b", "", "#"].map(mark => read_note("{letter}{mark}{octave}")?.pitch())
      expect pitches == [some(natural - 1), some(natural), some(natural + 1)]
    }
  }
}

test "a theme's notes are tidied when they're written again" {
  expect write(read_theme_notes(" c4 d4/4\ne♭4/8.  f4 g4/2 a4 b4/16 c5/1 "))
    == "C4 D4 Eb4/8. F4 G4/2 A4 B4/16 C5/1"
}

test "a theme has 8 to 40 notes, and nothing else" {
  count = each(8, 40)
  expect read_theme_notes("C4 ".repeat(count)).size == count
  expect read_theme_notes("C4 ".repeat(7)) fails Mistake.too_few(7)
  expect read_theme_notes("C4 ".repeat(41)) fails Mistake.too_many(41)
  expect read_theme_notes("C4 D4 la F4") fails Mistake.unreadable("la")
}
