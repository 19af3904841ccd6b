import ./notation

// These are the published Parsons codes, with S in place of R.
test "well-known tunes have the contours that a directory of tunes gives them" {
  expect write(of(notation.read_theme_notes("E4 E4 F4 G4 G4 F4 E4 D4 C4 C4 D4 E4 E4 D4 D4")))
    == "SUUSDDDDSUUSDS"
  expect write(of(notation.read_theme_notes("C4 C4 G4 G4 A4 A4 G4 F4 F4 E4 E4 D4 D4 C4")))
    == "SUSUSDDSDSDSD"
}

test "a step goes by how notes sound, and not by their letters" {
  expect write(of(notation.read_theme_notes("B3 C4 B#3 Cb4 C#4 Db4 E#4 Fb4"))) == "USDUSUD"
}

test "presses are read back as they were written" (presses: List<Step>) {
  expect read(write(presses)) == presses[..min(presses.size, 60)]
}

expect write(read("*u-d é s")) == "UDS"
expect read("U".repeat(61)).size == 60
