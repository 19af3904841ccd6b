// Notes as a seller types them, such as "G4/8 G4/8 G4/8 Eb4/2". Each has a letter, perhaps # or b,
// and an octave. It's a quarter note unless a slash gives another length, and a dot may follow.
import unicode
import ./notes { Accidental, Length, Letter, Note, Octave, ThemeNotes, max_notes, min_notes }

pub type Mistake = unreadable(word: Text) | too_few(count: Int) | too_many(count: Int)

pub fn Mistake.message(self) -> Text {
  match self {
    :unreadable(word) => "“{word}” isn't a note. Write notes like C4, F#4, Bb3/8 or G4/2."
    :too_few(count) => "Enter at least {min_notes} notes. So far there are {count}."
    :too_many(count) => "Enter at most {max_notes} notes. There are {count}."
  }
}

pub fn read_theme_notes(text: Str) -> ThemeNotes {
  var tune = List<Note>()
  for word in unicode.words(text) {
    tune.push(read_note(word) else fail Mistake.unreadable(word.first_bytes(20)))
  }

  if tune.size < min_notes { fail Mistake.too_few(tune.size) }
  if tune.size > max_notes { fail Mistake.too_many(tune.size) }
  tune
}

pub fn read_note(word: Str) -> Note? {
  undotted = word.strip_suffix(".") else word
  (name, per_whole) = undotted.cut('/')
  lower = name.lower_ascii().replace("♯", "#").replace("♭", "b")
  letter = try Letter.all.first_where(it => lower.starts_with(it.name))
  rest = try lower.strip_prefix(letter.name)
  accidental: Accidental = if rest.starts_with("#") {
    :sharp
  } else if rest.starts_with("b") {
    :flat
  } else {
    :natural
  }

  digits = try rest.strip_prefix(sign(accidental))
  Note {
    letter,
    accidental,
    octave: try Octave.of(try digits.parse_digits(10)),
    length: try Length.all.first_where(it => "{it.per_whole}" == (per_whole else "4")),
    is_dotted: word.ends_with("."),
  }
}

pub fn write(tune: [Note]) -> Text { tune.map(write_note).join(" ") }

pub fn write_note(note: Note) -> Text {
  var word = pitch_name(note)
  if note.length is not :quarter { word.add("/{note.length.per_whole}") }
  if note.is_dotted { word.add(".") }
  word
}

pub fn pitch_name(note: Note) -> Text {
  "{note.letter.name.upper_ascii()}{sign(note.accidental)}{note.octave}"
}

table sign(accidental: Accidental) -> Str {
  :flat    => "b"
  :natural => ""
  :sharp   => "#"
}
