// Notes as they're written on a staff.

// `semitones` is how far above C the letter's white key is.
pub table Letter | semitones: Int {
  c              | 0
  d              | 2
  e              | 4
  f              | 5
  g              | 7
  a              | 9
  b              | 11
}

pub table Accidental | shift: Int {
  flat               | -1
  natural            | 0
  sharp              | 1
}

// `per_whole` is how many such notes last as long as a whole one.
pub table Length | per_whole: Int {
  whole          | 1
  half           | 2
  quarter        | 4
  eighth         | 8
  sixteenth      | 16
}

// Middle C begins octave 4.
pub type Octave = Int where 1 <= it <= 7

pub data Note {
  letter: Letter,
  accidental: Accidental = :natural,
  octave: Octave,
  length: Length = :quarter,
  is_dotted: Bool = false,
}

// With fewer notes, a piece would match too many other tunes by chance.
pub const min_notes = 8
pub const max_notes = 40

pub type ThemeNotes = List<Note> where min_notes <= it.size <= max_notes

pub const max_name_length = 40

pub type ThemeName = Text where not it.is_blank() and it.char_count() <= max_name_length

// A part of a piece that a customer may remember, such as its opening or a chorus.
pub data Theme { key id: Text, name: ThemeName, notes: ThemeNotes }

// A piece may have this many besides its opening.
pub const max_later_themes = 5

pub type LaterThemes = List<Theme> where it.size <= max_later_themes

// How high the note sounds, as a MIDI number, where middle C is 60.
pub fn Note.pitch(self) -> Int { 12 * (@octave + 1) + @letter.semitones + @accidental.shift }

expect Note { letter: :c, octave: 4 }.pitch() == 60
expect Note { letter: :a, octave: 4 }.pitch() == 69
expect Note { letter: :b, accidental: :sharp, octave: 3 }.pitch() == 60
expect Note { letter: :c, accidental: :flat, octave: 4 }.pitch() == 59
