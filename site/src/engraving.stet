// Where notes go on a treble staff. Its top line is at 0 and its bottom line at 40.
import ../../share/notes { Accidental, Note }

const top_line = Note { letter: :f, octave: 5 }
pub const middle_line = 20
const bottom_line = 40

pub fn y(note: Note) -> Int { 5 * (degree(top_line) - degree(note)) }

// Counts lines and spaces upward.
fn degree(note: Note) -> Int { 7 * note.octave + Int(note.letter) }

// The short lines that lead from the staff to a note above or below it.
pub fn ledger_lines(note: Note) -> List<Int> {
  var lines = List<Int>()
  for below in bottom_line + 10..=y(note) by 10 { lines.push(below) }
  for above in 10..=-y(note) by 10 { lines.push(-above) }
  lines
}

// Gives the top and the height of a drawing with room for the clef and every note.
pub fn extent(tune: [Note]) -> (Int, Int) {
  heights = tune.map(y)
  top = min(-18, (heights.min() else 0) - 16)
  bottom = max(60, (heights.max() else 0) + 12)
  (top, bottom - top)
}

// There are no bars or key signatures, so every sharp and flat is written. A natural is written
// where it cancels one.
pub fn sign_before(note: Note, earlier: [Note]) -> Accidental? {
  if note.accidental is not :natural { return note.accidental }
  previous = try earlier.last_where(it => degree(it) == degree(note))
  if previous.accidental is :natural { none } else { :natural }
}
