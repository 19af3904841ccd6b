// A tune's contour is whether each note goes up, goes down or stays the same. It's all that a
// search knows about a piece, which is why the key can't matter.
import ./notes { Note }

pub table Step | letter: Char {
  up           | 'U'
  same         | 'S'
  down         | 'D'
}

pub fn of(tune: [Note]) -> List<Step> {
  claim result.size == max(tune.size - 1, 0)
  claim every i in 0..result.size {
    (result[i] is :up) == (tune[i + 1].pitch() > tune[i].pitch())
      and (result[i] is :down) == (tune[i + 1].pitch() < tune[i].pitch())
  }

  var steps = List<Step>()
  for i in 1..tune.size {
    rise = tune[i].pitch() - tune[i - 1].pitch()
    steps.push(if rise > 0 { :up } else if rise < 0 { :down } else { :same })
  }

  steps
}

// Whether `moved` is `tune` in some key or octave, however its notes are spelled.
pub spec fn is_transposed(tune: [Note], moved: [Note]) -> Bool {
  moved.size == tune.size and every i in 0..tune.size {
    moved[i].pitch() - tune[i].pitch() == moved[0].pitch() - tune[0].pitch()
  }
}

pub proof fn ignores_key(tune: [Note], moved: [Note]) {
  require is_transposed(tune, moved)
  claim of(moved) == of(tune)
}

pub const max_presses = 60

// A match that starts after a theme's first note has to compare this many.
pub const min_presses_from_middle = 10

// Writes presses as they're kept in the address, such as "SUUD".
pub fn write(presses: [Step]) -> Text {
  claim result.bytes == presses.map(byte_for)

  presses.map(step => "{step.letter}").join("")
}

// An address may have been typed by hand, so this skips what isn't a press, and any that are over
// the limit.
pub fn read(text: Str) -> List<Step> {
  claim result.size <= max_presses
  claim if is_written(text) { result.map(byte_for) == text.bytes }

  var presses = List<Step>()
  for byte in text.upper_ascii().bytes {
    if presses.size == max_presses { break }
    if Step.all.first_where(it => it.letter == Char(byte)) is some(step) { presses.push(step) }
  }

  presses
}

spec fn byte_for(step: Step) -> u8 {
  match step {
    :up => 'U'
    :same => 'S'
    :down => 'D'
  }
}

// Whether the page could have written this.
spec fn is_written(text: Str) -> Bool {
  text.size <= 60 and text.bytes.all(it => it is 'U' | 'S' | 'D')
}

pub proof fn reads_back(presses: [Step]) {
  require presses.size <= 60
  claim read(write(presses)) == presses
}
