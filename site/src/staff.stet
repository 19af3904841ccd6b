// Draws a tune. Each note is a picture of its own, so that a long tune wraps on a narrow screen.
import ../../share/notation
import ../../share/notes { Accidental, Note }
import ./engraving

// How a note is colored, to show how it compares with a search.
pub type Ink = written | matched | slipped | unreached

pub view Staff(tune: [Note], inks: [Ink] = [], sounding: Int? = none, is_large: Bool = false) {
  live extent = engraving.extent(tune)

  <div
    class="staff"
    class.large={is_large}
    role="img"
    aria-label="Notes: {tune.map(notation.pitch_name).join(" ")}"
  >
    <Segment extent={@extent} width={42}><Clef/></Segment>
    for i, note in tune key i {
      sign = engraving.sign_before(note, tune[..i])
      indent = if sign is none { 10 } else { 22 }
      ink = inks.get(i) else Ink.written
      <Segment extent={@extent} width={indent + 20}>
        <g
          class="note ink-{ink.name}"
          class.sounding={sounding == i}
          transform="translate({indent} 0)"
        >
          for line in engraving.ledger_lines(note) {
            <line class="ledger" x1="-10" x2="10" y1={line} y2={line}/>
          }
          <g class="body" transform="translate(0 {engraving.y(note)})">
            if sign is some(accidental) {
              <path class="sign-{accidental.name}" d={outline(accidental)}/>
            }
            <NoteBody note={note}/>
          </g>
        </g>
      </Segment>
    }
  </div>
}

// Its lines run on past its right edge, so the last segment in a row draws them to the margin.
view Segment(extent: (Int, Int), width: Int, children: view()) {
  <svg viewBox="0 {extent.0} {width} {extent.1}" width={width} height={extent.1}>
    <path class="lines" d="M0 0h1500 M0 10h1500 M0 20h1500 M0 30h1500 M0 40h1500"/>
    children()
  </svg>
}

view Clef() {
  <path
    class="clef"
    d="M18 36C12 34 12 24 19 23.5C28 23 30 38 19 40C8 41.5 2 28 10 18C15 11 23 7 23 -4C23 -9 22 -12 20.5 -13C15 -9 14 -2 15.5 5L22.5 46C23.5 55 13 57 11.5 51"
  />
  <circle cx="13.8" cy="49.8" r="3.2"/>
}

// Draws a note with its head at the origin.
view NoteBody(note: Note) {
  live y = engraving.y(note)

  <ellipse rx="5.6" ry="3.8" transform="rotate(-20)" class.hollow={note.length is :whole | :half}/>
  if note.is_dotted {
    <circle cx="11" cy={if @y % 10 == 0 { -4 } else { 0 }} r="1.8"/>
  }
  if note.length is not :whole {
    <g
      transform={
        if @y > engraving.middle_line {
          "translate(5.6 0)"
        } else {
          "translate(-5.6 0) scale(1 -1)"
        }
      }
    >
      <path d="M0 -1V-33"/>
      if note.length is :eighth | :sixteenth { <Flag drop={0}/> }
      if note.length is :sixteenth { <Flag drop={7}/> }
    </g>
  }
}

view Flag(drop: Int) {
  <path class="flag" transform="translate(0 {drop})" d="M0 -33c1 7 12 9 7 21c2 -8 -3 -12 -7 -14z"/>
}

// These are drawn, since not every device has a font with them.
table outline(accidental: Accidental) -> Literal {
  :sharp   => "M-16.5 -10v22 M-12.5 -12v22 M-19 -2.5l9 -3 M-19 -1.5l9 -3 M-19 4.5l9 -3 M-19 5.5l9 -3"
  :flat    => "M-17 -15v20c10 -6 6 -13 0 -7"
  :natural => "M-17 -12v17l5 -1.5 M-12 12v-17l-5 1.5"
}
