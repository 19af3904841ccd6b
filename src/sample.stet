// A catalog for trying the app. The tunes are real, and the editions are made up.
import calls
import server/backend { Staff, Tx }
import ../share/editions { Description }
import ../share/notation
import ./state { Edition, Piece, State }

const sample_text: Str = embed "sample.txt"

const series = [
  Description {
    name: "First Steps at the Piano",
    instrument: :piano,
    level: :beginner,
    price: 4.50,
  },
  Description { name: "Open Strings", instrument: :violin, level: :beginner, price: 5.25 },
  Description { name: "Parlor Favorites", instrument: :piano, level: :easy, price: 5.95 },
  Description {
    name: "Six-String Classics",
    instrument: :guitar,
    level: :intermediate,
    price: 7.00,
  },
  Description {
    name: "The Recital Library",
    instrument: :piano,
    level: :intermediate,
    price: 8.50,
  },
  Description { name: "The Young Flutist", instrument: :flute, level: :easy, price: 6.25 },
  Description {
    name: "Concert Transcriptions",
    instrument: :piano,
    level: :advanced,
    price: 14.00,
  },
]

export mutation load(_: Staff, edit db: State, edit tx: Tx) {
  if db.pieces.size() > 0 {
    fail calls.invalid("The samples can only go in an empty catalog.")
  }

  for number, line in sample_text.lines() {
    piece_id = tx.new_id()
    db.pieces.insert(piece_id, read_piece(line))
    for edition in editions_for(piece_id, number) { db.editions.insert(tx.new_id(), edition) }
  }
}

fn read_piece(line: Str) -> Piece {
  [title, composer, notes] = line.split_text(" | ").list() else panic("a sample has three parts")
  Piece {
    title,
    composer,
    opening: notation.read_theme_notes(notes) catch _ { panic("a sample's notes can be read") },
  }
}

// The arithmetic only varies the shelves, so that some editions are missing and some are sold out.
fn editions_for(piece_id: Str, number: Int) -> List<Edition> {
  var stocked = List<Edition>()
  for i, description in series {
    if (number + i) % 4 != 3 {
      stocked.push(Edition { piece_id, description, copies: (3 + number + 4 * i) % 5 })
    }
  }

  stocked
}
