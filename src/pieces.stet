// How a seller enters, corrects and removes pieces.
import calls { Edit, Seen }
import unicode
import server/backend { Staff, Tx }
import ../share/notation
import ../share/notes { LaterThemes, ThemeNotes }
import ./catalog
import ./state { Composer, Piece, State, Title }
import ./stock

// `notes` is the opening as it's typed.
pub data Details { title: Title, composer: Composer, notes: Text }

fn Details.new(piece: Piece) -> Details {
  Details { title: piece.title, composer: piece.composer, notes: notation.write(piece.opening) }
}

fn Details.to_piece(self, later_themes: LaterThemes) -> Piece {
  opening = read_notes(@notes)
  Piece { title: unicode.trim(@title), composer: unicode.trim(@composer), opening, later_themes }
}

// Reads a form's field of notes, and shows any mistake at that field.
pub fn read_notes(typed: Str) -> ThemeNotes {
  notation.read_theme_notes(typed) catch mistake {
    fail calls.invalid(mistake.message(), field: "notes")
  }
}

export query to_edit(_: Staff, db: State, id: Text) -> Details { Details(db.piece(id)) }

// The editor offers these, so that each composer is spelled one way.
export query composers(_: Staff, db: State) -> List<Text> {
  Map.of(db.pieces.all().values(), piece => (Text(piece.composer), true)).keys().sorted()
}

export mutation add(_: Staff, edit db: State, edit tx: Tx, details: Details) -> Text {
  id = tx.new_id()
  db.pieces.insert(id, details.to_piece(later_themes: []))
  id
}

export mutation change(_: Staff, edit db: State, id: Text, details: Edit<Details>) -> Details {
  claim db.differs_only_in_piece(old db, id)
  claim db.pieces.row(id)?.later_themes == (old db).pieces.row(id)?.later_themes

  saved = db.piece(id)
  piece = details.over(Details(saved)).to_piece(saved.later_themes)
  db.pieces.put(id, piece)
  Details(piece)
}

export mutation remove(_: Staff, edit db: State, seen: Seen<catalog.Entry>) {
  id = seen.value.id
  seen.check_unchanged(catalog.entry_for(db, id))
  remove_editions(edit db, id)
  db.pieces.remove(id)
}

fn remove_editions(edit db: State, piece_id: Str) {
  claim if succeeds {
    every id: Text { db.editions.row(id)?.piece_id != piece_id }
  }

  for (id, _) in db.editions_of(piece_id) { stock.remove_unless_reserved(edit db, id) }
}
