// How a seller adds, corrects and removes the themes that follow a piece's opening.
import calls { Edit, Seen }
import unicode
import server/backend { Staff, Tx }
import ../share/notation
import ../share/notes { Theme, ThemeName, max_later_themes, max_name_length }
import ./pieces
import ./state { Piece, State }

// Both are as they're typed.
pub data Details { name: Text, notes: Text }

fn Details.new(theme: Theme) -> Details {
  Details { name: theme.name, notes: notation.write(theme.notes) }
}

// `id` says which of the piece's themes this is to be, since that one may keep its own name.
fn Details.to_theme(self, id: Str, piece: Piece) -> Theme {
  name = ThemeName.of(unicode.trim(@name))
    else fail calls.invalid("Enter a name of up to {max_name_length} characters.", field: "name")

  for other in piece.themes() {
    if other.id != id and unicode.name_key(other.name) == unicode.name_key(name) {
      fail calls.invalid(
        "This piece already has a theme called “{other.name}”. Choose another name.",
        field: "name",
      )
    }
  }

  Theme { id, name, notes: pieces.read_notes(@notes) }
}

// The opening isn't among these, so it can't be renamed or removed.
fn position_of(piece: Piece, id: Str) -> Size {
  piece.later_themes.find_where(it => it.id == id)
    else fail calls.not_found("That theme isn't in the catalog.")
}

export query to_edit(_: Staff, db: State, piece_id: Text, id: Text) -> Details {
  piece = db.piece(piece_id)
  Details(piece.later_themes[position_of(piece, id)])
}

export mutation add(
  _: Staff,
  edit db: State,
  edit tx: Tx,
  piece_id: Text,
  details: Details,
) -> Text {
  claim db.differs_only_in_piece(old db, piece_id)
  claim if succeeds {
    (old db).pieces.row(piece_id) is some(was)
      and db.pieces.row(piece_id) is some(now)
      and now.adds_a_theme_to(was)
  }

  var piece = db.piece(piece_id)
  if piece.later_themes.size == max_later_themes {
    fail calls.invalid(
      "A piece can have up to {max_later_themes} themes besides its opening. Remove one first."
    )
  }

  id = tx.new_id()
  piece.later_themes.push(details.to_theme(id, piece))
  db.pieces.put(piece_id, piece)
  id
}

export mutation change(
  _: Staff,
  edit db: State,
  piece_id: Text,
  id: Text,
  details: Edit<Details>,
) -> Details {
  claim db.differs_only_in_piece(old db, piece_id)

  var piece = db.piece(piece_id)
  position = position_of(piece, id)
  theme = details.over(Details(piece.later_themes[position])).to_theme(id, piece)
  piece.later_themes[position] = theme
  db.pieces.put(piece_id, piece)
  Details(theme)
}

export mutation remove(_: Staff, edit db: State, piece_id: Text, seen: Seen<Theme>) {
  claim db.differs_only_in_piece(old db, piece_id)

  var piece = db.piece(piece_id)
  position = position_of(piece, seen.value.id)
  seen.check_unchanged(piece.later_themes[position])
  _ = piece.later_themes.remove(position)
  db.pieces.put(piece_id, piece)
}
