// How a seller keeps the editions of a piece, and their counts.
import calls { Edit, Seen }
import fields
import server/backend { Staff, Tx }
import ../share/editions { Description }
import ./state { Copies, Edition, State }

pub data Details { description: Description, copies: Copies = 1 }
pub data Stocked { key id: Text, details: Details, reserved: Int }

pub Stocked is fields.Fields

fn Stocked.new(id: Str, edition: Edition) -> Stocked {
  details = Details { description: edition.description, copies: edition.copies }
  Stocked { id, details, reserved: edition.reserved }
}

export query of_piece(_: Staff, db: State, piece_id: Text) -> List<Stocked> {
  db.editions_of(piece_id).map(((id, edition)) => Stocked(id, edition))
}

export mutation add(
  _: Staff,
  edit db: State,
  edit tx: Tx,
  piece_id: Text,
  details: Details,
) -> Text {
  _ = db.piece(piece_id)
  id = tx.new_id()
  db.editions.insert(id, Edition {
    piece_id,
    description: details.description,
    copies: details.copies,
  })

  id
}

export mutation change(_: Staff, edit db: State, id: Text, details: Edit<Details>) -> Details {
  saved = db.edition(id)
  Details { description, copies } = details.over(Stocked(id, saved).details)
  is_same_music = description.instrument == saved.description.instrument
    and description.level == saved.description.level
  if saved.reserved > 0 and not is_same_music {
    fail calls.invalid(
      "To change this edition's instrument or level, first hand over or put back the reserved copies at the counter."
    )
  }

  if copies < saved.reserved {
    fail calls.invalid(
      "Customers have reserved {saved.reserved}. To go lower, first put some back at the counter.",
      field: "copies",
    )
  }

  db.editions.put(id, Edition { ..saved, description, copies })
  Details { description, copies }
}

// For a customer who walks in without a reservation.
export mutation sell_one(_: Staff, edit db: State, id: Text) {
  saved = db.edition(id)
  if saved.copies == 0 { fail calls.invalid("There are no copies left to sell.") }
  if saved.available() == 0 { fail calls.invalid("Every copy that's left is reserved.") }
  db.editions.put(id, Edition { ..saved, copies: saved.copies - 1 })
}

export mutation remove(_: Staff, edit db: State, seen: Seen<Stocked>) {
  id = seen.value.id
  seen.check_unchanged(Stocked(id, db.edition(id)))
  remove_unless_reserved(edit db, id)
}

pub fn remove_unless_reserved(edit db: State, id: Str) {
  edition = db.edition(id)
  if edition.reserved > 0 {
    fail calls.invalid(
      "A customer has reserved “{edition.description.name}”. Hand it over or put it back at the counter first."
    )
  }

  db.editions.remove(id)
}
