// The shops that scenes start from, and the tunes and the edition that they're stocked with.
import calls { Edit, ExportCall, Seen }
import test_tabs { BrowserTab }
import server/scenarios { TestClient, anonymous, kill, start, wait }
import ../../share/editions { Description }
import ../catalog { Entry }
import ../pieces
import ../reservations
import ../sample
import ../state { Copies }
import ../stock { Details, Stocked }
import ../themes
import ./accounts { signed_in }

// Its contour is SUUSDDDDSUUSDS.
pub const ode = pieces.Details {
  title: "Ode to Joy",
  composer: "Beethoven",
  notes: "E4 E4 F4 G4 G4 F4 E4 D4 C4 C4 D4 E4 E4. D4/8 D4/2",
}

// Its contour is SUSUSDDSDSDSD.
pub const twinkle = pieces.Details {
  title: "Twinkle",
  composer: "Traditional",
  notes: "C4 C4 G4 G4 A4 A4 G4/2 F4 F4 E4 E4 D4 D4 C4/2",
}

// This is as the samples have it.
pub const fur_elise = pieces.Details {
  title: "Für Elise",
  composer: "Ludwig van Beethoven",
  notes: "E5/8 D#5/8 E5/8 D#5/8 E5/8 B4/8 D5/8 C5/8 A4. C4/8 E4/8 A4/8 B4. E4/8 G#4/8 B4/8 C5.",
}

// Its contour is SDDDDDUUUDSDUUDD.
pub const chorus = themes.Details {
  name: "Chorus",
  notes: "G5 G5 F#5 E5 D5 B4 G4 A4 B4 C5 A4 A4 G#4 A4 B4 G#4 E4",
}

pub const first_steps = Description {
  name: "First Steps",
  instrument: :piano,
  level: :beginner,
  price: 4.50,
}

// ## Opening a shop

// The seller is the admin. A shop's methods are about one of its pieces, and about that piece's
// first edition unless they're given another's name.
pub data Shop { seller: TestClient, piece_id: Text, edition_id: Text }

// Has only `ode`, in `first_steps`.
pub fn shop_with(copies: Copies) -> Shop {
  seller = signed_in("admin")
  piece_id = seller.send(Server.pieces.add(ode))
  edition_id = seller.send(Server.stock.add(piece_id, Details { description: first_steps, copies }))
  Shop { seller, piece_id, edition_id }
}

// Has the samples, and is about the one with this title.
pub fn sample_shop(title: Str = "Ode to Joy") -> Shop {
  seller = signed_in("admin")
  seller.send(Server.sample.load())
  piece_id = id_of_piece(title)
  Shop { seller, piece_id, edition_id: entry(piece_id).offers[0].id }
}

// Has the samples, and is about Greensleeves, which has been given `chorus`.
pub fn shop_with_chorus() -> Shop {
  shop = sample_shop("Greensleeves")
  _ = shop.seller.send(Server.themes.add(shop.piece_id, chorus))
  shop
}

// ## Looking at it

pub fn entry(piece_id: Str) -> Entry { anonymous().send(Server.catalog.one(piece_id)) }

pub fn id_of_piece(title: Str) -> Text {
  listings = anonymous().send(Server.catalog.list())
  copy (listings.first_where(it => it.title == title) else panic("not listed")).id
}

pub fn Shop.stocked(self, name: Str? = none) -> Stocked {
  rows = @seller.send(Server.stock.of_piece(@piece_id))
  rows.first_where(it => name is none or it.details.description.name == name)
    else panic("not stocked")
}

pub fn Shop.copies(self, name: Str) -> Int { @stocked(name).details.copies }

// Gives how many copies are in the shop, how many are reserved, and how many customers are offered.
pub fn Shop.counts(self) -> (Int, Int, Int) {
  stocked = @stocked()
  (stocked.details.copies, stocked.reserved, entry(@piece_id).offers[0].available)
}

// Opens the piece's screen for the seller.
pub fn Shop.open_piece(self) -> BrowserTab { @seller.open_tab("/pieces/{@piece_id}") }

// ## Changing it

pub fn Shop.add_edition(self, description: Description, copies: Copies) -> Text {
  @seller.send(Server.stock.add(@piece_id, Details { description, copies }))
}

pub fn Shop.change_to(self, description: Description, copies: Copies) {
  changed = Edit.of(@stocked().details, Details { description, copies })
  _ = @seller.send(Server.stock.change(@edition_id, changed))
}

// Reserves a copy of the edition as it is now, and returns the reservation's id.
pub fn Shop.reserve(self, customer: TestClient, name: Str) -> Text {
  Stocked { id, details, .. } = @stocked(name)
  customer.send(reserving(id, details.description))
}

// The call that a customer who has seen this description would make, for a scene to send or race.
pub fn reserving(edition_id: Str, seen: Description = first_steps) -> ExportCall<Text> {
  Server.reservations.reserve(edition_id, Seen.of(seen))
}

// The server is stopped meanwhile, which makes the days pass quickly.
pub fn close_shop_for(time: Duration) {
  kill()
  wait(time)
  start([])
}
