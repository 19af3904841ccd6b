// What the shop says about a printed edition of a piece.

pub table Instrument | label: Str {
  piano              | "Piano"
  guitar             | "Guitar"
  violin             | "Violin"
  viola              | "Viola"
  cello              | "Cello"
  flute              | "Flute"
  recorder           | "Recorder"
  oboe               | "Oboe"
  clarinet           | "Clarinet"
  saxophone          | "Saxophone"
  trumpet            | "Trumpet"
  trombone           | "Trombone"
  organ              | "Organ"
  ukulele            | "Ukulele"
  voice              | "Voice"
}

pub table Level | difficulty: Int | label: Str     | grades: Str {
  beginner      | 1               | "Beginner"     | "up to grade 1"
  easy          | 2               | "Easy"         | "grades 2–3"
  intermediate  | 3               | "Intermediate" | "grades 4–5"
  advanced      | 4               | "Advanced"     | "grades 6–8"
  expert        | 5               | "Expert"       | "diploma"
}

pub const currency = "USD"

pub type Money = Decimal(2)
pub type Price = Money where 0 <= it.units < 1_000_000, "Enter a price from 0 to 9,999.99."

pub type EditionName = Text
  where not it.is_blank() and it.char_count() <= 100, "Name the edition in up to 100 characters."

pub data Description {
  name: EditionName,
  instrument: Instrument = :piano,
  level: Level = :beginner,
  price: Price,
}

// An edition as a customer sees it. `available` leaves out the copies that are reserved.
pub data Offer { key id: Text, description: Description, available: Int }
