// What a landholder says about a paddock. A form shows the message that follows each `where`.
import ./days { Span }
import ./price { Price }

pub type Name = Text
  where not it.is_blank() and it.char_count() <= 60, "Enter a name of up to 60 characters."

pub type Location = Text
  where not it.is_blank() and it.char_count() <= 80, "Say where it is, in up to 80 characters."

pub type Note = Text where it.char_count() <= 1_000, "Keep this to 1,000 characters."

// In grazing days, where one is a day's feed for a standard adult animal.
pub type OfferedFeed = Int
  where 1 <= it <= 100_000_000, "Enter a whole number of grazing days, from 1 to 100,000,000."

pub type StandingFeed = Int
  where 0 <= it <= 100_000_000, "Enter a whole number of grazing days, from 0 to 100,000,000."

// All that a landholder can edit. The feed isn't here, since each figure replaces the last.
pub data Listing {
  name: Name,
  location: Location,
  open: Span,
  price: Price,
  description: Note = "",
}
