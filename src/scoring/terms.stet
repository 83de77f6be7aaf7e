// The values that scoring is made of. Nothing in this folder uses a port or knows of the store.

pub const max_boats = 500
pub const max_races = 100

// A later race has a higher number.
pub type RaceNumber = Int where 1 <= it <= max_races

// A sail number, such as GBR-42, has one spelling, so that a boat can't be entered twice.
pub type Sail = Text where is_code(it), "must be 1 to 20 capital letters, digits or hyphens"

// The organizer's name for a penalty, such as SCP.
pub type PenaltyCode = Text where is_code(it), "must be 1 to 20 capital letters, digits or hyphens"

fn is_code(text: Str) -> Bool {
  1 <= text.size <= 20 and text.bytes.all(byte => byte is 'A'..='Z' | '0'..='9' | '-')
}

// Points are exact, in tenths.
pub type Points = Decimal(1)
