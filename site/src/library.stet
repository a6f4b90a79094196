// Every morning has a number. The week comes first, and the rest are strays.
import ./story { Story }
import ./strays
import ./week { week }

pub const first_stray: Int = week.size + 1
pub const last_number = 999

pub type Number = Int where 1 <= it <= last_number

pub fn parse(text: Str) -> Number? { Number.of(try text.to_int()) }

pub fn is_stray(number: Number) -> Bool { number >= first_stray }

// The last stray leads back to the first.
pub fn after(number: Number) -> Number {
  if number < last_number { number + 1 } else { first_stray }
}

pub fn story(number: Number) -> Story {
  if is_stray(number) { strays.stray(number) } else { week[number - 1] }
}
