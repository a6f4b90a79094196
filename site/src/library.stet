// Every morning has a number. The week comes first, and the rest are strays.
import ./story { Story }
import ./strays
import ./week { week }

pub const last_number = 999

pub type Number = Int where 1 <= it <= last_number

pub fn story(number: Number) -> Story {
  if number <= week.size { week[number - 1] } else { strays.stray(number) }
}
