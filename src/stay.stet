// The nights that one hotel bill is for.
import time { Date }
import ../share/trip { Nights }

pub data Stay { first_night: Date, nights: Nights }

pub fn Stay.has_night(self, date: Date) -> Bool {
  claim if @first_night.plus_days(@nights) is some(check_out) {
    result == (@first_night <= date < check_out)
  }

  0 <= time.days_between(@first_night, date) < @nights
}

// Check-out is the day after the last night.
pub fn Stay.checks_out_by(self, date: Date) -> Bool {
  claim result == (@first_night.plus_days(@nights) is some(check_out) and check_out <= date)

  @nights <= time.days_between(@first_night, date)
}
