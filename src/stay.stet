// The nights that one hotel bill is for.
import time { Date }
import ../share/trip { Nights }

pub data Stay { first_night: Date, nights: Nights }

pub fn Stay.has_night(self, date: Date) -> Bool {
  0 <= time.days_between(@first_night, date) < @nights
}

// Check-out is the day after the last night.
pub fn Stay.checks_out_by(self, date: Date) -> Bool {
  @nights <= time.days_between(@first_night, date)
}

// Those two count days, and this shows that they agree with the calendar.
pub proof fn nights_end_at_check_out(stay: Stay, date: Date) {
  claim if stay.first_night.plus_days(stay.nights) is some(check_out) {
    stay.has_night(date) == (stay.first_night <= date < check_out)
      and stay.checks_out_by(date) == (check_out <= date)
  } else {
    not stay.checks_out_by(date)
  }
}
