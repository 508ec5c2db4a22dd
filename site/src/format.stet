// How amounts and dates are written on every screen.
import locale
import time { Date }
import ../../share/money { currency, Money }
import ../../share/trip { Trip }

pub fn dollars(amount: Money) -> Text { locale.money(amount, currency) }

pub fn local_today() -> Date { locale.local_date(Clock.now()) else time.date(Clock.now()) }

pub fn day_name(date: Date) -> Text {
  "{locale.date(date, :weekday)}, {locale.date(date, :month_and_day)}"
}

pub fn trip_dates(trip: Trip) -> Text {
  (first, last) = (trip.first_day, trip.last_day)
  if first == last { return locale.date(first) }
  "{locale.date(first, :month_and_day)} – {locale.date(last)}"
}
