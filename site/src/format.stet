// How amounts and dates are written on every screen.
import locale
import time { Date }
import ../../share/money { currency, Money }

pub fn dollars(amount: Money) -> Text { locale.money(amount, currency) }

pub fn local_today() -> Date { locale.local_date(Clock.now()) else time.date(Clock.now()) }
