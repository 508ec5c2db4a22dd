// The daily allowance, the deductions and the caps. Finance sets them, and everyone may read them.
import calls { Seen }
import server/backend { Staff, User }
import ../share/allowance { Period }
import ./state { State }

export query list(_: User, db: State) -> List<Period> { db.periods() }

// allow(mass-assignment): Finance is meant to set every rate.
export mutation add(_: Staff, edit db: State, period: Period) {
  if db.rates.has(period.starts) {
    fail calls.invalid("Rates already start on that day. Remove them first.", field: "starts")
  }

  db.rates.insert(period.starts, period.rates)
}

// allow(mass-assignment): What was seen is only compared.
export mutation remove(_: Staff, edit db: State, seen: Seen<Period>) {
  starts = seen.value.starts
  rates = db.rates.get(starts) else return
  seen.check_unchanged(Period { starts, rates })
  db.rates.remove(starts)
}
