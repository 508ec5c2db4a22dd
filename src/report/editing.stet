// The changes that mutations make to a report. Their claims say what each leaves alone, which the
// proofs of State's rules need.
part of report

pub fn Report.with_rates(self, periods: [Period]) -> Report {
  claim result.dates() == @dates()
  claim if stays_fit(self) { stays_fit(result) }
  claim every day in result.days { day.rates == period_on(periods, day.date)?.rates }

  days = @days.map(day => Day { ..day, rates: period_on(periods, day.date)?.rates })
  prove every i, day in @days {
    days[i].date == day.date and identical(days[i].lines, day.lines)
  }

  Report { ..self, days }
}

pub fn Report.find_day(self, date: Date) -> Size {
  @days.find_where(day => day.date == date)
    else fail calls.invalid("That day isn't part of this trip.")
}

// Returns the position of the line's day, and its position in that day.
pub fn Report.find_line(self, id: Str) -> (Size, Size) {
  for day_at, day in @days {
    if day.lines.find_where(line => line.id == id) is some(line_at) { return (day_at, line_at) }
  }

  fail calls.not_found("That expense has been removed.")
}

pub fn Report.set_line(edit self, day_at: Size, line_at: Size, line: Line) {
  claim @dates() == old @dates()
  claim if stays_fit(old self) and line.expense == (old @days)[day_at].lines[line_at].expense {
    stays_fit(self)
  }

  @days[day_at].lines[line_at] = line
}

pub fn Report.remove_line(edit self, day_at: Size, line_at: Size) {
  claim @dates() == old @dates()
  claim if stays_fit(old self) { stays_fit(self) }

  _ = @days[day_at].lines.remove(line_at)
}

// `decisions` has an item for each of that day's lines. A line that's already decided stays as it
// is.
pub fn Report.with_decisions(self, day_at: Size, decisions: [Decision?]) -> Report {
  claim is_same_claim(self, result)
  claim has_trip_dates(result) == has_trip_dates(self)
  claim if stays_fit(self) { stays_fit(result) }
  claim identical(result, Report { ..self, days: result.days }) and result.days.size == @days.size
  claim every i in 0..@days.size {
    identical(result.days[i], Day { ..@days[i], lines: result.days[i].lines })
      and result.days[i].lines.size == @days[i].lines.size
  }

  claim every i in 0..@days.size {
    every j in 0..@days[i].lines.size {
      line = @days[i].lines[j]
      decision = if i == day_at and line.decision is none { decisions[j] } else { line.decision }
      identical(result.days[i].lines[j], Line { ..line, decision })
    }
  }

  lines = @days[day_at].lines
  var changed = copy self
  changed.days[day_at].lines = List.filled_by(lines.size, i => {
    if lines[i].decision is none { Line { ..lines[i], decision: decisions[i] } } else { lines[i] }
  })

  changed
}
