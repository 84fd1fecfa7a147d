// The days that have to be tried for a number, from some day on. Nothing changes between them, so
// each stands for the dates until the next.
import time { Date }
import ./sheet { Prefix, Sheet, is_rising }

// Whether they're the start and each change that comes after it.
pub spec fn are_days_from(start: Date, days: [Date], changes: [Date]) -> Bool {
  opaque
  every day: Date {
    days.has(day) == (day == start or day > start and changes.has(day))
  }
}

pub fn days_from(start: Date, take changes: List<Date>) -> List<Date> {
  claim are_days_from(start, result, old changes)
  claim is_rising(result), every day in result { day >= start }

  changes.retain(date => date > start)
  changes.push(start)
  changes.sort()
  changes.dedup()
  changes
}

// The last of the days that isn't after the date.
pub spec fn last_by(days: [Date], date: Date) -> Date {
  claim if any day in days { day <= date } {
    days.has(result) and result <= date and every day in days { day <= result or day > date }
  }

  days.filter(day => day <= date).max() else date
}

pub proof fn no_change_since_last_day(start: Date, days: [Date], changes: [Date], date: Date) {
  require are_days_from(start, days, changes), date >= start

  claim days.has(last_by(days, date)), start <= last_by(days, date) <= date
  claim every change in changes { change <= last_by(days, date) or change > date }

  prove days.has(start)
}

pub proof fn days_stand_for_all<T: Equal>(
  start: Date,
  days: [Date],
  changes: [Date],
  rows: Sheet<T>,
  number: Prefix,
) {
  require are_days_from(start, days, changes), rows.changes_only_on(changes, number)

  claim every date: Date {
    if date >= start {
      days.has(last_by(days, date))
        and rows.lookup(number, last_by(days, date)) == rows.lookup(number, date)
    }
  } by {
    if date >= start {
      sheet.holds_until_next_change(rows, number, changes, last_by(days, date), date)
    }
  }
}
