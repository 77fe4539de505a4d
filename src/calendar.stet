// Days, lengths of time, and things that repeat. Weeks and months are kept apart throughout.
import time

// Days are numbered from 1 January 1970.
pub type Day = time.DayNumber

// These limits on what can be typed keep every date that follows from it inside the calendar.
pub const first_year = 1900
pub const last_year = 2999
pub const max_count = 9999

pub type Count = Int where 0 <= it <= max_count
pub type Length = days(Count) | weeks(Count) | months(Count)

pub fn date(day: Day) -> time.Date {
  claim result.day_number() == day

  time.Date.from_day_number(day)
}

// Whether `later` has the date of `day` that many months on, or the last day of a shorter month.
pub spec fn is_months_after(later: Day, day: Day, months: Int) -> Bool {
  from = date(day)
  to = date(later)
  to.year * 12 + to.month == from.year * 12 + from.month + months
    and to.day == min(from.day, time.days_in_month(to.year, to.month))
}

fn add_months(day: Day, months: Int) -> Day {
  claim is_months_after(result, day, months)

  later = date(day).plus_months(months) else panic("a plan's dates stay inside the calendar")
  later.day_number()
}

pub fn Length.after(self, day: Day) -> Day {
  claim match self {
    :days(count) => result == day + count
    :weeks(count) => result == day + 7 * count
    :months(count) => is_months_after(result, day, count)
  }

  claim result >= day

  match self {
    :days(count) => day + count
    :weeks(count) => day + 7 * count
    :months(count) => add_months(day, count)
  }
}

// The days from `from` up to the day before `until`.
pub data Days { from: Day, until: Day }

pub fn Days.has(self, day: Day) -> Bool { @from <= day < @until }

pub fn Days.size(self) -> Int { max(@until - @from, 0) }

pub fn Days.last(self) -> Day { @until - 1 }

pub table Frequency | words: Str {
  weekly            | "weekly"
  every_two_weeks   | "every two weeks"
  every_four_weeks  | "every four weeks"
  monthly           | "monthly"
}

// Something that happens on the anchor, and at this frequency before and after it.
pub data Cycle { frequency: Frequency, anchor: Day }

// Says which days a cycle falls on, from the calendar alone.
pub spec fn Cycle.falls_on(self, day: Day) -> Bool {
  match @frequency {
    :weekly => (day - @anchor) % 7 == 0
    :every_two_weeks => (day - @anchor) % 14 == 0
    :every_four_weeks => (day - @anchor) % 28 == 0
    :monthly => {
      on = date(day)
      on.day == min(date(@anchor).day, time.days_in_month(on.year, on.month))
    }
  }
}

// Whether these days run from one day that the cycle falls on up to the very next.
pub spec fn Cycle.is_period(self, days: Days) -> Bool {
  @falls_on(days.from) and @falls_on(days.until) and every day: Day {
    if days.from < day < days.until { not @falls_on(day) }
  }
}

// Every date is worked out from the anchor, so that the 31st comes back after a short month.
pub fn Cycle.occurrence(self, index: Int) -> Day {
  claim match @frequency {
    :weekly => result == @anchor + 7 * index
    :every_two_weeks => result == @anchor + 14 * index
    :every_four_weeks => result == @anchor + 28 * index
    :monthly => is_months_after(result, @anchor, index)
  }

  match @frequency {
    :weekly => @anchor + 7 * index
    :every_two_weeks => @anchor + 14 * index
    :every_four_weeks => @anchor + 28 * index
    :monthly => add_months(@anchor, index)
  }
}

// Returns the whole period, from one occurrence to the next, that this day is in.
pub fn Cycle.period_of(self, day: Day) -> Days {
  claim result.from <= day < result.until
  claim @is_period(result)
  claim result.from == @occurrence(@latest_index(day))
  claim result.until == @occurrence(@latest_index(day) + 1)

  index = @latest_index(day)
  Days { from: @occurrence(index), until: @occurrence(index + 1) }
}

// Whether it falls on this day, and not just because that's the last of a shorter month.
pub spec fn Cycle.can_anchor_on(self, day: Day) -> Bool {
  if @frequency is :monthly { date(day).day == date(@anchor).day } else { @falls_on(day) }
}

// Returns the latest anchor, on or before this day, that gives the same cycle.
pub fn Cycle.anchor_by(self, day: Day) -> Day {
  claim result <= day and @can_anchor_on(result)
  claim every later: Day {
    if result < later <= day { not @can_anchor_on(later) }
  }

  latest = @period_of(day).from
  is_cut_short = @frequency is :monthly and date(latest).day != date(@anchor).day

  // Every shorter month follows one of 31 days.
  if is_cut_short { @period_of(latest - 1).from } else { latest }
}

// Returns the occurrences from the anchor up to the day before `until`.
pub fn Cycle.occurrences_until(self, until: Day) -> List<Day> {
  claim every day: Day {
    result.count_of(day) == if @anchor <= day < until and @falls_on(day) { 1 } else { 0 }
  }

  days = List.filled_by(max(@latest_index(until - 1) + 1, 0), index => @occurrence(index))
  prove every index, day in days { @falls_on(day) and @index_of(day) == index }
  prove every day: Day {
    if @anchor <= day < until and @falls_on(day) {
      0 <= @index_of(day) < days.size and days[@index_of(day)] == day
    }
  }

  days
}

// Returns the days of `count` months, after the first `skipped` from `start`. Both ends are counted
// from `start`, so a short month in between loses no days. From a monthly occurrence they're whole
// periods, so on a cycle of the 31st, the month from 28 February runs through 30 March.
pub fn Cycle.months_from(self, start: Day, skipped: Count, count: Count) -> Days {
  is_on_cycle = @frequency is :monthly and @period_of(start).from == start
  months = if is_on_cycle { self } else { Cycle { frequency: :monthly, anchor: start } }
  first = months.latest_index(start) + skipped
  Days { from: months.occurrence(first), until: months.occurrence(first + count) }
}

// Returns the index of the latest occurrence on or before this day.
fn Cycle.latest_index(self, day: Day) -> Int {
  match @frequency {
    :weekly => (day - @anchor).floor_div(7)
    :every_two_weeks => (day - @anchor).floor_div(14)
    :every_four_weeks => (day - @anchor).floor_div(28)
    :monthly => {
      months = date(@anchor).year_month().months_until(date(day).year_month())
      if @occurrence(months) <= day { months } else { months - 1 }
    }
  }
}

// Says which occurrence a day is, if the cycle falls on it.
spec fn Cycle.index_of(self, day: Day) -> Int {
  match @frequency {
    :weekly => (day - @anchor) / 7
    :every_two_weeks => (day - @anchor) / 14
    :every_four_weeks => (day - @anchor) / 28
    :monthly => (date(day).year - date(@anchor).year) * 12 + date(day).month - date(@anchor).month
  }
}
