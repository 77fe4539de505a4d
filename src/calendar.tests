import ./samples { day, days }

test "a year has twelve months, and thirteen periods of four weeks" {
  anchor = day("2027-01-01")
  expect Cycle { frequency: :monthly, anchor }.occurrence(12) == day("2028-01-01")
  expect Cycle { frequency: :every_four_weeks, anchor }.occurrence(13) == day("2027-12-31")
}

test "the 31st comes back after a short month" {
  cycle = Cycle { frequency: :monthly, anchor: day("2027-12-31") }
  expect cycle.period_of(day("2028-02-28")) == days("2028-01-31", "2028-02-28")
  expect cycle.period_of(day("2028-02-29")) == days("2028-02-29", "2028-03-30")
  expect cycle.period_of(day("2027-03-01")) == days("2027-02-28", "2027-03-30")
}

test "weeks run backward from the anchor too" {
  cycle = Cycle { frequency: :every_two_weeks, anchor: day("2027-03-15") }
  expect cycle.period_of(day("2027-03-14")) == days("2027-03-01", "2027-03-14")
}

test "a length in months follows the calendar" {
  expect Length.months(1).after(day("2027-03-10")) == day("2027-04-10")
  expect Length.months(1).after(day("2027-01-31")) == day("2027-02-28")
  expect Length.weeks(4).after(day("2027-03-10")) == day("2027-04-07")
  expect Length.days(30).after(day("2027-03-10")) == day("2027-04-09")
}
