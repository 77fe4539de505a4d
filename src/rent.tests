import ./calendar { Frequency }
import ./samples { day, days }

fn rent(price: Amount, frequency: Frequency, anchor: Str) -> Rent {
  Rent { price, cycle: Cycle { frequency, anchor: day(anchor) } }
}

fn Rent.amounts(self, first: Str, last: Str) -> Text {
  @bills(days(first, last)).map(bill => "{bill.amount}").join(" ")
}

test "the same price costs more every four weeks than monthly" {
  year = days("2027-01-01", "2027-12-31")
  expect rent(1200, :monthly, "2027-01-01").bills(year).sum(bill => bill.amount) == 14_400
  expect rent(1200, :every_four_weeks, "2027-01-01").bills(year).sum(bill => bill.amount)
    == 15_642.86
}

test "a final partial period is a share of that period's own days" {
  monthly = rent(1000, :monthly, "2027-01-01")
  expect monthly.amounts("2027-01-01", "2027-02-14") == "1000.00 500.00"
  expect monthly.amounts("2027-02-01", "2027-03-14") == "1000.00 451.61"
  expect rent(350, :weekly, "2027-01-01").amounts("2027-01-01", "2027-01-08") == "350.00 50.00"
}

test "a tenancy that starts between rent days begins with a partial period" {
  expect rent(930, :monthly, "2027-04-01").bills(days("2027-03-22", "2027-04-30")) == [
    Bill { days: days("2027-03-22", "2027-03-31"), amount: 300 },
    Bill { days: days("2027-04-01", "2027-04-30"), amount: 930 },
  ]
}

test "half a cent is rounded up" {
  expect rent(100.01, :every_four_weeks, "2027-01-01").amounts("2027-01-01", "2027-01-14")
    == "50.01"
}

test "no days, no bills" {
  expect rent(350, :weekly, "2027-01-01").amounts("2027-01-01", "2026-12-31") == ""
}

test "four free weeks are less than a free month" {
  monthly = rent(1240, :monthly, "2027-03-01")
  four_weeks = Rent { ..monthly, free: [days("2027-03-01", "2027-03-28")] }
  expect four_weeks.amounts("2027-03-01", "2027-04-30") == "120.00 1240.00"
  expect four_weeks.saved_by_free_days(days("2027-03-01", "2027-04-30")) == 1120
}

test "a free day counts once, and only inside the tenancy" {
  free = [days("2027-03-06", "2027-03-09"), days("2027-03-08", "2027-04-30")]
  weekly = Rent { ..rent(70, :weekly, "2027-03-01"), free }
  expect weekly.amounts("2027-03-01", "2027-03-14") == "50.00 0.00"
  expect weekly.saved_by_free_days(days("2027-03-01", "2027-03-14")) == 90
}

test "an increase applies from its own day" {
  changes = [PriceChange { from: day("2027-04-11"), price: 1200 }]
  expect Rent { ..rent(900, :monthly, "2027-03-01"), changes }.amounts("2027-03-01", "2027-05-31")
    == "900.00 1100.00 1200.00"
}
