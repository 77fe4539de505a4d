// Turns an advertised rent into the bills for a run of days.
import ./calendar { Cycle, Days }
import ./money { Amount, Money }

// `price` pays for one period of the cycle.
pub data Rent { price: Amount, cycle: Cycle }

// Rent is paid in advance, so a bill is due on the first of its days.
pub data Bill { days: Days, amount: Money }

pub fn Rent.bills(self, tenancy: Days) -> List<Bill> {
  // Each day of the tenancy is on exactly one bill, and no other day is on any.
  claim every day: calendar.Day {
    result.count(bill => bill.days.has(day)) == if tenancy.has(day) { 1 } else { 0 }
  }

  var bills = List<Bill>(), from = tenancy.from
  while from < tenancy.until {
    period = @cycle.period_of(from)
    days = Days { from, until: min(period.until, tenancy.until) }
    bills.push(Bill { days, amount: @charge(days, period) })
    from = days.until
  }

  bills
}

// Returns the rent for some of the days of one period, to the nearest cent.
pub fn Rent.charge(self, days: Days, period: Days) -> Money {
  require period.from <= days.from <= days.until <= period.until, period.from < period.until

  // A whole period costs just what was advertised, however long it is.
  claim if days == period { result == @price }

  (@price * days.size()).div(period.size(), :half_up)
}
