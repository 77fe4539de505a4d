// Turns an advertised rent into the bills for a run of days.
import ./calendar { Cycle, Day, Days }
import ./money { Amount, Money }

// Whether a tenancy can end partway through a period, or has to run to the end of it.
pub type FinalPeriod = prorated | full

pub data Rent {
  price: Amount,  // This pays for one period of the cycle.
  cycle: Cycle,
  final_period: FinalPeriod = :prorated,
}

// Rent is paid in advance, so a bill is due on the first of its days.
pub data Bill { days: Days, amount: Money }

// Returns the first day with no rent, for a tenant who could otherwise stop paying on `earliest`.
pub fn Rent.stops(self, earliest: Day) -> Day {
  claim result >= earliest
  claim if @final_period is :prorated { result == earliest }

  match @final_period {
    :prorated => earliest
    :full => @cycle.period_of(earliest - 1).until
  }
}

pub fn Rent.total(self, tenancy: Days) -> Money { @bills(tenancy).sum(bill => bill.amount) }

pub fn Rent.bills(self, tenancy: Days) -> List<Bill> {
  // Each day of the tenancy is on exactly one bill, and no other day is on any.
  claim every day: Day {
    result.count(bill => bill.days.has(day)) == if tenancy.has(day) { 1 } else { 0 }
  }

  var bills = List<Bill>(), from = tenancy.from
  while from < tenancy.until {
    period = @cycle.period_of(from)
    days = Days { from, until: min(period.until, tenancy.until) }
    bills.push(Bill { days, amount: @charge(days, period) })
    from = days.until
  }

  bills
}

// Returns the rent for some of the days of one period, to the nearest cent.
pub fn Rent.charge(self, days: Days, period: Days) -> Money {
  require period.from <= days.from <= days.until <= period.until, period.from < period.until

  // A whole period costs just what was advertised, however long it is.
  claim if days == period { result == @price }

  (@price * days.size()).div(period.size(), :half_up)
}
