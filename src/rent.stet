// Turns an advertised rent into the bills for a run of days.
import ./calendar { Cycle, Day, Days, Length }
import ./money { Amount, Money }

// Whether a tenancy can end partway through a period, or has to run to the end of it.
pub type FinalPeriod = prorated | full

pub data Rent {
  price: Amount,  // This pays for one period of the cycle.
  cycle: Cycle,
  final_period: FinalPeriod = :prorated,
  free: List<Days> = [],            // These may overlap.
  changes: List<PriceChange> = [],  // These are in order of date.
  paid_ahead: PaidAhead? = none,
}

pub data PriceChange { from: Day, price: Amount }

// One payment settles every bill that begins within this length of the tenancy's start.
pub data PaidAhead { length: Length, due: Day }

// Rent is paid in advance, so a bill is due on the first of its days, unless it's paid ahead.
pub data Bill { days: Days, amount: Money }

// Whether this can be the first day with no rent.
pub spec fn Rent.can_stop_on(self, day: Day) -> Bool {
  @final_period is :prorated or @cycle.falls_on(day)
}

// Returns the first day with no rent, for a tenant who could otherwise stop paying on `earliest`.
pub fn Rent.stops(self, earliest: Day) -> Day {
  claim result >= earliest
  claim if @final_period is :prorated { result == earliest }
  claim @can_stop_on(result)
  claim every day: Day {
    if day >= earliest and @can_stop_on(day) { result <= day }
  }

  match @final_period {
    :prorated => earliest
    :full => @cycle.period_of(earliest - 1).until
  }
}

pub fn Rent.total(self, tenancy: Days) -> Money { @bills(tenancy).sum(bill => bill.amount) }

pub fn Rent.bills(self, tenancy: Days) -> List<Bill> {
  // Each day of the tenancy is on exactly one bill, and no other day is on any.
  claim every day: Day {
    result.count(bill => bill.days.has(day)) == if tenancy.has(day) { 1 } else { 0 }
  }

  claim every bill in result {
    @is_bill(bill.amount, bill.days, @cycle.period_of(bill.days.from), tenancy)
  }

  claim every bill in result {
    bill.days.from == tenancy.from or @cycle.falls_on(bill.days.from)
  }

  claim every bill in result { @ends_at_next_rent_day(bill.days, tenancy) }
  claim every later in 0..result.size {
    every earlier in 0..later { result[earlier].days.until <= result[later].days.from }
  }

  var bills = List<Bill>(), from = tenancy.from
  while from < tenancy.until {
    invariant from == tenancy.from or from >= tenancy.until or @cycle.falls_on(from)

    period = @cycle.period_of(from)
    days = Days { from, until: min(period.until, tenancy.until) }
    bills.push(Bill { days, amount: @charge(days, period) })
    from = days.until
  }

  bills
}

// Returns one bill for all the periods that begin before `cutoff`, and then the other bills.
pub fn Rent.bills_joined_before(self, cutoff: Day, tenancy: Days) -> (Bill, List<Bill>) {
  claim @is_periods_before(cutoff, result.0.days, tenancy)
  claim result.0.amount
    == @bills(tenancy).filter(bill => result.0.days.has(bill.days.from)).sum(bill => bill.amount)
  claim result.0.amount + result.1.sum(bill => bill.amount)
    == @bills(tenancy).sum(bill => bill.amount)
  claim every bill in result.1 { bill.days.from >= result.0.days.until }
  claim every bill in result.1 {
    @is_bill(bill.amount, bill.days, @cycle.period_of(bill.days.from), tenancy)
  }

  claim every day: Day {
    result.1.count(bill => bill.days.has(day))
      == if tenancy.has(day) and not result.0.days.has(day) { 1 } else { 0 }
  }

  bills = @bills(tenancy)
  count = bills.partition_point(bill => bill.days.from < cutoff)
  early = bills[..count]
  later = bills[count..]
  last = early.last() else panic("rent is paid ahead for at least the tenancy's first day")
  days = Days { from: tenancy.from, until: last.days.until }

  // These days are just those of the early bills.
  prove every bill in early { days.from <= bill.days.from < bill.days.until <= days.until }
  prove every bill in later { bill.days.from >= days.until and bill.days.from >= cutoff }
  prove every day: Day {
    later.count(bill => bill.days.has(day))
      == if tenancy.has(day) and not days.has(day) { 1 } else { 0 }
  }

  prove later.filter(bill => days.has(bill.days.from)).size == 0

  (Bill { days, amount: early.sum(bill => bill.amount) }, later)
}

spec fn Rent.ends_at_next_rent_day(self, days: Days, tenancy: Days) -> Bool {
  tenancy.from <= days.from < days.until <= tenancy.until
    and (days.until == tenancy.until or @cycle.falls_on(days.until))
    and every day: Day {
      if days.from < day < days.until { not @cycle.falls_on(day) }
    }
}

// Whether these days are all of the period that's inside the tenancy, and the amount is right for
// them. So rent falls due on the tenancy's first day and on rent days, and at no other time.
pub spec fn Rent.is_bill(self, amount: Money, days: Days, period: Days, tenancy: Days) -> Bool {
  days.from < days.until
    and days.from == max(period.from, tenancy.from)
    and days.until == min(period.until, tenancy.until)
    and @is_due(amount, days, period)
}

// Whether these days are just the tenancy's periods that begin before `cutoff`.
pub spec fn Rent.is_periods_before(self, cutoff: Day, days: Days, tenancy: Days) -> Bool {
  days.from == tenancy.from
    and min(cutoff, tenancy.until) <= days.until <= tenancy.until
    and (days.until == tenancy.until or @cycle.falls_on(days.until))
    and every day: Day {
      if cutoff <= day < days.until { not @cycle.falls_on(day) }
    }
}

// Whether the amount is within half a cent of these days' shares of the period's price.
spec fn Rent.is_due(self, amount: Money, days: Days, period: Days) -> Bool {
  size = period.until - period.from
  -size < 2 * (amount.units * size - @sum_of_prices(days.from, days.until)) <= size
}

// Returns the part of a bill that pays for `first` and the days after it.
pub fn Rent.share_from(self, first: Day, bill: Bill) -> Money {
  claim if @is_due(bill.amount, bill.days, @cycle.period_of(bill.days.from)) {
    @is_share_from(first, result, bill.amount, bill.days, @cycle.period_of(bill.days.from))
  }

  earlier = Days { from: bill.days.from, until: first.clamp(bill.days.from, bill.days.until) }
  proof prices_add_up(self, bill.days.from, earlier.until, bill.days.until)
  bill.amount - @charge(earlier, @cycle.period_of(bill.days.from))
}

// Whether `share` is the part of a bill's amount that pays for `first` and the days after it. If
// that splits the bill, it's rounded twice, and is less than a cent out.
pub spec fn Rent.is_share_from(
  self,
  first: Day,
  share: Money,
  amount: Money,
  days: Days,
  period: Days,
) -> Bool {
  if first <= days.from { return share == amount }
  if first >= days.until { return share == 0 }
  size = period.until - period.from
  -size < share.units * size - @sum_of_prices(first, days.until) < size
}

proof fn prices_add_up(rent: Rent, from: Day, middle: Day, until: Day) {
  claim if from <= middle <= until {
    rent.sum_of_prices(from, until)
      == rent.sum_of_prices(from, middle) + rent.sum_of_prices(middle, until)
  }
}

// With no free days or increases, no bill is above the price, and a whole period's is just that.
pub proof fn bill_is_within_price(
  rent: Rent,
  amount: Money,
  days: Days,
  period: Days,
  tenancy: Days,
) {
  require rent.free.is_empty(), rent.changes.is_empty()
  require rent.is_bill(amount, days, period, tenancy)

  claim 0 <= amount <= rent.price
  claim if days == period { amount == rent.price }

  one_price_adds_up(rent, days.from, days.until)
}

proof fn one_price_adds_up(rent: Rent, from: Day, until: Day) {
  require rent.free.is_empty(), rent.changes.is_empty(), from <= until
  decreases until - from

  claim rent.sum_of_prices(from, until) == rent.price.units * (until - from)

  if from < until { one_price_adds_up(rent, from, until - 1) }
}

// Adds up, in cents, the price in force on each of these days that isn't free.
spec fn Rent.sum_of_prices(self, from: Day, until: Day) -> Int {
  decreases max(until - from, 0)

  claim result >= 0

  if until <= from { return 0 }
  day = until - 1
  is_free = any free in @free { free.from <= day < free.until }
  price = if @changes.last_where(change => change.from <= day) is some(change) {
    change.price
  } else {
    @price
  }

  @sum_of_prices(from, day) + if is_free { 0 } else { price.units }
}

// Returns the rent for some of the days of one period. Each day costs an equal share of the price
// that's in force on it, and the sum is rounded once, to the nearest cent.
fn Rent.charge(self, days: Days, period: Days) -> Money {
  require period.from <= days.from <= days.until <= period.until, period.from < period.until

  claim @is_due(result, days, period)

  // A whole period costs just what was advertised, however long it is.
  claim if days == period and @free.is_empty() and @changes.is_empty() { result == @price }
  claim if every day in days.from..days.until { @free.any(free => free.has(day)) } { result == 0 }

  var total: Money = 0
  for day in days.from..days.until {
    invariant total.units == @sum_of_prices(days.from, day)
    invariant if @free.is_empty() and @changes.is_empty() {
      total.units == @price.units * (day - days.from)
    }

    total += @price_on(day)
  }

  total.div(period.size(), :half_up)
}

fn Rent.price_on(self, day: Day) -> Amount {
  if @free.any(free => free.has(day)) { return 0 }
  @changes.last_where(change => change.from <= day)?.price else @price
}

pub fn Rent.saved_by_free_days(self, tenancy: Days) -> Money {
  Rent { ..self, free: [] }.total(tenancy) - @total(tenancy)
}
