// Divides a schedule at her paydays, and finds the stretch that's hardest to pay for.
import ./calendar { Day }
import ./flows { Payday }
import ./money { Money }
import ./plan { Flow }
import ./schedule { Payment }

// A stretch runs from one payday to the day before the next, so pay can be spent on its own day.
pub data Stretch {
  opens: Payday?,     // This is none before her first payday.
  next_payday: Day?,  // This is none after her last.
  payments: List<Payment>,
  cash_needed: Money,
}

// Returns how much has to come from earlier pay or savings. It's negative if there's pay to spare.
pub fn Stretch.shortfall(self) -> Money {
  claim if @opens is some(payday) {
    payday.pay + result == @cash_needed
  } else {
    result == @cash_needed
  }

  @cash_needed - (@opens?.pay else 0)
}

pub spec fn Stretch.covers(self, day: Day) -> Bool {
  not (@opens is some(payday) and day < payday.day)
    and not (@next_payday is some(next) and day >= next)
}

// Whether it runs from one of her paydays to the very next, and has just that payday's pay.
pub spec fn Stretch.is_between_paydays(self, incomes: [Flow]) -> Bool {
  if @opens is some(payday) {
    if not flows.is_payday(payday.day, incomes) { return false }
    if payday.pay.units != flows.total_on(payday.day, incomes) { return false }
  }

  if @next_payday is some(next) and not flows.is_payday(next, incomes) { return false }
  every day: Day {
    if @covers(day) and flows.is_payday(day, incomes) { @opens?.day == day }
  }
}

// Whether it lies between paydays, and has just the payments that fall there.
pub spec fn Stretch.is_part_of(self, all: [Payment], incomes: [Flow]) -> Bool {
  @is_between_paydays(incomes) and @payments == all.filter(payment => @covers(payment.day))
}

// The earliest wins a tie. There's none if she never needs any cash.
pub fn tightest(payments: [Payment], incomes: [Flow]) -> Stretch? {
  proved require schedule.is_in_order(payments)

  claim if result is some(shown) {
    shown.is_part_of(payments, incomes)
      and shown.cash_needed == schedule.cash_needed(shown.payments)
  }

  // No stretch that needs cash is tighter. This covers all that there are, found or not.
  claim every other: Stretch {
    if other.is_part_of(payments, incomes)
        and schedule.cash_needed(other.payments) returns needed
        and needed > 0 {
      result is some(shown)
        and needed - (other.opens?.pay else 0) <= shown.cash_needed - (shown.opens?.pay else 0)
    }
  }

  claim if result is some(shown) { shown.cash_needed > 0 }

  stretches = divide(payments, incomes)

  // Any stretch with a payment was found, since only one stretch can cover that payment's day.
  prove every other: Stretch {
    if other.is_part_of(payments, incomes) and other.payments.size > 0 {
      any found in stretches {
        found.opens == other.opens and found.payments == other.payments
      }
    }
  } by {
    day = other.payments[0].day
    prove any found in stretches { found.covers(day) }
  }

  tightest_among(stretches)
}

fn tightest_among(stretches: [Stretch]) -> Stretch? {
  claim (result is none) == stretches.all(stretch => stretch.cash_needed <= 0)
  claim if result is some(found) {
    stretches.has(found) and found.cash_needed > 0 and every stretch in stretches {
      if stretch.cash_needed > 0 { stretch.shortfall() <= found.shortfall() }
    }
  }

  stretches.filter(stretch => stretch.cash_needed > 0).min_by(stretch => -stretch.shortfall())
}

// Returns the stretches that have payments.
fn divide(payments: [Payment], incomes: [Flow]) -> List<Stretch> {
  proved require schedule.is_in_order(payments)

  claim every stretch in result { stretch.is_between_paydays(incomes) }
  claim every stretch in result {
    stretch.cash_needed == schedule.cash_needed(stretch.payments)
  }

  // Each payment is in just one stretch, which is the one of its date.
  claim every stretch in result {
    stretch.payments == payments.filter(payment => stretch.covers(payment.day))
  }

  claim every payment in payments { result.count(stretch => stretch.covers(payment.day)) == 1 }

  last = payments.last() else return []
  paydays = flows.paydays_past(last.day, incomes)
  groups = payments.chunks_by(payment => count_by(payment.day, paydays))
  prove every later in 0..payments.size {
    every earlier in 0..later {
      count_by(payments[earlier].day, paydays) <= count_by(payments[later].day, paydays)
    }
  }

  proof runs_are_groups(payments, payment => count_by(payment.day, paydays))
  stretches = groups.map(group => stretch_of(group, paydays))
  prove every at in 0..groups.size {
    stretches[at].payments == payments.filter(payment => stretches[at].covers(payment.day))
  } by {
    filter_same(
      payments,
      payment => stretches[at].covers(payment.day),
      payment => count_by(payment.day, paydays) == count_by(groups[at][0].day, paydays),
    )
  }

  prove every payment in payments {
    stretches.count(stretch => stretch.covers(payment.day))
      == groups.count(group => count_by(group[0].day, paydays) == count_by(payment.day, paydays))
  }

  stretches
}

// Returns the stretch that the first of these payments falls in.
fn stretch_of(payments: [Payment], paydays: [Payday]) -> Stretch {
  passed = count_by(payments[0].day, paydays)
  Stretch {
    opens: paydays.get(passed - 1),
    next_payday: paydays.get(passed)?.day,
    payments,
    cash_needed: schedule.cash_needed(payments),
  }
}

// In a list that's sorted by a key, each run of equal keys has all the items with that key.
proof fn runs_are_groups(items: [Payment], key: fn(Payment) -> Int) {
  require every later in 0..items.size {
    every earlier in 0..later { key(items[earlier]) <= key(items[later]) }
  }

  decreases items.size

  claim every run in items.chunks_by(key) { run == items.filter(item => key(item) == key(run[0])) }
  claim every item in items {
    items.chunks_by(key).count(run => key(run[0]) == key(item)) == 1
  }

  if items.size > 0 {
    end = items.chunks_by(key)[0].size
    prove items.chunks_by(key) == [items[..end]] + items[end..].chunks_by(key)
    prove every item in items[..end] { key(item) == key(items[0]) }
    prove every item in items[end..] { key(item) > key(items[0]) }
    runs_are_groups(items[end..], key)
    prove every run in items[end..].chunks_by(key) { key(run[0]) > key(items[0]) }
    prove items[..end] == items.filter(item => key(item) == key(items[0]))
    prove every run in items[end..].chunks_by(key) {
      items[end..].filter(item => key(item) == key(run[0]))
        == items.filter(item => key(item) == key(run[0]))
    }
  }
}

// Returns how many paydays are on or before this day.
fn count_by(day: Day, paydays: [Payday]) -> Int {
  paydays.partition_point(payday => payday.day <= day)
}
