// Follows her money from day to day, if she takes a home.
import ./calendar { Day, Days }
import ./flows
import ./money { Money }
import ./plan { Budget, Flow }
import ./schedule { Payment, Schedule }

// One day's money. `balance` is taken before the refunds, since she can't count on having one in
// time to spend it.
pub data Entry {
  day: Day,
  pay: Money,
  spending: Money,
  housing: Money,
  balance: Money,
  refunds: Money,
}

pub fn Entry.moves_money(self) -> Bool { @pay > 0 or @spending > 0 or @housing > 0 or @refunds > 0 }

// Whether she has a balance on this day. Waiting for a refund doesn't make it run on.
pub spec fn is_followed(day: Day, budget: Budget, home: Schedule) -> Bool {
  has_more_to_pay = any payment in home.payments { day <= payment.day and not payment.is_refund() }
  day >= budget.from and (day < home.tenancy.until or has_more_to_pay)
}

// Returns her balance on this day in cents, if she starts with `savings`. Everything from the
// savings date through that day counts once, apart from the day's own refunds.
pub spec fn balance_on(
  day: Day,
  savings: Int,
  budget: Budget,
  incomes: [Flow],
  home: Schedule,
) -> Int {
  savings
    + total_through(budget.from, day, incomes)
    - total_through(budget.from, day, budget.spending)
    - home.payments.sum(payment => counted(payment, budget.from, day))
}

spec fn total_through(first: Day, last: Day, lines: [Flow]) -> Int {
  decreases max(last - first, 0)

  flows.total_on(last, lines)
    + if last <= first { 0 } else { total_through(first, last - 1, lines) }
}

spec fn counted(payment: Payment, first: Day, last: Day) -> Int {
  is_in_time = if payment.is_refund() { payment.day < last } else { payment.day <= last }
  if payment.day >= first and is_in_time { payment.cash.units } else { 0 }
}

spec fn paid_on(day: Day, payments: [Payment]) -> Int {
  payments.sum(payment => if payment.day == day and not payment.is_refund() {
    payment.cash.units
  } else {
    0
  })
}

spec fn refunded_on(day: Day, payments: [Payment]) -> Int {
  payments.sum(payment => if payment.day == day and payment.is_refund() {
    -payment.cash.units
  } else {
    0
  })
}

pub spec fn Entry.is_right(self, budget: Budget, incomes: [Flow], home: Schedule) -> Bool {
  @pay.units == flows.total_on(@day, incomes)
    and @spending.units == flows.total_on(@day, budget.spending)
    and @housing.units == paid_on(@day, home.payments)
    and @refunds.units == refunded_on(@day, home.payments)
    and @balance.units == balance_on(@day, budget.savings.units, budget, incomes, home)
}

// Returns an entry for every day from the savings date, until the tenancy and its payments end.
pub fn daily(budget: Budget, incomes: [Flow], home: Schedule) -> List<Entry> {
  claim every at, entry in result { entry.day == budget.from + at }
  claim every day: Day {
    is_followed(day, budget, home) == (0 <= day - budget.from < result.size)
  }

  claim every entry in result { entry.is_right(budget, incomes, home) }

  days = days_followed(budget, home)
  earned = flows.daily_totals(incomes, days)
  spent = flows.daily_totals(budget.spending, days)
  (housing, refunds) = daily_housing(home.payments, days)

  var entries = List<Entry>(), carried: Money = budget.savings
  for at in 0..days.size() {
    invariant entries.size == at
    invariant every index, entry in entries { entry.day == budget.from + index }
    invariant every entry in entries { entry.is_right(budget, incomes, home) }
    invariant carried.units
      == if at == 0 {
        budget.savings.units
      } else {
        entries[at - 1].balance.units + entries[at - 1].refunds.units
      }

    proof payments_carry_over(home.payments, days.from, days.from + at)
    balance = carried + earned[at] - spent[at] - housing[at]
    entries.push(Entry {
      day: days.from + at,
      pay: earned[at],
      spending: spent[at],
      housing: housing[at],
      balance,
      refunds: refunds[at],
    })

    carried = balance + refunds[at]
  }

  entries
}

// Each day counts its own payments, and the refunds of the day before.
proof fn payments_carry_over(payments: [Payment], first: Day, day: Day) {
  require first <= day

  claim payments.sum(payment => counted(payment, first, day))
    == paid_on(day, payments)
      + if day == first {
        0
      } else {
        payments.sum(payment => counted(payment, first, day - 1)) - refunded_on(day - 1, payments)
      }
}

fn days_followed(budget: Budget, home: Schedule) -> Days {
  claim result.from == budget.from
  claim every day: Day { result.has(day) == is_followed(day, budget, home) }

  var until = home.tenancy.until
  for payment in home.payments {
    if not payment.is_refund() { until = max(until, payment.day + 1) }
  }

  Days { from: budget.from, until }
}

// Returns what she pays on each of these days, and what she gets back.
fn daily_housing(payments: [Payment], days: Days) -> (List<Money>, List<Money>) {
  claim result.0.size == days.size() and result.1.size == days.size()
  claim every day in days.from..days.until {
    result.0[day - days.from].units == paid_on(day, payments)
      and result.1[day - days.from].units == refunded_on(day, payments)
  }

  var paid = List<Money>.filled(days.size(), 0), refunded = List<Money>.filled(days.size(), 0)
  for payment in payments {
    if not days.has(payment.day) { continue }
    at = payment.day - days.from
    if payment.is_refund() { refunded[at] -= payment.cash } else { paid[at] += payment.cash }
  }

  (paid, refunded)
}

// Whether her money lasts. `days_below` and `first_below` are about her cushion.
pub data Outlook {
  lowest: Entry,  // The earliest wins a tie.
  savings_needed: Money,
  still_to_save: Money,
  days_below: Int,
  first_below: Day?,
}

// Whether no day's balance is below her cushion, if she starts with this many cents.
pub spec fn lasts(savings: Int, budget: Budget, incomes: [Flow], home: Schedule) -> Bool {
  every day: Day {
    if is_followed(day, budget, home) {
      balance_on(day, savings, budget, incomes, home) >= budget.cushion.units
    }
  }
}

pub fn outlook(budget: Budget, incomes: [Flow], home: Schedule) -> Outlook {
  claim is_followed(result.lowest.day, budget, home)
    and result.lowest.is_right(budget, incomes, home)
  claim every day: Day {
    if is_followed(day, budget, home) {
      balance = balance_on(day, budget.savings.units, budget, incomes, home)
      balance > result.lowest.balance.units
        or (balance == result.lowest.balance.units and day >= result.lowest.day)
    }
  }

  // The savings that she's told to have are enough, and a cent less isn't.
  claim result.savings_needed >= 0 and lasts(result.savings_needed.units, budget, incomes, home)
  claim result.savings_needed == 0
    or not lasts(result.savings_needed.units - 1, budget, incomes, home)
  claim result.still_to_save.units == max(result.savings_needed.units - budget.savings.units, 0)

  // She's warned, and told to save, exactly when her own savings don't last.
  claim (result.first_below is none) == lasts(budget.savings.units, budget, incomes, home)
  claim (result.still_to_save == 0) == lasts(budget.savings.units, budget, incomes, home)

  entries = daily(budget, incomes, home)
  prove every day: Day {
    if is_followed(day, budget, home) { entries[day - budget.from].day == day }
  }

  lowest =
    entries.min_by(entry => entry.balance) else panic("no tenancy starts before the savings date")

  // Each cent more of savings adds a cent to every day's balance.
  shortfall = budget.cushion - lowest.balance
  Outlook {
    lowest,
    savings_needed: max(budget.savings + shortfall, 0),
    still_to_save: max(shortfall, 0),
    days_below: entries.count(entry => entry.balance < budget.cushion),
    first_below: entries.first_where(entry => entry.balance < budget.cushion)?.day,
  }
}

// Whether it's a refund that comes after both the tenancy and her last payment.
pub spec fn is_late_refund(refund: Payment, home: Schedule) -> Bool {
  refund.is_refund()
    and refund.day >= home.tenancy.until
    and every payment in home.payments { payment.is_refund() or payment.day < refund.day }
}

// She needs the same savings as if those refunds never came, so their dates and sizes don't matter.
pub proof fn late_refunds_change_no_savings(
  budget: Budget,
  incomes: [Flow],
  home: Schedule,
  without: Schedule,
) {
  require without.tenancy == home.tenancy
  require without.payments == home.payments.filter(payment => not is_late_refund(payment, home))

  claim if outlook(budget, incomes, home) returns one
      and outlook(budget, incomes, without) returns other {
    one.savings_needed == other.savings_needed
  }
}
