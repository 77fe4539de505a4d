// Follows her money from day to day, if she takes a home.
import ./calendar { Day, Days }
import ./money { Money }
import ./pay
import ./plan { Budget, Flow }
import ./schedule { Payment, Schedule }

// One day's money. `balance` is taken before the refunds, since she can't count on having one in
// time to spend it.
pub data Entry {
  day: Day,
  pay: Money,
  spending: Money,
  housing: Money,
  balance: Money,
  refunds: Money,
}

pub fn Entry.moves_money(self) -> Bool { @pay > 0 or @spending > 0 or @housing > 0 or @refunds > 0 }

// Returns an entry for every day from the savings date, until the tenancy and its payments end.
pub fn daily(budget: Budget, incomes: [Flow], home: Schedule) -> List<Entry> {
  days = days_followed(budget, home)
  earned = pay.daily_totals(incomes, days)
  spent = pay.daily_totals(budget.spending, days)
  (housing, refunds) = daily_housing(home.payments, days)

  var entries = List<Entry>(), carried: Money = budget.savings
  for at in 0..days.size() {
    balance = carried + earned[at] - spent[at] - housing[at]
    entries.push(Entry {
      day: days.from + at,
      pay: earned[at],
      spending: spent[at],
      housing: housing[at],
      balance,
      refunds: refunds[at],
    })

    carried = balance + refunds[at]
  }

  entries
}

fn days_followed(budget: Budget, home: Schedule) -> Days {
  var until = home.tenancy.until
  for payment in home.payments { until = max(until, payment.day + 1) }
  Days { from: budget.from, until }
}

// Returns what she pays on each of these days, and what she gets back.
fn daily_housing(payments: [Payment], days: Days) -> (List<Money>, List<Money>) {
  var paid = List<Money>.filled(days.size(), 0), refunded = List<Money>.filled(days.size(), 0)
  for payment in payments {
    if not days.has(payment.day) { continue }
    at = payment.day - days.from
    if payment.cash < 0 { refunded[at] -= payment.cash } else { paid[at] += payment.cash }
  }

  (paid, refunded)
}

// Whether her money lasts. `days_below` and `first_below` are about her cushion.
pub data Outlook {
  lowest: Entry,  // The earliest wins a tie.
  savings_needed: Money,
  still_to_save: Money,
  days_below: Int,
  first_below: Day?,
}

pub fn outlook(budget: Budget, incomes: [Flow], home: Schedule) -> Outlook {
  entries = daily(budget, incomes, home)
  lowest =
    entries.min_by(entry => entry.balance) else panic("no tenancy starts before the savings date")

  // Each cent more of savings adds a cent to every day's balance.
  shortfall = budget.cushion - lowest.balance
  Outlook {
    lowest,
    savings_needed: max(budget.savings + shortfall, 0),
    still_to_save: max(shortfall, 0),
    days_below: entries.count(entry => entry.balance < budget.cushion),
    first_below: entries.first_where(entry => entry.balance < budget.cushion)?.day,
  }
}
