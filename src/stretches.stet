// Divides a schedule at her paydays, and finds the stretch that's hardest to pay for.
import ./calendar { Day }
import ./money { Money }
import ./pay { Payday }
import ./plan { Income }
import ./schedule { Payment }

// A stretch runs from one payday to the day before the next, so pay can be spent on its own day.
pub data Stretch {
  opens: Payday?,     // This is none before her first payday.
  next_payday: Day?,  // This is none after her last.
  payments: List<Payment>,
  cash_needed: Money,
}

// Returns how much has to come from earlier pay or savings. It's negative if there's pay to spare.
pub fn Stretch.shortfall(self) -> Money { @cash_needed - (@opens?.pay else 0) }

// The earliest wins a tie. There's none if she never needs any cash.
pub fn tightest(stretches: [Stretch]) -> Stretch? {
  claim (result is none) == stretches.all(stretch => stretch.cash_needed <= 0)
  claim if result is some(found) {
    stretches.has(found) and found.cash_needed > 0 and every stretch in stretches {
      if stretch.cash_needed > 0 { stretch.shortfall() <= found.shortfall() }
    }
  }

  stretches.filter(stretch => stretch.cash_needed > 0).min_by(stretch => -stretch.shortfall())
}

// Returns the stretches that have payments, which have to be in order of date.
pub fn divide(payments: [Payment], incomes: [Income]) -> List<Stretch> {
  last = payments.last() else return []
  paydays = pay.paydays_past(last.day, incomes)
  var stretches = List<Stretch>()
  for group in payments.chunks_by(payment => count_by(payment.day, paydays)) {
    passed = count_by(group[0].day, paydays)
    stretches.push(Stretch {
      opens: paydays.get(passed - 1),
      next_payday: paydays.get(passed)?.day,
      payments: group,
      cash_needed: schedule.cash_needed(group),
    })
  }

  stretches
}

// Returns how many paydays are on or before this day.
fn count_by(day: Day, paydays: [Payday]) -> Int {
  paydays.partition_point(payday => payday.day <= day)
}
