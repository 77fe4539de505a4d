// Lists every payment that taking an offer leads to.
import ./calendar { Day, Days }
import ./money { Money }
import ./plan { Offer, Plan }

pub type Purpose = rent(Days)

// `cash` changes hands on the day, and `cost` is what counts toward the ranking.
pub data Payment { day: Day, purpose: Purpose, cash: Money, cost: Money }

// The payments are in order of date.
pub data Schedule { offer: Offer, tenancy: Days, payments: List<Payment>, cost: Money }

pub fn build(plan: Plan, offer: Offer) -> Schedule {
  claim result.offer == offer
  claim result.cost == result.payments.sum(payment => payment.cost)

  tenancy = Days { from: offer.starts, until: plan.stay.until }
  payments = offer.rent.bills(tenancy).map(bill => {
    Payment { day: bill.days.from, purpose: :rent(bill.days), cash: bill.amount, cost: bill.amount }
  })

  Schedule { offer, tenancy, payments, cost: payments.sum(payment => payment.cost) }
}
