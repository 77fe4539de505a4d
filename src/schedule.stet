// Lists every payment that taking an offer leads to.
import ./calendar { Day, Days }
import ./money { Money }
import ./plan { Offer, Plan }

pub type Purpose = rent(Days)

// `cash` changes hands on the day, and `cost` is what counts toward the ranking.
pub data Payment { day: Day, purpose: Purpose, cash: Money, cost: Money }

// The payments are in order of date.
pub data Schedule { offer: Offer, tenancy: Days, payments: List<Payment>, cost: Money }

pub fn build(plan: Plan, offer: Offer) -> Schedule {
  claim result.offer == offer
  claim result.cost == result.payments.sum(payment => payment.cost)

  tenancy = offer.tenancy(plan.stay)
  payments = offer.rent.bills(tenancy).map(bill => {
    Payment { day: bill.days.from, purpose: :rent(bill.days), cash: bill.amount, cost: bill.amount }
  })

  Schedule { offer, tenancy, payments, cost: payments.sum(payment => payment.cost) }
}

// Returns the part of the cost that pays for days after she has moved out.
pub fn Schedule.rent_after_leaving(self, stay: Days) -> Money {
  @offer.rent.total(@tenancy) - @offer.rent.total(Days { from: @tenancy.from, until: stay.until })
}
