// Judges whether a budget suits the rest of the plan, so that it can give a true balance.
import ./calendar { Day }
import ./left_out_rent
import ./money { Amount }
import ./plan { Budget, Flow, Offer, Plan }
import ./sections { BadValue }
import ./values

// Fails with the first of these problems that it has.
pub fn check(budget: Budget, plan: Plan) {
  claim if succeeds and plan.present is some(home) {
    left_out_rent.none_is_left_out_from(budget.from, home)
  }

  check_offers_are_unpaid(plan.offers, budget.from)
  check_pay_is_given(plan.incomes)
  check_total("spending", budget.spending)
  check_total("payday", plan.incomes)
  if plan.present is some(home) {
    left_out_rent.check_balance(home, budget.from, plan.incomes, plan.offers)
  }
}

// She can't have paid for a home that she hasn't chosen.
fn check_offers_are_unpaid(offers: [Offer], savings_date: Day) {
  claim succeeds == every offer in offers { offer.first_due() >= savings_date }

  offer = offers.first_where(offer => offer.first_due() < savings_date) else return
  first = offer.first_due()
  event = if first == offer.starts {
    "starts"
  } else if first == offer.rent.paid_ahead?.due {
    "has rent to pay ahead"
  } else {
    "has a fee or a deposit due"
  }

  fail BadValue {
    message: "[offer {offer.name}] {event} on {calendar.date(first)}, so give your savings on or "
      + "before that day",
  }
}

fn check_pay_is_given(incomes: [Flow]) {
  if not incomes.is_empty() and incomes.all(income => income.amount == 0) {
    fail BadValue { message: "a budget needs your pay, so give the amounts in [paydays]" }
  }
}

fn check_total(key: Str, flows: [Flow]) {
  refusal = "the {key} lines add up to more than 10,000,000,000"
  var total: Amount = 0
  for flow in flows { values.add_within_limit(edit total, flow.amount, refusal) }
}
