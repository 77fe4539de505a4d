// What every schedule is proved to hold, one kind of payment at a time. The steps that these proofs
// need are in schedule_lemmas.stet.
part of schedule

// --- The new home's rent ---

// Each day of the tenancy is paid for once, and no other day is.
pub proof fn each_day_is_paid_once(plan: Plan, offer: Offer, day: Day) {
  claim if build(plan, offer) returns home {
    home.payments.count(payment => payment.pays_rent_for(day))
      == if home.tenancy.has(day) { 1 } else { 0 }
  }

  count_comes_from(:rent, plan, offer, payment => payment.pays_rent_for(day))
}

// Rent that isn't paid ahead is due on the first day of its bill, and all of it is a cost.
pub proof fn usual_rent_is_paid_as_billed(plan: Plan, offer: Offer) {
  claim if build(plan, offer) returns home {
    every payment in home.payments {
      if payment.purpose is :rent(days) {
        period = offer.rent.cycle.period_of(days.from)
        payment.day == days.from
          and payment.cost == payment.cash
          and offer.rent.is_bill(payment.cash, days, period, home.tenancy)
      }
    }
  }
}

// Rent ahead is one payment, on its date, of the bills for the periods that begin within its
// length.
pub proof fn rent_ahead_is_paid_as_asked(plan: Plan, offer: Offer) {
  claim if build(plan, offer) returns home {
    home.payments.count(payment => payment.purpose is :rent_ahead(_))
      == if offer.rent.paid_ahead is none { 0 } else { 1 }
  }

  claim if build(plan, offer) returns home {
    every payment in home.payments {
      if payment.purpose is :rent_ahead(days) {
        bills = offer.rent.bills(home.tenancy).filter(bill => days.has(bill.days.from))
        offer.rent.paid_ahead is some(ahead)
          and payment.day == ahead.due
          and offer.rent.is_periods_before(ahead.length.after(offer.starts), days, home.tenancy)
          and payment.cash == bills.sum(bill => bill.amount)
          and payment.cost == payment.cash
      }
    }
  }

  count_comes_from(:rent, plan, offer, payment => payment.purpose is :rent_ahead(_))
}

// She's never asked for more of that home's rent during the days that she has paid for ahead.
pub proof fn no_rent_is_due_while_paid_ahead(plan: Plan, offer: Offer) {
  claim if build(plan, offer) returns home {
    every paid in home.payments {
      every other in home.payments {
        if paid.purpose is :rent_ahead(days) and other.purpose is :rent(_) {
          other.day >= days.until
        }
      }
    }
  }
}

// The cash that she's told to have on its date covers all of it, whatever comes back that day.
pub proof fn rent_ahead_is_needed_on_its_date(plan: Plan, offer: Offer, paid: Payment) {
  require paid.purpose is :rent_ahead(_)

  claim if build(plan, offer) returns home
      and home.payments.has(paid)
      and cash_needed(home.payments.filter(payment => payment.day == paid.day)) returns needed {
    needed >= paid.cash
  }

  if build(plan, offer) returns home and home.payments.has(paid) {
    rows = home.payments.filter(payment => payment.day == paid.day)
    prove is_in_order(rows)
    payments_come_first(rows, paid.day)
    prove rows.sum(payment => max(payment.cash.units, 0)) >= paid.cash.units
  }
}

// --- Her present home's rent ---

// Each day that she owes on her present home is paid for once, and no other day is.
pub proof fn each_present_day_is_paid_once(plan: Plan, offer: Offer, day: Day) {
  claim if build(plan, offer) returns home {
    is_owed = plan.present is some(present) and present.tenancy(plan.stay).has(day)
    home.payments.count(payment => payment.pays_present_rent_for(day))
      == if is_owed { 1 } else { 0 }
  }

  count_comes_from(:present_home, plan, offer, payment => payment.pays_present_rent_for(day))
}

// All of her present rent takes cash, and the part from moving day on is a cost.
pub proof fn present_rent_costs_from_moving_day(plan: Plan, offer: Offer) {
  claim if build(plan, offer) returns home and plan.present is none {
    every payment in home.payments { payment.purpose is not :present_rent(_) }
  }

  claim if build(plan, offer) returns home and plan.present is some(present) {
    every payment in home.payments {
      if payment.purpose is :present_rent(days) {
        period = present.rent.cycle.period_of(days.from)
        payment.day == days.from
          and present.rent.is_bill(payment.cash, days, period, present.tenancy(plan.stay))
          and present.rent.is_share_from(plan.stay.from, payment.cost, payment.cash, days, period)
      }
    }
  }
}

// Each rent day of her present tenancy has a row of its own.
pub proof fn present_rent_is_paid_on_each_rent_day(plan: Plan, offer: Offer, day: Day) {
  claim if build(plan, offer) returns home
      and plan.present is some(present)
      and present.rent.cycle.falls_on(day)
      and present.tenancy(plan.stay).has(day) {
    any payment in home.payments { payment.day == day and payment.purpose is :present_rent(_) }
  }

  each_present_day_is_paid_once(plan, offer, day)
  if build(plan, offer) returns _ and plan.present is some(present) {
    prove every payment in present_home_payments(plan) {
      if payment.pays_present_rent_for(day) and present.rent.cycle.falls_on(day) {
        payment.day == day
      }
    }
  }
}

// --- Overpaid rent ---

// Her landlord doesn't know that she's leaving until she gives notice. So on each rent day before
// that, the cash that she's told to have covers the whole rent.
pub proof fn whole_rent_is_needed_before_notice(plan: Plan, offer: Offer, day: Day) {
  claim if build(plan, offer) returns home
      and plan.present is some(present)
      and present.is_rent_day_before_notice(day)
      and cash_needed(home.payments.filter(payment => payment.day == day)) returns needed {
    needed >= present.rent.price
  }

  whole_rent_is_paid_before_notice(plan, offer, day)
  if build(plan, offer) returns home {
    rows = home.payments.filter(payment => payment.day == day)
    prove is_in_order(rows)
    payments_come_first(rows, day)
    prove rows.sum(payment => max(payment.cash.units, 0))
      >= rows.sum(payment => payment.present_rent_on(day))
    prove rows.sum(payment => payment.present_rent_on(day))
      == home.payments.sum(payment => payment.present_rent_on(day))
  }
}

// What she owes and what she overpays on such a day add up to exactly one period's rent.
pub proof fn whole_rent_is_paid_before_notice(plan: Plan, offer: Offer, day: Day) {
  claim if build(plan, offer) returns home
      and plan.present is some(present)
      and present.is_rent_day_before_notice(day) {
    home.payments.sum(payment => payment.present_rent_on(day)) == present.rent.price.units
  }

  sum_comes_from(:present_home, plan, offer, payment => payment.present_rent_on(day))
  if plan.present is some(present) and present.is_rent_day_before_notice(day) {
    landlord_takes_whole_rent(plan, present, day)
  }
}

// Rent is overpaid only on a rent day before her notice, and is never a cost.
pub proof fn overpaid_rent_precedes_notice_and_has_no_cost(plan: Plan, offer: Offer) {
  claim if build(plan, offer) returns home {
    every payment in home.payments {
      match payment.purpose {
        :present_overpaid => payment.cost == 0
          and payment.cash > 0
          and plan.present is some(present)
          and present.is_rent_day_before_notice(payment.day)
        :present_overpaid_back => payment.cost == 0 and payment.cash < 0
        else => true
      }
    }
  }

  overpayment_spans_notice(plan)
}

// All that she overpays comes back with her deposit, or the day after the tenancy if she has none.
pub proof fn overpaid_rent_is_returned(plan: Plan, offer: Offer, day: Day) {
  claim if build(plan, offer) returns home and plan.present is some(present) {
    until = present.tenancy(plan.stay).until
    back = if present.deposit is some(deposit) { deposit.back.after(until - 1) } else { until }
    is_back = day == back
    home.payments.sum(payment => payment.cash_for(:present_overpaid_back, day))
      == if is_back { -home.payments.sum(payment => payment.overpaid()) } else { 0 }
  }

  sum_comes_from(
    :present_home,
    plan,
    offer,
    payment => payment.cash_for(:present_overpaid_back, day),
  )
  sum_comes_from(:present_home, plan, offer, payment => payment.overpaid())
  overpayment_is_refunded(plan, day)
}

// It comes back at most once, and never in time to pay for itself.
pub proof fn overpaid_rent_comes_back_later(plan: Plan, offer: Offer) {
  claim if build(plan, offer) returns home {
    home.payments.count(payment => payment.purpose is :present_overpaid_back) <= 1
  }

  claim if build(plan, offer) returns home {
    every paid in home.payments {
      every refund in home.payments {
        if paid.purpose is :present_overpaid and refund.purpose is :present_overpaid_back {
          paid.day < refund.day
        }
      }
    }
  }

  overpayment_spans_notice(plan)
  overpayment_has_one_refund(plan)
  count_comes_from(:present_home, plan, offer, payment => payment.purpose is :present_overpaid_back)
}

// --- Fees ---

// Each fee is paid in full on just the days that it's due, and all of it is a cost.
pub proof fn fees_are_paid_when_due(plan: Plan, offer: Offer, day: Day) {
  claim if build(plan, offer) returns home {
    home.payments.sum(payment => payment.fee_on(day))
      == offer.fees.sum(fee => fee.owed_on(day, home.tenancy))
  }

  claim if build(plan, offer) returns home {
    every payment in home.payments {
      if payment.purpose is :fee(_) { payment.cost == payment.cash }
    }
  }

  sum_comes_from(:fees, plan, offer, payment => payment.fee_on(day))
}

// --- Deposits ---

// The offer's deposits are paid on their own days, and all come back after the agreed wait.
pub proof fn deposits_are_paid_and_returned(plan: Plan, offer: Offer, day: Day) {
  claim if build(plan, offer) returns home {
    home.payments.sum(payment => payment.cash_for(:deposit, day))
      == offer.deposits.sum(deposit => if deposit.due == day { deposit.amount.units } else { 0 })
  }

  claim if build(plan, offer) returns home {
    is_back = day == offer.deposit_back.after(home.tenancy.until - 1)
    home.payments.sum(payment => payment.cash_for(:deposit_back, day))
      == if is_back { -offer.deposits.sum(deposit => deposit.amount.units) } else { 0 }
  }

  sum_comes_from(:deposits, plan, offer, payment => payment.cash_for(:deposit, day))
  sum_comes_from(:deposits, plan, offer, payment => payment.cash_for(:deposit_back, day))
}

// Her present home's deposit comes back once, after the wait from that tenancy's last day.
pub proof fn present_deposit_is_returned(plan: Plan, offer: Offer, day: Day) {
  claim if build(plan, offer) returns home {
    refund = home.payments.sum(payment => payment.cash_for(:present_deposit_back, day))
    if plan.present is some(present) and present.deposit is some(deposit) {
      is_back = day == deposit.back.after(present.tenancy(plan.stay).until - 1)
      refund == if is_back { -deposit.amount.units } else { 0 }
    } else {
      refund == 0
    }
  }

  sum_comes_from(
    :present_home,
    plan,
    offer,
    payment => payment.cash_for(:present_deposit_back, day),
  )
  present_deposit_is_refunded(plan, day)
}

// She's never told to count on a deposit before her last day in that home.
pub proof fn no_deposit_comes_back_early(plan: Plan, offer: Offer) {
  claim if build(plan, offer) returns home {
    every payment in home.payments {
      match payment.purpose {
        :deposit_back => payment.day >= plan.stay.until - 1
        :present_deposit_back => payment.day >= plan.stay.from - 1
        else => true
      }
    }
  }
}

// No deposit is ever a cost, whether it's paid or comes back.
pub proof fn deposit_rows_have_no_cost(plan: Plan, offer: Offer) {
  claim if build(plan, offer) returns home {
    every payment in home.payments {
      if payment.purpose is :deposit | :deposit_back | :present_deposit_back { payment.cost == 0 }
    }
  }
}

// Whether the offers differ in nothing but their deposits.
pub spec fn differ_only_in_deposits(offer: Offer, other: Offer) -> Bool {
  other == Offer { ..offer, deposits: other.deposits, deposit_back: other.deposit_back }
}

// Whether the plans have the same dates, and the same present home apart from its deposit.
pub spec fn is_same_move(plan: Plan, other: Plan) -> Bool {
  plan.stay == other.stay and match (plan.present, other.present) {
    (some(one), some(two)) => two == PresentHome { ..one, deposit: two.deposit }
    (none, none) => true
    else => false
  }
}

// No change to the deposits of either home changes the cost.
pub proof fn changing_deposits_keeps_the_cost(
  plan: Plan,
  offer: Offer,
  other_plan: Plan,
  other: Offer,
) {
  require is_same_move(plan, other_plan), differ_only_in_deposits(offer, other)

  claim if build(plan, offer) returns one and build(other_plan, other) returns two {
    one.cost == two.cost
  }

  // The present home's deposit adds nothing to its payments' costs.
  if present_home_payments(plan) returns one and present_home_payments(other_plan) returns two {
    prove one.sum(payment => payment.cost) == two.sum(payment => payment.cost)
  }
}

// --- Budgets, and the first payment ---

// A budget changes none of a home's payments, nor its cost. Its tightest stretch is found from just
// those payments and her paydays.
pub proof fn budget_is_ignored(plan: Plan, other: Plan, offer: Offer) {
  require other == Plan { ..plan, budget: other.budget }

  claim if build(plan, offer) returns one and build(other, offer) returns two { one == two }
}

// Only her present home has rows before the offer's `first_due`. So savings that are dated by then
// leave none of the offer's payments out of her balance.
pub proof fn offer_has_no_row_before_first_due(plan: Plan, offer: Offer) {
  require offer.starts < plan.stay.until

  claim if build(plan, offer) returns home {
    every payment in home.payments {
      if payment.purpose is :rent(_) | :rent_ahead(_) | :fee(_) | :deposit | :deposit_back {
        payment.day >= offer.first_due()
      }
    }
  }

  if build(plan, offer) returns home {
    first = offer.first_due()
    prove every payment in rent_payments(offer.rent, home.tenancy) { payment.day >= first }
  }
}

// No cash goes out before the earlier of the offer's `first_due` and her present `rent due`.
pub proof fn no_cash_is_due_before_either_home(plan: Plan, offer: Offer) {
  require offer.starts < plan.stay.until

  claim if build(plan, offer) returns home and plan.present is some(present) {
    every payment in home.payments {
      if payment.cash > 0 {
        payment.day >= min(offer.first_due(), present.rent.cycle.anchor)
      }
    }
  }

  offer_has_no_row_before_first_due(plan, offer)
  overpaid_rent_precedes_notice_and_has_no_cost(plan, offer)
  present_rent_costs_from_moving_day(plan, offer)
}
