// What every schedule is proved to hold, one kind of payment at a time.
part of schedule

// Each day of the tenancy is paid for once, and no other day is.
pub proof fn each_day_is_paid_once(plan: Plan, offer: Offer, day: Day) {
  claim if build(plan, offer) returns home {
    home.payments.count(payment => payment.pays_rent_for(day))
      == if home.tenancy.has(day) { 1 } else { 0 }
  }

  counts_by_kind(plan, offer, payment => payment.pays_rent_for(day))
  if build(plan, offer) returns home {
    comes_back = offer.deposit_back.after(home.tenancy.last())
    prove present_home_payments(plan).count(payment => payment.pays_rent_for(day)) == 0
    prove fee_payments(offer.fees, home.tenancy).count(payment => payment.pays_rent_for(day)) == 0
    prove deposit_payments(offer.deposits, comes_back).count(payment => payment.pays_rent_for(day))
      == 0
    prove rent_payments(offer.rent, home.tenancy).count(payment => payment.pays_rent_for(day))
      == if home.tenancy.has(day) { 1 } else { 0 }
  }
}

// Rent is paid in advance, and all of it is a cost.
pub proof fn rent_is_paid_as_billed(plan: Plan, offer: Offer) {
  claim if build(plan, offer) returns home {
    every payment in home.payments {
      if payment.purpose is :rent(days) {
        period = offer.rent.cycle.period_of(days.from)
        payment.day == days.from
          and payment.cost == payment.cash
          and offer.rent.is_bill(payment.cash, days, period, home.tenancy)
      }
    }
  }
}

// Each day that she owes on her present home is paid for once, and no other day is.
pub proof fn each_present_day_is_paid_once(plan: Plan, offer: Offer, day: Day) {
  claim if build(plan, offer) returns home {
    is_owed = plan.present is some(present) and present.tenancy(plan.stay).has(day)
    home.payments.count(payment => payment.pays_present_rent_for(day))
      == if is_owed { 1 } else { 0 }
  }

  counts_by_kind(plan, offer, payment => payment.pays_present_rent_for(day))
  if build(plan, offer) returns home {
    comes_back = offer.deposit_back.after(home.tenancy.last())
    prove rent_payments(offer.rent, home.tenancy)
        .count(payment => payment.pays_present_rent_for(day))
      == 0
    prove fee_payments(offer.fees, home.tenancy)
        .count(payment => payment.pays_present_rent_for(day))
      == 0
    prove deposit_payments(offer.deposits, comes_back)
        .count(payment => payment.pays_present_rent_for(day))
      == 0
    is_owed = plan.present is some(present) and present.tenancy(plan.stay).has(day)
    prove present_home_payments(plan).count(payment => payment.pays_present_rent_for(day))
      == if is_owed { 1 } else { 0 }
  }
}

// All of her present rent takes cash, and the part from moving day on is a cost.
pub proof fn present_rent_costs_from_moving_day(plan: Plan, offer: Offer) {
  claim if build(plan, offer) returns home and plan.present is some(present) {
    every payment in home.payments {
      if payment.purpose is :present_rent(days) {
        period = present.rent.cycle.period_of(days.from)
        payment.day == days.from
          and present.rent.is_bill(payment.cash, days, period, present.tenancy(plan.stay))
          and present.rent.is_share_from(plan.stay.from, payment.cost, payment.cash, days, period)
      }
    }
  }
}

proof fn counts_by_kind(plan: Plan, offer: Offer, is_wanted: fn(Payment) -> Bool) {
  claim if build(plan, offer) returns home {
    comes_back = offer.deposit_back.after(home.tenancy.last())
    home.payments.count(is_wanted)
      == present_home_payments(plan).count(is_wanted)
        + rent_payments(offer.rent, home.tenancy).count(is_wanted)
        + fee_payments(offer.fees, home.tenancy).count(is_wanted)
        + deposit_payments(offer.deposits, comes_back).count(is_wanted)
  }
}
