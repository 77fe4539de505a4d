// Steps that the proofs in schedule_rules.stet share.
part of schedule

// A schedule is made of one list of payments from each of these.
spec type Source = present_home | rent | fees | deposits

spec fn Payment.source(self) -> Source {
  match @purpose {
    :present_rent(_) | :present_overpaid | :present_overpaid_back | :present_deposit_back =>
      :present_home
    :rent(_) | :rent_ahead(_) => :rent
    :fee(_) => :fees
    :deposit | :deposit_back => :deposits
  }
}

proof fn lists_keep_to_their_sources(plan: Plan, offer: Offer) {
  claim if build(plan, offer) returns home {
    (every payment in present_home_payments(plan) { payment.source() is :present_home })
      and (every payment in rent_payments(offer.rent, home.tenancy) { payment.source() is :rent })
      and (every payment in fee_payments(offer.fees, home.tenancy) { payment.source() is :fees })
      and (every payment in deposit_payments(offer, home.tenancy.last()) {
        payment.source() is :deposits
      })
  }
}

// If a sum ignores the other sources' payments, it's the same for a schedule as for this one's
// list.
proof fn sum_comes_from(source: Source, plan: Plan, offer: Offer, cents: fn(Payment) -> Int) {
  require every payment: Payment { payment.source() == source or cents(payment) == 0 }

  claim if build(plan, offer) returns home {
    home.payments.sum(cents) == match source {
      :present_home => present_home_payments(plan).sum(cents)
      :rent => rent_payments(offer.rent, home.tenancy).sum(cents)
      :fees => fee_payments(offer.fees, home.tenancy).sum(cents)
      :deposits => deposit_payments(offer, home.tenancy.last()).sum(cents)
    }
  }

  lists_keep_to_their_sources(plan, offer)
  sums_by_source(plan, offer, cents)
  if build(plan, offer) returns home {
    prove source is :present_home or present_home_payments(plan).sum(cents) == 0
    prove source is :rent or rent_payments(offer.rent, home.tenancy).sum(cents) == 0
    prove source is :fees or fee_payments(offer.fees, home.tenancy).sum(cents) == 0
    prove source is :deposits or deposit_payments(offer, home.tenancy.last()).sum(cents) == 0
  }
}

proof fn sums_by_source(plan: Plan, offer: Offer, cents: fn(Payment) -> Int) {
  claim if build(plan, offer) returns home {
    home.payments.sum(cents)
      == present_home_payments(plan).sum(cents)
        + rent_payments(offer.rent, home.tenancy).sum(cents)
        + fee_payments(offer.fees, home.tenancy).sum(cents)
        + deposit_payments(offer, home.tenancy.last()).sum(cents)
  }
}

// If only this source's payments are counted, a schedule has as many as its list does.
proof fn count_comes_from(
  source: Source,
  plan: Plan,
  offer: Offer,
  is_wanted: fn(Payment) -> Bool,
) {
  require every payment: Payment { payment.source() == source or not is_wanted(payment) }

  claim if build(plan, offer) returns home {
    home.payments.count(is_wanted) == match source {
      :present_home => present_home_payments(plan).count(is_wanted)
      :rent => rent_payments(offer.rent, home.tenancy).count(is_wanted)
      :fees => fee_payments(offer.fees, home.tenancy).count(is_wanted)
      :deposits => deposit_payments(offer, home.tenancy.last()).count(is_wanted)
    }
  }

  lists_keep_to_their_sources(plan, offer)
  counts_by_source(plan, offer, is_wanted)
  if build(plan, offer) returns home {
    prove source is :present_home or present_home_payments(plan).count(is_wanted) == 0
    prove source is :rent or rent_payments(offer.rent, home.tenancy).count(is_wanted) == 0
    prove source is :fees or fee_payments(offer.fees, home.tenancy).count(is_wanted) == 0
    prove source is :deposits or deposit_payments(offer, home.tenancy.last()).count(is_wanted) == 0
  }
}

proof fn counts_by_source(plan: Plan, offer: Offer, is_wanted: fn(Payment) -> Bool) {
  claim if build(plan, offer) returns home {
    home.payments.count(is_wanted)
      == present_home_payments(plan).count(is_wanted)
        + rent_payments(offer.rent, home.tenancy).count(is_wanted)
        + fee_payments(offer.fees, home.tenancy).count(is_wanted)
        + deposit_payments(offer, home.tenancy.last()).count(is_wanted)
  }
}

// No refund of the same day lessens the cash for that day.
proof fn payments_come_first(rows: [Payment], day: Day) {
  require is_in_order(rows), every row in rows { row.day == day }

  claim any count in 0..=rows.size {
    rows[..count].sum(payment => payment.cash.units)
      == rows.sum(payment => max(payment.cash.units, 0))
  }
}

proof fn landlord_takes_whole_rent(plan: Plan, present: PresentHome, day: Day) {
  require plan.present == present, present.is_rent_day_before_notice(day)

  claim if present_home_payments(plan) returns payments {
    payments.sum(payment => payment.present_rent_on(day)) == present.rent.price.units
  }

  if present_home_payments(plan) returns _ {
    tenancy = present.tenancy(plan.stay)
    bills = present_rent_payments(present.rent, tenancy, plan.stay.from)
    prove bills.count(payment => payment.pays_present_rent_for(day)) == 1
    if bills.find_where(payment => payment.pays_present_rent_for(day)) is some(at)
        and bills[at].purpose is :present_rent(days) {
      period = present.rent.cycle.period_of(days.from)
      prove bills[at].day == day
      rent.bill_is_within_price(present.rent, bills[at].cash, days, period, tenancy)
      prove bills[..at].sum(payment => payment.present_rent_on(day)) == 0
      prove bills[at + 1..].sum(payment => payment.present_rent_on(day)) == 0
      prove bills.sum(payment => payment.present_rent_on(day)) == bills[at].cash.units
      if at < bills.size - 1 {
        prove bills[at + 1].purpose is :present_rent(next)
          and days.until <= next.from < tenancy.until
        prove days.until == period.until
        prove days.from == period.from
        prove bills[bills.size - 1].day > day
        prove bills[at].cash == present.rent.price
      }

      refund_day = (present.deposit?.back else :days(1)).after(tenancy.last())
      overpaid = overpayment(present, bills[bills.size - 1], refund_day)
      prove overpaid.sum(payment => payment.present_rent_on(day))
          == present.rent.price.units - bills[at].cash.units by {
        cases at < bills.size - 1
      }

      prove present_home_payments(plan).sum(payment => payment.present_rent_on(day))
        == bills.sum(payment => payment.present_rent_on(day))
          + overpaid.sum(payment => payment.present_rent_on(day))
    }
  }
}

// The day of her notice lies between the overpayment and its refund.
proof fn overpayment_spans_notice(plan: Plan) {
  claim if present_home_payments(plan) returns payments and plan.present is some(present) {
    every payment in payments {
      match payment.purpose {
        :present_overpaid => payment.cash > 0 and present.is_rent_day_before_notice(payment.day)
        :present_overpaid_back => payment.cash < 0 and payment.day >= present.notice_given
        else => true
      }
    }
  }
}

// These three say of her present home's list what their rules say of the whole schedule.
proof fn overpayment_is_refunded(plan: Plan, day: Day) {
  claim if present_home_payments(plan) returns payments and plan.present is some(present) {
    is_back = day == (present.deposit?.back else :days(1)).after(present.tenancy(plan.stay).last())
    payments.sum(payment => payment.cash_for(:present_overpaid_back, day))
      == if is_back { -payments.sum(payment => payment.overpaid()) } else { 0 }
  }

  if present_home_payments(plan) returns _ and plan.present is some(present) {
    bills = present_rent_payments(present.rent, present.tenancy(plan.stay), plan.stay.from)
    prove bills.sum(payment => payment.cash_for(:present_overpaid_back, day)) == 0
    prove bills.sum(payment => payment.overpaid()) == 0
  }
}

proof fn overpayment_has_one_refund(plan: Plan) {
  claim if present_home_payments(plan) returns payments {
    payments.count(payment => payment.purpose is :present_overpaid_back) <= 1
  }

  if present_home_payments(plan) returns _ and plan.present is some(present) {
    bills = present_rent_payments(present.rent, present.tenancy(plan.stay), plan.stay.from)
    prove bills.count(payment => payment.purpose is :present_overpaid_back) == 0
  }
}

proof fn present_deposit_is_refunded(plan: Plan, day: Day) {
  claim if present_home_payments(plan) returns payments {
    refund = payments.sum(payment => payment.cash_for(:present_deposit_back, day))
    if plan.present is some(present) and present.deposit is some(deposit) {
      is_back = day == deposit.back.after(present.tenancy(plan.stay).until - 1)
      refund == if is_back { -deposit.amount.units } else { 0 }
    } else {
      refund == 0
    }
  }

  if present_home_payments(plan) returns _ and plan.present is some(present) {
    bills = present_rent_payments(present.rent, present.tenancy(plan.stay), plan.stay.from)
    prove bills.sum(payment => payment.cash_for(:present_deposit_back, day)) == 0
  }
}
