// Her present home's rent is listed only from its `rent due`. This is about the rent days before
// that, which she pays whether or not they're listed.
import ./calendar { Day }
import ./flows
import ./plan { Flow, Offer, Plan, PresentHome }
import ./schedule
import ./stretches

// Whether this day is on or after `paid`, or else comes out of the same payday's pay.
pub spec fn is_reached_from(paid: Day, day: Day, incomes: [Flow]) -> Bool {
  if day >= paid { return true }
  (any income in incomes { income.first <= day }) and every between: Day {
    if day < between <= paid { not flows.is_payday(between, incomes) }
  }
}

// Whether this is a rent day that her stretches reach, and the schedule doesn't.
pub spec fn stretches_miss(day: Day, home: PresentHome, incomes: [Flow], offers: [Offer]) -> Bool {
  rent_due = home.rent.cycle.anchor
  is_reached = is_reached_from(rent_due, day, incomes)
    or any offer in offers { is_reached_from(offer.first_due(), day, incomes) }
  incomes.size > 0 and day < rent_due and home.rent.cycle.falls_on(day) and is_reached
}

pub spec fn stretches_miss_none(home: PresentHome, incomes: [Flow], offers: [Offer]) -> Bool {
  every day: Day { not stretches_miss(day, home, incomes, offers) }
}

pub fn first_missed_by_stretches(home: PresentHome, incomes: [Flow], offers: [Offer]) -> Day? {
  claim (result is none) == stretches_miss_none(home, incomes, offers)
  claim if result is some(first) {
    stretches_miss(first, home, incomes, offers) and every day: Day {
      if day < first { not stretches_miss(day, home, incomes, offers) }
    }
  }

  if incomes.is_empty() { return none }
  earliest = earliest_payment(home, offers)
  home.first_unlisted_rent_day(flows.last_payday_by(earliest, incomes) else earliest)
}

fn earliest_payment(home: PresentHome, offers: [Offer]) -> Day {
  claim result <= home.rent.cycle.anchor and every offer in offers { result <= offer.first_due() }
  claim result == home.rent.cycle.anchor or any offer in offers { result == offer.first_due() }

  var earliest = home.rent.cycle.anchor
  for offer in offers { earliest = min(earliest, offer.first_due()) }
  earliest
}

// Whether neither her balance, if she has a savings date, nor her stretches miss a rent day.
pub spec fn passes_both_checks(
  home: PresentHome,
  savings_date: Day?,
  incomes: [Flow],
  offers: [Offer],
) -> Bool {
  not (savings_date is some(from) and not home.lists_rent_days_from(from))
    and stretches_miss_none(home, incomes, offers)
}

// Returns the latest `rent due`, up to her own, that keeps her rent days and passes both checks.
pub fn rent_due_to_write(
  home: PresentHome,
  savings_date: Day?,
  incomes: [Flow],
  offers: [Offer],
) -> Day {
  claim result <= home.rent.cycle.anchor and home.rent.cycle.can_anchor_on(result)
  claim every day: Day {
    home.with_rent_due(result).rent.cycle.falls_on(day) == home.rent.cycle.falls_on(day)
  }

  claim passes_both_checks(home.with_rent_due(result), savings_date, incomes, offers)
  claim every later: Day {
    if result < later <= home.rent.cycle.anchor and home.rent.cycle.can_anchor_on(later) {
      not passes_both_checks(home.with_rent_due(later), savings_date, incomes, offers)
    }
  }

  cycle = home.rent.cycle
  var rent_due = cycle.anchor
  if savings_date is some(from) and home.first_unlisted_rent_day(from) is some(missed) {
    rent_due = cycle.anchor_by(missed)
  }

  // An earlier `rent due` can fall in an earlier stretch, which has rent days of its own.
  loop {
    missed =
      first_missed_by_stretches(home.with_rent_due(rent_due), incomes, offers) else return rent_due
    rent_due = cycle.anchor_by(missed)
  }
}

// A tightest stretch that begins on a payday has each of her present home's rent days that fall in
// it, up to that tenancy's end.
pub proof fn tightest_stretch_has_every_rent_day(plan: Plan, offer: Offer, day: Day) {
  require plan.offers.has(offer), offer.starts < plan.stay.until

  claim if schedule.build(plan, offer) returns home
      and stretches.tightest(home.payments, plan.incomes) returns some(stretch)
      and stretch.opens is not none
      and stretch.covers(day)
      and plan.present is some(present)
      and stretches_miss_none(present, plan.incomes, plan.offers)
      and present.rent.cycle.falls_on(day)
      and day < present.tenancy(plan.stay).until {
    any payment in stretch.payments { payment.day == day and payment.purpose is :present_rent(_) }
  }

  schedule.present_rent_is_paid_on_each_rent_day(plan, offer, day)
  schedule.no_cash_is_due_before_either_home(plan, offer)
  if schedule.build(plan, offer) returns home
      and stretches.tightest(home.payments, plan.incomes) returns some(stretch)
      and stretch.opens is some(payday)
      and stretch.covers(day)
      and plan.present is some(present) {
    // It needs cash, so it reaches the first payment for one of the homes.
    first = min(offer.first_due(), present.rent.cycle.anchor)
    prove any payment in stretch.payments { payment.cash > 0 }
    prove any payment in home.payments { stretch.covers(payment.day) and payment.day >= first }
    prove any income in plan.incomes { income.first <= day }
    prove is_reached_from(first, day, plan.incomes)
    prove if present.rent.cycle.falls_on(day) and day < present.rent.cycle.anchor {
      stretches_miss(day, present, plan.incomes, plan.offers)
    }
  }
}
