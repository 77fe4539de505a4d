// Her present home's rent is in the schedule only from its `rent due`. An earlier rent day is left
// out, though she pays it. This refuses a plan whose balance or stretches would reach such a day,
// and finds the `rent due` that she should write.
import ./balance
import ./calendar { Cycle, Day }
import ./flows
import ./plan { Flow, Offer, Plan, PresentHome }
import ./rent { Rent }
import ./schedule
import ./sections { BadValue }
import ./stretches

// Fails if her balance would leave out a rent day.
pub fn check_balance(home: PresentHome, savings_date: Day, incomes: [Flow], offers: [Offer]) {
  claim succeeds == none_is_left_out_from(savings_date, home)

  first = first_left_out_from(savings_date, home) else return
  rent_due = rent_due_to_write(home, savings_date, incomes, offers)
  fail BadValue { message: refusal_message("your balance", first, rent_due, incomes) }
}

// Fails if her stretches would.
pub fn check_stretches(plan: Plan) {
  claim succeeds
    == not (plan.present is some(home)
      and not stretches_leave_none_out(home, plan.incomes, plan.offers))

  home = plan.present else return
  first = first_left_out_of_stretches(home, plan.incomes, plan.offers) else return
  rent_due = rent_due_to_write(home, plan.budget?.from, plan.incomes, plan.offers)
  fail BadValue { message: refusal_message("a stretch", first, rent_due, plan.incomes) }
}

fn refusal_message(subject: Str, left_out: Day, rent_due: Day, incomes: [Flow]) -> Text {
  var message = "{subject} would leave out your present home's rent on {calendar.date(left_out)}, "
    + "so give an earlier \"rent due\" in [present home]. "
    + "Write \"rent due: {calendar.date(rent_due)}\""

  // Otherwise rent that she has already paid would be a stretch with no pay, and maybe her
  // tightest.
  first_payday = incomes.map(income => income.first).min()
  if first_payday is some(payday) and rent_due < min(payday, left_out) {
    message += ", and start your paydays by then"
  }

  message
}

// Whether no rent day from this day on comes before her `rent due`.
pub spec fn none_is_left_out_from(from: Day, home: PresentHome) -> Bool {
  every day: Day {
    if from <= day < home.rent.cycle.anchor { not home.rent.cycle.falls_on(day) }
  }
}

fn first_left_out_from(from: Day, home: PresentHome) -> Day? {
  spec cycle = home.rent.cycle

  claim (result is none) == none_is_left_out_from(from, home)
  claim if result is some(first) {
    from <= first < cycle.anchor and cycle.falls_on(first) and every day: Day {
      if from <= day < first { not cycle.falls_on(day) }
    }
  }

  first = home.rent.cycle.period_of(from - 1).until
  if first < home.rent.cycle.anchor { first } else { none }
}

// Whether this day is on or after `paid`, or else comes out of the same payday's pay.
spec fn is_reached_from(paid: Day, day: Day, incomes: [Flow]) -> Bool {
  if day >= paid { return true }
  (any income in incomes { income.first <= day }) and every between: Day {
    if day < between <= paid { not flows.is_payday(between, incomes) }
  }
}

// Whether this is a rent day that her stretches reach, and the schedule doesn't.
spec fn stretches_leave_out(day: Day, home: PresentHome, incomes: [Flow], offers: [Offer]) -> Bool {
  rent_due = home.rent.cycle.anchor
  is_reached = is_reached_from(rent_due, day, incomes)
    or any offer in offers { is_reached_from(offer.first_due(), day, incomes) }
  incomes.size > 0 and day < rent_due and home.rent.cycle.falls_on(day) and is_reached
}

pub spec fn stretches_leave_none_out(home: PresentHome, incomes: [Flow], offers: [Offer]) -> Bool {
  every day: Day { not stretches_leave_out(day, home, incomes, offers) }
}

fn first_left_out_of_stretches(home: PresentHome, incomes: [Flow], offers: [Offer]) -> Day? {
  claim (result is none) == stretches_leave_none_out(home, incomes, offers)
  claim if result is some(first) {
    stretches_leave_out(first, home, incomes, offers) and every day: Day {
      if day < first { not stretches_leave_out(day, home, incomes, offers) }
    }
  }

  if incomes.is_empty() { return none }
  earliest = earliest_payment(home, offers)
  first_left_out_from(flows.last_payday_by(earliest, incomes) else earliest, home)
}

fn earliest_payment(home: PresentHome, offers: [Offer]) -> Day {
  claim result <= home.rent.cycle.anchor and every offer in offers { result <= offer.first_due() }
  claim result == home.rent.cycle.anchor or any offer in offers { result == offer.first_due() }

  var earliest = home.rent.cycle.anchor
  for offer in offers { earliest = min(earliest, offer.first_due()) }
  earliest
}

// Whether neither her balance, if she has a savings date, nor her stretches leave out a rent day.
spec fn passes_both_checks(
  home: PresentHome,
  savings_date: Day?,
  incomes: [Flow],
  offers: [Offer],
) -> Bool {
  not (savings_date is some(from) and not none_is_left_out_from(from, home))
    and stretches_leave_none_out(home, incomes, offers)
}

// Returns the latest `rent due`, up to her own, that keeps her rent days and passes both checks.
fn rent_due_to_write(
  home: PresentHome,
  savings_date: Day?,
  incomes: [Flow],
  offers: [Offer],
) -> Day {
  claim result <= home.rent.cycle.anchor and home.rent.cycle.can_anchor_on(result)
  claim every day: Day {
    with_rent_due(result, home).rent.cycle.falls_on(day) == home.rent.cycle.falls_on(day)
  }

  claim passes_both_checks(with_rent_due(result, home), savings_date, incomes, offers)
  claim every later: Day {
    if result < later <= home.rent.cycle.anchor and home.rent.cycle.can_anchor_on(later) {
      not passes_both_checks(with_rent_due(later, home), savings_date, incomes, offers)
    }
  }

  cycle = home.rent.cycle
  var rent_due = cycle.anchor
  if savings_date is some(from) and first_left_out_from(from, home) is some(left_out) {
    rent_due = cycle.anchor_by(left_out)
  }

  // An earlier `rent due` can fall in an earlier stretch, which has rent days of its own.
  loop {
    left_out = first_left_out_of_stretches(with_rent_due(rent_due, home), incomes, offers)
      else return rent_due
    rent_due = cycle.anchor_by(left_out)
  }
}

fn with_rent_due(anchor: Day, home: PresentHome) -> PresentHome {
  PresentHome { ..home, rent: Rent { ..home.rent, cycle: Cycle { ..home.rent.cycle, anchor } } }
}

// Each of her present home's rent days from the savings date on has its rent in the schedule, and a
// balance, which counts all of the schedule's payments from that date.
pub proof fn balance_has_every_rent_day(plan: Plan, offer: Offer, day: Day) {
  claim if schedule.build(plan, offer) returns home
      and plan.budget is some(budget)
      and plan.present is some(present)
      and none_is_left_out_from(budget.from, present)
      and present.rent.cycle.falls_on(day)
      and budget.from <= day < present.tenancy(plan.stay).until {
    balance.is_followed(day, budget, home) and any payment in home.payments {
      payment.day == day and payment.purpose is :present_rent(_)
    }
  }

  schedule.present_rent_is_paid_on_each_rent_day(plan, offer, day)
}

// A tightest stretch that begins on a payday has each of her present home's rent days that fall in
// it, up to that tenancy's end.
pub proof fn tightest_stretch_has_every_rent_day(plan: Plan, offer: Offer, day: Day) {
  require plan.offers.has(offer), offer.starts < plan.stay.until

  claim if schedule.build(plan, offer) returns home
      and stretches.tightest(home.payments, plan.incomes) returns some(stretch)
      and stretch.opens is not none
      and stretch.covers(day)
      and plan.present is some(present)
      and stretches_leave_none_out(present, plan.incomes, plan.offers)
      and present.rent.cycle.falls_on(day)
      and day < present.tenancy(plan.stay).until {
    any payment in stretch.payments { payment.day == day and payment.purpose is :present_rent(_) }
  }

  schedule.present_rent_is_paid_on_each_rent_day(plan, offer, day)
  schedule.no_cash_is_due_before_either_home(plan, offer)
  if schedule.build(plan, offer) returns home
      and stretches.tightest(home.payments, plan.incomes) returns some(stretch)
      and stretch.opens is some(payday)
      and stretch.covers(day)
      and plan.present is some(present) {
    // It needs cash, so it reaches the first payment for one of the homes.
    first = min(offer.first_due(), present.rent.cycle.anchor)
    prove any payment in stretch.payments { payment.cash > 0 }
    prove any payment in home.payments { stretch.covers(payment.day) and payment.day >= first }
    prove any income in plan.incomes { income.first <= day }
    prove is_reached_from(first, day, plan.incomes)
    prove if present.rent.cycle.falls_on(day) and day < present.rent.cycle.anchor {
      stretches_leave_out(day, present, plan.incomes, plan.offers)
    }
  }
}
