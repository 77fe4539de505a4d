// Lists every payment that taking an offer leads to.
part schedule_rules, schedule_lemmas

import ./calendar { Cycle, Day, Days }
import ./money { Money }
import ./plan { Fee, Offer, Plan, PresentHome }
import ./rent { Bill, Rent }

pub type Purpose =
  | rent(Days)
  | rent_ahead(Days)
  | fee(label: Text?)
  | deposit
  | deposit_back
  | present_rent(Days)
  | present_overpaid
  | present_overpaid_back
  | present_deposit_back

// `cash` changes hands on the day. `cost` is what counts toward the ranking.
pub type Payment {
  pub readonly day: Day,
  pub readonly purpose: Purpose,
  pub readonly cash: Money,
  pub readonly cost: Money,
}
  // Money comes back to her only in a refund, and a refund never takes any.
  claim if @is_refund() { @cash <= 0 } else { @cash >= 0 }

// A refund is told by its purpose, since a deposit of 0.00 comes back as one too.
pub fn Payment.is_refund(self) -> Bool {
  @purpose is :deposit_back | :present_overpaid_back | :present_deposit_back
}

spec fn Payment.pays_rent_for(self, day: Day) -> Bool {
  @purpose is :rent(days) | :rent_ahead(days) and days.from <= day < days.until
}

spec fn Payment.pays_present_rent_for(self, day: Day) -> Bool {
  @purpose is :present_rent(days) and days.from <= day < days.until
}

// Returns the payment's cash in cents, if it has this purpose and day.
spec fn Payment.cash_for(self, purpose: Purpose, day: Day) -> Int {
  if @purpose == purpose and @day == day { @cash.units } else { 0 }
}

// Returns the cents that it gives her present landlord as rent on this day, owed or not.
spec fn Payment.present_rent_on(self, day: Day) -> Int {
  if @purpose is :present_rent(_) | :present_overpaid and @day == day { @cash.units } else { 0 }
}

spec fn Payment.overpaid(self) -> Int {
  if @purpose is :present_overpaid { @cash.units } else { 0 }
}

spec fn Payment.fee_on(self, day: Day) -> Int {
  if @purpose is :fee(_) and @day == day { @cash.units } else { 0 }
}

// Whether the payments are in order of date, and once any money has come back on a day, only
// refunds follow it. She can't count on having a refund in time to spend it.
pub spec fn is_in_order(payments: [Payment]) -> Bool {
  every later in 0..payments.size {
    every earlier in 0..later {
      first = payments[earlier]
      second = payments[later]
      first.day < second.day
        or (first.day == second.day and (first.cash >= 0 or second.is_refund()))
    }
  }
}

// A day's rows are her present home's, and then the offer's rent, fees and deposits, except that
// refunds move to the end, in that same order. A refund of 0.00 changes no sum, and stays where it
// is. It moves only on the day that overpaid rent comes back, which is always the first refund.
fn sort_rows(edit payments: List<Payment>) {
  claim is_in_order(payments) and is_permutation(payments, old payments)

  overpaid_back = payments.first_where(payment => payment.purpose is :present_overpaid_back)?.day
  payments.sort_by(payment => {
    ends_the_day = payment.is_refund() and (payment.cash != 0 or payment.day == overpaid_back)
    (payment.day, ends_the_day)
  })
}

pub data Schedule { offer: Offer, tenancy: Days, payments: List<Payment>, cost: Money }

pub fn build(plan: Plan, offer: Offer) -> Schedule {
  claim result.offer == offer and result.tenancy == offer.tenancy(plan.stay)
  claim is_in_order(result.payments)
  claim result.cost == result.payments.sum(payment => payment.cost)
  claim result.cost
    == rent_payments(offer.rent, result.tenancy).sum(payment => payment.cost)
      + fee_payments(offer.fees, result.tenancy).sum(payment => payment.cost)
      + present_home_payments(plan).sum(payment => payment.cost)

  // Sorting neither drops nor repeats a payment.
  claim is_permutation(
    result.payments,
    present_home_payments(plan)
      + rent_payments(offer.rent, result.tenancy)
      + fee_payments(offer.fees, result.tenancy)
      + deposit_payments(offer, result.tenancy.last()),
  )

  claim every deposit in offer.deposits {
    result.payments.any(payment => payment.day == deposit.due and payment.cash == deposit.amount)
  }

  tenancy = offer.tenancy(plan.stay)
  var payments = present_home_payments(plan)
  payments += rent_payments(offer.rent, tenancy)
  payments += fee_payments(offer.fees, tenancy)
  payments += deposit_payments(offer, tenancy.last())
  sort_rows(edit payments)

  Schedule { offer, tenancy, payments, cost: payments.sum(payment => payment.cost) }
}

fn spent(day: Day, purpose: Purpose, amount: Money) -> Payment {
  proved require purpose is :rent(_) | :rent_ahead(_) | :fee(_), amount >= 0

  Payment { day, purpose, cash: amount, cost: amount }
}

fn rent_payments(rent: Rent, tenancy: Days) -> List<Payment> {
  claim result.sum(payment => payment.cost) == rent.bills(tenancy).sum(bill => bill.amount)
  claim every day: Day {
    result.count(payment => payment.pays_rent_for(day)) == if tenancy.has(day) { 1 } else { 0 }
  }

  claim every payment in result {
    payment.purpose is :rent(_) | :rent_ahead(_) and payment.cost == payment.cash
  }

  claim every payment in result {
    if payment.purpose is :rent(days) {
      payment.day == days.from
        and rent.is_bill(payment.cash, days, rent.cycle.period_of(days.from), tenancy)
    }
  }

  claim result.count(payment => payment.purpose is :rent_ahead(_))
    == if rent.paid_ahead is none { 0 } else { 1 }
  claim every payment in result {
    if payment.purpose is :rent_ahead(days) {
      rent.paid_ahead is some(ahead)
        and payment.day == ahead.due
        and rent.is_periods_before(ahead.length.after(tenancy.from), days, tenancy)
        and payment.cash
          == rent.bills(tenancy).filter(bill => days.has(bill.days.from)).sum(bill => bill.amount)
    }
  }

  claim every paid in result {
    every other in result {
      if paid.purpose is :rent_ahead(days) and other.purpose is :rent(_) { other.day >= days.until }
    }
  }

  ahead = rent.paid_ahead else return usual_payments(rent.bills(tenancy))
  (first, later) = rent.bills_joined_before(ahead.length.after(tenancy.from), tenancy)
  [spent(ahead.due, :rent_ahead(first.days), first.amount)] + usual_payments(later)
}

fn usual_payments(bills: [Bill]) -> List<Payment> {
  proved require every bill in bills { bill.amount >= 0 }

  claim every day: Day {
    result.count(payment => payment.pays_rent_for(day)) == bills.count(bill => bill.days.has(day))
  }

  bills.map(bill => spent(bill.days.from, :rent(bill.days), bill.amount))
}

fn fee_payments(fees: [Fee], tenancy: Days) -> List<Payment> {
  claim every payment in result { payment.purpose is :fee(_) and payment.cost == payment.cash }
  claim every payment in result {
    any fee in fees { fee.is_due(payment.day, tenancy) }
  }

  claim every day: Day {
    result.sum(payment => payment.fee_on(day)) == fees.sum(fee => fee.owed_on(day, tenancy))
  }

  fees.flat_map(fee => fee_days(fee, tenancy).map(day => spent(day, :fee(fee.label), fee.amount)))
}

fn fee_days(fee: Fee, tenancy: Days) -> List<Day> {
  claim every day: Day {
    result.count_of(day) == if fee.is_due(day, tenancy) { 1 } else { 0 }
  }

  match fee.due {
    :on(day) => [day]
    :at_end => [tenancy.last()]
    :repeating(frequency) =>
      Cycle { frequency, anchor: tenancy.from }.occurrences_until(tenancy.until)
  }
}

// `last_day` is the tenancy's.
fn deposit_payments(offer: Offer, last_day: Day) -> List<Payment> {
  spec comes_back = offer.deposit_back.after(last_day)

  claim every payment in result {
    payment.purpose is :deposit or last_day <= payment.day == comes_back
  }

  claim every payment in result {
    if payment.purpose is :deposit { offer.deposits.any(deposit => deposit.due == payment.day) }
  }

  claim every payment in result { payment.cost == 0 }
  claim every day: Day {
    result.sum(payment => payment.cash_for(:deposit, day))
      == offer.deposits.sum(deposit => if deposit.due == day { deposit.amount.units } else { 0 })
  }

  claim every day: Day {
    result.sum(payment => payment.cash_for(:deposit_back, day))
      == if day == comes_back { -offer.deposits.sum(deposit => deposit.amount.units) } else { 0 }
  }

  claim every payment in result { payment.purpose is :deposit | :deposit_back }
  claim result.sum(payment => payment.cost) == 0
  claim result.sum(payment => payment.cash) == 0
  claim every deposit in offer.deposits {
    result.any(payment => payment.day == deposit.due and payment.cash == deposit.amount)
  }

  day = offer.deposit_back.after(last_day)
  var payments = List<Payment>()
  for deposit in offer.deposits {
    payments.push(Payment { day: deposit.due, purpose: :deposit, cash: deposit.amount, cost: 0 })
    payments.push(Payment { day, purpose: :deposit_back, cash: -deposit.amount, cost: 0 })
  }

  payments
}

fn present_home_payments(plan: Plan) -> List<Payment> {
  claim every payment in result {
    payment.purpose is :present_rent(_)
      | :present_overpaid
      | :present_overpaid_back
      | :present_deposit_back
  }

  claim if plan.present is some(home) {
    every day: Day {
      result.count(payment => payment.pays_present_rent_for(day))
        == if home.tenancy(plan.stay).has(day) { 1 } else { 0 }
    }
  }

  home = plan.present else return []
  tenancy = home.tenancy(plan.stay)
  var payments = present_rent_payments(home.rent, tenancy, plan.stay.from)
  day = (home.deposit?.back else :days(1)).after(tenancy.last())
  if payments.last() is some(last_rent) { payments += overpayment(home, last_rent, day) }
  if home.deposit is some(deposit) {
    payments.push(Payment { day, purpose: :present_deposit_back, cash: -deposit.amount, cost: 0 })
  }

  payments
}

// Until she gives notice, her landlord takes the whole rent, even for a period that she'll leave
// partway through. Returns the excess and its refund, if there is any.
fn overpayment(home: PresentHome, last_rent: Payment, refund_day: Day) -> List<Payment> {
  excess = home.rent.price - last_rent.cash
  if last_rent.day >= home.notice_given or excess <= 0 { return [] }
  [
    Payment { day: last_rent.day, purpose: :present_overpaid, cash: excess, cost: 0 },
    Payment { day: refund_day, purpose: :present_overpaid_back, cash: -excess, cost: 0 },
  ]
}

// All of a bill takes cash, but only its days from the move onward are a cost of this stay.
fn present_rent_payments(rent: Rent, tenancy: Days, moving_day: Day) -> List<Payment> {
  claim every day: Day {
    result.count(payment => payment.pays_present_rent_for(day))
      == if tenancy.has(day) { 1 } else { 0 }
  }

  claim every payment in result {
    payment.purpose is :present_rent(days)
      and payment.day == days.from
      and rent.is_bill(payment.cash, days, rent.cycle.period_of(days.from), tenancy)
      and rent.is_share_from(
        moving_day,
        payment.cost,
        payment.cash,
        days,
        rent.cycle.period_of(days.from),
      )
  }

  claim every payment in result {
    payment.day == tenancy.from or rent.cycle.falls_on(payment.day)
  }

  claim every later in 0..result.size {
    every earlier in 0..later {
      result[earlier].purpose is :present_rent(days) and days.until <= result[later].day
    }
  }

  rent.bills(tenancy).map(bill => Payment {
    day: bill.days.from,
    purpose: :present_rent(bill.days),
    cash: bill.amount,
    cost: rent.share_from(moving_day, bill),
  })
}

// Returns the days on which she pays for both homes.
pub fn Schedule.overlap(self, plan: Plan) -> Days? {
  until = min((try plan.present).tenancy(plan.stay).until, @tenancy.until)
  if until > @tenancy.from { Days { from: @tenancy.from, until } } else { none }
}

// Returns the part of the cost that pays for days after she has moved out.
pub fn Schedule.rent_after_leaving(self, stay: Days) -> Money {
  @offer.rent.total(@tenancy) - @offer.rent.total(Days { from: @tenancy.from, until: stay.until })
}

pub fn Schedule.cost_of(self, is_wanted: fn(Purpose) -> Bool) -> Money {
  @payments.filter(payment => is_wanted(payment.purpose)).sum(payment => payment.cost)
}

// Returns the least that she must start with to make these payments in order. A refund only helps
// with those that follow it.
pub fn cash_needed(payments: [Payment]) -> Money {
  claim every count in 0..=payments.size {
    payments[..count].sum(payment => payment.cash) <= result
  }

  claim any count in 0..=payments.size { payments[..count].sum(payment => payment.cash) == result }

  var paid: Money = 0, needed: Money = 0
  for payment in payments {
    paid += payment.cash
    needed = max(needed, paid)
  }

  needed
}
