// Helpers that the tests share.
import time
import ./calendar { Day, Days }
import ./money { Money }
import ./plan { Budget, Offer, Plan }
import ./plan_file
import ./report
import ./schedule { Purpose, Schedule }

pub fn day(text: Str) -> Day {
  (time.Date.read(text) else panic("that's a date")).day_number()
}

// Both days are included.
pub fn days(first: Str, last: Str) -> Days { Days { from: day(first), until: day(last) + 1 } }

// Returns the text of a plan, in which these lines begin at line 4.
pub fn small_plan(lines: Str, move_in: Str = "2027-03-01", move_out: Str = "2027-08-31") -> Text {
  "[move]\nmove in: {move_in}\nmove out: {move_out}\n{lines}"
}

// Reads a small plan that has an offer of 300 weekly. These lines follow it, from line 6.
pub fn plan_with(lines: Str) -> Plan {
  plan_file.parse(small_plan("[offer A]\nrent: 300 weekly\n{lines}"))
}

pub fn offer_with(lines: Str) -> Offer { plan_with(lines).offers[0] }

// The budget's lines begin at line 7. Any other sections follow them.
pub fn budget_with(lines: Str) -> Budget? { plan_with("[budget]\n{lines}").budget }

pub const savings_line = "savings: 1,500 on 2027-02-05\n"

// Her stretch from 1 February would leave out three rent days. Her `rent due` is on line 8.
pub const february = """
  [move]
  move in: 2027-03-01
  move out: 2027-04-30
  [paydays]
  payday: 1,500.00 monthly from 2027-02-01
  [present home]
  rent: 300.00 weekly
  rent due: 2027-02-22
  notice: 1 week
  notice given: 2027-02-21
  [offer Elm]
  rent: 900.00 monthly
  deposit: 900.00 on 2027-02-25
  """

// Returns the first offer's schedule.
pub fn schedule_of(plan_text: Str) -> Schedule {
  entered = plan_file.parse(plan_text)
  schedule.build(entered, entered.offers[0])
}

// These lines describe the offer. She stays from 1 March to 15 April.
pub fn schedule_with(lines: Str) -> Schedule {
  schedule_of(small_plan("[offer A]\n{lines}", move_out: "2027-04-15"))
}

// These lines finish [present home]. The new home is free, so that only the present one shows.
pub fn schedule_leaving(lines: Str) -> Schedule {
  schedule_with("rent: 0 monthly\n[present home]\nrent: 868 monthly\nrent due: 2027-01-15\n{lines}")
}

// Returns each payment's date, cash and cost.
pub fn rows(home: Schedule) -> List<Text> {
  home.payments.map(payment => "{calendar.date(payment.day)} {payment.cash} {payment.cost}")
}

// Returns the purpose and cash of each of one day's payments.
pub fn rows_on(date: Str, home: Schedule) -> List<(Purpose, Money)> {
  home.payments
    .filter(payment => payment.day == day(date))
    .map(payment => (payment.purpose, payment.cash))
}

pub fn report_of(plan_text: Str) -> Text { report.write(plan_file.parse(plan_text), false) }

// Returns the report that --schedule prints.
pub fn full_report_of(plan_text: Str) -> Text { report.write(plan_file.parse(plan_text), true) }
