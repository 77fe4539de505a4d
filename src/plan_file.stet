// Reads a plan from the text that the home seeker wrote. README.md describes each line.
// Whether the sections suit each other is for budget_checks and left_out_rent to judge.
import unicode
import ./budget_checks
import ./calendar { Cycle, Day, Days }
import ./fee_names
import ./left_out_rent
import ./money { Amount }
import ./plan { Budget, Deposit, Fee, FeeDue, Flow, HeldDeposit, Offer, Plan, PresentHome }
import ./rent { FinalPeriod, PaidAhead, PriceChange, Rent }
import ./sections { BadValue, Mistake, Section }
import ./values

type Kind = move | present_home | paydays | budget | offer(name: Text)

pub fn parse(text: Str) -> Plan {
  // A budget that would leave out one of her present home's rent days is never accepted.
  claim if succeeds and result.budget is some(budget) and result.present is some(home) {
    left_out_rent.none_is_left_out_from(budget.from, home)
  }

  // Nor is a plan whose stretches would.
  claim if succeeds and result.present is some(home) {
    left_out_rent.stretches_leave_none_out(home, result.incomes, result.offers)
  }

  all = sections.split(text)
  move = only_section(all, :move)
    else fail Mistake { line: none, message: "the plan needs a [move] section" }
  stay = read_stay(move)
  present_section = only_section(all, :present_home)
  present = present_section.map(section => read_present_home(section, stay))
  incomes = only_section(all, :paydays).map(section => read_paydays(section)) else []
  var plan = Plan { stay, present, incomes, offers: read_offers(all, stay), budget: none }
  plan.budget = only_section(all, :budget).map(section => read_budget(section, plan))

  // This comes last, so that any refusal of the budget is reported first.
  if present_section is some(section) {
    left_out_rent.check_stretches(plan) catch problem { fail section.blame("rent due", problem) }
  }

  plan
}

fn kind_of(section: Section) -> Kind {
  title = section.title.lower_ascii()
  if title == "move" { return :move }
  if title == "present home" { return :present_home }
  if title == "paydays" { return :paydays }
  if title == "budget" { return :budget }
  if title.starts_with("offer ") { return :offer(section.title["offer ".size..]) }
  fail Mistake {
    line: section.line,
    message: "expected [move], [present home], [paydays], [budget] or [offer NAME], but found "
      + "[{section.title}]",
  }
}

fn only_section(all: [Section], kind: Kind) -> Section? {
  var found: Section? = none
  for section in all {
    if kind_of(section) != kind { continue }
    if found is not none {
      fail Mistake { line: section.line, message: "there's already a [{section.title}] section" }
    }

    found = section
  }

  found
}

fn read_stay(take section: Section) -> Days {
  claim if succeeds { Section.finish returned _ }

  from = section.required("move in", values.day)
  last = section.required("move out", text => {
    day = values.day(text)
    if day < from { fail BadValue { message: "this is before you move in" } }
    day
  })

  section.finish()

  Days { from, until: last + 1 }
}

fn read_present_home(take section: Section, stay: Days) -> PresentHome {
  claim if succeeds { Section.finish returned _ }

  (price, frequency) = section.required("rent", values.repeating_amount)
  anchor =
    section.required("rent due", text => { day_by_move(text, stay, "so give an earlier rent day") })
  notice = section.required("notice", values.length)
  notice_given = section.required("notice given", values.day)
  term_ends = section.optional("term ends", values.day)
  final_period = read_final_period(edit section)
  deposit = read_held_deposit(edit section)
  section.finish()

  rent = Rent { price, cycle: Cycle { frequency, anchor }, final_period }
  PresentHome { rent, notice_given, notice, term_ends, deposit }
}

// "deposit back" has no default here, since an early guess could hide her tightest stretch.
fn read_held_deposit(edit section: Section) -> HeldDeposit? {
  amount = section.optional("deposit", values.amount) else {
    section.rule_out("deposit back", `needs a "deposit" line to go with "deposit back"`)
    return none
  }

  HeldDeposit { amount, back: section.required("deposit back", values.length) }
}

// Stretches can't be compared if the pay is known for only some of them.
fn read_paydays(take section: Section) -> List<Flow> {
  claim if succeeds { Section.finish returned _ }

  var expects_amount: Bool? = none
  incomes = section.repeated("payday", text => {
    (first_word, rest) = text.cut(' ')
    if text.starts_with("2 weekly") or text.starts_with("4 weekly") {
      fail BadValue {
        message: "\"{first_word} weekly\" could be how often you're paid or how much, so write "
          + "\"every two weeks\" or \"every four weeks\", or give the amount with its cents, as in "
          + "{first_word}.00 weekly",
      }
    }

    has_amount = rest is not none and first_word[0].is_digit()
    if expects_amount is some(expected) and has_amount != expected {
      fail BadValue { message: "give an amount on every payday line, or on none" }
    }

    expects_amount = has_amount
    if has_amount and rest is some(timing) {
      read_flow(values.amount(first_word), timing)
    } else {
      read_flow(0, text)
    }
  })

  section.finish()

  incomes
}

// Reads "DATE", "on DATE" or "monthly from DATE".
fn read_flow(amount: Amount, timing: Str) -> Flow {
  if timing.cut_text(" from ") is (how_often, some(first)) {
    return Flow { amount, first: values.day(first), repeats: values.frequency(how_often) }
  }

  date = timing.trim_prefix("on ")
  if not date.contains("-") or date.contains(" ") {
    fail values.expected("on DATE, or dates such as monthly from 2027-01-25", timing)
  }

  Flow { amount, first: values.day(date), repeats: none }
}

fn read_budget(take section: Section, plan: Plan) -> Budget {
  claim if succeeds { Section.finish returned _ }
  claim if succeeds and plan.present is some(home) {
    left_out_rent.none_is_left_out_from(result.from, home)
  }

  spending = section.repeated("spending", read_spending)
  cushion = section.optional("cushion", values.amount) else 0
  (savings, from) = section.required("savings", read_savings)
  budget = Budget { savings, from, spending, cushion }

  // A budget that doesn't suit the plan is reported before any line that's left unread.
  budget_checks.check(budget, plan) catch problem { fail section.blame("savings", problem) }
  section.finish()

  budget
}

fn read_savings(text: Str) -> (Amount, Day) {
  (amount, some(date)) = text.cut_text(" on ")
    else fail values.expected("an amount and its date, such as 1,500 on 2027-02-05", text)
  (values.amount(amount), values.day(date))
}

fn read_spending(text: Str) -> Flow {
  (amount, some(timing)) = text.cut(' ')
    else fail values.expected("an amount and its dates, such as 400 weekly from 2027-02-05", text)
  read_flow(values.amount(amount), timing)
}

fn read_offers(all: [Section], stay: Days) -> List<Offer> {
  var offers = List<Offer>(), names = Set<Text>()
  for section in all {
    :offer(name) = kind_of(section) else continue
    if not names.add(unicode.name_key(name)) {
      fail Mistake { line: section.line, message: "there's already an offer named {name}" }
    }

    offers.push(read_offer(section, name, stay))
  }

  if offers.is_empty() {
    fail Mistake { line: none, message: "the plan needs at least one [offer NAME] section" }
  }

  offers
}

fn read_offer(take section: Section, name: Str, stay: Days) -> Offer {
  claim if succeeds { Section.finish returned _ }

  (price, frequency) = section.required("rent", values.repeating_amount)
  starts = section.optional("starts", text => {
    day_by_move(text, stay, "so the home doesn't cover your dates")
  }) else stay.from

  cycle = Cycle { frequency, anchor: section.optional("rent due", values.day) else starts }
  minimum_term = section.optional("minimum term", values.length) else :days(0)
  final_period = read_final_period(edit section)
  free = section.repeated("free", text => values.free_days(text, starts, cycle))
  changes = read_increases(edit section, price, starts)
  paid_ahead = section.optional("paid ahead", text => read_paid_ahead(text, starts))
  fees = read_fees(edit section, starts)
  deposits = section.repeated("deposit", text => read_deposit(text, starts, stay))
  deposit_back = section.optional("deposit back", values.length) else :days(1)
  section.finish()

  rent = Rent { price, cycle, final_period, free, changes, paid_ahead }
  Offer { name, rent, starts, minimum_term, fees, deposits, deposit_back }
}

// Each increase builds on the one above it.
fn read_increases(edit section: Section, price: Amount, starts: Day) -> List<PriceChange> {
  var latest: PriceChange? = none
  section.repeated("increase", text => {
    (step, some(from)) = values.cut_beginning(text, starts)
      else fail values.expected("a change and its date, such as by 5% from 2027-09-01", text)
    if latest is some(previous) and from < previous.from {
      fail BadValue { message: "list the increases in order of date" }
    }

    change = PriceChange { from, price: values.raised_price(step, latest?.price else price) }
    latest = change
    change
  })
}

// Reads "3 months" or "3 months on DATE".
fn read_paid_ahead(text: Str, starts: Day) -> PaidAhead {
  (how_long, date) = text.cut_text(" on ")
  length = values.length(how_long)
  if length is :days(0) | :weeks(0) | :months(0) {
    fail BadValue { message: "give a length above 0, or leave this line out" }
  }

  due = if date is some(given) { values.day(given) } else { starts }
  if due > starts {
    fail BadValue { message: "this is after the offer starts, on {calendar.date(starts)}" }
  }

  PaidAhead { length, due }
}

fn read_fees(edit section: Section, starts: Day) -> List<Fee> {
  var total: Amount = 0
  section.repeated("fee", text => {
    fee = read_fee(text, starts)
    values.add_within_limit(edit total, fee.amount, "the fees are too large")
    fee
  })
}

// Reads "150", or else "150 at start", "150 at end", "150 on DATE" or "25 monthly", each with an
// optional "for LABEL".
fn read_fee(text: Str, starts: Day) -> Fee {
  (terms, label) = text.cut_text(" for ")
  (price, timing) = terms.cut(' ')
  amount = values.amount(price)
  due: FeeDue = match timing {
    // A name may say when it's paid in words that no list has, so a named fee has no default.
    none if label is not none => fail timing_not_before_name()
    none | some("at start") => :on(starts)
    some("at end") => :at_end
    some(other) => if other.strip_prefix("on ") is some(date) {
      :on(values.day(date))
    } else {
      :repeating(values.frequency(other) catch _ {
        fail values.expected("at start, at end, on DATE, or a frequency such as monthly", other)
      })
    }
  }

  if label is some(name) { check_fee_name(name, due) }

  Fee { label, amount, due }
}

fn check_fee_name(name: Str, due: FeeDue) {
  if fee_names.states_timing(name) or (fee_names.names_an_occasion(name) and due is :repeating(_)) {
    fail timing_not_before_name()
  }

  if fee_names.has_amount(name) {
    fail BadValue {
      message: "a number in its name wouldn't be charged, so give each amount a fee line of its "
        + "own, or join the number to a word, as in bay-12",
    }
  }
}

fn timing_not_before_name() -> BadValue {
  BadValue {
    message: "say when it's paid before \"for\" and not in its name, as in 150 at start for the "
      + "application, 25 monthly for parking, 90 at end for cleaning or 40 on 2027-06-01 for keys",
  }
}

fn read_deposit(text: Str, starts: Day, stay: Days) -> Deposit {
  (price, date) = text.cut_text(" on ")
  due = if date is some(given) { values.day(given) } else { starts }
  if due >= stay.until { fail BadValue { message: "this is due after you move out" } }
  Deposit { amount: values.amount(price), due }
}

fn read_final_period(edit section: Section) -> FinalPeriod {
  section.optional("final period", text => {
    FinalPeriod.from_name(text) else fail values.expected("prorated or full", text)
  }) else :prorated
}

fn day_by_move(text: Str, stay: Days, consequence: Str) -> Day {
  day = values.day(text)
  if day > stay.from {
    fail BadValue { message: "this is after you move in, {consequence}" }
  }

  day
}
