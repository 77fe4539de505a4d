// Budgets that can be read, and are refused at `savings` since they don't suit the rest of the
// plan.
import ./plan { Budget }
import ./plan_file
import ./samples { budget_with, february, offer_with, report_of, savings_line }
import ./sections { Mistake }

test "an offer can start, or have a payment due, on the savings date but not before" {
  (line, event) = each(
    ("starts:", "starts"),
    ("fee: 150 on", "has a fee or a deposit due"),
    ("fee: 0 on", "has a fee or a deposit due"),
    ("deposit: 900 on", "has a fee or a deposit due"),
    ("paid ahead: 3 months on", "has rent to pay ahead"),
    ("free: 1 week\npaid ahead: 1 week on", "has rent to pay ahead"),
  )
  lines = "{savings_line}[offer Oak]\nrent: 230 weekly\n{line}"
  expect budget_with("{lines} 2027-02-05") is not none
  message = "savings: [offer Oak] {event} on 2027-02-04, so give your savings on or before that day"
  expect budget_with("{lines} 2027-02-04") fails Mistake { line: 7, message }
}

test "savings can't be dated after the move" {
  expect budget_with("savings: 0 on 2027-03-02") fails Mistake { line: 7, .. }
}

test "a fee that's due before the savings date is refused, with its offer's name" {
  plan_text = """
    [move]
    move in: 2027-03-10
    move out: 2027-05-09
    [paydays]
    payday: 1,400.00 every two weeks from 2027-02-19
    [budget]
    savings: 1,000.00 on 2027-03-01
    [offer Elm]
    rent: 900.00 monthly
    deposit: 900.00
    deposit back: 10 days
    [offer Oak]
    rent: 230.00 weekly
    fee: 150.00 on 2027-02-28
    """
  message = "savings: [offer Oak] has a fee or a deposit due on 2027-02-28, "
    + "so give your savings on or before that day"
  expect plan_file.parse(plan_text) fails Mistake { line: 7, message }
}

test "rent ahead that's due before the savings date is refused" {
  plan_text = """
    [move]
    move in: 2027-03-01
    move out: 2027-07-15
    [paydays]
    payday: 1,400.00 every two weeks from 2027-02-19
    [budget]
    savings: 5,000.00 on 2027-02-21
    [offer Elm]
    rent: 900.00 monthly
    paid ahead: 3 months on 2027-02-20
    """
  expect plan_file.parse(plan_text) fails Mistake { line: 7, .. }
}

test "a budget needs some pay, if any paydays are listed" {
  paydays = "{savings_line}[paydays]\n"
  unpaid = each("payday: monthly from 2027-02-25", "payday: 0 monthly from 2027-02-25")
  expect budget_with(paydays + unpaid) fails Mistake { line: 7, .. }
  expect budget_with(paydays) is not none
  expect budget_with("{paydays}payday: 0 on 2027-02-25\npayday: 0.01 on 2027-01-01") is not none
}

test "paydays with no pay are refused" {
  plan_text = """
    [move]
    move in: 2027-03-10
    move out: 2027-05-09
    [paydays]
    payday: monthly from 2027-02-25
    [budget]
    savings: 1,000.00 on 2027-03-01
    [offer Elm]
    rent: 900.00 monthly
    deposit: 900.00
    deposit back: 10 days
    """
  message = "savings: a budget needs your pay, so give the amounts in [paydays]"
  expect plan_file.parse(plan_text) fails Mistake { line: 7, message }
}

test "with a budget, spending lines share one limit, and payday lines another" {
  spending = "spending: 5,000,000,000 weekly from 2027-02-05\n".repeat(2)
  paydays = "[paydays]\n" + "payday: 5,000,000,000 weekly from 2027-02-05\n".repeat(2)
  more_spending = "spending: 0.01 on 2027-02-05\n"
  more_pay = "payday: 0.01 on 2027-02-05\n"
  expect budget_with(savings_line + spending + paydays) is not none
  expect budget_with(savings_line + spending + more_spending) fails Mistake { line: 7, .. }
  expect budget_with(savings_line + paydays + more_pay) fails Mistake { line: 7, .. }
  expect offer_with(paydays + more_pay).name == "A"
}

fn budget_leaving(rent: Str, rent_due: Str, savings_date: Str) -> Budget? {
  budget_with("""
    savings: 0 on {savings_date}
    [present home]
    rent: {rent}
    rent due: {rent_due}
    notice: 1 week
    notice given: 2027-02-20
    """)
}

test "a budget that would leave out a rent day is refused, with the first one" {
  (rent, rent_due, savings_date, left_out, to_write) = each(
    ("900 monthly", "2027-03-01", "2027-02-01", "2027-02-01", "2027-02-01"),
    ("900 monthly", "2027-03-01", "2026-11-02", "2026-12-01", "2026-12-01"),
    ("900 monthly", "2027-01-31", "2026-11-01", "2026-11-30", "2026-10-31"),
    ("900 every four weeks", "2027-03-01", "2027-01-31", "2027-02-01", "2027-02-01"),
    ("0 weekly", "2027-03-01", "2027-02-16", "2027-02-22", "2027-02-22"),
    ("900 monthly", "2027-03-01", "1900-01-01", "1900-01-01", "1900-01-01"),
  )
  message = "savings: your balance would leave out your present home's rent on {left_out}, "
    + "so give an earlier \"rent due\" in [present home]. Write \"rent due: {to_write}\""
  expect budget_leaving(rent, rent_due, savings_date) fails Mistake { line: 7, message }
}

test "savings can be dated on any day after the rent day before rent due" {
  savings_date = each("2027-01-16", "2027-02-15", "2027-03-01")
  expect budget_leaving("900 monthly", "2027-02-15", savings_date) is not none
}

test "a rent day between the savings date and rent due is refused" {
  plan_text = """
    [move]
    move in: 2027-03-10
    move out: 2027-05-04
    [paydays]
    payday: 1,400.00 every two weeks from 2027-02-19
    [budget]
    savings: 1,000.00 on 2027-02-01
    [present home]
    rent: 1,550.00 monthly
    rent due: 2027-03-01
    notice: 1 week
    notice given: 2027-02-20
    [offer Oak]
    rent: 250.00 weekly
    """
  expect plan_file.parse(plan_text) fails Mistake { line: 7, .. }

  mended = plan_text.replace("due: 2027-03-01", "due: 2027-02-01")
  expect report_of(mended).contains("Lowest balance: -550.00 on 2027-02-01")
}

test "any refusal of the budget comes first" {
  (lines, line) = each(
    ("savings: 0 on 2027-02-10", 15),
    ("savings: 0 on 2027-02-26", 15),
    ("savings: 0 on 2027-02-20\nfood: 5", 16),
    ("savings: 0 on 2027-02-20", 8),
  )
  expect plan_file.parse("{february}\n[budget]\n{lines}") fails Mistake { line, .. }
}

test "an offer that starts before the savings date is reported before any left-out rent" {
  plan_text = """
    [move]
    move in: 2027-03-01
    move out: 2027-04-30
    [paydays]
    payday: monthly from 2027-02-01
    [budget]
    savings: 1,000.00 on 2027-02-10
    [present home]
    rent: 300.00 weekly
    rent due: 2027-02-22
    notice: 1 week
    notice given: 2027-02-21
    [offer Elm]
    rent: 900.00 monthly
    starts: 2027-02-08
    """
  message = "savings: [offer Elm] starts on 2027-02-08, so give your savings on or before that day"
  expect plan_file.parse(plan_text) fails Mistake { line: 7, message }
}

test "a budget's checks come after its unreadable lines, and before its unknown ones" {
  too_late = "savings: 0 on 2027-03-02"
  expect budget_with("{too_late}\n{each("spending", "cushion")}: lots") fails Mistake {
    line: 8,
    ..,
  }

  expect budget_with("food: 50\n{too_late}") fails Mistake { line: 8, .. }
}
