// Plans whose stretches would leave out some of her present home's rent, and the `rent due` that
// she's told to write. Which budgets are refused is in budget_checks.tests.
import time { Date }
import ./calendar { Frequency, date }
import ./plan_file
import ./ranking
import ./samples { day, february, full_report_of, report_of }
import ./sections { Mistake }

test "a stretch that would leave out earlier rent is refused" {
  message = "rent due: a stretch would leave out your present home's rent on 2027-02-01, "
    + "so give an earlier \"rent due\" in [present home]. Write \"rent due: 2027-02-01\""
  expect plan_file.parse(february) fails Mistake { line: 8, message }

  mended = february.replace("due: 2027-02-22", "due: 2027-02-01")
  expect report_of(mended).contains("600.00 more than your pay of 1,500.00.")
}

fn refusal(plan_text: Str) -> Text {
  _ = plan_file.parse(plan_text) catch mistake { return mistake.message }
  panic("the plan is refused")
}

fn february_with(old_text: Str, new_text: Str) -> Text {
  expect february.contains(old_text)
  february.replace(old_text, new_text)
}

test "rent days before her last payday don't matter" {
  expected = """
    Your stay: 2027-03-01 to 2027-04-30 (61 days)

    Rank  Home  Advertised      Total cost  Extra  Per day
       1  Elm   900.00 monthly    1,800.00  +0.00    29.51

    1. Elm
       Tenancy: 2027-03-01 to 2027-04-30 (61 days)
       Cost: 1,800.00 rent
       Refundable deposit: 900.00, not counted in the cost
       Tightest stretch: 2027-02-16 to 2027-03-15 (28 days)
          You need 2,100.00, which is 600.00 more than your pay of 1,500.00.
          2027-02-22  Present home's rent to 2027-02-28  300.00
          2027-02-25  Deposit                            900.00
          2027-03-01  Rent to 2027-03-31                 900.00

       Date        Payment                             Amount    Cost  Cash needed
       2027-02-22  Present home's rent to 2027-02-28   300.00    0.00       300.00
       2027-02-25  Deposit                             900.00    0.00       900.00
       2027-03-01  Rent to 2027-03-31                  900.00  900.00       900.00
       2027-04-01  Rent to 2027-04-30                  900.00  900.00       900.00
       2027-05-01  Deposit back                       -900.00    0.00         0.00

    """
  paid_late = february_with("from 2027-02-01", "from 2027-01-16")
  expect full_report_of(paid_late) == expected
}

test "the stretch is found from the earliest of rent due and every offer's payments" {
  paid_late = february_with("from 2027-02-01", "from 2027-01-16")

  // Each of these is before her payday on 16 February.
  line = each("starts:", "fee: 0 on", "deposit: 9 on", "paid ahead: 1 week on")
  early = "{paid_late}\n[offer Oak]\nrent: 200 weekly\n{line} 2027-02-15"
  expect refusal(early).contains("rent on 2027-01-18,")
}

test "with no payday before it, rent days count from the earliest payment" {
  paid_late = february_with("from 2027-02-01", "from 2027-02-26")
  expect refusal(paid_late.replace("on 2027-02-25", "on 2027-02-15")).contains("on 2027-02-15,")
  expect plan_file.parse(paid_late.replace("on 2027-02-25", "on 2027-02-16")).offers.size == 1
}

test "a payday needs no amount to count, and a plan with no paydays isn't refused" {
  expect refusal(february_with("1,500.00 ", "")).contains("rent on 2027-02-01,")
  unpaid = february_with("payday: 1,500.00 monthly from 2027-02-01", "")
  expect plan_file.parse(unpaid.replace("on 2027-02-25", "on 2027-01-01")).incomes.is_empty()
}

const month_end = """
  [move]
  move in: 2027-03-31
  move out: 2027-05-30
  [paydays]
  payday: 1,800.00 monthly from 2027-02-19
  [budget]
  savings: 1,000.00 on 2027-02-19
  [present home]
  rent: 1,550.00 monthly
  rent due: 2027-03-31
  notice: 1 month
  notice given: 2027-02-28
  final period: full
  [offer Elm]
  rent: 900.00 monthly
  """

test "rent on the 31st is given a month that has that date" {
  message = "savings: your balance would leave out your present home's rent on 2027-02-28, "
    + "so give an earlier \"rent due\" in [present home]. "
    + "Write \"rent due: 2027-01-31\", and start your paydays by then"
  expect plan_file.parse(month_end) fails Mistake { line: 7, message }

  mended = month_end.replace("due: 2027-03-31", "due: 2027-01-31")
  expect report_of(mended).contains("Cost: 1,800.00 rent\n")
}

test "the line to write passes the other check too" {
  plan_text = february_with("from 2027-02-01", "from 2027-02-03")
  message = "savings: your balance would leave out your present home's rent on 2027-02-15, "
    + "so give an earlier \"rent due\" in [present home]. Write \"rent due: 2027-02-08\""
  expect refusal("{plan_text}\n[budget]\nsavings: 1,000.00 on 2027-02-10") == message
}

test "she's told to start her paydays only if the line is before them and the day left out" {
  (first_payday, rent_due, ending) = each(
    ("2027-02-01", "2027-03-31", "2027-01-31\", and start your paydays by then"),
    ("2027-01-31", "2027-03-31", "2027-01-31\""),
    ("2027-03-30", "2027-03-28", "2027-02-28\""),
  )
  plan_text = month_end.replace("from 2027-02-19", "from {first_payday}")
  expect refusal(plan_text.replace("due: 2027-03-31", "due: {rent_due}")).ends_with(ending)
}

test "going back to a month that has her date can reach an earlier stretch" {
  plan_text = month_end.replace("monthly from 2027-02-19", "on 2026-11-30")
  expect refusal(plan_text).ends_with("2026-10-31\", and start your paydays by then")
}

type Month = Int where 1 <= it <= 24
type FromEnd = Int where 0 <= it <= 4
type Gap = Int where 0 <= it <= 100

// Her `rent due` is near the end of a month in 2027 or 2028. Other dates are counted back from it.
data Leaving {
  month: Month,
  from_end: FromEnd,
  frequency: Frequency,
  is_full: Bool,
  notice: Gap,
  deposit: Gap,
  savings: Gap?,  // This is counted back from the deposit.
  paydays: [(Gap, Frequency?)?; 2],
}

fn Leaving.rent_due(self) -> Day {
  calendar.Length.months(@month).after(day("2026-12-31")) - @from_end
}

// This has no paydays and no budget, so it's never refused.
fn Leaving.homes(self, rent_due: Day) -> Text {
  """
    [move]
    move in: {date(@rent_due() + 2)}
    move out: {date(@rent_due() + 60)}
    [present home]
    rent: 1,550 {@frequency.words}
    rent due: {date(rent_due)}
    notice: 1 month
    notice given: {date(@rent_due() + 30 - @notice)}
    final period: {if @is_full { "full" } else { "prorated" }}
    [offer Elm]
    rent: 900 monthly
    deposit: 900 on {date(@rent_due() - @deposit)}

    """
}

fn Leaving.file(self, rent_due: Day) -> Text {
  var text = "{@homes(rent_due)}[paydays]\n"
  for payday in @paydays {
    some((gap, repeats)) = payday else continue
    timing = repeats.map(frequency => "{frequency.words} from") else "on"
    text += "payday: 1,800 {timing} {date(@rent_due() - 2 * gap)}\n"
  }

  if @savings is some(gap) {
    text += "[budget]\nsavings: 0 on {date(@rent_due() - @deposit - gap)}\n"
  }

  text
}

// Returns her rent days in the 100 days from `first`, and what the offer costs.
fn rent_days_and_cost(plan_text: Str, first: Day) -> (List<Day>, Text) {
  entered = plan_file.parse(plan_text)
  cycle = entered.present?.rent.cycle else panic("she has a present home")
  days = cycle.occurrences_until(first + 100).filter(due => due >= first)
  (days, "{ranking.cheapest_first(entered)[0].cost}")
}

test "following a refusal keeps her rent days and costs, and isn't refused again" (
  generated: Leaving,
) {
  leaving = Leaving { ..generated, frequency: each(generated.frequency, :monthly) }
  given = leaving.rent_due()
  _ = plan_file.parse(leaving.file(given)) catch mistake {
    // She gives the last date that she's told.
    dates = mistake.message.split_in(ascii_set(" \",")).filter_map(word => Date.read(word))
    told = (dates.last() else panic("the refusal has a date")).day_number()
    expect rent_days_and_cost(leaving.file(told), given)
      == rent_days_and_cost(leaving.homes(given), given)

    // It's the latest such day that isn't refused.
    cycle = Cycle { frequency: leaving.frequency, anchor: given }
    for later in told + 1..given {
      if cycle.period_of(later).from != later { continue }
      if leaving.frequency is :monthly and date(later).day != date(given).day { continue }
      expect plan_file.parse(leaving.file(later)) fails Mistake { .. }
    }

    return
  }
}
