import ./plan_file
import ./samples {
  day, days, full_report_of, rows, rows_on, schedule_leaving, schedule_of, schedule_with,
}

// These are the dates that `schedule_with` gives her.
const stay = days("2027-03-01", "2027-04-15")

test "a minimum term is owed even if she leaves earlier" {
  home = schedule_with("rent: 1200 monthly\nminimum term: 6 months")
  expect home.tenancy == days("2027-03-01", "2027-08-31")
  expect home.cost == 7200
  expect home.rent_after_leaving(stay) == 5400
}

test "rent from before she moves in isn't rent after she leaves" {
  home = schedule_with("rent: 70 weekly\nstarts: 2027-02-15\nminimum term: 10 weeks")
  expect home.rent_after_leaving(stay) == 100
}

test "a term in months is in calendar months, even if the rent isn't" {
  home = schedule_with("rent: 1400 every four weeks\nminimum term: 6 months")
  expect home.tenancy == days("2027-03-01", "2027-08-31")
  expect home.cost == 184 * 50
}

test "a term runs from the start of the tenancy, and a short one adds nothing" {
  early = schedule_with("rent: 70 weekly\nstarts: 2027-02-15\nminimum term: 10 weeks")
  expect early.tenancy == days("2027-02-15", "2027-04-25")
  expect schedule_with("rent: 1200 monthly\nminimum term: 1 month").cost == 1800
}

test "a final period that's charged in full" {
  expect schedule_with("rent: 1200 monthly\nfinal period: full").cost == 2400

  // A stay that ends with a period doesn't start another.
  on_the_day = schedule_with("rent: 70 weekly\nfinal period: full\nrent due: 2027-04-16")
  expect on_the_day.tenancy.until == day("2027-04-16")
}

test "fees are paid in full, through free months and until the minimum term ends" {
  home = schedule_with("""
    rent: 1000 monthly
    minimum term: 2 months
    free: 1 month
    fee: 50 on 2027-02-10
    fee: 20 every four weeks
    fee: 90 at end
    """)
  expect rows(home) == [
    "2027-02-10 50.00 50.00",
    "2027-03-01 0.00 0.00",
    "2027-03-01 20.00 20.00",
    "2027-03-29 20.00 20.00",
    "2027-04-01 1000.00 1000.00",
    "2027-04-26 20.00 20.00",
    "2027-04-30 90.00 90.00",
  ]
  expect home.cost == 1200
}

test "a deposit takes cash until the tenancy has ended, and costs nothing" {
  home = schedule_with("""
    rent: 1000 monthly
    minimum term: 2 months
    deposit: 1500 on 2027-02-20
    deposit back: 14 days
    """)
  expect rows(home) == [
    "2027-02-20 1500.00 0.00",
    "2027-03-01 1000.00 1000.00",
    "2027-04-01 1000.00 1000.00",
    "2027-05-14 -1500.00 0.00",
  ]
  expect home.cost == 2000
}

test "a refund can't pay a bill of the same day" {
  home = schedule_with("rent: 70 weekly\ndeposit: 500\ndeposit back: 0 days\nfee: 90 at end")
  expect cash_needed(home.payments.filter(payment => payment.day == day("2027-04-15"))) == 90
}

test "a refund of 0.00 keeps its place, unless overpaid rent comes back that day" {
  plan_text = """
    [move]
    move in: 2027-03-11
    move out: 2027-03-11
    [present home]
    rent: 1,550.00 monthly
    rent due: 2027-03-01
    notice: 1 week
    notice given: 2027-03-03
    deposit: 0.00
    deposit back: 1 day
    [offer Elm]
    rent: 70.00 weekly
    fee: 20.00 at end
    deposit: 0.00
    deposit back: 0 days
    [offer Oak]
    rent: 140.00 weekly
    deposit: 50.00
    deposit: 0.00
    deposit back: 2 days
    """
  expected = """
    Your stay: 2027-03-11 to 2027-03-11 (1 day)

    Rank  Home  Advertised     Total cost   Extra  Per day
       1  Oak   140.00 weekly       20.00   +0.00    20.00
       2  Elm   70.00 weekly        30.00  +10.00    30.00

    1. Oak
       Tenancy: 2027-03-11 to 2027-03-11 (1 day)
       Cost: 20.00 rent
       Refundable deposit: 50.00, not counted in the cost

       Date        Payment                               Amount   Cost  Cash needed
       2027-03-01  Present home's rent to 2027-03-10     500.00   0.00
       2027-03-01  Present home's rent overpaid        1,050.00   0.00     1,550.00
       2027-03-11  Rent to 2027-03-11                     20.00  20.00
       2027-03-11  Deposit                                50.00   0.00
       2027-03-11  Deposit                                 0.00   0.00
       2027-03-11  Present home's overpaid rent back  -1,050.00   0.00
       2027-03-11  Present home's deposit back             0.00   0.00        70.00
       2027-03-13  Deposit back                            0.00   0.00
       2027-03-13  Deposit back                          -50.00   0.00         0.00

    2. Elm
       Tenancy: 2027-03-11 to 2027-03-11 (1 day)
       Cost: 10.00 rent + 20.00 fees
       Refundable deposit: 0.00, not counted in the cost

       Date        Payment                               Amount   Cost  Cash needed
       2027-03-01  Present home's rent to 2027-03-10     500.00   0.00
       2027-03-01  Present home's rent overpaid        1,050.00   0.00     1,550.00
       2027-03-11  Rent to 2027-03-11                     10.00  10.00
       2027-03-11  Fee                                    20.00  20.00
       2027-03-11  Deposit                                 0.00   0.00
       2027-03-11  Present home's overpaid rent back  -1,050.00   0.00
       2027-03-11  Present home's deposit back             0.00   0.00
       2027-03-11  Deposit back                            0.00   0.00        30.00

    Add [paydays] to see each home's tightest stretch.

    """
  expect full_report_of(plan_text) == expected
}

test "only the present home's days after the move are a cost" {
  home = schedule_leaving(
    "notice: 1 month\nnotice given: 2027-02-20\ndeposit: 900\ndeposit back: 1 week"
  )
  expect rows(home) == [
    "2027-01-15 868.00 0.00",
    "2027-02-15 868.00 434.00",
    "2027-03-01 0.00 0.00",
    "2027-03-15 168.00 168.00",
    "2027-03-27 -900.00 0.00",
    "2027-04-01 0.00 0.00",
  ]
  expect home.cost == 602
}

test "she pays for her present home until she moves, however early she gives notice" {
  home = schedule_leaving("notice: 1 week\nnotice given: 2027-01-01")
  expect rows(home)[1] == "2027-02-15 434.00 0.00"
  expect home.cost == 0
}

test "the present home's own term and final period are owed too" {
  notice = "notice: 30 days\nnotice given: 2027-02-20"
  expect schedule_leaving("{notice}\nterm ends: 2027-05-14").cost == 434 + 868 + 868
  expect schedule_leaving("{notice}\nfinal period: full").cost == 434 + 868
}

test "the overlap runs from the new tenancy's start to the old one's end" {
  entered = plan_file.parse("""
    [move]
    move in: 2027-03-01
    move out: 2027-04-15
    [present home]
    rent: 70 weekly
    rent due: 2027-02-22
    notice: 4 weeks
    notice given: 2027-01-31
    [offer on the day]
    rent: 70 weekly
    [offer early]
    rent: 70 weekly
    starts: 2027-02-15
    """)
  expect entered.offers.map(offer => build(entered, offer).overlap(entered))
    == [none, days("2027-02-15", "2027-02-28")]
}

test "the overlap ends with the new tenancy, if the old one outlasts it" {
  entered = plan_file.parse("""
    [move]
    move in: 2027-03-01
    move out: 2027-04-15
    [present home]
    rent: 70 weekly
    rent due: 2027-03-01
    notice: 6 months
    notice given: 2027-01-31
    [offer A]
    rent: 70 weekly
    """)
  expect build(entered, entered.offers[0]).overlap(entered) == stay
}
