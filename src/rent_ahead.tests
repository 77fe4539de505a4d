// Rent that's paid ahead, from its line in the plan to the report.
import ./plan_file
import ./rent { PaidAhead }
import ./samples { day, days, full_report_of, offer_with, report_of, rows, rows_on, schedule_with }
import ./sections { Mistake }

test "rent ahead is due when rent starts, unless an earlier day is given" {
  (date, due) =
    each(("", "2027-02-20"), (" on 2027-02-20", "2027-02-20"), (" on 2027-01-05", "2027-01-05"))
  expect offer_with("paid ahead: 3 months{date}\nstarts: 2027-02-20").rent.paid_ahead
    == PaidAhead { length: :months(3), due: day(due) }
}

test "rent ahead that's for no time, late, unclear or repeated is refused" {
  value = each(
    "0 days",
    "0 weeks",
    "00 months on 2027-02-19",
    "3 months on 2027-02-20",
    "",
    "2700",
    "3 months on",
    "on 2027-02-19",
    "3 months from 2027-02-19",
    "10000 days",
  )
  expect offer_with("starts: 2027-02-19\npaid ahead: {value}") fails Mistake { line: 7, .. }
  expect offer_with("paid ahead: 1 week\npaid ahead: 1 week") fails Mistake { line: 7, .. }
}

test "rent ahead that's late or for no time is told what's wrong" {
  start = """
    [move]
    move in: 2027-03-01
    move out: 2027-07-15
    [paydays]
    payday: 1,400.00 every two weeks from 2027-02-19
    """
  elm = "[offer Elm]\nrent: 900.00 monthly"
  ahead = "paid ahead: 3 months on 2027-02-20"
  expect plan_file.parse("{start}\n{elm}\nstarts: 2027-02-19\n{ahead}") fails Mistake {
    line: 9,
    message: "paid ahead: this is after the offer starts, on 2027-02-19",
  }

  expect plan_file.parse("{start}\n{elm}\npaid ahead: 0 weeks") fails Mistake {
    line: 8,
    message: "paid ahead: give a length above 0, or leave this line out",
  }
}

test "a period is paid ahead if it begins within the length, even on its last day" {
  (length, last, cash) = each(
    ("1 day", "2027-03-07", 70),
    ("7 days", "2027-03-07", 70),
    ("8 days", "2027-03-14", 140),
    ("4 weeks", "2027-03-28", 280),
    ("1 month", "2027-04-04", 350),
  )
  home = schedule_with("rent: 70 weekly\npaid ahead: {length}")
  expect home.payments[0].purpose == :rent_ahead(days("2027-03-01", last))
  expect home.payments[0].cash.units == cash * 100
  expect home.payments[1].day == day(last) + 1
  expect home.cost == 460
}

test "months ahead are counted from the start, by the calendar" {
  home = schedule_with("rent: 930 monthly\nstarts: 2027-01-31\npaid ahead: 1 month")
  expect rows(home)
    == ["2027-01-31 930.00 930.00", "2027-02-28 930.00 930.00", "2027-03-31 496.00 496.00"]
}

test "rent ahead stops with the tenancy, which a minimum term or a full period lengthens" {
  lines = "rent: 900 monthly\npaid ahead: 6 months on 2027-02-01"
  expect rows_on("2027-02-01", schedule_with(lines))
    == [(:rent_ahead(days("2027-03-01", "2027-04-15")), 1350)]
  expect rows(schedule_with("{lines}\nfinal period: full")) == ["2027-02-01 1800.00 1800.00"]
  expect rows(schedule_with("{lines}\nminimum term: 7 months"))
    == ["2027-02-01 5400.00 5400.00", "2027-09-01 900.00 900.00"]
}

test "free days and increases count in rent ahead, and don't lengthen it" {
  lines = "rent: 70 weekly\nfree: 8 days\nincrease: to 140 after 20 days"
  expect rows(schedule_with("{lines}\npaid ahead: 3 weeks"))[..2]
    == ["2027-03-01 140.00 140.00", "2027-03-22 140.00 140.00"]
  expect rows_on("2027-03-01", schedule_with("{lines}\npaid ahead: 1 week"))
    == [(:rent_ahead(days("2027-03-01", "2027-03-07")), 0)]
}

test "rent ahead is one payment, listed before that day's fee and deposit" {
  plan_text = """
    [move]
    move in: 2027-03-01
    move out: 2027-07-15
    [paydays]
    payday: 1,400.00 every two weeks from 2027-02-19
    [offer Elm]
    rent: 900.00 monthly
    paid ahead: 3 months on 2027-02-20
    fee: 50.00 on 2027-02-20
    deposit: 900.00 on 2027-02-20
    """
  expected = """
    Your stay: 2027-03-01 to 2027-07-15 (137 days)

    Rank  Home  Advertised      Total cost  Extra  Per day
       1  Elm   900.00 monthly    4,085.48  +0.00    29.82

    1. Elm
       Tenancy: 2027-03-01 to 2027-07-15 (137 days)
       Cost: 4,035.48 rent + 50.00 fees
       Refundable deposit: 900.00, not counted in the cost
       Tightest stretch: 2027-02-19 to 2027-03-04 (14 days)
          You need 3,650.00, which is 2,250.00 more than your pay of 1,400.00.
          2027-02-20  Rent ahead to 2027-05-31  2,700.00
          2027-02-20  Fee                          50.00
          2027-02-20  Deposit                     900.00

       Date        Payment                     Amount      Cost  Cash needed
       2027-02-20  Rent ahead to 2027-05-31  2,700.00  2,700.00
       2027-02-20  Fee                          50.00     50.00
       2027-02-20  Deposit                     900.00      0.00     3,650.00
       2027-06-01  Rent to 2027-06-30          900.00    900.00       900.00
       2027-07-01  Rent to 2027-07-15          435.48    435.48       435.48
       2027-07-16  Deposit back               -900.00      0.00         0.00

    """
  expect full_report_of(plan_text) == expected
}

test "with no date it's paid at the start, and can make the tightest stretch" {
  plan_text = """
    [move]
    move in: 2027-03-01
    move out: 2027-04-25
    [paydays]
    payday: 1,400.00 every two weeks from 2027-02-19
    [offer Ash]
    rent: 240.00 weekly
    [offer Oak]
    rent: 230.00 weekly
    paid ahead: 4 weeks
    """
  expected = """
    Your stay: 2027-03-01 to 2027-04-25 (56 days)

    Rank  Home  Advertised     Total cost   Extra  Per day
       1  Oak   230.00 weekly    1,840.00   +0.00    32.86
       2  Ash   240.00 weekly    1,920.00  +80.00    34.29

    1. Oak
       Tenancy: 2027-03-01 to 2027-04-25 (56 days)
       Cost: 1,840.00 rent
       Tightest stretch: 2027-02-19 to 2027-03-04 (14 days)
          You need 920.00, which leaves 480.00 of your pay of 1,400.00.
          2027-03-01  Rent ahead to 2027-03-28  920.00

    2. Ash
       Tenancy: 2027-03-01 to 2027-04-25 (56 days)
       Cost: 1,920.00 rent
       Tightest stretch: 2027-03-05 to 2027-03-18 (14 days)
          You need 480.00, which leaves 920.00 of your pay of 1,400.00.
          2027-03-08  Rent to 2027-03-14  240.00
          2027-03-15  Rent to 2027-03-21  240.00

    """
  expect report_of(plan_text) == expected
}

test "a first part period is paid ahead at its part price" {
  plan_text = """
    [move]
    move in: 2027-03-10
    move out: 2027-06-30
    [offer Elm]
    rent: 930.00 monthly
    rent due: 2027-04-01
    paid ahead: 1 month on 2027-03-10
    """
  expected = """
    Your stay: 2027-03-10 to 2027-06-30 (113 days)

    Rank  Home  Advertised      Total cost  Extra  Per day
       1  Elm   930.00 monthly    3,450.00  +0.00    30.53

    1. Elm
       Tenancy: 2027-03-10 to 2027-06-30 (113 days)
       Cost: 3,450.00 rent

       Date        Payment                     Amount      Cost  Cash needed
       2027-03-10  Rent ahead to 2027-04-30  1,590.00  1,590.00     1,590.00
       2027-05-01  Rent to 2027-05-31          930.00    930.00       930.00
       2027-06-01  Rent to 2027-06-30          930.00    930.00       930.00

    Add [paydays] to see each home's tightest stretch.

    """
  expect full_report_of(plan_text) == expected
}

test "a free first month makes a month ahead 0.00, and four free weeks leave three days" {
  plan_text = """
    [move]
    move in: 2027-03-01
    move out: 2027-04-30
    [offer Elm]
    rent: 930.00 monthly
    paid ahead: 1 month
    free: 1 month
    [offer Oak]
    rent: 930.00 monthly
    paid ahead: 1 month
    free: 4 weeks
    """
  expected = """
    Your stay: 2027-03-01 to 2027-04-30 (61 days)

    Rank  Home  Advertised      Total cost   Extra  Per day
       1  Elm   930.00 monthly      930.00   +0.00    15.25
       2  Oak   930.00 monthly    1,020.00  +90.00    16.72

    1. Elm
       Tenancy: 2027-03-01 to 2027-04-30 (61 days)
       Cost: 930.00 rent
       Free periods save: 930.00

       Date        Payment                   Amount    Cost  Cash needed
       2027-03-01  Rent ahead to 2027-03-31    0.00    0.00         0.00
       2027-04-01  Rent to 2027-04-30        930.00  930.00       930.00

    2. Oak
       Tenancy: 2027-03-01 to 2027-04-30 (61 days)
       Cost: 1,020.00 rent
       Free periods save: 840.00

       Date        Payment                   Amount    Cost  Cash needed
       2027-03-01  Rent ahead to 2027-03-31   90.00   90.00        90.00
       2027-04-01  Rent to 2027-04-30        930.00  930.00       930.00

    Add [paydays] to see each home's tightest stretch.

    """
  expect full_report_of(plan_text) == expected
}

test "rent ahead comes out of her balance on its date" {
  plan_text = """
    [move]
    move in: 2027-03-10
    move out: 2027-05-04
    [paydays]
    payday: 1,400.00 every two weeks from 2027-02-19
    [budget]
    savings: 1,000.00 on 2027-02-02
    spending: 600.00 every four weeks from 2027-02-20
    [present home]
    rent: 1,550.00 monthly
    rent due: 2027-03-01
    notice: 1 week
    notice given: 2027-02-20
    [offer Oak]
    rent: 250.00 weekly
    paid ahead: 30 days on 2027-03-01
    """
  expected = """
    Your stay: 2027-03-10 to 2027-05-04 (56 days)

    Rank  Home  Advertised     Total cost  Extra  Per day  Still to save
       1  Oak   250.00 weekly    2,000.00  +0.00    35.71           0.00

    1. Oak
       Tenancy: 2027-03-10 to 2027-05-04 (56 days)
       Cost: 2,000.00 rent
       Tightest stretch: 2027-02-19 to 2027-03-04 (14 days)
          You need 1,700.00, which is 300.00 more than your pay of 1,400.00.
          2027-03-01  Present home's rent to 2027-03-09    450.00
          2027-03-01  Rent ahead to 2027-04-13           1,250.00
       Lowest balance: 100.00 on 2027-03-01
          You need savings of 900.00, and have 1,000.00.

       Date        Payment                              Amount      Cost  Cash needed
       2027-03-01  Present home's rent to 2027-03-09    450.00      0.00
       2027-03-01  Rent ahead to 2027-04-13           1,250.00  1,250.00     1,700.00
       2027-04-14  Rent to 2027-04-20                   250.00    250.00       250.00
       2027-04-21  Rent to 2027-04-27                   250.00    250.00       250.00
       2027-04-28  Rent to 2027-05-04                   250.00    250.00       250.00

       Date             Pay  Spending   Housing   Balance  Refunds
       2027-02-02      0.00      0.00      0.00  1,000.00     0.00
       2027-02-19  1,400.00      0.00      0.00  2,400.00     0.00
       2027-02-20      0.00    600.00      0.00  1,800.00     0.00
       2027-03-01      0.00      0.00  1,700.00    100.00     0.00
       2027-03-05  1,400.00      0.00      0.00  1,500.00     0.00
       2027-03-19  1,400.00      0.00      0.00  2,900.00     0.00
       2027-03-20      0.00    600.00      0.00  2,300.00     0.00
       2027-04-02  1,400.00      0.00      0.00  3,700.00     0.00
       2027-04-14      0.00      0.00    250.00  3,450.00     0.00
       2027-04-16  1,400.00      0.00      0.00  4,850.00     0.00
       2027-04-17      0.00    600.00      0.00  4,250.00     0.00
       2027-04-21      0.00      0.00    250.00  4,000.00     0.00
       2027-04-28      0.00      0.00    250.00  3,750.00     0.00
       2027-04-30  1,400.00      0.00      0.00  5,150.00     0.00

    """
  expect full_report_of(plan_text) == expected
}
