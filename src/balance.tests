// Whole reports for plans with a budget.
import ./samples { full_report_of, report_of, small_plan }

test "both homes' payments count, and a refund helps from the next day" {
  plan_text = """
    [move]
    move in: 2027-03-10
    move out: 2027-04-09
    [paydays]
    payday: 1,400.00 every two weeks from 2027-02-19
    [budget]
    savings: 1,000.00 on 2027-02-19
    spending: 200.00 weekly from 2027-02-19
    spending: 250.00 on 2027-03-10
    cushion: 200.00
    [present home]
    rent: 1,550.00 monthly
    rent due: 2027-03-01
    notice: 1 week
    notice given: 2027-03-03
    deposit: 1,000.00
    deposit back: 10 days
    [offer Elm]
    rent: 900.00 monthly
    deposit: 900.00
    deposit back: 10 days
    """
  expected = """
    Your stay: 2027-03-10 to 2027-04-09 (31 days)

    Rank  Home  Advertised      Total cost  Extra  Per day  Still to save
       1  Elm   900.00 monthly      950.00  +0.00    30.65         800.00

    1. Elm
       Tenancy: 2027-03-10 to 2027-04-09 (31 days)
       Cost: 900.00 rent + 50.00 for your present home after you move
       Refundable deposit: 900.00, not counted in the cost
       Overlap with your present home: 2027-03-10 to 2027-03-10 (1 day)
       Tightest stretch: 2027-03-05 to 2027-03-18 (14 days)
          You need 1,800.00, which is 400.00 more than your pay of 1,400.00.
          2027-03-10  Rent to 2027-04-09  900.00
          2027-03-10  Deposit             900.00
       Lowest balance: -600.00 on 2027-03-12
          You need savings of 1,800.00, and have 1,000.00.
          You're below 200.00 on 9 days, first on 2027-03-10.

       Date        Payment                               Amount    Cost  Cash needed
       2027-03-01  Present home's rent to 2027-03-10     500.00   50.00
       2027-03-01  Present home's rent overpaid        1,050.00    0.00     1,550.00
       2027-03-10  Rent to 2027-04-09                    900.00  900.00
       2027-03-10  Deposit                               900.00    0.00     1,800.00
       2027-03-20  Present home's overpaid rent back  -1,050.00    0.00
       2027-03-20  Present home's deposit back        -1,000.00    0.00         0.00
       2027-04-19  Deposit back                         -900.00    0.00         0.00

       Date             Pay  Spending   Housing   Balance   Refunds
       2027-02-19  1,400.00    200.00      0.00  2,200.00      0.00
       2027-02-26      0.00    200.00      0.00  2,000.00      0.00
       2027-03-01      0.00      0.00  1,550.00    450.00      0.00
       2027-03-05  1,400.00    200.00      0.00  1,650.00      0.00
       2027-03-10      0.00    250.00  1,800.00   -400.00      0.00
       2027-03-12      0.00    200.00      0.00   -600.00      0.00
       2027-03-19  1,400.00    200.00      0.00    600.00      0.00
       2027-03-20      0.00      0.00      0.00    600.00  2,050.00
       2027-03-26      0.00    200.00      0.00  2,450.00      0.00
       2027-04-02  1,400.00    200.00      0.00  3,650.00      0.00
       2027-04-09      0.00    200.00      0.00  3,450.00      0.00

    """
  expect full_report_of(plan_text) == expected
}

test "each home has its own savings to find, and keeps its rank" {
  plan_text = """
    [move]
    move in: 2027-03-10
    move out: 2027-05-09
    [paydays]
    payday: 1,400.00 every two weeks from 2027-02-19
    [budget]
    savings: 500.00 on 2027-03-05
    spending: 150.00 weekly from 2027-03-05
    [offer Oak]
    rent: 230.00 weekly
    [offer Elm]
    rent: 900.00 monthly
    deposit: 1,800.00
    deposit back: 10 days
    """
  expected = """
    Your stay: 2027-03-10 to 2027-05-09 (61 days)

    Rank  Home  Advertised      Total cost    Extra  Per day  Still to save
       1  Elm   900.00 monthly    1,800.00    +0.00    29.51       1,100.00
       2  Oak   230.00 weekly     2,004.29  +204.29    32.86           0.00

    1. Elm
       Tenancy: 2027-03-10 to 2027-05-09 (61 days)
       Cost: 1,800.00 rent
       Refundable deposit: 1,800.00, not counted in the cost
       Tightest stretch: 2027-03-05 to 2027-03-18 (14 days)
          You need 2,700.00, which is 1,300.00 more than your pay of 1,400.00.
          2027-03-10  Rent to 2027-04-09    900.00
          2027-03-10  Deposit             1,800.00
       Lowest balance: -1,100.00 on 2027-03-12
          You need savings of 1,600.00, and have 500.00.
          You're below 0.00 on 9 days, first on 2027-03-10.

    2. Oak
       Tenancy: 2027-03-10 to 2027-05-09 (61 days)
       Cost: 2,004.29 rent
       Tightest stretch: 2027-03-05 to 2027-03-18 (14 days)
          You need 460.00, which leaves 940.00 of your pay of 1,400.00.
          2027-03-10  Rent to 2027-03-16  230.00
          2027-03-17  Rent to 2027-03-23  230.00
       Lowest balance: 1,140.00 on 2027-03-17
          You need savings of 0.00, and have 500.00.

    """
  expect report_of(plan_text) == expected
}

test "what came before the savings date is in the savings, but a later refund still comes" {
  plan_text = """
    [move]
    move in: 2027-03-11
    move out: 2027-04-10
    [paydays]
    payday: 400.00 monthly from 2027-02-11
    [budget]
    savings: 100.00 on 2027-03-08
    spending: 50.00 weekly from 2027-02-23
    [present home]
    rent: 1,550.00 monthly
    rent due: 2027-03-01
    notice: 1 week
    notice given: 2027-03-03
    [offer Elm]
    rent: 900.00 monthly
    """
  expected = """
    Your stay: 2027-03-11 to 2027-04-10 (31 days)

    Rank  Home  Advertised      Total cost  Extra  Per day  Still to save
       1  Elm   900.00 monthly      900.00  +0.00    29.03         450.00

    1. Elm
       Tenancy: 2027-03-11 to 2027-04-10 (31 days)
       Cost: 900.00 rent
       Tightest stretch: 2027-02-11 to 2027-03-10 (28 days)
          You need 1,550.00, which is 1,150.00 more than your pay of 400.00.
          2027-03-01  Present home's rent to 2027-03-10    500.00
          2027-03-01  Present home's rent overpaid       1,050.00
       Lowest balance: -450.00 on 2027-03-11
          You need savings of 550.00, and have 100.00.
          You're below 0.00 on 1 day, first on 2027-03-11.

       Date        Payment                               Amount    Cost  Cash needed
       2027-03-01  Present home's rent to 2027-03-10     500.00    0.00
       2027-03-01  Present home's rent overpaid        1,050.00    0.00     1,550.00
       2027-03-11  Rent to 2027-04-10                    900.00  900.00
       2027-03-11  Present home's overpaid rent back  -1,050.00    0.00       900.00

       Date           Pay  Spending  Housing  Balance   Refunds
       2027-03-08    0.00      0.00     0.00   100.00      0.00
       2027-03-09    0.00     50.00     0.00    50.00      0.00
       2027-03-11  400.00      0.00   900.00  -450.00  1,050.00
       2027-03-16    0.00     50.00     0.00   550.00      0.00
       2027-03-23    0.00     50.00     0.00   500.00      0.00
       2027-03-30    0.00     50.00     0.00   450.00      0.00
       2027-04-06    0.00     50.00     0.00   400.00      0.00

    """
  expect full_report_of(plan_text) == expected
}

test "with no paydays there's no pay, and the balance runs to the end of a minimum term" {
  plan_text = """
    [move]
    move in: 2027-02-01
    move out: 2027-02-28
    [budget]
    savings: 2,000.00 on 2027-01-30
    spending: 300.00 monthly from 2027-01-31
    spending: 999.00 on 2027-05-01
    cushion: 100.00
    [offer Ash]
    rent: 600.00 monthly
    minimum term: 3 months
    free: 1 month
    """
  expected = """
    Your stay: 2027-02-01 to 2027-02-28 (28 days)

    Rank  Home  Advertised      Total cost  Extra  Per day  Still to save
       1  Ash   600.00 monthly    1,200.00  +0.00    42.86         500.00

    1. Ash
       Tenancy: 2027-02-01 to 2027-04-30 (89 days)
       Cost: 1,200.00 rent
       Free periods save: 600.00
       Owed after you leave: 1,200.00 of rent, for 61 days
       Lowest balance: -400.00 on 2027-04-30
          You need savings of 2,500.00, and have 2,000.00.
          You're below 100.00 on 30 days, first on 2027-04-01.

       Date        Payment             Amount    Cost  Cash needed
       2027-02-01  Rent to 2027-02-28    0.00    0.00         0.00
       2027-03-01  Rent to 2027-03-31  600.00  600.00       600.00
       2027-04-01  Rent to 2027-04-30  600.00  600.00       600.00

       Date         Pay  Spending  Housing   Balance  Refunds
       2027-01-30  0.00      0.00     0.00  2,000.00     0.00
       2027-01-31  0.00    300.00     0.00  1,700.00     0.00
       2027-02-28  0.00    300.00     0.00  1,400.00     0.00
       2027-03-01  0.00      0.00   600.00    800.00     0.00
       2027-03-31  0.00    300.00     0.00    500.00     0.00
       2027-04-01  0.00      0.00   600.00   -100.00     0.00
       2027-04-30  0.00    300.00     0.00   -400.00     0.00

    Add [paydays] to see each home's tightest stretch.

    """
  expect full_report_of(plan_text) == expected
}

test "spending outside the balance's days has no effect, and one day's pay is added up" {
  plan_text = """
    [move]
    move in: 2027-03-01
    move out: 2027-04-30
    [paydays]
    payday: 300.00 on 2027-02-26
    payday: 400.00 on 2027-02-26
    [budget]
    savings: 1,000.00 on 2027-02-05
    spending: 800.00 on 2026-03-01
    spending: 100.00 on 2027-04-30
    [offer Elm]
    rent: 900.00 monthly
    """
  expected = """
    Your stay: 2027-03-01 to 2027-04-30 (61 days)

    Rank  Home  Advertised      Total cost  Extra  Per day  Still to save
       1  Elm   900.00 monthly    1,800.00  +0.00    29.51         200.00

    1. Elm
       Tenancy: 2027-03-01 to 2027-04-30 (61 days)
       Cost: 1,800.00 rent
       Tightest stretch: from your last payday, 2027-02-26
          You need 1,800.00, which is 1,100.00 more than your pay of 700.00.
          2027-03-01  Rent to 2027-03-31  900.00
          2027-04-01  Rent to 2027-04-30  900.00
       Lowest balance: -200.00 on 2027-04-30
          You need savings of 1,200.00, and have 1,000.00.
          You're below 0.00 on 30 days, first on 2027-04-01.

       Date        Payment             Amount    Cost  Cash needed
       2027-03-01  Rent to 2027-03-31  900.00  900.00       900.00
       2027-04-01  Rent to 2027-04-30  900.00  900.00       900.00

       Date           Pay  Spending  Housing   Balance  Refunds
       2027-02-05    0.00      0.00     0.00  1,000.00     0.00
       2027-02-26  700.00      0.00     0.00  1,700.00     0.00
       2027-03-01    0.00      0.00   900.00    800.00     0.00
       2027-04-01    0.00      0.00   900.00   -100.00     0.00
       2027-04-30    0.00    100.00     0.00   -200.00     0.00

    """
  expect full_report_of(plan_text) == expected
}

test "a balance that equals the cushion is enough, and the earliest lowest day is shown" {
  plan_text = """
    [move]
    move in: 2027-03-01
    move out: 2027-03-28
    [paydays]
    payday: 300.00 weekly from 2027-03-05
    [budget]
    savings: 400.00 on 2027-03-01
    spending: 50.00 weekly from 2027-03-02
    cushion: 100.00
    [offer Oak]
    rent: 250.00 weekly
    """
  expected = """
    Your stay: 2027-03-01 to 2027-03-28 (28 days)

    Rank  Home  Advertised     Total cost  Extra  Per day  Still to save
       1  Oak   250.00 weekly    1,000.00  +0.00    35.71           0.00

    1. Oak
       Tenancy: 2027-03-01 to 2027-03-28 (28 days)
       Cost: 1,000.00 rent
       Tightest stretch: before your first payday, 2027-03-05
          You need 250.00.
          2027-03-01  Rent to 2027-03-07  250.00
       Lowest balance: 100.00 on 2027-03-02
          You need savings of 400.00, and have 400.00.

    """
  expect report_of(plan_text) == expected
}

test "the savings date has a row, and counts, even if no money moves on it" {
  plan_text = """
    [move]
    move in: 2027-03-05
    move out: 2027-03-18
    [paydays]
    payday: 1,400.00 every two weeks from 2027-02-19
    [budget]
    savings: 0.00 on 2027-03-03
    cushion: 50.00
    [offer Oak]
    rent: 250.00 weekly
    """
  expected = """
    Your stay: 2027-03-05 to 2027-03-18 (14 days)

    Rank  Home  Advertised     Total cost  Extra  Per day  Still to save
       1  Oak   250.00 weekly      500.00  +0.00    35.71          50.00

    1. Oak
       Tenancy: 2027-03-05 to 2027-03-18 (14 days)
       Cost: 500.00 rent
       Tightest stretch: 2027-03-05 to 2027-03-18 (14 days)
          You need 500.00, which leaves 900.00 of your pay of 1,400.00.
          2027-03-05  Rent to 2027-03-11  250.00
          2027-03-12  Rent to 2027-03-18  250.00
       Lowest balance: 0.00 on 2027-03-03
          You need savings of 50.00, and have 0.00.
          You're below 50.00 on 2 days, first on 2027-03-03.

       Date        Payment             Amount    Cost  Cash needed
       2027-03-05  Rent to 2027-03-11  250.00  250.00       250.00
       2027-03-12  Rent to 2027-03-18  250.00  250.00       250.00

       Date             Pay  Spending  Housing   Balance  Refunds
       2027-03-03      0.00      0.00     0.00      0.00     0.00
       2027-03-05  1,400.00      0.00   250.00  1,150.00     0.00
       2027-03-12      0.00      0.00   250.00    900.00     0.00

    """
  expect full_report_of(plan_text) == expected
}

// She moves on 1 March, for a week, and has 100.00 as that day begins.
fn week_with(lines: Str) -> Text {
  budget = "[budget]\nsavings: 100 on 2027-03-01"
  full_report_of(small_plan("{budget}\n{lines}", move_out: "2027-03-07"))
}

test "the balance runs to the last payment, even one of 0.00" {
  text = week_with("[offer A]\nrent: 150 weekly\nfee: 0 on 2027-03-17")
  expect text.contains("You're below 0.00 on 17 days, first on 2027-03-01.")
  expect text.contains("Refunds\n   2027-03-01  0.00      0.00   150.00   -50.00     0.00\n\n")
}

test "no refund makes the balance run on, even one of 0.00" {
  present = "[present home]\nrent: 70 weekly\nrent due: 2027-03-01\nnotice: 0 days\n"
  lines = each(
    "deposit: 0\ndeposit back: 10 days",
    "deposit: 5\ndeposit back: 10 days",
    "{present}notice given: 2027-02-01\ndeposit: 0\ndeposit back: 1 month",
    "{present}notice given: 2027-03-02\ndeposit: 5\ndeposit back: 1 month",
  )
  text = week_with("[offer A]\nrent: 150 weekly\n{lines}")
  expect text.contains("You're below 0.00 on 7 days, first on 2027-03-01.")
}

test "the balance runs to her present home's last rent day, and not to the end of that tenancy" {
  text = week_with("""
    [offer A]
    rent: 150 weekly
    [present home]
    rent: 70 weekly
    rent due: 2027-03-01
    notice: 20 days
    notice given: 2027-03-01
    """)
  expect text.contains("You're below 0.00 on 15 days, first on 2027-03-01.")
}

test "a deposit that comes back on the day that it's paid has to be saved for" {
  text = week_with("[offer A]\nrent: 0 weekly\ndeposit: 500 on 2027-03-07\ndeposit back: 0 days")
  expect text.contains("Lowest balance: -400.00 on 2027-03-07\n      You need savings of 500.00,")
}

test "pay and spending that cancel out still have a row" {
  text = week_with(
    "spending: 9 on 2027-03-03\n[paydays]\npayday: 9 on 2027-03-03\n[offer A]\nrent: 0 weekly"
  )
  expect text.ends_with("2027-03-03  9.00      9.00     0.00   100.00     0.00\n")
}

// Her present home's deposit of 500.00 comes back after this wait from 28 February.
fn week_with_refund(wait: Str) -> Text {
  week_with("""
    [offer A]
    rent: 150 weekly
    [present home]
    rent: 70 weekly
    rent due: 2027-02-22
    notice: 1 week
    notice given: 2027-02-01
    deposit: 500
    deposit back: {wait}
    """)
}

test "a refund on the savings date still comes, and one on the day before is in the savings" {
  expect week_with_refund("1 day").contains("You're below 0.00 on 1 day, first on 2027-03-01.")
  expect week_with_refund("0 days").contains("You're below 0.00 on 7 days, first on 2027-03-01.")
}

test "a slow refund doesn't add to the savings that she needs" {
  plan_text = """
    [move]
    move in: 2027-03-01
    move out: 2027-08-31
    [budget]
    savings: 9,000.00 on 2027-03-01
    spending: 100.00 weekly from 2027-03-01
    [offer Ash]
    rent: 900.00 monthly
    deposit: 900.00
    [offer Oak]
    rent: 900.00 monthly
    deposit: 900.00
    deposit back: 6 months
    """
  expected = """
    Your stay: 2027-03-01 to 2027-08-31 (184 days)

    Rank  Home  Advertised      Total cost  Extra  Per day  Still to save
       1  Ash   900.00 monthly    5,400.00  +0.00    29.35           0.00
       1  Oak   900.00 monthly    5,400.00  +0.00    29.35           0.00

    1. Ash
       Tenancy: 2027-03-01 to 2027-08-31 (184 days)
       Cost: 5,400.00 rent
       Refundable deposit: 900.00, not counted in the cost
       Lowest balance: 0.00 on 2027-08-30
          You need savings of 9,000.00, and have 9,000.00.

    1. Oak
       Tenancy: 2027-03-01 to 2027-08-31 (184 days)
       Cost: 5,400.00 rent
       Refundable deposit: 900.00, not counted in the cost
       Lowest balance: 0.00 on 2027-08-30
          You need savings of 9,000.00, and have 9,000.00.

    Add [paydays] to see each home's tightest stretch.

    """
  expect report_of(plan_text) == expected
}

test "a late fee makes the balance run on, and a later refund is still listed" {
  plan_text = """
    [move]
    move in: 2027-03-01
    move out: 2027-03-14
    [paydays]
    payday: 4.00 weekly from 2027-03-01
    [budget]
    savings: 1,000.00 on 2027-03-01
    spending: 100.00 weekly from 2027-03-01
    [offer Oak]
    rent: 200.00 weekly
    fee: 80.00 on 2027-03-24
    deposit: 300.00
    deposit back: 30 days
    """
  expected = """
    Your stay: 2027-03-01 to 2027-03-14 (14 days)

    Rank  Home  Advertised     Total cost  Extra  Per day  Still to save
       1  Oak   200.00 weekly      480.00  +0.00    34.29         164.00

    1. Oak
       Tenancy: 2027-03-01 to 2027-03-14 (14 days)
       Cost: 400.00 rent + 80.00 fees
       Refundable deposit: 300.00, not counted in the cost
       Tightest stretch: 2027-03-01 to 2027-03-07 (7 days)
          You need 500.00, which is 496.00 more than your pay of 4.00.
          2027-03-01  Rent to 2027-03-07  200.00
          2027-03-01  Deposit             300.00
       Lowest balance: -164.00 on 2027-03-24
          You need savings of 1,164.00, and have 1,000.00.
          You're below 0.00 on 3 days, first on 2027-03-22.

       Date        Payment              Amount    Cost  Cash needed
       2027-03-01  Rent to 2027-03-07   200.00  200.00
       2027-03-01  Deposit              300.00    0.00       500.00
       2027-03-08  Rent to 2027-03-14   200.00  200.00       200.00
       2027-03-24  Fee                   80.00   80.00        80.00
       2027-04-13  Deposit back        -300.00    0.00         0.00

       Date         Pay  Spending  Housing  Balance  Refunds
       2027-03-01  4.00    100.00   500.00   404.00     0.00
       2027-03-08  4.00    100.00   200.00   108.00     0.00
       2027-03-15  4.00    100.00     0.00    12.00     0.00
       2027-03-22  4.00    100.00     0.00   -84.00     0.00
       2027-03-24  0.00      0.00    80.00  -164.00     0.00

    """
  expect full_report_of(plan_text) == expected
}
