// Whole reports for offers with rent paid ahead.
import ./plan_file

test "rent ahead is one payment, listed before that day's fee and deposit" {
  plan_text = """
    [move]
    move in: 2027-03-01
    move out: 2027-07-15
    [paydays]
    payday: 1,400.00 every two weeks from 2027-02-19
    [offer Elm]
    rent: 900.00 monthly
    paid ahead: 3 months on 2027-02-20
    fee: 50.00 on 2027-02-20
    deposit: 900.00 on 2027-02-20
    """
  expected = """
    Your stay: 2027-03-01 to 2027-07-15 (137 days)

    Rank  Home  Advertised      Total cost  Extra  Per day
       1  Elm   900.00 monthly    4,085.48  +0.00    29.82

    1. Elm
       Tenancy: 2027-03-01 to 2027-07-15 (137 days)
       Cost: 4,035.48 rent + 50.00 fees
       Refundable deposit: 900.00, not counted in the cost
       Tightest stretch: 2027-02-19 to 2027-03-04 (14 days)
          You need 3,650.00, which is 2,250.00 more than your pay of 1,400.00.
          2027-02-20  Rent ahead to 2027-05-31  2,700.00
          2027-02-20  Fee                          50.00
          2027-02-20  Deposit                     900.00

       Date        Payment                     Amount      Cost  Cash needed
       2027-02-20  Rent ahead to 2027-05-31  2,700.00  2,700.00
       2027-02-20  Fee                          50.00     50.00
       2027-02-20  Deposit                     900.00      0.00     3,650.00
       2027-06-01  Rent to 2027-06-30          900.00    900.00       900.00
       2027-07-01  Rent to 2027-07-15          435.48    435.48       435.48
       2027-07-16  Deposit back               -900.00      0.00         0.00

    """
  expect write(plan_file.parse(plan_text), true) == expected
}

test "with no date it's paid at the start, and can make the tightest stretch" {
  plan_text = """
    [move]
    move in: 2027-03-01
    move out: 2027-04-25
    [paydays]
    payday: 1,400.00 every two weeks from 2027-02-19
    [offer Ash]
    rent: 240.00 weekly
    [offer Oak]
    rent: 230.00 weekly
    paid ahead: 4 weeks
    """
  expected = """
    Your stay: 2027-03-01 to 2027-04-25 (56 days)

    Rank  Home  Advertised     Total cost   Extra  Per day
       1  Oak   230.00 weekly    1,840.00   +0.00    32.86
       2  Ash   240.00 weekly    1,920.00  +80.00    34.29

    1. Oak
       Tenancy: 2027-03-01 to 2027-04-25 (56 days)
       Cost: 1,840.00 rent
       Tightest stretch: 2027-02-19 to 2027-03-04 (14 days)
          You need 920.00, which leaves 480.00 of your pay of 1,400.00.
          2027-03-01  Rent ahead to 2027-03-28  920.00

    2. Ash
       Tenancy: 2027-03-01 to 2027-04-25 (56 days)
       Cost: 1,920.00 rent
       Tightest stretch: 2027-03-05 to 2027-03-18 (14 days)
          You need 480.00, which leaves 920.00 of your pay of 1,400.00.
          2027-03-08  Rent to 2027-03-14  240.00
          2027-03-15  Rent to 2027-03-21  240.00

    """
  expect write(plan_file.parse(plan_text), false) == expected
}

test "a first part period is paid ahead at its part price" {
  plan_text = """
    [move]
    move in: 2027-03-10
    move out: 2027-06-30
    [offer Elm]
    rent: 930.00 monthly
    rent due: 2027-04-01
    paid ahead: 1 month on 2027-03-10
    """
  expected = """
    Your stay: 2027-03-10 to 2027-06-30 (113 days)

    Rank  Home  Advertised      Total cost  Extra  Per day
       1  Elm   930.00 monthly    3,450.00  +0.00    30.53

    1. Elm
       Tenancy: 2027-03-10 to 2027-06-30 (113 days)
       Cost: 3,450.00 rent

       Date        Payment                     Amount      Cost  Cash needed
       2027-03-10  Rent ahead to 2027-04-30  1,590.00  1,590.00     1,590.00
       2027-05-01  Rent to 2027-05-31          930.00    930.00       930.00
       2027-06-01  Rent to 2027-06-30          930.00    930.00       930.00

    Add [paydays] to see each home's tightest stretch.

    """
  expect write(plan_file.parse(plan_text), true) == expected
}
