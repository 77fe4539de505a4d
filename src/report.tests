// Whole reports, for offers whose increases, fees and terms meet their rent days.
import ./samples { full_report_of }

test "increases build on each other, and one can begin inside a period" {
  plan_text = """
    [move]
    move in: 2027-03-01
    move out: 2027-05-31
    [paydays]
    payday: monthly from 2027-02-26
    [offer Ash]
    rent: 1,200.00 every four weeks
    [offer Elm]
    rent: 1,250.00 monthly
    increase: by 3.00% after 1 month
    increase: by 20.00 from 2027-05-17
    """
  expected = """
    Your stay: 2027-03-01 to 2027-05-31 (92 days)

    Rank  Home  Advertised                 Total cost    Extra  Per day
       1  Elm   1,250.00 monthly             3,834.68    +0.00    41.68
       2  Ash   1,200.00 every four weeks    3,942.86  +108.18    42.86

    1. Elm
       Tenancy: 2027-03-01 to 2027-05-31 (92 days)
       Cost: 3,834.68 rent
       Tightest stretch: 2027-04-26 to 2027-05-25 (30 days)
          You need 1,297.18.
          2027-05-01  Rent to 2027-05-31  1,297.18

       Date        Payment               Amount      Cost  Cash needed
       2027-03-01  Rent to 2027-03-31  1,250.00  1,250.00     1,250.00
       2027-04-01  Rent to 2027-04-30  1,287.50  1,287.50     1,287.50
       2027-05-01  Rent to 2027-05-31  1,297.18  1,297.18     1,297.18

    2. Ash
       Tenancy: 2027-03-01 to 2027-05-31 (92 days)
       Cost: 3,942.86 rent
       Tightest stretch: 2027-04-26 to 2027-05-25 (30 days)
          You need 1,542.86.
          2027-04-26  Rent to 2027-05-23  1,200.00
          2027-05-24  Rent to 2027-05-31    342.86

       Date        Payment               Amount      Cost  Cash needed
       2027-03-01  Rent to 2027-03-28  1,200.00  1,200.00     1,200.00
       2027-03-29  Rent to 2027-04-25  1,200.00  1,200.00     1,200.00
       2027-04-26  Rent to 2027-05-23  1,200.00  1,200.00     1,200.00
       2027-05-24  Rent to 2027-05-31    342.86    342.86       342.86

    """
  expect full_report_of(plan_text) == expected
}

test "a repeating fee counts from the start, and goes on through a full final period" {
  plan_text = """
    [move]
    move in: 2027-03-20
    move out: 2027-05-02
    [offer Elm]
    rent: 930.00 monthly
    rent due: 2027-04-01
    final period: full
    fee: 150.00 monthly for parking
    fee: 90.00 at end for cleaning
    """
  expected = """
    Your stay: 2027-03-20 to 2027-05-02 (44 days)

    Rank  Home  Advertised      Total cost  Extra  Per day
       1  Elm   930.00 monthly    2,760.00  +0.00    62.73

    1. Elm
       Tenancy: 2027-03-20 to 2027-05-31 (73 days)
       Cost: 2,220.00 rent + 540.00 fees
       Owed after you leave: 870.00 of rent, for 29 days

       Date        Payment             Amount    Cost  Cash needed
       2027-03-20  Rent to 2027-03-31  360.00  360.00
       2027-03-20  Fee for parking     150.00  150.00       510.00
       2027-04-01  Rent to 2027-04-30  930.00  930.00       930.00
       2027-04-20  Fee for parking     150.00  150.00       150.00
       2027-05-01  Rent to 2027-05-31  930.00  930.00       930.00
       2027-05-20  Fee for parking     150.00  150.00       150.00
       2027-05-31  Fee for cleaning     90.00   90.00        90.00

    Add [paydays] to see each home's tightest stretch.

    """
  expect full_report_of(plan_text) == expected
}

test "a minimum term and an increase count from the start's day of the month" {
  plan_text = """
    [move]
    move in: 2027-02-28
    move out: 2027-03-31
    [offer Elm]
    rent: 3,100.00 monthly
    rent due: 2027-03-31
    minimum term: 3 months
    increase: to 3,410.00 after 1 month
    """
  expected = """
    Your stay: 2027-02-28 to 2027-03-31 (32 days)

    Rank  Home  Advertised        Total cost  Extra  Per day
       1  Elm   3,100.00 monthly    9,620.00  +0.00   300.63

    1. Elm
       Tenancy: 2027-02-28 to 2027-05-27 (89 days)
       Cost: 9,620.00 rent
       Owed after you leave: 6,376.33 of rent, for 57 days

       Date        Payment               Amount      Cost  Cash needed
       2027-02-28  Rent to 2027-03-30  3,130.00  3,130.00     3,130.00
       2027-03-31  Rent to 2027-04-29  3,410.00  3,410.00     3,410.00
       2027-04-30  Rent to 2027-05-27  3,080.00  3,080.00     3,080.00

    Add [paydays] to see each home's tightest stretch.

    """
  expect full_report_of(plan_text) == expected
}
