// Her present home's last rent, which she pays whole if it's due before she gives notice.
import server/scenarios { CommandResult, run_command }
import ./main { with_tool }
import ./samples {
  days, full_report_of, rows, rows_on, schedule_leaving, schedule_of, schedule_with,
}

// Her rent is due on 1 March, and she moves on the 10th. These lines finish [present home].
fn march_move(lines: Str) -> Text {
  """
    [move]
    move in: 2027-03-10
    move out: 2027-05-09
    [paydays]
    payday: 1,400 every two weeks from 2027-02-19
    [offer Elm]
    rent: 900 monthly
    [present home]
    rent: 1,550 monthly
    rent due: 2027-03-01
    {lines}
    """
}

test "rent that's due before she gives notice is needed in full" with scenarios {
  expected = """
    Your stay: 2027-03-10 to 2027-05-09 (61 days)

    Rank  Home  Advertised      Total cost  Extra  Per day
       1  Elm   900.00 monthly    1,850.00  +0.00    30.33

    1. Elm
       Tenancy: 2027-03-10 to 2027-05-09 (61 days)
       Cost: 1,800.00 rent + 50.00 for your present home after you move
       Overlap with your present home: 2027-03-10 to 2027-03-10 (1 day)
       Tightest stretch: 2027-02-19 to 2027-03-04 (14 days)
          You need 1,550.00, which is 150.00 more than your pay of 1,400.00.
          2027-03-01  Present home's rent to 2027-03-10    500.00
          2027-03-01  Present home's rent overpaid       1,050.00

       Date        Payment                               Amount    Cost  Cash needed
       2027-03-01  Present home's rent to 2027-03-10     500.00   50.00
       2027-03-01  Present home's rent overpaid        1,050.00    0.00     1,550.00
       2027-03-10  Rent to 2027-04-09                    900.00  900.00       900.00
       2027-03-11  Present home's overpaid rent back  -1,050.00    0.00         0.00
       2027-04-10  Rent to 2027-05-09                    900.00  900.00       900.00

    """
  with_tool(() => {
    expect run_command("-s -", input: march_move("notice: 1 week\nnotice given: 2027-03-03"))
      == CommandResult { stdout: expected }
  })
}

// Checks that the report has these lines in a row, indented as they are under a home's name.
fn expect_lines(text: Str, lines: Str) {
  expect text.contains(lines.lines().map(line => "   {line}\n").join(""))
}

test "overpaid rent comes back with the deposit, for every offer, and costs nothing" {
  text = full_report_of(march_move("""
    notice: 1 week
    notice given: 2027-03-03
    deposit: 1,000
    deposit back: 10 days
    [offer Oak]
    rent: 200 weekly
    deposit: 400
    """))
  expect_lines(text, """
    1  Oak   200.00 weekly     1,792.86   +0.00    29.39
    2  Elm   900.00 monthly    1,850.00  +57.14    30.33
    """)
  expect text.count("You need 1,550.00, which is 150.00 more than your pay of 1,400.00.") == 2
  expect text.count("""
       2027-03-20  Present home's overpaid rent back  -1,050.00    0.00
       2027-03-20  Present home's deposit back        -1,000.00    0.00         0.00

    """)
    == 2
}

test "overpaid rent doesn't help with a payment on the day that it comes back" {
  text = full_report_of("""
    [move]
    move in: 2027-03-13
    move out: 2027-04-12
    [present home]
    rent: 250 weekly
    rent due: 2027-03-01
    notice: 2 days
    notice given: 2027-03-09
    [offer Elm]
    rent: 900 monthly
    """)
  expect_lines(text, """
    Date        Payment                            Amount    Cost  Cash needed
    2027-03-01  Present home's rent to 2027-03-07  250.00    0.00       250.00
    2027-03-08  Present home's rent to 2027-03-12  178.57    0.00
    2027-03-08  Present home's rent overpaid        71.43    0.00       250.00
    2027-03-13  Rent to 2027-04-12                 900.00  900.00
    2027-03-13  Present home's overpaid rent back  -71.43    0.00       900.00
    """)
}

test "rent is overpaid too if the end of her term sets the last day" {
  text =
    full_report_of(march_move("notice: 1 week\nnotice given: 2027-03-02\nterm ends: 2027-03-20"))
  expect_lines(text, """
    Cost: 1,800.00 rent + 550.00 for your present home after you move
    Overlap with your present home: 2027-03-10 to 2027-03-20 (11 days)
    Tightest stretch: 2027-02-19 to 2027-03-04 (14 days)
       You need 1,550.00, which is 150.00 more than your pay of 1,400.00.
       2027-03-01  Present home's rent to 2027-03-20  1,000.00
       2027-03-01  Present home's rent overpaid         550.00
    """)
}

test "nothing is overpaid if she has given notice by the last rent day" {
  expect_lines(full_report_of(march_move("notice: 9 days\nnotice given: 2027-03-01")), """
    Date        Payment                            Amount    Cost  Cash needed
    2027-03-01  Present home's rent to 2027-03-10  500.00   50.00       500.00
    2027-03-10  Rent to 2027-04-09                 900.00  900.00       900.00
    2027-04-10  Rent to 2027-05-09                 900.00  900.00       900.00
    """)
  expect_lines(full_report_of(march_move("notice: 1 month\nnotice given: 2027-03-03")), """
    Date        Payment                              Amount      Cost  Cash needed
    2027-03-01  Present home's rent to 2027-03-31  1,550.00  1,100.00     1,550.00
    2027-03-10  Rent to 2027-04-09                   900.00    900.00       900.00
    2027-04-01  Present home's rent to 2027-04-03    155.00    155.00       155.00
    2027-04-10  Rent to 2027-05-09                   900.00    900.00       900.00
    """)
}

test "nothing is overpaid if the final period is full" {
  text = full_report_of(march_move("notice: 1 week\nnotice given: 2027-03-03\nfinal period: full"))
  expect_lines(text, """
    Date        Payment                              Amount      Cost  Cash needed
    2027-03-01  Present home's rent to 2027-03-31  1,550.00  1,100.00     1,550.00
    2027-03-10  Rent to 2027-04-09                   900.00    900.00       900.00
    2027-04-10  Rent to 2027-05-09                   900.00    900.00       900.00
    """)
}

test "overpaid rent is listed just after its payment, and comes back first among the refunds" {
  home = schedule_of("""
    [move]
    move in: 2027-03-13
    move out: 2027-03-13
    [present home]
    rent: 250 weekly
    rent due: 2027-03-01
    notice: 2 days
    notice given: 2027-03-09
    [offer A]
    rent: 0 monthly
    fee: 10 on 2027-03-08
    fee: 20 at end
    deposit: 400 on 2027-03-01
    deposit back: 0 days
    """)
  expect rows(home) == [
    "2027-03-01 250.00 0.00",
    "2027-03-01 400.00 0.00",
    "2027-03-08 178.57 0.00",
    "2027-03-08 71.43 0.00",
    "2027-03-08 10.00 10.00",
    "2027-03-13 0.00 0.00",
    "2027-03-13 20.00 20.00",
    "2027-03-13 -71.43 0.00",
    "2027-03-13 -400.00 0.00",
  ]
}

// Her last rent is due on 15 February, and covers half of its period.
const late_notice = "notice: 1 week\nnotice given: 2027-02-16"

test "overpaid rent comes back just before the deposit" {
  home = schedule_leaving("{late_notice}\ndeposit: 900\ndeposit back: 10 days")
  expect rows_on("2027-03-10", home)
    == [(:present_overpaid_back, -434), (:present_deposit_back, -900)]
}

test "a deposit of nothing still sets the day, and is listed after the overpaid rent" {
  home = schedule_leaving("{late_notice}\ndeposit: 0\ndeposit back: 1 day")
  expect rows_on("2027-03-01", home).map(row => row.0)
    == [:rent(days("2027-03-01", "2027-03-31")), :present_overpaid_back, :present_deposit_back]
  expect rows_on("2027-03-10", schedule_leaving("{late_notice}\ndeposit: 0\ndeposit back: 10 days"))
    == [(:present_overpaid_back, -434), (:present_deposit_back, 0)]

  // With nothing overpaid, its row comes before the new home's.
  on_time =
    schedule_leaving("notice: 1 week\nnotice given: 2027-02-15\ndeposit: 0\ndeposit back: 1 day")
  expect rows_on("2027-03-01", on_time)[0] == (:present_deposit_back, 0)
}

test "overpaid rent comes back on a later day, however short the waits" {
  home = schedule_of("""
    [move]
    move in: 2027-03-01
    move out: 2027-03-01
    [present home]
    rent: 70 weekly
    rent due: 2027-03-01
    notice: 0 days
    notice given: 2027-03-02
    deposit: 100
    deposit back: 0 days
    [offer A]
    rent: 0 weekly
    """)
  expect rows_on("2027-03-02", home)
    == [(:present_overpaid_back, -50), (:present_deposit_back, -100)]
}

test "nothing is overpaid if the last rent is whole, rounds to the whole, or is never due" {
  present = each(
    "rent: 70 weekly\nrent due: 2027-02-22",
    "rent: 0.01 weekly\nrent due: 2027-02-23",
    "rent: 0 weekly\nrent due: 2027-02-23",
    "rent: 70 weekly\nrent due: 2027-03-01",
  )
  home = schedule_with(
    "rent: 0 monthly\n[present home]\n{present}\nnotice: 1 day\nnotice given: 2027-02-25"
  )
  expect not home.payments.any(
    payment => payment.purpose is :present_overpaid | :present_overpaid_back
  )
}
