import ./calendar { date }
import ./plan_file
import ./samples { small_plan }

// She stays for March and April.
fn tightest_for(offer: Str, paydays: [Str]) -> Text {
  lines = paydays.map(payday => "payday: {payday}\n").join("")
  entered =
    plan_file.parse(small_plan("[offer A]\n{offer}\n[paydays]\n{lines}", move_out: "2027-04-30"))
  payments = schedule.build(entered, entered.offers[0]).payments
  found = tightest(payments, entered.incomes) else return "none"
  from = found.opens.map(payday => "{date(payday.day)}") else ""
  until = found.next_payday.map(day => "{date(day)}") else ""
  "{from}..{until} needs {found.cash_needed}, short {found.shortfall()}"
}

test "rent every four weeks can fall due twice between monthly paydays" {
  expect tightest_for("rent: 1200 every four weeks", ["2000 monthly from 2027-01-31"])
    == "2027-02-28..2027-03-31 needs 2400.00, short 400.00"
}

test "a bill on a payday comes out of that day's pay, and the earliest wins a tie" {
  expect tightest_for("rent: 1000 monthly", ["monthly from 2027-02-01"])
    == "2027-03-01..2027-04-01 needs 1000.00, short 1000.00"
}

test "a deposit can make a stretch the tightest, and its refund doesn't undo that" {
  offer = "rent: 70 weekly\ndeposit: 900 on 2027-04-20"
  expect tightest_for(offer, ["monthly from 2027-02-15"])
    == "2027-04-15..2027-05-15 needs 1020.00, short 1020.00"
}

test "a smaller pay can make a cheaper stretch the tightest" {
  paydays = ["300 on 2027-04-01", "2000 on 2027-03-01", "400 on 2027-04-01"]
  expect tightest_for("rent: 1000 monthly\nfee: 500", paydays)
    == "2027-04-01.. needs 1000.00, short 300.00"
}

test "payments before the first payday have no pay behind them" {
  expect tightest_for("rent: 1000 monthly", ["5000 weekly from 2027-03-02"])
    == "..2027-03-02 needs 1000.00, short 1000.00"
  expect tightest_for("rent: 1000 monthly", ["5000 weekly from 2029-01-01"])
    == "..2029-01-01 needs 2000.00, short 2000.00"
}

test "a stretch with nothing to pay is never the tightest" {
  expect tightest_for("rent: 0 monthly", ["1 weekly from 2027-01-01"]) == "none"
}
