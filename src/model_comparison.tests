// Compares the program with the slow model in model.tests, on generated plans.
import ./calendar
import ./model { Books, Home, Move, Purse, Refusal, Row, enter, money, on, origin }
import ./plan_file
import ./ranking
import ./samples { full_report_of }
import ./sections { Mistake }
import ./stretches

// Checks that the program gives the model's refusal, if it has one.
fn expect_refusal(plan_text: Str, expected: Refusal?) {
  refusal = expected else return
  line = plan_text.lines().find_where(line => line.starts_with(refusal.key)).map(at => at + 1)
  expect plan_file.parse(plan_text) fails Mistake { line, message: refusal.message }
}

test "costs, ranks, each day's cash and the tightest stretch match the model" (generated: Move) {
  expect_refusal(generated.file(), generated.refusal(none))

  move = generated.corrected(none)
  entered = plan_file.parse(move.file())
  homes = ranking.cheapest_first(entered)
  books = move.homes.map(home => move.books(home))
  costs = books.map(each_home => each_home.values().sum(ledger => ledger.cost))
  order = if costs[1] < costs[0] { [1, 0] } else { [0, 1] }
  for place, index in order {
    home = homes[place]
    expect home.offer.name == "{index}" and home.cost.units == costs[index]
    expect home.payments.map(payment => payment.day).is_sorted()

    var actual = Books()
    for payment in home.payments {
      enter(edit actual, payment.day - origin.day_number(), payment.cash.units, payment.cost.units)
    }

    expect actual == books[index]

    ahead = home.payments.filter_map(payment => {
      :rent_ahead(days) = payment.purpose else return none
      (payment.day - origin.day_number(), days.last() - origin.day_number())
    })

    expect ahead.size <= 1 and ahead.first() == move.paid_ahead(move.homes[index])

    found = stretches.tightest(home.payments, entered.incomes).map(stretch => {
      payday = stretch.opens.map(opens => calendar.date(opens.day))
      (payday, stretch.cash_needed.units, stretch.shortfall().units)
    })

    expect found == move.tightest(books[index])
  }
}

// Returns the words of each line, with no commas.
fn words_by_line(text: Str) -> List<List<Text>> {
  text.replace(",", "").lines().map(line => line.words().map(word => "{word}"))
}

// Checks the part of the report that describes one home.
fn expect_printed(details: Str, move: Move, books: Books) {
  (summary, some(table)) = details.cut_text("Cash needed\n") else panic("there's a schedule")

  // Only the last row of each day has three amounts, and the third is the cash for that day.
  rows = words_by_line(table).filter(row => row.count(word => word.contains(".")) == 3)
  expect rows.map(row => "{row[0]} {row[row.size - 1]}")
    == books.keys().sorted().map(day => "{on(day)} {money(books[day].paid)}")

  lines = words_by_line(summary).map(words => words.join(" "))
  parts = lines[1].words().filter_map(word => word.replace(".", "").to_int())
  expect lines[1].starts_with("Cost:") and parts.sum() == books.values().sum(ledger => ledger.cost)

  at = lines.find_where(line => line.starts_with("Tightest")) else panic("there are paydays")
  some((payday, needed, short)) = move.tightest(books) else {
    expect lines[at] == "Tightest stretch: none since there's nothing to pay"
    return
  }

  var verdict = "You need {money(needed)}"
  if payday is some(date) {
    expect lines[at].starts_with("Tightest stretch: {date} to ")
      or lines[at] == "Tightest stretch: from your last payday {date}"
    if move.pays().any(pay => pay.cents > 0) {
      gap = if short > 0 { "is {money(short)} more than" } else { "leaves {money(-short)} of" }
      verdict += " which {gap} your pay of {money(needed - short)}"
    }
  } else {
    expect lines[at].starts_with("Tightest stretch: before your first payday")
  }

  expect lines[at + 1] == "{verdict}."
}

// With `is_tie`, the homes differ only in their deposits.
test "the printed report matches the model" (generated: Move, is_tie: Bool) {
  var entered = copy generated
  if is_tie {
    entered.homes[1] = Home { ..entered.homes[0], deposit: generated.homes[1].deposit }
  }

  expect_refusal(entered.file(), entered.refusal(none))

  move = entered.corrected(none)
  text = full_report_of(move.file())
  books = move.homes.map(home => move.books(home))
  costs = books.map(each_home => each_home.values().sum(ledger => ledger.cost))
  order = if costs[1] < costs[0] { [1, 0] } else { [0, 1] }
  ranks = if costs[0] == costs[1] { [1, 1] } else { [1, 2] }
  (_, some(both)) = text.cut_text("\n{ranks[0]}. {order[0]}\n") else panic("the first heading")
  (first, some(second)) = both.cut_text("\n{ranks[1]}. {order[1]}\n") else panic("the second one")
  for place, index in order {
    row = words_by_line(text)[3 + place]
    extra = costs[index] - costs[order[0]]
    expect row[..2] == ["{ranks[place]}", "{index}"]
    expect row[row.size - 3..row.size - 1] == [money(costs[index]), "+{money(extra)}"]
    expect_printed(if place == 0 { first } else { second }, move, books[index])
  }
}

// Returns the lines that describe one home, with single spaces and no commas.
fn lines_about(text: Str, index: Int) -> List<Text> {
  (_, some(rest)) = text.cut_text(". {index}\n") else panic("each home has a heading")
  lines = words_by_line(rest).map(words => words.join(" "))
  copy lines[..lines.find_where(line => line.ends_with(". {1 - index}")) else lines.size]
}

fn expect_balance_table(lines: [Text], rows: [Row]) {
  heading = lines.find("Date Pay Spending Housing Balance Refunds") else panic("there's a table")
  expected = rows
    .filter(row => row == rows[0] or row.pay + row.spending + row.housing + row.refunds > 0)
    .map(row => {
      amounts = [row.pay, row.spending, row.housing, row.balance, row.refunds]
      "{on(row.day)} {amounts.map(money).join(" ")}"
    })

  expect lines[heading + 1..].filter(line => not line.is_empty()) == expected
}

// The savings that she's told to have are tried, and not worked out again. Returns them.
fn expect_outlook(lines: [Text], move: Move, purse: Purse, home: Home) -> Int {
  at = lines.find_where(line => line.starts_with("Lowest")) else panic("there's a budget")
  needed = lines[at + 1].words().list()[4].replace(".", "").to_int() else panic("it's an amount")
  expect needed >= 0 and purse.lasts(move, home, needed)
  expect needed == 0 or not purse.lasts(move, home, needed - 1)

  rows = purse.rows(move, home, purse.savings)
  lowest = rows.sorted_by(row => (row.balance, row.day))[0]
  var expected: List<Text> = [
    "Lowest balance: {money(lowest.balance)} on {on(lowest.day)}",
    "You need savings of {money(needed)} and have {money(purse.savings)}.",
  ]

  below = rows.filter(row => row.balance < purse.cushion)
  if below.first() is some(first) {
    days = if below.size == 1 { "1 day" } else { "{below.size} days" }
    expected.push("You're below {money(purse.cushion)} on {days} first on {on(first.day)}.")
  }

  expect lines[at..lines.find("") else lines.size] == expected
  needed
}

test "the printed balances match the model" (generated: Move, purse: Purse, is_late: Bool) {
  entered = if is_late { generated.with_late_offers() } else { generated }
  if entered.pays().all(pay => pay.cents == 0) {
    expect plan_file.parse(purse.file(entered)) fails Mistake { line: 2, .. }
    return
  }

  savings_date = purse.first_day(entered)
  expect_refusal(purse.file(entered), entered.refusal(savings_date))
  expect_refusal(entered.file(), entered.refusal(none))

  move = entered.corrected(savings_date)
  text = full_report_of(purse.file(move))
  for index, home in move.homes {
    lines = lines_about(text, index)
    expect_balance_table(lines, purse.rows(move, home, purse.savings))
    needed = expect_outlook(lines, move, purse, home)
    ranked = words_by_line(text)[3..5].filter(row => row[1] == "{index}")
    expect ranked.map(row => row[row.size - 1]) == [money(max(needed - purse.savings, 0))]
  }
}

test "a budget only adds to the report" (entered: Move, purse: Purse) {
  if entered.pays().all(pay => pay.cents == 0) { return }
  savings_date = purse.first_day(entered)
  expect_refusal(purse.file(entered), entered.refusal(savings_date))
  expect_refusal(entered.file(), entered.refusal(none))

  move = entered.corrected(savings_date)
  plain = full_report_of(move.file())
  budgeted = full_report_of(purse.file(move))
  for at in 2..5 {
    expect budgeted.lines()[at].starts_with("{plain.lines()[at]}  ")
  }

  for index in 0..2 {
    var lines = lines_about(budgeted, index)
    table = lines.find_where(line => line.starts_with("Date Pay ")) else panic("there's a table")
    lines.truncate(table)
    added = ["Lowest balance:", "You need savings", "You're below"]
    lines.retain(line => not line.is_empty() and not added.any(start => line.starts_with(start)))
    expect lines == lines_about(plain, index).filter(line => not line.is_empty())
  }
}
