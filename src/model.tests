// Compares the program with a slow model that walks the calendar a day at a time. The model is
// written from README.md, and calls none of the program's arithmetic.
import time { Date }
import ./calendar
import ./plan_file
import ./ranking
import ./samples { full_report_of }
import ./sections { Mistake }
import ./stretches

// Days are counted from here, so that they often fall on month ends and around a leap day.
const origin = Date { year: 2027, month: 12, day: 27 }

// Pay, spending and dated fees are counted from this day. No offer can start earlier, so they fall
// both before and after its start.
const earliest_dated = -70

// Her notice is counted from this day, so that it's given both before and after she moves.
const earliest_notice = -30

// Searches go back to this day. It's the earliest `rent due`, and all else is over a month later.
const earliest_day = -200

type Soon = Int where 0 <= it <= 70
type Later = Int where 0 <= it <= 200
type Few = Int where 0 <= it <= 8
type Cents = Int where 0 <= it <= 300_000

table Often   | words: Str         | days: Int {
  weekly      | "weekly"           | 7
  fortnightly | "every two weeks"  | 14
  four_weekly | "every four weeks" | 28
  monthly     | "monthly"          | 0
}

type Unit = days | weeks | months
data Wait { count: Few, unit: Unit }
data Ahead { length: Wait, before_start: Soon? } where length.count > 0
data Terms { price: Cents, often: Often, is_full: Bool }

data Home {
  terms: Terms,
  early: Soon,
  rent_due: Soon,
  term: Wait,
  free: [(Later, Soon)?; 2],
  increases: [(Soon, Cents)?; 2],
  ahead: Ahead?,
  fee: (Cents, Often)?,
  exit_fee: Cents,
  dated_fee: (Cents, Later),
  deposit: Cents,
  deposit_due: Soon,
  deposit_back: Wait,
}

data Present {
  terms: Terms,
  due_before: Later,
  given: Soon,
  notice: Wait,
  term_ends: Later?,
  deposit: (Cents, Wait)?,
}

// A line of pay or of spending.
data Flow { cents: Cents, first: Later, often: Often? }

data Move {
  moves_in: Soon,
  nights: Later,
  present: Present?,
  pay: Flow,
  more_pay: Flow?,
  homes: [Home; 2],
}

fn on(offset: Int) -> Date { origin.plus_days(offset) else panic("it's in the calendar") }

fn Flow.first_day(self) -> Int { earliest_dated + @first }

fn Home.dated_fee_day(self) -> Int { earliest_dated + @dated_fee.1 }

fn Present.notice_day(self) -> Int { earliest_notice + @given }

fn money(cents: Int) -> Text {
  if cents < 0 { return "-{money(-cents)}" }
  "{cents / 100}.{(cents % 100).zero_pad(2)}"
}

fn Wait.words(self) -> Text { "{@count} {@unit.name}" }

fn Terms.lines(self) -> Text {
  "rent: {money(@price)} {@often.words}\nfinal period: {if @is_full { "full" } else { "prorated" }}\n"
}

fn Flow.words(self) -> Text {
  timing = if @often is some(often) { "{often.words} from" } else { "on" }
  "{money(@cents)} {timing} {on(@first_day())}"
}

fn Move.pays(self) -> List<Flow> {
  if @more_pay is some(more) { [@pay, more] } else { [@pay] }
}

fn Move.file(self) -> Text {
  var text = "[move]\nmove in: {on(@moves_in)}\nmove out: {on(@moves_in + @nights)}\n[paydays]\n"
  for pay in @pays() { text += "payday: {pay.words()}\n" }
  if @present is some(home) {
    text += "[present home]\n{home.terms.lines()}rent due: {on(@moves_in - home.due_before)}\n"
    text += "notice: {home.notice.words()}\nnotice given: {on(home.notice_day())}\n"
    if home.deposit is some((cents, back)) {
      text += "deposit: {money(cents)}\ndeposit back: {back.words()}\n"
    }

    if home.term_ends is some(last) { text += "term ends: {on(last)}\n" }
  }

  for index, home in @homes { text += "[offer {index}]\n{home.lines(@moves_in)}" }
  text
}

fn Home.lines(self, moves_in: Int) -> Text {
  var text = "{@terms.lines()}starts: {on(moves_in - @early)}\nrent due: {on(@rent_due)}\n"
  text += "minimum term: {@term.words()}\nfee: {money(@exit_fee)} at end\n"
  text += "deposit: {money(@deposit)} on {on(moves_in - @deposit_due)}\n"
  text += "deposit back: {@deposit_back.words()}\n"
  text += "fee: {money(@dated_fee.0)} on {on(@dated_fee_day())} for keys\n"
  if @fee is some((cents, often)) { text += "fee: {money(cents)} {often.words}\n" }
  if @ahead is some(ahead) {
    date = ahead.before_start.map(days => " on {on(moves_in - @early - days)}") else ""
    text += "paid ahead: {ahead.length.words()}{date}\n"
  }

  for free in @free {
    if free is some((first, more)) { text += "free: {on(first)} to {on(first + more)}\n" }
  }

  for (day, cents) in @dated_increases() { text += "increase: by {money(cents)} from {on(day)}\n" }
  text
}

fn Home.dated_increases(self) -> List<(Int, Int)> {
  var dated = List<(Int, Int)>(), day = 0
  for increase in @increases {
    some((gap, cents)) = increase else continue
    day += gap
    dated.push((day, cents))
  }

  dated
}

// The model starts here.

fn falls_on(day: Int, anchor: Int, often: Often) -> Bool {
  if often is not :monthly { return (day - anchor) % often.days == 0 }
  is_month_end = on(day + 1).day == 1
  on(day).day == on(anchor).day or (is_month_end and on(day).day < on(anchor).day)
}

fn Wait.from(self, start: Int) -> Int {
  var day = start
  for _ in 0..@count {
    day += if @unit is :weeks { 7 } else { 1 }
    while @unit is :months and not falls_on(day, start, :monthly) { day += 1 }
  }

  day
}

// All of one day's money.
data Ledger { paid: Int = 0, refunded: Int = 0, cost: Int = 0 }
type Books = Map<Int, Ledger>

fn enter(edit books: Books, day: Int, paid: Int, cost: Int) {
  edit ledger = books.get_or_insert(day, Ledger {})
  if paid < 0 { ledger.refunded -= paid } else { ledger.paid += paid }
  ledger.cost += cost
}

fn Terms.last_day(self, anchor: Int, at_least: Int) -> Int {
  var last = at_least
  while @is_full and not falls_on(last + 1, anchor, @often) { last += 1 }
  last
}

// Enters the rent from `first` through `last`. Days before `counts_from` aren't a cost.
fn enter_rent(
  edit books: Books,
  often: Often,
  anchor: Int,
  first: Int,
  last: Int,
  counts_from: Int,
  price: fn(Int) -> Int,
) {
  for due in first..=last {
    if due != first and not falls_on(due, anchor, often) { continue }
    var opens = due, closes = due + 1
    while not falls_on(opens, anchor, often) { opens -= 1 }
    while not falls_on(closes, anchor, often) { closes += 1 }
    var all = 0, before = 0
    for day in due..min(closes, last + 1) {
      all += price(day)
      if day < counts_from { before += price(day) }
    }

    size = closes - opens
    paid = (2 * all + size) / (2 * size)
    enter(edit books, due, paid, paid - (2 * before + size) / (2 * size))
  }
}

fn Home.price(self, day: Int) -> Int {
  if @free.any(free => free is some((first, more)) and first <= day <= first + more) { return 0 }
  @terms.price + @dated_increases().sum(((from, cents)) => if from <= day { cents } else { 0 })
}

fn Move.last_day(self, home: Home) -> Int {
  term_ends = home.term.from(@moves_in - home.early) - 1
  home.terms.last_day(home.rent_due, max(@moves_in + @nights, term_ends))
}

// Returns the day that rent is paid ahead, and the last day that it covers.
fn Move.paid_ahead(self, home: Home) -> (Int, Int)? {
  ahead = try home.ahead
  first = @moves_in - home.early
  var last = ahead.length.from(first) - 1
  while not falls_on(last + 1, home.rent_due, home.terms.often) { last += 1 }
  (first - (ahead.before_start else 0), min(last, @last_day(home)))
}

fn Move.books(self, home: Home) -> Books {
  var books = @present.map(present => present.books(@moves_in)) else Books()
  first = @moves_in - home.early
  last = @last_day(home)
  var rent = Books()
  enter_rent(edit rent, home.terms.often, home.rent_due, first, last, first, day => home.price(day))
  ahead = @paid_ahead(home)
  for due, bill in rent {
    day = if ahead is some((paid, covered)) and due <= covered { paid } else { due }
    enter(edit books, day, bill.paid, bill.cost)
  }

  for day in first..=last {
    if home.fee is some((cents, often)) and falls_on(day, first, often) {
      enter(edit books, day, cents, cents)
    }
  }

  enter(edit books, last, home.exit_fee, home.exit_fee)
  enter(edit books, home.dated_fee_day(), home.dated_fee.0, home.dated_fee.0)
  enter(edit books, @moves_in - home.deposit_due, home.deposit, 0)
  enter(edit books, home.deposit_back.from(last), -home.deposit, 0)
  books
}

fn Present.last_day(self, moves_in: Int) -> Int {
  var owed = max(moves_in - 1, @notice.from(@notice_day()))
  if @term_ends is some(term) { owed = max(owed, term) }
  @terms.last_day(moves_in - @due_before, owed)
}

fn Present.books(self, moves_in: Int) -> Books {
  var books = Books()
  due = moves_in - @due_before
  ends = @last_day(moves_in)
  enter_rent(edit books, @terms.often, due, due, ends, moves_in, _ => @terms.price)

  // Until she gives notice, her landlord takes the whole rent, whatever she turns out to owe.
  var overpaid = 0
  for day in due..@notice_day() {
    if not falls_on(day, due, @terms.often) { continue }
    overpaid += @terms.price - books[day].paid
    books[day].paid = @terms.price
  }

  if @deposit is some((cents, back)) {
    enter(edit books, back.from(ends), -cents - overpaid, 0)
  } else if overpaid > 0 {
    enter(edit books, ends + 1, -overpaid, 0)
  }

  books
}

fn Flow.is_on(self, day: Int) -> Bool {
  first = @first_day()
  day == first or (day > first and @often is some(often) and falls_on(day, first, often))
}

// Returns the tightest stretch's payday, the cash that it needs and its shortfall.
fn Move.tightest(self, books: Books) -> (Date?, Int, Int)? {
  var worst: (Date?, Int, Int)? = none
  var payday: Date? = none, pay = 0, spent = 0
  for day in earliest_day..=(books.keys().max() else 0) {
    arriving = @pays().filter(each_pay => each_pay.is_on(day))
    if not arriving.is_empty() {
      payday = on(day)
      pay = arriving.sum(each_pay => Int(each_pay.cents))
      spent = 0
    }

    ledger = books.get(day) else continue
    spent += ledger.paid
    if spent > 0 and (worst is none or (worst is some((_, _, short)) and spent - pay > short)) {
      worst = (payday, spent, spent - pay)
    }

    spent -= ledger.refunded
  }

  worst
}

// Returns the day of the first payment for either offer.
fn Move.first_payment(self) -> Int {
  var first: Int = @moves_in
  for home in @homes {
    first = min(first, @moves_in - max(home.early, home.deposit_due))
    first = min(first, home.dated_fee_day())
    if @paid_ahead(home) is some((paid, _)) { first = min(first, paid) }
  }

  first
}

// Returns her present home's first rent day from this day on, if it's before `rent due`.
fn Move.left_out_from(self, first: Int) -> Int? {
  home = try @present
  due = @moves_in - home.due_before
  for day in first..due {
    if falls_on(day, due, home.terms.often) { return day }
  }

  none
}

fn Move.left_out_of_stretches(self) -> Int? {
  earliest = min(@moves_in - (try @present).due_before, @first_payment())
  for day in reverse earliest_dated..=earliest {
    if @pays().any(pay => pay.is_on(day)) { return @left_out_from(day) }
  }

  @left_out_from(earliest)
}

fn Move.with_rent_due(self, day: Int) -> Move {
  Move { ..self, present: @present.map(home => Present { ..home, due_before: @moves_in - day }) }
}

// Returns the latest day that she can give as `rent due`, and keep her rent days.
fn Move.rent_due_to_write(self, savings_date: Int?) -> Int {
  home = @present else panic("she has a present home")
  given = @moves_in - home.due_before
  for day in reverse earliest_day..given {
    if not falls_on(day, given, home.terms.often) { continue }
    if home.terms.often is :monthly and on(day).day != on(given).day { continue }
    tried = @with_rent_due(day)
    if savings_date is some(first) and tried.left_out_from(first) is not none { continue }
    if tried.left_out_of_stretches() is none { return day }
  }

  panic("nothing is dated that early")
}

// The line with this key is refused, and she's told to write this `rent due`.
data Refusal { key: Text, message: Text, rent_due: Int }

// Returns her refusal, if a rent day would be left out. Her balance is checked before her
// stretches.
fn Move.refusal(self, savings_date: Int?) -> Refusal? {
  (key, subject, left_out) = if savings_date is some(first) and @left_out_from(first) is some(day) {
    ("savings", "your balance", day)
  } else {
    ("rent due", "a stretch", try @left_out_of_stretches())
  }

  rent_due = @rent_due_to_write(savings_date)
  is_early = rent_due < left_out and @pays().all(pay => rent_due < pay.first_day())
  message = "{key}: {subject} would leave out your present home's rent on {on(left_out)}, "
    + "so give an earlier \"rent due\" in [present home]. Write \"rent due: {on(rent_due)}\""
    + if is_early { ", and start your paydays by then" } else { "" }
  Refusal { key, message, rent_due }
}

// Returns her move with the `rent due` that she's told to write, if she's refused.
fn Move.corrected(self, savings_date: Int?) -> Move {
  @with_rent_due((@refusal(savings_date) else return self).rent_due)
}

// Checks that the program gives the model's refusal, if it has one.
fn expect_refusal(plan_text: Str, expected: Refusal?) {
  refusal = expected else return
  line = plan_text.lines().find_where(line => line.starts_with(refusal.key)).map(at => at + 1)
  expect plan_file.parse(plan_text) fails Mistake { line, message: refusal.message }
}

test "costs, ranks, each day's cash and the tightest stretch match the model" (generated: Move) {
  expect_refusal(generated.file(), generated.refusal(none))

  move = generated.corrected(none)
  entered = plan_file.parse(move.file())
  homes = ranking.cheapest_first(entered)
  books = move.homes.map(home => move.books(home))
  costs = books.map(each_home => each_home.values().sum(ledger => ledger.cost))
  order = if costs[1] < costs[0] { [1, 0] } else { [0, 1] }
  for place, index in order {
    home = homes[place]
    expect home.offer.name == "{index}" and home.cost.units == costs[index]
    expect home.payments.map(payment => payment.day).is_sorted()

    var actual = Books()
    for payment in home.payments {
      enter(edit actual, payment.day - origin.day_number(), payment.cash.units, payment.cost.units)
    }

    expect actual == books[index]

    ahead = home.payments.filter_map(payment => {
      :rent_ahead(days) = payment.purpose else return none
      (payment.day - origin.day_number(), days.last() - origin.day_number())
    })

    expect ahead.size <= 1 and ahead.first() == move.paid_ahead(move.homes[index])

    found = stretches.tightest(home.payments, entered.incomes).map(stretch => {
      payday = stretch.opens.map(opens => calendar.date(opens.day))
      (payday, stretch.cash_needed.units, stretch.shortfall().units)
    })

    expect found == move.tightest(books[index])
  }
}

// Returns the words of each line, with no commas.
fn words_by_line(text: Str) -> List<List<Text>> {
  text.replace(",", "").lines().map(line => line.words().map(word => "{word}"))
}

// Checks the part of the report that describes one home.
fn expect_printed(details: Str, move: Move, books: Books) {
  (summary, some(table)) = details.cut_text("Cash needed\n") else panic("there's a schedule")

  // Only the last row of each day has three amounts, and the third is the cash for that day.
  rows = words_by_line(table).filter(row => row.count(word => word.contains(".")) == 3)
  expect rows.map(row => "{row[0]} {row[row.size - 1]}")
    == books.keys().sorted().map(day => "{on(day)} {money(books[day].paid)}")

  lines = words_by_line(summary).map(words => words.join(" "))
  parts = lines[1].words().filter_map(word => word.replace(".", "").to_int())
  expect lines[1].starts_with("Cost:") and parts.sum() == books.values().sum(ledger => ledger.cost)

  at = lines.find_where(line => line.starts_with("Tightest")) else panic("there are paydays")
  some((payday, needed, short)) = move.tightest(books) else {
    expect lines[at] == "Tightest stretch: none since there's nothing to pay"
    return
  }

  var verdict = "You need {money(needed)}"
  if payday is some(date) {
    expect lines[at].starts_with("Tightest stretch: {date} to ")
      or lines[at] == "Tightest stretch: from your last payday {date}"
    if move.pays().any(pay => pay.cents > 0) {
      gap = if short > 0 { "is {money(short)} more than" } else { "leaves {money(-short)} of" }
      verdict += " which {gap} your pay of {money(needed - short)}"
    }
  } else {
    expect lines[at].starts_with("Tightest stretch: before your first payday")
  }

  expect lines[at + 1] == "{verdict}."
}

// With `is_tie`, the homes differ only in their deposits.
test "the printed report matches the model" (generated: Move, is_tie: Bool) {
  var entered = copy generated
  if is_tie {
    entered.homes[1] = Home { ..entered.homes[0], deposit: generated.homes[1].deposit }
  }

  expect_refusal(entered.file(), entered.refusal(none))

  move = entered.corrected(none)
  text = full_report_of(move.file())
  books = move.homes.map(home => move.books(home))
  costs = books.map(each_home => each_home.values().sum(ledger => ledger.cost))
  order = if costs[1] < costs[0] { [1, 0] } else { [0, 1] }
  ranks = if costs[0] == costs[1] { [1, 1] } else { [1, 2] }
  (_, some(both)) = text.cut_text("\n{ranks[0]}. {order[0]}\n") else panic("the first heading")
  (first, some(second)) = both.cut_text("\n{ranks[1]}. {order[1]}\n") else panic("the second one")
  for place, index in order {
    row = words_by_line(text)[3 + place]
    extra = costs[index] - costs[order[0]]
    expect row[..2] == ["{ranks[place]}", "{index}"]
    expect row[row.size - 3..row.size - 1] == [money(costs[index]), "+{money(extra)}"]
    expect_printed(if place == 0 { first } else { second }, move, books[index])
  }
}

// The savings are dated `early` days before the first that either offer needs.
data Purse { savings: Cents, early: Few, spending: [Flow?; 3], cushion: Cents }

// Offers that are paid for only from their start let the savings date come later, among her present
// home's rows.
fn Move.with_late_offers(self) -> Move {
  var move = copy self
  for edit home in move.homes {
    home = Home {
      ..home,
      early: 0,
      deposit_due: 0,
      dated_fee: (home.dated_fee.0, @moves_in - earliest_dated),
    }

    home.ahead = home.ahead.map(ahead => Ahead { ..ahead, before_start: none })
  }

  move
}

fn Purse.first_day(self, move: Move) -> Int { move.first_payment() - @early }

fn Purse.file(self, move: Move) -> Text {
  var text = "[budget]\nsavings: {money(@savings)} on {on(@first_day(move))}\n"
  text += "cushion: {money(@cushion)}\n"
  for spending in @spending {
    if spending is some(line) { text += "spending: {line.words()}\n" }
  }

  text + move.file()
}

data Row { day: Int, pay: Int, spending: Int, housing: Int, balance: Int, refunds: Int }

// Returns the tenancy's last day, or that of a later payment. Only a dated fee and her present
// home's rent can be due after it.
fn Move.balance_ends(self, home: Home) -> Int {
  ends = max(@last_day(home), home.dated_fee_day())
  present = @present else return ends
  due = @moves_in - present.due_before
  for day in reverse ends..=present.last_day(@moves_in) {
    if falls_on(day, due, present.terms.often) { return day }
  }

  ends
}

// Returns a row for every day of her balance.
fn Purse.rows(self, move: Move, home: Home, savings: Int) -> List<Row> {
  books = move.books(home)
  var rows = List<Row>(), balance = savings
  for day in @first_day(move)..=move.balance_ends(home) {
    pay = move.pays().sum(line => if line.is_on(day) { Int(line.cents) } else { 0 })
    spending = @spending.sum(line => {
      if line is some(given) and given.is_on(day) { Int(given.cents) } else { 0 }
    })

    ledger = books.get(day) else Ledger {}
    balance += (rows.last()?.refunds else 0) + pay - spending - ledger.paid
    rows.push(Row { day, pay, spending, housing: ledger.paid, balance, refunds: ledger.refunded })
  }

  rows
}

// Returns the lines that describe one home, with single spaces and no commas.
fn lines_about(text: Str, index: Int) -> List<Text> {
  (_, some(rest)) = text.cut_text(". {index}\n") else panic("each home has a heading")
  lines = words_by_line(rest).map(words => words.join(" "))
  copy lines[..lines.find_where(line => line.ends_with(". {1 - index}")) else lines.size]
}

fn expect_balance_table(lines: [Text], rows: [Row]) {
  heading = lines.find("Date Pay Spending Housing Balance Refunds") else panic("there's a table")
  expected = rows
    .filter(row => row == rows[0] or row.pay + row.spending + row.housing + row.refunds > 0)
    .map(row => {
      amounts = [row.pay, row.spending, row.housing, row.balance, row.refunds]
      "{on(row.day)} {amounts.map(money).join(" ")}"
    })

  expect lines[heading + 1..].filter(line => not line.is_empty()) == expected
}

fn Purse.lasts(self, move: Move, home: Home, savings: Int) -> Bool {
  @rows(move, home, savings).all(row => row.balance >= @cushion)
}

// The savings that she's told to have are tried, and not worked out again. Returns them.
fn expect_outlook(lines: [Text], move: Move, purse: Purse, home: Home) -> Int {
  at = lines.find_where(line => line.starts_with("Lowest")) else panic("there's a budget")
  needed = lines[at + 1].words().list()[4].replace(".", "").to_int() else panic("it's an amount")
  expect needed >= 0 and purse.lasts(move, home, needed)
  expect needed == 0 or not purse.lasts(move, home, needed - 1)

  rows = purse.rows(move, home, purse.savings)
  lowest = rows.sorted_by(row => (row.balance, row.day))[0]
  var expected: List<Text> = [
    "Lowest balance: {money(lowest.balance)} on {on(lowest.day)}",
    "You need savings of {money(needed)} and have {money(purse.savings)}.",
  ]

  below = rows.filter(row => row.balance < purse.cushion)
  if below.first() is some(first) {
    days = if below.size == 1 { "1 day" } else { "{below.size} days" }
    expected.push("You're below {money(purse.cushion)} on {days} first on {on(first.day)}.")
  }

  expect lines[at..lines.find("") else lines.size] == expected
  needed
}

test "the printed balances match the model" (generated: Move, purse: Purse, is_late: Bool) {
  entered = if is_late { generated.with_late_offers() } else { generated }
  if entered.pays().all(pay => pay.cents == 0) {
    expect plan_file.parse(purse.file(entered)) fails Mistake { line: 2, .. }
    return
  }

  savings_date = purse.first_day(entered)
  expect_refusal(purse.file(entered), entered.refusal(savings_date))
  expect_refusal(entered.file(), entered.refusal(none))

  move = entered.corrected(savings_date)
  text = full_report_of(purse.file(move))
  for index, home in move.homes {
    lines = lines_about(text, index)
    expect_balance_table(lines, purse.rows(move, home, purse.savings))
    needed = expect_outlook(lines, move, purse, home)
    ranked = words_by_line(text)[3..5].filter(row => row[1] == "{index}")
    expect ranked.map(row => row[row.size - 1]) == [money(max(needed - purse.savings, 0))]
  }
}

test "a budget only adds to the report" (entered: Move, purse: Purse) {
  if entered.pays().all(pay => pay.cents == 0) { return }
  savings_date = purse.first_day(entered)
  expect_refusal(purse.file(entered), entered.refusal(savings_date))
  expect_refusal(entered.file(), entered.refusal(none))

  move = entered.corrected(savings_date)
  plain = full_report_of(move.file())
  budgeted = full_report_of(purse.file(move))
  for at in 2..5 {
    expect budgeted.lines()[at].starts_with("{plain.lines()[at]}  ")
  }

  for index in 0..2 {
    var lines = lines_about(budgeted, index)
    table = lines.find_where(line => line.starts_with("Date Pay ")) else panic("there's a table")
    lines.truncate(table)
    added = ["Lowest balance:", "You need savings", "You're below"]
    lines.retain(line => not line.is_empty() and not added.any(start => line.starts_with(start)))
    expect lines == lines_about(plain, index).filter(line => not line.is_empty())
  }
}
