// A slow model of the program, which walks the calendar a day at a time. It's written from
// README.md, and imports none of the program. model_comparison.tests compares the two.
import time { Date }

// --- The plans that are generated, and their text ---

// Days are counted from here, so that they often fall on month ends and around a leap day.
pub const origin = Date { year: 2027, month: 12, day: 27 }

// Pay, spending and dated fees are counted from this day. No offer can start earlier, so they fall
// both before and after its start.
const earliest_dated = -70

// Her notice is counted from this day, so that it's given both before and after she moves.
const earliest_notice = -30

// Searches go back to this day. It's the earliest `rent due`, and all else is over a month later.
const earliest_day = -200

pub type Soon = Int where 0 <= it <= 70
pub type Later = Int where 0 <= it <= 200
pub type Few = Int where 0 <= it <= 8
pub type Cents = Int where 0 <= it <= 300_000

pub table Often | words: Str         | days: Int {
  weekly        | "weekly"           | 7
  fortnightly   | "every two weeks"  | 14
  four_weekly   | "every four weeks" | 28
  monthly       | "monthly"          | 0
}

pub type Unit = days | weeks | months
pub data Wait { count: Few, unit: Unit }
pub data Ahead { length: Wait, before_start: Soon? } where length.count > 0
pub data Terms { price: Cents, often: Often, is_full: Bool }

pub data Home {
  terms: Terms,
  early: Soon,
  rent_due: Soon,
  term: Wait,
  free: [(Later, Soon)?; 2],
  increases: [(Soon, Cents)?; 2],
  ahead: Ahead?,
  fee: (Cents, Often)?,
  exit_fee: Cents,
  dated_fee: (Cents, Later),
  deposit: Cents,
  deposit_due: Soon,
  deposit_back: Wait,
}

pub data Present {
  terms: Terms,
  due_before: Later,
  given: Soon,
  notice: Wait,
  term_ends: Later?,
  deposit: (Cents, Wait)?,
}

// A line of pay or of spending.
pub data Flow { cents: Cents, first: Later, often: Often? }

pub data Move {
  moves_in: Soon,
  nights: Later,
  present: Present?,
  pay: Flow,
  more_pay: Flow?,
  homes: [Home; 2],
}

// The savings are dated `early` days before the first that either offer needs.
pub data Purse { savings: Cents, early: Few, spending: [Flow?; 3], cushion: Cents }

pub fn on(offset: Int) -> Date { origin.plus_days(offset) else panic("it's in the calendar") }

fn Flow.first_day(self) -> Int { earliest_dated + @first }

fn Home.dated_fee_day(self) -> Int { earliest_dated + @dated_fee.1 }

fn Present.notice_day(self) -> Int { earliest_notice + @given }

pub fn money(cents: Int) -> Text {
  if cents < 0 { return "-{money(-cents)}" }
  "{cents / 100}.{(cents % 100).zero_pad(2)}"
}

fn Wait.words(self) -> Text { "{@count} {@unit.name}" }

fn Terms.lines(self) -> Text {
  "rent: {money(@price)} {@often.words}\nfinal period: {if @is_full { "full" } else { "prorated" }}\n"
}

fn Flow.words(self) -> Text {
  timing = if @often is some(often) { "{often.words} from" } else { "on" }
  "{money(@cents)} {timing} {on(@first_day())}"
}

pub fn Move.pays(self) -> List<Flow> {
  if @more_pay is some(more) { [@pay, more] } else { [@pay] }
}

pub fn Move.file(self) -> Text {
  var text = "[move]\nmove in: {on(@moves_in)}\nmove out: {on(@moves_in + @nights)}\n[paydays]\n"
  for pay in @pays() { text += "payday: {pay.words()}\n" }
  if @present is some(home) {
    text += "[present home]\n{home.terms.lines()}rent due: {on(@moves_in - home.due_before)}\n"
    text += "notice: {home.notice.words()}\nnotice given: {on(home.notice_day())}\n"
    if home.deposit is some((cents, back)) {
      text += "deposit: {money(cents)}\ndeposit back: {back.words()}\n"
    }

    if home.term_ends is some(last) { text += "term ends: {on(last)}\n" }
  }

  for index, home in @homes { text += "[offer {index}]\n{home.lines(@moves_in)}" }
  text
}

fn Home.lines(self, moves_in: Int) -> Text {
  var text = "{@terms.lines()}starts: {on(moves_in - @early)}\nrent due: {on(@rent_due)}\n"
  text += "minimum term: {@term.words()}\nfee: {money(@exit_fee)} at end\n"
  text += "deposit: {money(@deposit)} on {on(moves_in - @deposit_due)}\n"
  text += "deposit back: {@deposit_back.words()}\n"
  text += "fee: {money(@dated_fee.0)} on {on(@dated_fee_day())} for keys\n"
  if @fee is some((cents, often)) { text += "fee: {money(cents)} {often.words}\n" }
  if @ahead is some(ahead) {
    date = ahead.before_start.map(days => " on {on(moves_in - @early - days)}") else ""
    text += "paid ahead: {ahead.length.words()}{date}\n"
  }

  for free in @free {
    if free is some((first, more)) { text += "free: {on(first)} to {on(first + more)}\n" }
  }

  for (day, cents) in @dated_increases() { text += "increase: by {money(cents)} from {on(day)}\n" }
  text
}

fn Home.dated_increases(self) -> List<(Int, Int)> {
  var dated = List<(Int, Int)>(), day = 0
  for increase in @increases {
    some((gap, cents)) = increase else continue
    day += gap
    dated.push((day, cents))
  }

  dated
}

pub fn Purse.file(self, move: Move) -> Text {
  var text = "[budget]\nsavings: {money(@savings)} on {on(@first_day(move))}\n"
  text += "cushion: {money(@cushion)}\n"
  for spending in @spending {
    if spending is some(line) { text += "spending: {line.words()}\n" }
  }

  text + move.file()
}

// Offers that are paid for only from their start let the savings date come later, among her present
// home's rows.
pub fn Move.with_late_offers(self) -> Move {
  var move = copy self
  for edit home in move.homes {
    home = Home {
      ..home,
      early: 0,
      deposit_due: 0,
      dated_fee: (home.dated_fee.0, @moves_in - earliest_dated),
    }

    home.ahead = home.ahead.map(ahead => Ahead { ..ahead, before_start: none })
  }

  move
}

// --- Payments ---

fn falls_on(day: Int, anchor: Int, often: Often) -> Bool {
  if often is not :monthly { return (day - anchor) % often.days == 0 }
  is_month_end = on(day + 1).day == 1
  on(day).day == on(anchor).day or (is_month_end and on(day).day < on(anchor).day)
}

fn Wait.from(self, start: Int) -> Int {
  var day = start
  for _ in 0..@count {
    day += if @unit is :weeks { 7 } else { 1 }
    while @unit is :months and not falls_on(day, start, :monthly) { day += 1 }
  }

  day
}

// All of one day's money.
pub data Ledger { paid: Int = 0, refunded: Int = 0, cost: Int = 0 }
pub type Books = Map<Int, Ledger>

pub fn enter(edit books: Books, day: Int, paid: Int, cost: Int) {
  edit ledger = books.get_or_insert(day, Ledger {})
  if paid < 0 { ledger.refunded -= paid } else { ledger.paid += paid }
  ledger.cost += cost
}

fn Terms.last_day(self, anchor: Int, at_least: Int) -> Int {
  var last = at_least
  while @is_full and not falls_on(last + 1, anchor, @often) { last += 1 }
  last
}

// Enters the rent from `first` through `last`. Days before `counts_from` aren't a cost.
fn enter_rent(
  edit books: Books,
  often: Often,
  anchor: Int,
  first: Int,
  last: Int,
  counts_from: Int,
  price: fn(Int) -> Int,
) {
  for due in first..=last {
    if due != first and not falls_on(due, anchor, often) { continue }
    var opens = due, closes = due + 1
    while not falls_on(opens, anchor, often) { opens -= 1 }
    while not falls_on(closes, anchor, often) { closes += 1 }
    var all = 0, before = 0
    for day in due..min(closes, last + 1) {
      all += price(day)
      if day < counts_from { before += price(day) }
    }

    size = closes - opens
    paid = (2 * all + size) / (2 * size)
    enter(edit books, due, paid, paid - (2 * before + size) / (2 * size))
  }
}

fn Home.price(self, day: Int) -> Int {
  if @free.any(free => free is some((first, more)) and first <= day <= first + more) { return 0 }
  @terms.price + @dated_increases().sum(((from, cents)) => if from <= day { cents } else { 0 })
}

fn Move.last_day(self, home: Home) -> Int {
  term_ends = home.term.from(@moves_in - home.early) - 1
  home.terms.last_day(home.rent_due, max(@moves_in + @nights, term_ends))
}

// Returns the day that rent is paid ahead, and the last day that it covers.
pub fn Move.paid_ahead(self, home: Home) -> (Int, Int)? {
  ahead = try home.ahead
  first = @moves_in - home.early
  var last = ahead.length.from(first) - 1
  while not falls_on(last + 1, home.rent_due, home.terms.often) { last += 1 }
  (first - (ahead.before_start else 0), min(last, @last_day(home)))
}

pub fn Move.books(self, home: Home) -> Books {
  var books = @present.map(present => present.books(@moves_in)) else Books()
  first = @moves_in - home.early
  last = @last_day(home)
  var rent = Books()
  enter_rent(edit rent, home.terms.often, home.rent_due, first, last, first, day => home.price(day))
  ahead = @paid_ahead(home)
  for due, bill in rent {
    day = if ahead is some((paid, covered)) and due <= covered { paid } else { due }
    enter(edit books, day, bill.paid, bill.cost)
  }

  for day in first..=last {
    if home.fee is some((cents, often)) and falls_on(day, first, often) {
      enter(edit books, day, cents, cents)
    }
  }

  enter(edit books, last, home.exit_fee, home.exit_fee)
  enter(edit books, home.dated_fee_day(), home.dated_fee.0, home.dated_fee.0)
  enter(edit books, @moves_in - home.deposit_due, home.deposit, 0)
  enter(edit books, home.deposit_back.from(last), -home.deposit, 0)
  books
}

fn Present.last_day(self, moves_in: Int) -> Int {
  var owed = max(moves_in - 1, @notice.from(@notice_day()))
  if @term_ends is some(term) { owed = max(owed, term) }
  @terms.last_day(moves_in - @due_before, owed)
}

fn Present.books(self, moves_in: Int) -> Books {
  var books = Books()
  due = moves_in - @due_before
  ends = @last_day(moves_in)
  enter_rent(edit books, @terms.often, due, due, ends, moves_in, _ => @terms.price)

  // Until she gives notice, her landlord takes the whole rent, whatever she turns out to owe.
  var overpaid = 0
  for day in due..@notice_day() {
    if not falls_on(day, due, @terms.often) { continue }
    overpaid += @terms.price - books[day].paid
    books[day].paid = @terms.price
  }

  if @deposit is some((cents, back)) {
    enter(edit books, back.from(ends), -cents - overpaid, 0)
  } else if overpaid > 0 {
    enter(edit books, ends + 1, -overpaid, 0)
  }

  books
}

// --- Stretches ---

fn Flow.is_on(self, day: Int) -> Bool {
  first = @first_day()
  day == first or (day > first and @often is some(often) and falls_on(day, first, often))
}

// Returns the tightest stretch's payday, the cash that it needs and its shortfall.
pub fn Move.tightest(self, books: Books) -> (Date?, Int, Int)? {
  var worst: (Date?, Int, Int)? = none
  var payday: Date? = none, pay = 0, spent = 0
  for day in earliest_day..=(books.keys().max() else 0) {
    arriving = @pays().filter(each_pay => each_pay.is_on(day))
    if not arriving.is_empty() {
      payday = on(day)
      pay = arriving.sum(each_pay => Int(each_pay.cents))
      spent = 0
    }

    ledger = books.get(day) else continue
    spent += ledger.paid
    if spent > 0 and (worst is none or (worst is some((_, _, short)) and spent - pay > short)) {
      worst = (payday, spent, spent - pay)
    }

    spent -= ledger.refunded
  }

  worst
}

// --- Rent that would be left out ---

// Returns the day of the first payment for either offer.
fn Move.first_payment(self) -> Int {
  var first: Int = @moves_in
  for home in @homes {
    first = min(first, @moves_in - max(home.early, home.deposit_due))
    first = min(first, home.dated_fee_day())
    if @paid_ahead(home) is some((paid, _)) { first = min(first, paid) }
  }

  first
}

pub fn Purse.first_day(self, move: Move) -> Int { move.first_payment() - @early }

// Returns her present home's first rent day from this day on, if it's before `rent due`.
fn Move.left_out_from(self, first: Int) -> Int? {
  home = try @present
  due = @moves_in - home.due_before
  for day in first..due {
    if falls_on(day, due, home.terms.often) { return day }
  }

  none
}

fn Move.left_out_of_stretches(self) -> Int? {
  earliest = min(@moves_in - (try @present).due_before, @first_payment())
  for day in reverse earliest_dated..=earliest {
    if @pays().any(pay => pay.is_on(day)) { return @left_out_from(day) }
  }

  @left_out_from(earliest)
}

fn Move.with_rent_due(self, day: Int) -> Move {
  Move { ..self, present: @present.map(home => Present { ..home, due_before: @moves_in - day }) }
}

// Returns the latest day that she can give as `rent due`, and keep her rent days.
fn Move.rent_due_to_write(self, savings_date: Int?) -> Int {
  home = @present else panic("she has a present home")
  given = @moves_in - home.due_before
  for day in reverse earliest_day..given {
    if not falls_on(day, given, home.terms.often) { continue }
    if home.terms.often is :monthly and on(day).day != on(given).day { continue }
    tried = @with_rent_due(day)
    if savings_date is some(first) and tried.left_out_from(first) is not none { continue }
    if tried.left_out_of_stretches() is none { return day }
  }

  panic("nothing is dated that early")
}

// The line with this key is refused, and she's told to write this `rent due`.
pub data Refusal { key: Text, message: Text, rent_due: Int }

// Returns her refusal, if a rent day would be left out. Her balance is checked before her
// stretches.
pub fn Move.refusal(self, savings_date: Int?) -> Refusal? {
  (key, subject, left_out) = if savings_date is some(first) and @left_out_from(first) is some(day) {
    ("savings", "your balance", day)
  } else {
    ("rent due", "a stretch", try @left_out_of_stretches())
  }

  rent_due = @rent_due_to_write(savings_date)
  is_early = rent_due < left_out and @pays().all(pay => rent_due < pay.first_day())
  message = "{key}: {subject} would leave out your present home's rent on {on(left_out)}, "
    + "so give an earlier \"rent due\" in [present home]. Write \"rent due: {on(rent_due)}\""
    + if is_early { ", and start your paydays by then" } else { "" }
  Refusal { key, message, rent_due }
}

// Returns her move with the `rent due` that she's told to write, if she's refused.
pub fn Move.corrected(self, savings_date: Int?) -> Move {
  @with_rent_due((@refusal(savings_date) else return self).rent_due)
}

// --- Balances ---

pub data Row { day: Int, pay: Int, spending: Int, housing: Int, balance: Int, refunds: Int }

// Returns the tenancy's last day, or that of a later payment. Only a dated fee and her present
// home's rent can be due after it.
fn Move.balance_ends(self, home: Home) -> Int {
  ends = max(@last_day(home), home.dated_fee_day())
  present = @present else return ends
  due = @moves_in - present.due_before
  for day in reverse ends..=present.last_day(@moves_in) {
    if falls_on(day, due, present.terms.often) { return day }
  }

  ends
}

// Returns a row for every day of her balance.
pub fn Purse.rows(self, move: Move, home: Home, savings: Int) -> List<Row> {
  books = move.books(home)
  var rows = List<Row>(), balance = savings
  for day in @first_day(move)..=move.balance_ends(home) {
    pay = move.pays().sum(line => if line.is_on(day) { Int(line.cents) } else { 0 })
    spending = @spending.sum(line => {
      if line is some(given) and given.is_on(day) { Int(given.cents) } else { 0 }
    })

    ledger = books.get(day) else Ledger {}
    balance += (rows.last()?.refunds else 0) + pay - spending - ledger.paid
    rows.push(Row { day, pay, spending, housing: ledger.paid, balance, refunds: ledger.refunded })
  }

  rows
}

pub fn Purse.lasts(self, move: Move, home: Home, savings: Int) -> Bool {
  @rows(move, home, savings).all(row => row.balance >= @cushion)
}
