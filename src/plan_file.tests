import ./money
import ./samples { budget_with, day, days, offer_with, plan_with, savings_line, small_plan }

test "an offer needs only a rent, and sections come in any order" {
  read = parse("[Offer Elm Street]\nrent: 1,200 every four weeks\n" + small_plan(""))
  expect read.stay == days("2027-03-01", "2027-08-31")
  [offer] = read.offers else panic("there's one offer")
  expect offer.name == "Elm Street"
  expect offer.starts == day("2027-03-01")
  expect offer.rent.price == 1200
  expect offer.rent.cycle == Cycle { frequency: :every_four_weeks, anchor: day("2027-03-01") }
}

test "rent falls due from the start, unless another day is given" {
  expect offer_with("starts: 2027-02-20").rent.cycle.anchor == day("2027-02-20")
  expect offer_with("rent due: 2027-03-05").rent.cycle.anchor == day("2027-03-05")
}

test "a fee or a deposit is due when rent starts, and a deposit is back the day after it ends" {
  offer = offer_with("starts: 2027-02-20\nfee: 9\nfee: 8 at start for keys\ndeposit: 500")
  expect offer.fees[0].due == :on(day("2027-02-20"))
  expect offer.fees[1] == Fee { label: "keys", amount: 8, due: :on(day("2027-02-20")) }
  expect offer.deposits == [Deposit { amount: 500, due: day("2027-02-20") }]
  expect offer.deposit_back == :days(1)
}

test "dates that don't make a stay are refused" {
  expect parse("[move]\nmove in: 2027-03-01\nmove out: 2027-02-28") fails Mistake { line: 3, .. }
  expect offer_with("starts: 2027-03-02") fails Mistake { line: 6, .. }
}

test "missing, repeated and unknown sections are refused" {
  expect parse(each("", small_plan(""), "[offer A]\nrent: 1 weekly")) fails Mistake {
    line: none,
    ..,
  }

  expect offer_with(each("[move]", "[offer a]", "[offer]", "[flat B]")) fails Mistake {
    line: 6,
    ..,
  }
}

test "an unknown key is refused in every section" {
  expect offer_with("bond: 500") fails Mistake { line: 6, .. }
  expect parse(small_plan("bond: 500")) fails Mistake { line: 4, .. }
}

test "each way to write a free period" {
  lines = """
    starts: 2027-02-01
    free: 2 weeks
    free: 1 month from 2027-05-10
    free: 1 week after 6 months
    free: 2027-07-01 to 2027-07-01
    """
  expect offer_with(lines).rent.free == [
    days("2027-02-01", "2027-02-14"),
    days("2027-05-10", "2027-06-09"),
    days("2027-08-01", "2027-08-07"),
    days("2027-07-01", "2027-07-01"),
  ]
  expect offer_with(each("free: 2027-07-02 to 2027-07-01", "free: 2")) fails Mistake { line: 6, .. }
}

test "a free month is a whole rent period, even after a short month" {
  entered = parse(
    small_plan("[offer A]\nrent: 900 monthly\nstarts: 2027-01-31\nfree: 1 month after 1 month")
  )
  expect entered.offers[0].rent.free == [days("2027-02-28", "2027-03-30")]
}

test "a free month that begins between rent days is a calendar month" {
  entered = parse(small_plan("[offer A]\nrent: 900 monthly\nfree: 1 month from 2027-04-10"))
  expect entered.offers[0].rent.free == [days("2027-04-10", "2027-05-09")]
}

test "a term's last month is free to its last day, even after a short month" {
  offer = offer_with("starts: 2026-03-31\nminimum term: 12 months\nfree: 1 month after 11 months")
  expect offer.minimum_term.after(offer.starts) == day("2027-03-31")
  expect offer.rent.free == [days("2027-02-28", "2027-03-30")]
}

// These are days from 26 December, so that they often fall on the end of a month.
type Winter = Int where 0 <= it <= 65
type Few = Int where 0 <= it <= 14

test "free periods that follow each other cover the same days as one long one" (
  starts: Winter,
  rent_due: Winter,
  frequency: calendar.Frequency,
  first: Few,
  second: Few,
) {
  unit = each("days", "weeks", "months")
  lines = """
    [offer A]
    rent: 300 {frequency.words}
    starts: {calendar.date(day("2026-12-26") + starts)}
    rent due: {calendar.date(day("2026-12-26") + rent_due)}
    free: {first} {unit}
    free: {second} {unit} after {first} {unit}
    free: {first + second} {unit}
    """
  [earlier, later, both] =
    parse(small_plan(lines)).offers[0].rent.free else panic("there are three")
  expect earlier.until == later.from
  expect Days { from: earlier.from, until: later.until } == both
}

test "a wait in months follows the calendar from the end of a short month" {
  offer = offer_with("starts: 2027-02-28\nincrease: by 5 after 1 month")
  expect offer.rent.changes[0].from == day("2027-03-28")
}

test "increases build on each other" {
  lines = """
    increase: by 10% after 1 month
    increase: by 3.25% from 2027-05-01
    increase: by 9.27 from 2027-05-01
    increase: to 400 from 2027-06-01
    """
  expect offer_with(lines).rent.changes == [
    PriceChange { from: day("2027-04-01"), price: 330 },
    PriceChange { from: day("2027-05-01"), price: 340.73 },
    PriceChange { from: day("2027-05-01"), price: 350 },
    PriceChange { from: day("2027-06-01"), price: 400 },
  ]
}

test "an increase that's unclear, falls or overflows is refused" {
  step = each("20", "to 20", "by -5%", "by 10000000000", "by 10000000000%")
  expect offer_with("increase: {step} after 1 month") fails Mistake { line: 6, .. }
  expect offer_with("increase: by 5%") fails Mistake { line: 6, .. }
  expect offer_with("increase: by 5 after 2 months\nincrease: by 5 after 1 month") fails Mistake {
    line: 7,
    ..,
  }
}

test "each way to write a fee" {
  expect offer_with(
    "fee: 9\nfee: 8 on 2027-02-10 for Key fob\nfee: 7 at end\nfee: 6 every 4 weeks"
  ).fees
    == [
      Fee { label: none, amount: 9, due: :on(day("2027-03-01")) },
      Fee { label: "Key fob", amount: 8, due: :on(day("2027-02-10")) },
      Fee { label: none, amount: 7, due: :at_end },
      Fee { label: none, amount: 6, due: :repeating(:every_four_weeks) },
    ]
}

test "a fee's timing can't hide in its label" {
  fee = each(
    "25 for parking monthly",
    "25 monthly for 3 months",
    "9 for keys on 2027-02-10",
    "9 for cleaning at end",
    "9 soon",
  )
  expect offer_with("fee: {fee}") fails Mistake { line: 6, .. }
}

test "nor can punctuation, an abbreviation or another word hide it" {
  name = each(
    "parking (monthly)",
    "parking, monthly.",
    "parking/month",
    "parking pcm",
    "parking quarterly",
    "parking annually",
    "parking p.c.m.",
    "parking p/w",
    "parking 4weekly",
    "parking (Biweekly)",
    "parking fortnightly",
    "parking per annum",
    "parking / day",
    "parking, 5 a night",
    "parking\u{202f}monthly",
    "parking—yearly",
    "keys (2027-02-10)",
    "keys, 10/2/27.",
    "keys on 10 Feb",
    "cleaning (at-end)",
  )
  timing = each("", " at start", " monthly", " at end", " on 2027-06-01")
  expect offer_with("fee: 25{timing} for {name}") fails Mistake { line: 6, .. }
}

test "a named fee isn't taken to be paid once, at the start" {
  name = each(
    "parking (recurring)",
    "parking /m",
    "parking mensuel",
    "final cleaning",
    "the application",
  )
  expect offer_with("fee: 25 for {name}") fails Mistake { line: 6, .. }
}

// No list of words can tell what a name means, so this takes any name at all.
test "a named fee is due only when its line says, before the name" (name: Text) {
  timings: List<(Text, FeeDue?)> = [
    ("", none),
    (" at start", :on(day("2027-03-01"))),
    (" at end", :at_end),
    (" on 2027-06-01", :on(day("2027-06-01"))),
    (" monthly", :repeating(:monthly)),
  ]
  for (timing, stated) in timings {
    fee = read_fee("25{timing} for {name}", day("2027-03-01")) catch _ { continue }
    expect fee.due == stated
  }
}

test "a fee that's named for an occasion needs a day of its own" {
  name = each("cleaning at the end", "End-of-tenancy clean", "check-out", "keys in Feb")
  expect offer_with("fee: 90{each("", " monthly")} for {name}") fails Mistake { line: 6, .. }
  own_day = each(" at start", " at end", " on 2027-06-01")
  expect offer_with("fee: 90{own_day} for {name}").fees[0].label == name
}

test "a second charge can't hide in a fee's name" {
  name = each("parking and 40 for storage", "parking + £40 storage", "parking plus 20% VAT")
  expect offer_with("fee: 25 monthly for {name}") fails Mistake { line: 6, .. }
}

test "a line is one fee, so a second amount is refused whatever comes before it" (
  first: Amount,
  second: Amount,
  words: Text,
) {
  price = money.show(second)
  charge = each(price, price.trim_suffix(".00"), "£{price}", "{price}€", "({price})", "{price}/-")
  line = "{money.show(first)} at end for {words}{each(" ", ", ", "+", " - ")}{charge} for storage"
  expect read_fee(line, day("2027-03-01")) fails BadValue { .. }
}

test "an ordinary name is kept" {
  name = each(
    "the application",
    "weekend parking",
    "West End permit",
    "moving day van",
    "24/7 gym",
    "bay 12-14",
    "bay-12",
    "bay B12",
    "café & spa",
  )
  expect offer_with("fee: 25{each(" at start", " monthly")} for {name}").fees[0].label == name
}

test "fees that are too large together are refused" {
  expect offer_with("fee: 10,000,000,000 weekly\nfee: 1") fails Mistake { line: 7, .. }
}

test "a deposit can't be due after she has left" {
  expect offer_with("deposit: 500 on 2027-09-01") fails Mistake { line: 6, .. }
}

test "a present home needs its rent day, its notice and the wait for its deposit" {
  present = "[present home]\nrent: 900 monthly\nnotice: 1 month\nnotice given: 2027-02-10\n"
  expect offer_with("{present}rent due: 2027-03-01").name == "A"
  expect offer_with(present) fails Mistake { line: 6, .. }
  expect offer_with("{present}rent due: 2027-03-02") fails Mistake { line: 10, .. }
  expect offer_with("{present}rent due: 2027-02-01\ndeposit: 900") fails Mistake { line: 6, .. }
  expect offer_with("{present}rent due: 2027-02-01\nbond: 900") fails Mistake { line: 11, .. }
}

// The lines begin at line 11.
fn leaving_with(lines: Str) -> Offer {
  present = "[present home]\nrent: 300 weekly\nrent due: 2027-02-22\nnotice: 1 week"
  offer_with("{present}\nnotice given: 2027-02-21\n{lines}")
}

test "a present home's deposit back needs a deposit" {
  message = `[present home] needs a "deposit" line to go with "deposit back"`
  rest = each("2 weeks", "soon", "2 weeks\ndeposit back: 1 day", "2 weeks\nbond: 900")
  expect leaving_with("deposit back: {rest}") fails Mistake { line: 11, message }

  // A misspelled line above it is still reported first.
  expect leaving_with("depsit: 900\ndeposit back: 2 weeks") fails Mistake { line: 11, .. }
}

test "a misspelled deposit is reported, and not the deposit back below it" {
  plan_text = """
    [move]
    move in: 2027-03-01
    move out: 2027-04-30
    [present home]
    rent: 300.00 weekly
    rent due: 2027-02-22
    notice: 1 week
    notice given: 2027-02-21
    depsit: 900
    deposit back: 2 weeks
    [offer Elm]
    rent: 900.00 monthly
    """
  message = `[present home] has no "depsit". `
    + "It takes: rent, rent due, notice, notice given, term ends, final period, deposit"
  expect parse(plan_text) fails Mistake { line: 9, message }
}

// This has each line that README.md lists, once.
const every_line = """
  [move]
  move in: 2027-03-01
  move out: 2027-08-31
  [offer A]
  rent: 300 weekly
  starts: 2027-02-27
  rent due: 2027-03-01
  minimum term: 6 months
  final period: full
  free: 1 week
  increase: by 3% after 3 months
  paid ahead: 1 month
  fee: 150
  deposit: 1200
  deposit back: 30 days
  [present home]
  rent: 1100 monthly
  rent due: 2027-02-15
  notice: 1 month
  notice given: 2027-02-10
  term ends: 2027-03-14
  final period: full
  deposit: 1100
  deposit back: 14 days
  [paydays]
  payday: 1600 monthly from 2027-02-05
  [budget]
  savings: 1500 on 2027-02-05
  spending: 400 weekly from 2027-02-05
  cushion: 200
  """

test "a plan that's only missing some lines is told one that it's missing" {
  lines = every_line.lines()
  dropped = [each(0..lines.size), each(0..lines.size)]
  var text = "", title = "", true_messages = List<Text>()
  for at, line in lines {
    if line.starts_with("[") { title = line }
    if dropped.has(at) and line.cut(':') is (key, some(_)) {
      true_messages.push("{title} needs a \"{key}\" line")
    } else {
      text += "{line}\n"
    }
  }

  _ = parse(text) catch mistake {
    expect true_messages.any(message => mistake.message.starts_with(message))
    return
  }
}

// The lines begin at line 7.
fn incomes_of(lines: Str) -> List<Flow> { plan_with("[paydays]\n{lines}").incomes }

test "paydays repeat or not, and have amounts or not" {
  first = day("2027-01-08")
  expect incomes_of("payday: 1,400 fortnightly from 2027-01-08\npayday: 50 on 2027-01-08") == [
    Flow { amount: 1400, first, repeats: :every_two_weeks },
    Flow { amount: 50, first, repeats: none },
  ]
  expect incomes_of("payday: monthly from 2027-01-08\npayday: 2027-01-08")
    == [Flow { amount: 0, first, repeats: :monthly }, Flow { amount: 0, first, repeats: none }]
}

test "a payday needs a date, and amounts are all or none" {
  expect incomes_of(
    each("payday:", "payday: 900", "payday: 900 monthly", "pay: 2027-01-08")
  ) fails Mistake { line: 7, .. }
  expect incomes_of("payday: 2027-01-08\npayday: 5 on 2027-01-09") fails Mistake { line: 8, .. }
}

test "a payday of 2 weekly or 4 weekly is refused" {
  count = each(2, 4)
  message = "payday: \"{count} weekly\" could be how often you're paid or how much, so write "
    + "\"every two weeks\" or \"every four weeks\", or give the amount with its cents, as in "
    + "{count}.00 weekly"
  above = each("", "payday: 2027-01-08", "payday: 5 on 2027-01-08")
  line = "payday: {count} weekly{each(" from 2027-02-26", "")}"
  expect incomes_of("{above}\n{line}") fails Mistake { line: 8, message }
}

test "other weekly pay is still an amount, and so is 4 weekly on other kinds of line" {
  amount = each("2.00", "4.00", "1", "3", "24", "40")
  expect incomes_of("payday: {amount} weekly from 2027-02-26")
    == [Flow { amount: values.amount(amount), first: day("2027-02-26"), repeats: :weekly }]
  expect incomes_of("payday: 4 monthly from 2027-02-26")[0].amount == 4
  expect offer_with("fee: 4 weekly").fees[0].amount == 4
  expect parse(small_plan("[offer A]\nrent: 4 weekly")).offers[0].rent.price == 4
  expect budget_with("{savings_line}spending: 4 weekly from 2027-02-26")?.spending[0].amount == 4
}

test "however she words her pay's frequency, it's read as she meant it or refused" (pay: Amount?) {
  (number, word, repeats) =
    each((2, "two", calendar.Frequency.every_two_weeks), (4, "four", :every_four_weeks))
  count = each("{number}", "{word}") + each("", " ", "  ", "\u{a0}", "-")
  how_often = each("", "every ") + count + each("weekly", "Weekly", "weeks", "week", "wkly")
  amount = pay.map(given => "{money.show(given)} ") else ""
  incomes = incomes_of("payday: {amount}{how_often} from 2027-02-26") catch _ { return }
  expect incomes == [Flow { amount: pay else 0, first: day("2027-02-26"), repeats }]
}

test "a budget needs only savings, and a plan needs no budget" {
  expect budget_with(savings_line)
    == Budget { savings: 1500, from: day("2027-02-05"), spending: [], cushion: 0 }
  expect budget_with("cushion: 5") fails Mistake { line: 6, .. }
  expect plan_with("").budget is none
}

test "spending is dated like a payday" {
  lines = "spending: 400 weekly from 2027-01-08\nspending: 2.50 on 2027-03-01\ncushion: 200"
  expect budget_with(savings_line + lines) == Budget {
    savings: 1500,
    from: day("2027-02-05"),
    spending: [
      Flow { amount: 400, first: day("2027-01-08"), repeats: :weekly },
      Flow { amount: 2.50, first: day("2027-03-01"), repeats: none },
    ],
    cushion: 200,
  }
}

test "savings need an amount and one date" {
  value = each("", "1500", "on 2027-02-05", "-5 on 2027-02-05", "5 weekly from 2027-02-05")
  expect budget_with("savings: {value}") fails Mistake { line: 7, .. }
}

test "a budget's line that's incomplete, negative, repeated or unknown is refused" {
  line = each(
    "spending:",
    "spending: 400",
    "spending: 400 weekly",
    "spending: 2027-03-01",
    "spending: on 2027-03-01",
    "spending: weekly from 2027-03-01",
    "spending: -4 on 2027-03-01",
    "spending: 10,000,000,000.01 on 2027-03-01",
    "cushion: -1",
    "savings: 1 on 2027-02-05",
    "food: 50",
    "[budget]",
  )
  expect budget_with(savings_line + line) fails Mistake { line: 8, .. }
}
