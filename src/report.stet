// Writes the comparison for a person to read.
import printf
import unicode
import ./balance { Entry, Outlook }
import ./calendar { Days, date }
import ./money { show }
import ./plan { Budget, Flow, Plan }
import ./ranking
import ./schedule { Payment, Purpose, Schedule }
import ./stretches { Stretch }

pub fn write(plan: Plan, shows_payments: Bool) -> Text {
  homes = ranking.cheapest_first(plan)
  outlooks = plan.budget.map(budget => {
    homes.map(home => balance.outlook(budget, plan.incomes, home))
  }) else []

  var text = "Your stay: {span_with_size(plan.stay)}\n\n{ranking_table(homes, outlooks, plan.stay)}"
  for place, home in homes {
    text += "\n{ranking.rank(home, homes)}. {printf.replace_control_chars(home.offer.name)}\n"
    text += indented(summary(home, plan))
    if not plan.incomes.is_empty() { text += indented(tightest_stretch(home, plan.incomes)) }
    if plan.budget is some(budget) { text += indented(lowest_balance(outlooks[place], budget)) }
    if shows_payments { text += "\n{indented(payment_table(home.payments))}" }
    if shows_payments and plan.budget is some(budget) {
      text += "\n{indented(balance_table(balance.daily(budget, plan.incomes, home)))}"
    }
  }

  if plan.incomes.is_empty() {
    text += "\nAdd [paydays] to see each home's tightest stretch.\n"
  }

  text
}

// There's an outlook for each home, or none if she has no budget.
fn ranking_table(homes: [Schedule], outlooks: [Outlook], stay: Days) -> Text {
  var rows: List<List<Text>> = [["Rank", "Home", "Advertised", "Total cost", "Extra", "Per day"]]
  for home in homes {
    rent = home.offer.rent
    rows.push([
      "{ranking.rank(home, homes)}",
      home.offer.name,
      "{show(rent.price)} {rent.cycle.frequency.words}",
      show(home.cost),
      "+{show(home.cost - homes[0].cost)}",
      show(home.cost.div(stay.size(), :half_up)),
    ])
  }

  if not outlooks.is_empty() { rows[0].push("Still to save") }
  for place, outlook in outlooks { rows[place + 1].push(show(outlook.still_to_save)) }

  unicode.format_table(rows, [:right, :left, :left, :right, :right, :right, :right])
}

fn summary(home: Schedule, plan: Plan) -> Text {
  var text = "Tenancy: {span_with_size(home.tenancy)}\n"
  text += "Cost: {cost_parts(home)}\n"
  if not home.offer.deposits.is_empty() {
    deposits = show(home.offer.deposits.sum(deposit => deposit.amount))
    text += "Refundable deposit: {deposits}, not counted in the cost\n"
  }

  if not home.offer.rent.free.is_empty() {
    text += "Free periods save: {show(home.offer.rent.saved_by_free_days(home.tenancy))}\n"
  }

  if home.overlap(plan) is some(days) {
    text += "Overlap with your present home: {span_with_size(days)}\n"
  }

  vacant = Days { from: plan.stay.until, until: home.tenancy.until }
  if vacant.size() > 0 {
    owed = show(home.rent_after_leaving(plan.stay))
    text += "Owed after you leave: {owed} of rent, for {day_count(vacant)}\n"
  }

  text
}

fn cost_parts(home: Schedule) -> Text {
  var text = "{show(home.cost_of(purpose => purpose is :rent(_) | :rent_ahead(_)))} rent"
  fees = home.cost_of(purpose => purpose is :fee(_))
  if fees > 0 { text += " + {show(fees)} fees" }
  present = home.cost_of(purpose => purpose is :present_rent(_))
  if present > 0 {
    text += " + {show(present)} for your present home after you move"
  }

  text
}

fn tightest_stretch(home: Schedule, incomes: [Flow]) -> Text {
  proved require schedule.is_in_order(home.payments)

  stretch = stretches.tightest(home.payments, incomes)
    else return "Tightest stretch: none, since there's nothing to pay"
  var verdict = "You need {show(stretch.cash_needed)}"
  if incomes.any(income => income.amount > 0) and stretch.opens is some(payday) {
    verdict += if stretch.shortfall() > 0 {
      ", which is {show(stretch.shortfall())} more than your pay of {show(payday.pay)}"
    } else {
      ", which leaves {show(-stretch.shortfall())} of your pay of {show(payday.pay)}"
    }
  }

  rows: List<List<Text>> = stretch.payments.map(payment => payment_cells(payment))
  details = unicode.format_table(rows, [:left, :left, :right])
  "Tightest stretch: {stretch_dates(stretch)}\n{indented("{verdict}.\n{details}")}"
}

fn stretch_dates(stretch: Stretch) -> Text {
  match (stretch.opens, stretch.next_payday) {
    (some(payday), some(until)) => span_with_size(Days { from: payday.day, until })
    (none, some(first)) => "before your first payday, {date(first)}"
    (some(last), none) => "from your last payday, {date(last.day)}"
    (none, none) => panic("an income has at least one payday")
  }
}

fn lowest_balance(outlook: Outlook, budget: Budget) -> Text {
  var text =
    "You need savings of {show(outlook.savings_needed)}, and have {show(budget.savings)}.\n"
  if outlook.first_below is some(first) {
    days = outlook.days_below.with_noun("day", "days")
    text += "You're below {show(budget.cushion)} on {days}, first on {date(first)}.\n"
  }

  "Lowest balance: {show(outlook.lowest.balance)} on {date(outlook.lowest.day)}\n{indented(text)}"
}

fn payment_cells(payment: Payment) -> List<Text> {
  ["{date(payment.day)}", describe(payment.purpose), show(payment.cash)]
}

// The last payment of each day shows all the cash that she needs on that day, before any refund.
fn payment_table(payments: [Payment]) -> Text {
  var rows: List<List<Text>> = [["Date", "Payment", "Amount", "Cost", "Cash needed"]]
  for same_day in payments.chunks_by(payment => payment.day) {
    for payment in same_day { rows.push(payment_cells(payment) + [show(payment.cost)]) }
    rows[rows.size - 1].push(show(schedule.cash_needed(same_day)))
  }

  unicode.format_table(rows, [:left, :left, :right, :right, :right])
}

// The savings date has a row even if no money moves on it.
fn balance_table(entries: [Entry]) -> Text {
  var rows: List<List<Text>> = [["Date", "Pay", "Spending", "Housing", "Balance", "Refunds"]]
  for at, entry in entries {
    if at > 0 and not entry.moves_money() { continue }
    amounts = [entry.pay, entry.spending, entry.housing, entry.balance, entry.refunds]
    rows.push(["{date(entry.day)}"] + amounts.map(show))
  }

  unicode.format_table(rows, [:left, :right, :right, :right, :right, :right])
}

fn describe(purpose: Purpose) -> Text {
  match purpose {
    :rent(days) => "Rent to {date(days.last())}"
    :rent_ahead(days) => "Rent ahead to {date(days.last())}"
    :fee(none) => "Fee"
    :fee(some(label)) => "Fee for {label}"
    :deposit => "Deposit"
    :deposit_back => "Deposit back"
    :present_rent(days) => "Present home's rent to {date(days.last())}"
    :present_overpaid => "Present home's rent overpaid"
    :present_overpaid_back => "Present home's overpaid rent back"
    :present_deposit_back => "Present home's deposit back"
  }
}

fn span_with_size(days: Days) -> Text {
  "{date(days.from)} to {date(days.last())} ({day_count(days)})"
}

fn day_count(days: Days) -> Text { days.size().with_noun("day", "days") }

fn indented(text: Str) -> Text { text.lines().map(line => "   {line}\n").join("") }
