// Works out the days of her pay and her spending, which are both flows, and lists her paydays.
import ./calendar { Cycle, Day, Days }
import ./money { Money }
import ./plan { Flow }

pub spec fn falls_on(flow: Flow, day: Day) -> Bool {
  some(frequency) = flow.repeats else return day == flow.first
  day >= flow.first and Cycle { frequency, anchor: flow.first }.falls_on(day)
}

// Returns all that these flows move on this day, in cents.
pub spec fn total_on(day: Day, flows: [Flow]) -> Int {
  flows.sum(flow => if falls_on(flow, day) { flow.amount.units } else { 0 })
}

// Returns all that these flows move on each of these days.
pub fn daily_totals(flows: [Flow], days: Days) -> List<Money> {
  claim result.size == days.size()
  claim every day in days.from..days.until { result[day - days.from].units == total_on(day, flows) }

  var totals = List<Money>.filled(days.size(), 0)
  for at, flow in flows {
    invariant every day in days.from..days.until {
      totals[day - days.from].units == total_on(day, flows[..at])
    }

    flow_days = days_to_first_after(flow, days.last())
    for done, flow_day in flow_days {
      invariant every day in days.from..days.until {
        totals[day - days.from].units
          == total_on(day, flows[..at]) + flow_days[..done].count_of(day) * flow.amount.units
      }

      if days.has(flow_day) { totals[flow_day - days.from] += flow.amount }
    }
  }

  totals
}

// Returns the flow's days up to `last`, and also its first one after that, if it has one. That
// extra day is the payday that ends the stretch of her last payment.
fn days_to_first_after(flow: Flow, last: Day) -> List<Day> {
  claim every day in result { falls_on(flow, day) }
  claim every day: Day {
    if day <= last {
      result.count_of(day) == if falls_on(flow, day) { 1 } else { 0 }
    }
  }

  claim every day: Day {
    if falls_on(flow, day) {
      any listed in result { stands_for(listed, day, last) }
    }
  }

  cycle = Cycle { frequency: flow.repeats else return [flow.first], anchor: flow.first }
  cycle.occurrences_until(max(cycle.period_of(last).until, flow.first) + 1)
}

// Whether `listed` is this day, or else they're both after `last` and it comes first.
pub spec fn stands_for(listed: Day, day: Day, last: Day) -> Bool {
  listed == day or last < listed < day
}

// Returns the flow's last day on or before this one.
fn last_day_by(day: Day, flow: Flow) -> Day {
  require flow.first <= day

  claim result <= day and falls_on(flow, result)
  claim every later: Day {
    if result < later <= day { not falls_on(flow, later) }
  }

  cycle = Cycle { frequency: flow.repeats else return flow.first, anchor: flow.first }
  cycle.period_of(day).from
}

pub data Payday { day: Day, pay: Money }

pub spec fn is_payday(day: Day, incomes: [Flow]) -> Bool {
  any income in incomes { falls_on(income, day) }
}

// Returns her last payday on or before this day, if there is one.
pub fn last_payday_by(day: Day, incomes: [Flow]) -> Day? {
  claim (result is not none) == any income in incomes { income.first <= day }
  claim if result is some(last) {
    last <= day and is_payday(last, incomes) and every later: Day {
      if last < later <= day { not is_payday(later, incomes) }
    }
  }

  incomes.filter(income => income.first <= day).map(income => last_day_by(day, income)).max()
}

// Lists the paydays in order, far enough to include the next one after `last`. Incomes that arrive
// together make one payday.
pub fn paydays_past(last: Day, incomes: [Flow]) -> List<Payday> {
  claim every later in 0..result.size {
    every earlier in 0..later { result[earlier].day < result[later].day }
  }

  claim every payday in result { is_payday(payday.day, incomes) }
  claim every payday in result {
    if payday.day <= last { payday.pay.units == total_on(payday.day, incomes) }
  }

  // No payday is missed, until one after `last` has been listed.
  claim every day: Day {
    if is_payday(day, incomes) {
      any payday in result { stands_for(payday.day, day, last) }
    }
  }

  var pay_by_day = Map<Day, Money>()
  for at, income in incomes {
    invariant every day, _ in pay_by_day { is_payday(day, incomes) }
    invariant every day: Day {
      if day <= last {
        (pay_by_day.get(day) else 0).units == total_on(day, incomes[..at])
      }
    }

    invariant every day: Day {
      if is_payday(day, incomes[..at]) {
        any listed, _ in pay_by_day { stands_for(listed, day, last) }
      }
    }

    add_pay(edit pay_by_day, days_to_first_after(income, last), income.amount)
  }

  pay_by_day.map((day, pay) => Payday { day, pay }).sorted_by(payday => payday.day)
}

fn add_pay(edit pay_by_day: Map<Day, Money>, days: [Day], amount: Money) {
  claim every day: Day {
    pay_by_day.has(day) == ((old pay_by_day).has(day) or days.has(day))
  }

  claim every day: Day {
    (pay_by_day.get(day) else 0).units
      == ((old pay_by_day).get(day) else 0).units + days.count_of(day) * amount.units
  }

  for day in days { pay_by_day.get_or_insert(day, 0) += amount }
}
