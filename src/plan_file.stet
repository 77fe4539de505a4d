// Reads a plan from the text that the home seeker wrote. README.md describes each line.
import unicode
import ./calendar { Cycle, Day, Days }
import ./money { Amount }
import ./plan { Offer, Plan }
import ./rent { FinalPeriod, PriceChange, Rent }
import ./sections { BadValue, Mistake, Section }
import ./values

type Kind = move | offer(name: Text)

pub fn parse(text: Str) -> Plan {
  all = sections.split(text)
  var move = only_section(all, :move)
    else fail Mistake { line: none, message: "the plan needs a [move] section" }
  stay = read_stay(edit move)
  move.finish()

  var offers = List<Offer>(), names = Set<Text>()
  for section in take all {
    :offer(name) = kind_of(section) else continue
    if not names.add(unicode.name_key(name)) {
      fail Mistake { line: section.line, message: "there's already an offer named {name}" }
    }

    offers.push(read_offer(section, name, stay))
  }

  if offers.is_empty() {
    fail Mistake { line: none, message: "the plan needs at least one [offer NAME] section" }
  }

  Plan { stay, offers }
}

fn kind_of(section: Section) -> Kind {
  title = section.title.lower_ascii()
  if title == "move" { return :move }
  if title.starts_with("offer ") { return :offer(section.title["offer ".size..]) }
  fail Mistake {
    line: section.line,
    message: "expected [move] or [offer NAME], but found [{section.title}]",
  }
}

fn only_section(all: [Section], kind: Kind) -> Section? {
  var found: Section? = none
  for section in all {
    if kind_of(section) != kind { continue }
    if found is not none {
      fail Mistake { line: section.line, message: "there's already a [{section.title}] section" }
    }

    found = section
  }

  found
}

fn read_stay(edit section: Section) -> Days {
  from = section.required("move in", values.day)
  last = section.required("move out", text => {
    day = values.day(text)
    if day < from { fail BadValue { message: "this is before you move in" } }
    day
  })

  Days { from, until: last + 1 }
}

fn read_offer(take section: Section, name: Str, stay: Days) -> Offer {
  (price, frequency) = section.required("rent", values.repeating_amount)
  starts = section.optional("starts", text => {
    day_by_move(text, stay, "so the home doesn't cover your dates")
  }) else stay.from

  cycle = Cycle { frequency, anchor: section.optional("rent due", values.day) else starts }
  minimum_term = section.optional("minimum term", values.length) else :days(0)
  final_period = read_final_period(edit section)
  free = section.repeated("free", text => values.free_days(text, starts, cycle))
  changes = read_increases(edit section, price, starts)
  section.finish()

  rent = Rent { price, cycle, final_period, free, changes }
  Offer { name, rent, starts, minimum_term }
}

// Each increase builds on the one above it.
fn read_increases(edit section: Section, price: Amount, starts: Day) -> List<PriceChange> {
  var latest: PriceChange? = none
  section.repeated("increase", text => {
    (step, some(from)) = values.cut_beginning(text, starts)
      else fail values.expected("a change and its date, such as by 5% from 2027-09-01", text)
    if latest is some(previous) and from < previous.from {
      fail BadValue { message: "list the increases in order of date" }
    }

    change = PriceChange { from, price: values.raised_price(step, latest?.price else price) }
    latest = change
    change
  })
}

fn read_final_period(edit section: Section) -> FinalPeriod {
  section.optional("final period", text => {
    FinalPeriod.from_name(text) else fail values.expected("prorated or full", text)
  }) else :prorated
}

fn day_by_move(text: Str, stay: Days, consequence: Str) -> Day {
  day = values.day(text)
  if day > stay.from {
    fail BadValue { message: "this is after you move in, {consequence}" }
  }

  day
}
