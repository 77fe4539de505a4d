// Reads the dates, amounts and lengths of time that a plan's lines are made of.
import time
import ./calendar { Count, Cycle, Day, Days, Frequency, Length }
import ./money { Amount, Money }
import ./sections { BadValue }

pub fn expected(what: Str, found: Str) -> BadValue {
  BadValue { message: "expected {what}, but found \"{found}\"" }
}

pub fn day(text: Str) -> Day {
  date = time.Date.parse(text) else fail expected("a real date such as 2027-03-31", text)
  if not calendar.first_year <= date.year <= calendar.last_year {
    fail expected("a year from {calendar.first_year} to {calendar.last_year}", text)
  }

  date.day_number()
}

// "1,20", "0,125" and "1.200" mean different sums in different countries, so they're refused.
pub fn amount(text: Str) -> Amount {
  (whole, cents) = text.cut('.')
  digits = whole.replace(",", "")
  is_in_thousands = whole == digits.with_commas() and not whole.starts_with("0")
  is_plain = is_digits(digits) and (whole == digits or is_in_thousands)
  if not is_plain or (cents is some(places) and not (is_digits(places) and places.size <= 2)) {
    fail expected("an amount such as 1200 or 1,200.50, with no currency sign", text)
  }

  too_large = expected("an amount up to 10,000,000,000", text)
  Amount.of(Money.read(text.replace(",", "")) else fail too_large) else fail too_large
}

fn is_digits(text: Str) -> Bool {
  not text.is_empty() and text.bytes.all(byte => byte.is_digit())
}

// Lines that can repeat share one Amount's limit, which keeps costs and balances in range.
pub fn add_within_limit(edit total: Amount, more: Amount, refusal: Str) {
  total = Amount.of(total + more) else fail BadValue { message: refusal }
}

pub fn length(text: Str) -> Length {
  unreadable = expected("a length such as 10 days, 2 weeks or 6 months", text)
  (digits, some(unit)) = text.cut(' ') else fail unreadable
  number = digits.parse_digits(10) else fail unreadable
  count = Count.of(number) else fail expected("a number up to {calendar.max_count}", digits)
  match unit {
    "day" | "days" => :days(count)
    "week" | "weeks" => :weeks(count)
    "month" | "months" => :months(count)
    else => fail unreadable
  }
}

pub fn frequency(text: Str) -> Frequency {
  match text {
    "weekly" => :weekly
    "every two weeks" | "every 2 weeks" | "fortnightly" => :every_two_weeks
    "every four weeks" | "every 4 weeks" => :every_four_weeks
    "monthly" => :monthly
    else => fail expected("weekly, every two weeks, every four weeks or monthly", text)
  }
}

// Reads a value such as "300 weekly".
pub fn repeating_amount(text: Str) -> (Amount, Frequency) {
  (price, some(how_often)) =
    text.cut(' ') else fail expected("an amount and how often it's paid, such as 300 weekly", text)
  (amount(price), frequency(how_often))
}

// Reads "2 weeks", "2 weeks from DATE", "2 weeks after 6 months" or "DATE to DATE".
pub fn free_days(text: Str, tenancy_starts: Day, rent_cycle: Cycle) -> Days {
  if text.cut_text(" to ") is (first, some(last)) {
    days = Days { from: day(first), until: day(last) + 1 }
    if days.size() == 0 { fail BadValue { message: "this ends before it begins" } }
    return days
  }

  (how_long, begins) = cut_beginning(text, tenancy_starts)
  from = begins else tenancy_starts
  lasts = length(how_long)
  :months(count) = lasts else return Days { from, until: lasts.after(from) }
  if text.cut_text(" after ") is (_, some(wait)) and length(wait) is :months(skipped) {
    return rent_cycle.months_from(tenancy_starts, skipped, count)
  }

  rent_cycle.months_from(from, 0, count)
}

// Separates an ending of "from DATE" or "after LENGTH" from the rest.
pub fn cut_beginning(text: Str, tenancy_starts: Day) -> (Str, Day?) {
  if text.cut_text(" from ") is (rest, some(date)) { return (rest, day(date)) }
  if text.cut_text(" after ") is (rest, some(wait)) {
    return (rest, length(wait).after(tenancy_starts))
  }

  (text, none)
}

// Reads "by 5%", "by 20" or "to 1350", and returns the new price.
pub fn raised_price(text: Str, price: Amount) -> Amount {
  claim never panics

  too_large = BadValue { message: "this makes the rent too large" }
  raised: Money = match text.cut(' ') {
    ("to", some(target)) => amount(target)
    ("by", some(step)) => if step.strip_suffix("%") is some(digits) {
      unreadable = expected("a percentage such as 3.25%", step)
      if digits.contains(",") { fail unreadable }  // "2,125%" is far likelier to mean 2.125%.
      percent = amount(digits) catch _ { fail unreadable }
      raise = price.mul_div(percent.units, 100_00, :half_up) else fail too_large
      price.checked_add(raise) else fail too_large
    } else {
      price + amount(step)
    }
    else => fail expected("by 5%, by 20 or to 1350", text)
  }

  if raised < price {
    fail BadValue { message: "this is below the rent of {money.show(price)} before it" }
  }

  Amount.of(raised) else fail too_large
}
