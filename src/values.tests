test "amounts are exact" {
  expect amount("1200") == 1200
  expect amount("1,200.5") == 1200.50
  expect amount("0.07") == 0.07
  expect amount("10,000,000,000") == 10_000_000_000
}

test "an amount that could be misread is refused" {
  text = each("", "1,20", "1.200", "1.200,50", ",120", "-5", "+5", "$5", "5.", ".5", "1e3", "1 200")
  expect amount(text) fails BadValue { .. }
}

test "an amount that's too large is refused" {
  expect amount(each("10000000000.01", "99999999999999999999999")) fails BadValue { .. }
}

test "an amount reads back as it's shown" (price: Amount) {
  expect amount(money.show(price)) == price
}

test "a decimal comma isn't read as a comma between thousands" {
  expect raised_price(each("by 2,125%", "by 0,125%", "by 0,500"), 1200) fails BadValue { .. }
}

type Digit = Int where 0 <= it <= 9

test "commas are taken only in an amount that would be shown with them" (
  before: [Digit; 3],
  after: [Digit; 3],
) {
  whole = before[..each(1..=3)].map(digit => "{digit}").join("")
  text = "{whole},{after.map(digit => "{digit}").join("")}"
  expect raised_price("by {text}%", 1200) fails BadValue { .. }

  price = amount(text) catch _ { return }
  expect money.show(price) == "{text}.00"
}

test "a raise that only just fits in an integer is refused" {
  expect raised_price("by 922337203.68%", 10_000_000_000) fails BadValue { .. }
}

test "dates have to exist" {
  expect day("1970-01-02") == 1
  expect day(each("2027-02-29", "1/3/2027", "0227-03-01", "3000-01-01", "")) fails BadValue { .. }
}

test "lengths keep their unit" {
  expect length("1 month") == :months(1)
  expect length("4 weeks") == :weeks(4)
  expect length("0 days") == :days(0)
  expect length(each("6", "-1 days", "1.5 months", "10000 days", "2 moons")) fails BadValue { .. }
}

test "a frequency reads back as it's shown" {
  how_often = each(Frequency.all)
  expect repeating_amount("5 {how_often.words}") == (5, how_often)
}

test frequency {
  "fortnightly"   => :every_two_weeks
  "every 2 weeks" => :every_two_weeks
  "every 4 weeks" => :every_four_weeks
}

test "a rent has to say how often it's paid" {
  expect repeating_amount(each("1200", "1200 often", "weekly")) fails BadValue { .. }
}
