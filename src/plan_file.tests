import ./samples { day, days }

const move = "[move]\nmove in: 2027-03-01\nmove out: 2027-08-31\n"

// The lines begin at line 6.
fn offer_with(lines: Str) -> Offer {
  parse("{move}[offer A]\nrent: 300 weekly\n{lines}").offers[0]
}

test "an offer needs only a rent, and sections come in any order" {
  read = parse("[Offer Elm Street]\nrent: 1,200 every four weeks\n{move}")
  expect read.stay == days("2027-03-01", "2027-08-31")
  [offer] = read.offers else panic("there's one offer")
  expect offer.name == "Elm Street"
  expect offer.starts == day("2027-03-01")
  expect offer.rent.price == 1200
  expect offer.rent.cycle == Cycle { frequency: :every_four_weeks, anchor: day("2027-03-01") }
}

test "rent falls due from the start, unless another day is given" {
  expect offer_with("starts: 2027-02-20").rent.cycle.anchor == day("2027-02-20")
  expect offer_with("rent due: 2027-03-05").rent.cycle.anchor == day("2027-03-05")
}

test "dates that don't make a stay are refused" {
  expect parse("[move]\nmove in: 2027-03-01\nmove out: 2027-02-28") fails Mistake { line: 3, .. }
  expect offer_with("starts: 2027-03-02") fails Mistake { line: 6, .. }
}

test "missing, repeated and unknown sections are refused" {
  expect parse(each("", move, "[offer A]\nrent: 1 weekly")) fails Mistake { line: none, .. }
  expect offer_with(each("[move]", "[offer a]", "[offer]", "[flat B]")) fails Mistake {
    line: 6,
    ..,
  }
}

test "an unknown key is refused in every section" {
  expect offer_with("bond: 500") fails Mistake { line: 6, .. }
  expect parse("{move}bond: 500") fails Mistake { line: 4, .. }
}
