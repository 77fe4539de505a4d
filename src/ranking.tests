import ./plan_file
import ./samples { small_plan }

fn ranked(move_out: Str, offers: [(Str, Str)]) -> List<Text> {
  sections = offers.map(((name, rent)) => "[offer {name}]\nrent: {rent}\n").join("")
  homes = cheapest_first(plan_file.parse(small_plan(sections, "2027-01-01", move_out)))
  homes.map(home => "{rank(home, homes)} {home.offer.name} {home.cost}")
}

test "a higher monthly rent can beat a lower one that's due every four weeks" {
  expect ranked("2027-12-31", [("a", "1200 every four weeks"), ("b", "1290 monthly")])
    == ["1 b 15480.00", "2 a 15642.86"]
}

test "homes that cost the same share a rank" {
  offers = [("a", "301 weekly"), ("b", "1200 every four weeks"), ("c", "300 weekly")]
  expect ranked("2027-01-28", offers) == ["1 b 1200.00", "1 c 1200.00", "3 a 1204.00"]
}
