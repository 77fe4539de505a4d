// Orders the offers by what they cost over the stay.
import ./plan { Plan }
import ./schedule { Schedule }

// Offers that cost the same keep the plan's order.
pub fn cheapest_first(plan: Plan) -> List<Schedule> {
  claim every later in 0..result.size {
    every earlier in 0..later { result[earlier].cost <= result[later].cost }
  }

  claim result.size == plan.offers.size
  claim every offer in plan.offers { result.any(home => home.offer == offer) }
  claim every home in result { home == schedule.build(plan, home.offer) }
  claim is_permutation(result, plan.offers.map(offer => schedule.build(plan, offer)))

  plan.offers.map(offer => schedule.build(plan, offer)).sorted_by(home => home.cost)
}

// Homes that cost the same share a rank.
pub fn rank(home: Schedule, all: [Schedule]) -> Int {
  1 + all.count(other => other.cost < home.cost)
}

// Down the list, a home's rank is its place, unless it shares the rank of the one above.
pub proof fn rank_is_place(plan: Plan, place: Int) {
  claim if cheapest_first(plan) returns homes and 0 <= place < homes.size {
    is_tied = place > 0 and homes[place - 1].cost == homes[place].cost
    rank(homes[place], homes) == if is_tied { rank(homes[place - 1], homes) } else { place + 1 }
  }

  if cheapest_first(plan) returns homes and 0 <= place < homes.size {
    cost = homes[place].cost
    if place == 0 or homes[place - 1].cost != cost {
      prove homes[..place].count(other => other.cost < cost) == place
      prove homes[place..].count(other => other.cost < cost) == 0
    }
  }
}

// A home has a better rank than another exactly when it's cheaper.
pub proof fn cheaper_ranks_higher(one: Schedule, other: Schedule, all: [Schedule]) {
  require all.has(one), all.has(other)

  claim (rank(one, all) < rank(other, all)) == (one.cost < other.cost)
}

// No change to any of a plan's deposits, or to its budget, changes the rank of any offer.
pub proof fn deposits_and_budgets_change_no_rank(plan: Plan, other: Plan, index: Int) {
  require schedule.is_same_move(plan, other), 0 <= index < plan.offers.size == other.offers.size
  require every at, offer in plan.offers {
    schedule.differ_only_in_deposits(offer, other.offers[at])
  }

  claim if cheapest_first(plan) returns homes and cheapest_first(other) returns other_homes {
    rank(schedule.build(plan, plan.offers[index]), homes)
      == rank(schedule.build(other, other.offers[index]), other_homes)
  }

  if cheapest_first(plan) returns homes and cheapest_first(other) returns other_homes {
    built = plan.offers.map(offer => schedule.build(plan, offer))
    other_built = other.offers.map(offer => schedule.build(other, offer))
    prove every at in 0..built.size { built[at].cost == other_built[at].cost } by {
      schedule.changing_deposits_keeps_the_cost(plan, plan.offers[at], other, other.offers[at])
    }

    cost = built[index].cost
    prove built.count(home => home.cost < cost) == other_built.count(home => home.cost < cost)
    prove homes.count(home => home.cost < cost) == built.count(home => home.cost < cost)
    prove other_homes.count(home => home.cost < cost) == other_built.count(home => home.cost < cost)
  }
}
