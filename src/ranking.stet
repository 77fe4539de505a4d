// Orders the offers by what they cost over the stay.
import ./plan { Plan }
import ./schedule { Schedule }

// Offers that cost the same keep the plan's order.
pub fn cheapest_first(plan: Plan) -> List<Schedule> {
  claim every later in 0..result.size {
    every earlier in 0..later { result[earlier].cost <= result[later].cost }
  }

  claim result.size == plan.offers.size
  claim every offer in plan.offers { result.any(home => home.offer == offer) }
  claim every home in result { home.cost == schedule.build(plan, home.offer).cost }

  plan.offers.map(offer => schedule.build(plan, offer)).sorted_by(home => home.cost)
}

// Homes that cost the same share a rank.
pub fn rank(home: Schedule, all: [Schedule]) -> Int {
  1 + all.count(other => other.cost < home.cost)
}
