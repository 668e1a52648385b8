// How both searches rank routes.
import ./plans { Plan, legs_length }

// What a whole route achieves.
pub data Score { delivered: Int, collected: Int, metres: Int }

pub fn Score.of(plan: Plan) -> Score {
  claim result.delivered == plan.delivered and result.collected == plan.collected
  claim result.metres == legs_length(plan.day, plan.stops, plan.stops.size + 1)

  Score { delivered: plan.delivered, collected: plan.collected, metres: plan.metres() }
}

// Meeting need comes first, then collecting spare cash, and then distance.
pub fn Score.beats(self, other: Score) -> Bool {
  if @delivered != other.delivered { return @delivered > other.delivered }
  if @collected != other.collected { return @collected > other.collected }
  @metres < other.metres
}
