// Splits an innings into overs.
import ./deliveries { Delivery, Score, balls_per_over, dismissals, legal_balls, total_runs }

// Returns what was scored in each over. A wide or a no-ball that follows an over's sixth ball
// begins the next over.
pub fn over_scores(deliveries: [Delivery]) -> List<Score> {
  // The overs add up to the innings.
  claim result.sum(over => over.runs) == total_runs(deliveries)
  claim result.sum(over => over.wickets) == dismissals(deliveries)
  claim result.sum(over => over.balls) == legal_balls(deliveries)

  // Every over has six legal balls, except that the last may have fewer.
  claim every at, over in result {
    over.balls == 6 or (at == result.size - 1 and over.balls < 6)
  }

  var overs = List<Score>()
  for delivery in deliveries {
    if overs.is_empty() or overs[overs.size - 1].balls == balls_per_over { overs.push(Score {}) }
    overs[overs.size - 1].add(delivery)
  }

  overs
}
