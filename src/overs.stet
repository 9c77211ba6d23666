// Splits an innings into overs.
import ./deliveries {
  Delivery, Score, balls_per_over, dismissals, is_score_of, legal_balls, over_after, total_runs,
}

// The deliveries of one over. Each is in the over that the legal balls before it have reached.
pub spec fn bowled_in(over: Int, deliveries: [Delivery]) -> [Delivery] {
  last = deliveries.last() else return []
  earlier = deliveries[..deliveries.size - 1]
  if over_after(earlier) == over {
    bowled_in(over, earlier) + [last]
  } else {
    bowled_in(over, earlier)
  }
}

// Returns what was scored in each over. A wide or a no-ball that follows an over's sixth ball
// begins the next over.
pub fn over_scores(deliveries: [Delivery]) -> List<Score> {
  // The overs add up to the innings.
  claim result.sum(over => over.runs) == total_runs(deliveries)
  claim result.sum(over => over.wickets) == dismissals(deliveries)
  claim result.sum(over => over.balls) == legal_balls(deliveries)

  // Every over has six legal balls, except that the last may have fewer.
  claim every at, over in result {
    over.balls == 6 or (at == result.size - 1 and over.balls < 6)
  }

  // Each over has the score of its own deliveries, and there's one for each that has begun.
  claim every over, score in result { is_score_of(score, bowled_in(over, deliveries)) }
  claim result.size
    == if deliveries.is_empty() { 0 } else { over_after(deliveries[..deliveries.size - 1]) + 1 }

  var overs = List<Score>()
  for at, delivery in deliveries {
    invariant overs.size == if at == 0 { 0 } else { over_after(deliveries[..at - 1]) + 1 }
    invariant if at > 0 {
      legal_balls(deliveries[..at]) == 6 * (overs.size - 1) + overs[overs.size - 1].balls
    }

    invariant every over: Int {
      if over >= overs.size { bowled_in(over, deliveries[..at]).is_empty() }
    }

    invariant every over, score in overs { is_score_of(score, bowled_in(over, deliveries[..at])) }

    if overs.is_empty() or overs[overs.size - 1].balls == balls_per_over { overs.push(Score {}) }
    overs[overs.size - 1].add(delivery)
  }

  overs
}
