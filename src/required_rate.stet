// The rate that a chase needs, after each of its legal balls.
import ./deliveries { Delivery, Score, balls_per_over, is_score_of, legal_balls }
import ./figures { rate_in_hundredths }
import ./game { Game }

// Runs per over, in hundredths. A six from every ball is 36 an over.
pub type Rate = Int where 0 <= it <= 3600

// There's a rate only while the chase is in reach, and it's exact to the nearest hundredth.
pub spec fn is_rate_for(rate: Rate?, runs_needed: Int, balls_left: Int) -> Bool {
  is_in_reach = 0 < runs_needed <= 6 * balls_left
  match rate {
    some(hundredths) =>
      is_in_reach and 2 * (hundredths * balls_left - 600 * runs_needed).abs() <= balls_left
    none => not is_in_reach
  }
}

// Returns none once the chase is won, or needs more than a six from each ball that's left.
pub fn required_rate(runs_needed: Int, balls_left: Int) -> Rate? {
  claim is_rate_for(result, runs_needed, balls_left)

  if runs_needed <= 0 or runs_needed > 6 * balls_left { return none }
  rate_in_hundredths(runs_needed, balls_left, per: balls_per_over)
}

// The deliveries up to and including this legal ball, without any wides or no-balls that follow it.
pub spec fn up_to_ball(ball: Int, deliveries: [Delivery]) -> [Delivery] {
  if deliveries.is_empty() { return [] }
  earlier = deliveries[..deliveries.size - 1]
  if legal_balls(earlier) >= ball { up_to_ball(ball, earlier) } else { deliveries }
}

// The chase at its start, or just after a legal ball. It's final if no delivery follows it, not
// even a wide or a no-ball.
pub data Stage { score: Score, is_final: Bool }

// There's a stage for each number of legal balls, so a wide or a no-ball goes with the ball that's
// bowled in its place.
pub fn stages_of(deliveries: [Delivery]) -> List<Stage> {
  claim result.size == legal_balls(deliveries) + 1
  claim every balls, stage in result { stage.score.balls == balls }
  claim every balls, stage in result { is_score_of(stage.score, up_to_ball(balls, deliveries)) }
  claim every balls, stage in result {
    stage.is_final == (up_to_ball(balls, deliveries).size == deliveries.size)
  }

  var score = Score {}
  var stages: List<Stage> = [Stage { score, is_final: deliveries.is_empty() }]
  for at, delivery in deliveries {
    score.add(delivery)
    if delivery.call.is_legal {
      stages.push(Stage { score, is_final: at + 1 == deliveries.size })
    }
  }

  stages
}

// No rate is required of a chase that has ended.
pub fn required_rates(game: Game, stages: [Stage]) -> List<Rate?> {
  (format, target) = (game.format, game.target())
  stages.map(stage => {
    is_nobody_left = game.is_nobody_left and stage.is_final
    match format.ending(stage.score, target, is_nobody_left) {
      none => required_rate(target - stage.score.runs, format.balls() - stage.score.balls)
      some(_) => none
    }
  })
}
