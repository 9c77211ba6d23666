// The rate that a chase needs, after each of its legal balls.
import ./deliveries { Delivery, Score, balls_per_over, legal_balls }

// Runs per over, in hundredths. A six from every ball is 36 an over.
pub type Rate = Int where 0 <= it <= 3600

// Returns none once the chase is won, or needs more than a six from each ball that's left.
pub fn required_rate(runs_needed: Int, balls_left: Int) -> Rate? {
  claim (result is not none) == (0 < runs_needed <= 6 * balls_left)

  // It's the exact rate, to the nearest hundredth.
  claim if result is some(rate) {
    2 * (rate * balls_left - 600 * runs_needed).abs() <= balls_left
  }

  if runs_needed <= 0 or runs_needed > 6 * balls_left { return none }
  some((2 * 100 * balls_per_over * runs_needed + balls_left) / (2 * balls_left))
}

pub fn rate_text(rate: Rate) -> Text { "{rate / 100}.{(rate % 100).zero_pad(2)}" }

// Returns the score at the start and just after each legal ball, so a wide or a no-ball goes with
// the ball that's bowled in its place.
pub fn scores_by_ball(deliveries: [Delivery]) -> List<Score> {
  claim result.size == legal_balls(deliveries) + 1
  claim every balls, score in result { score.balls == balls }

  var score = Score {}
  var scores: List<Score> = [score]
  for delivery in deliveries {
    score.add(delivery)
    if delivery.call.is_legal { scores.push(score) }
  }

  scores
}

pub fn required_rates(scores: [Score], target: Int, total_balls: Int) -> List<Rate?> {
  scores.map(score => required_rate(target - score.runs, total_balls - score.balls))
}
