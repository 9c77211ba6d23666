// How cricket's figures are rounded and written, on every chart.
import ./deliveries { Score, balls_per_over }

// Writes a score as "6/2".
pub fn runs_for_wickets(score: Score) -> Text { "{score.runs}/{score.wickets}" }

// Writes 15 balls as "2.3", and 24 as "4.0".
pub fn overs_with_point_zero(balls: Int) -> Text {
  "{balls / balls_per_over}.{balls % balls_per_over}"
}

// Writes 15 balls as "2.3", but 24 as "4".
pub fn overs_without_point_zero(balls: Int) -> Text {
  overs_with_point_zero(balls).trim_suffix(".0")
}

// Names a ball as commentary does, so that the first is 0.1 and the sixth is 0.6.
pub fn ball_name(number: Int) -> Text {
  "{(number - 1) / balls_per_over}.{(number - 1) % balls_per_over + 1}"
}

// Returns the runs for every `per` balls, in hundredths.
pub fn rate_in_hundredths(runs: Int, balls: Int, per: Int) -> Int? {
  // It's the nearest, with halves rounded up, and there's one if there's a ball to divide by.
  claim match result {
    some(rounded) => if runs >= 0 and per >= 0 {
      -balls < 2 * (rounded * balls - 100 * per * runs) <= balls
    }
    none => balls <= 0
  }

  if balls <= 0 { return none }
  some((2 * 100 * per * runs + balls) / (2 * balls))
}

// Writes 905 hundredths as "9.05".
pub fn rate_text(hundredths: Int) -> Text { "{hundredths / 100}.{(hundredths % 100).zero_pad(2)}" }
