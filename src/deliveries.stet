// What happened on one delivery, and the score that a run of deliveries adds up to.

pub const balls_per_over = 6

// The runs of one kind from one delivery. The limit is far above any real score.
pub type Runs = Int where 0 <= it <= 999

// Why a delivery has extras.
pub table Call | word: Str | is_legal: Bool {
  fair         | ""        | true
  wide         | "wide"    | false
  no_ball      | "no-ball" | false
  bye          | "bye"     | true
  leg_bye      | "leg-bye" | true
  penalty      | "penalty" | true
}

pub data Delivery {
  striker: Text,
  non_striker: Text,
  runs: Runs = 0,  // These are off the bat, and belong to the striker.
  extras: Runs = 0,
  call: Call = :fair,
  dismissed: Text? = none,
}

// These three restate the spec for claims, and share nothing with the code that they check.
pub spec fn total_runs(deliveries: [Delivery]) -> Int {
  deliveries.sum(delivery => delivery.runs + delivery.extras)
}

pub spec fn legal_balls(deliveries: [Delivery]) -> Int {
  deliveries.count(delivery => delivery.call is not :wide | :no_ball)
}

pub spec fn dismissals(deliveries: [Delivery]) -> Int {
  deliveries.count(delivery => delivery.dismissed is not none)
}

pub data Score { runs: Int = 0, extras: Int = 0, wickets: Int = 0, balls: Int = 0 }

// `runs` includes the extras, and `balls` counts only the legal ones.
pub fn Score.add(edit self, delivery: Delivery) {
  @runs += delivery.runs + delivery.extras
  @extras += delivery.extras
  if delivery.dismissed is not none { @wickets += 1 }
  if delivery.call.is_legal { @balls += 1 }
}

pub fn score_of(deliveries: [Delivery]) -> Score {
  claim result.runs == total_runs(deliveries)
  claim result.balls == legal_balls(deliveries)
  claim result.wickets == dismissals(deliveries)

  var score = Score {}
  for delivery in deliveries { score.add(delivery) }
  score
}

// Writes a count of balls as a scorer does, so that 15 is "2.3" and 12 is "2".
pub fn overs_text(balls: Int) -> Text {
  overs = balls / balls_per_over
  rest = balls % balls_per_over
  if rest == 0 { "{overs}" } else { "{overs}.{rest}" }
}

// A fall of wicket. `over` counts from 0, and `score` includes the delivery that took it.
pub data Fall { batter: Text, over: Int, score: Score }

pub fn falls_of(deliveries: [Delivery]) -> List<Fall> {
  claim result.size == dismissals(deliveries)

  var falls = List<Fall>(), score = Score {}
  for delivery in deliveries {
    over = score.balls / balls_per_over
    score.add(delivery)
    if delivery.dismissed is some(batter) { falls.push(Fall { batter, over, score }) }
  }

  falls
}

pub fn Fall.label(self) -> Text { "{@batter} out, {@score.runs}/{@score.wickets}" }
