// What happened on one delivery, and the score that a run of deliveries adds up to.

pub const balls_per_over = 6

// The runs of one kind from one delivery. The limit is far above any real score.
pub type Runs = Int where 0 <= it <= 999

// Why a delivery has extras.
pub table Call | word: Str | is_legal: Bool {
  fair         | ""        | true
  wide         | "wide"    | false
  no_ball      | "no-ball" | false
  bye          | "bye"     | true
  leg_bye      | "leg-bye" | true
  penalty      | "penalty" | true
}

// How a batter was dismissed.
pub type How =
  | bowled
  | caught(fielder: Text)
  | lbw
  | stumped(fielder: Text)
  | hit_wicket
  | run_out(fielder: Text?)
  | other

pub fn How.is_bowlers_wicket(self) -> Bool {
  match self {
    :bowled | :caught(_) | :lbw | :stumped(_) | :hit_wicket => true
    :run_out(_) | :other => false
  }
}

// The fielding side's part in a delivery. There's a `how` if it dismissed a batter.
pub data Bowling { bowler: Text, how: How? = none }

pub data Delivery {
  striker: Text,
  non_striker: Text,
  runs: Runs = 0,  // These are off the bat, and belong to the striker.
  extras: Runs = 0,
  call: Call = :fair,
  dismissed: Text? = none,

  // This is read only for the scorecard, so it's behind a pointer, which the other charts hardly
  // pay for.
  bowling: Frozen<Bowling>? = none,
}

// These restate the spec for claims, and share nothing with the code that they check.
pub spec fn total_runs(deliveries: [Delivery]) -> Int {
  deliveries.sum(delivery => delivery.runs + delivery.extras)
}

pub spec fn legal_balls(deliveries: [Delivery]) -> Int {
  deliveries.count(delivery => delivery.call is not :wide | :no_ball)
}

pub spec fn dismissals(deliveries: [Delivery]) -> Int {
  deliveries.count(delivery => delivery.dismissed is not none)
}

pub spec fn extras_called(call: Call, deliveries: [Delivery]) -> Int {
  deliveries.sum(delivery => if delivery.call == call { delivery.extras } else { 0 })
}

// A log is refused unless this is so.
pub spec fn has_call_for_extras(delivery: Delivery) -> Bool {
  delivery.call is not :fair or delivery.extras == 0
}

// The over that the next delivery will be in, counting from 0.
pub spec fn over_after(deliveries: [Delivery]) -> Int { legal_balls(deliveries) / 6 }

pub spec fn is_score_of(score: Score, deliveries: [Delivery]) -> Bool {
  score.runs == total_runs(deliveries)
    and score.extras == deliveries.sum(delivery => delivery.extras)
    and score.wickets == dismissals(deliveries)
    and score.balls == legal_balls(deliveries)
}

pub data Score { runs: Int = 0, extras: Int = 0, wickets: Int = 0, balls: Int = 0 }

// `runs` includes the extras, and `balls` counts only the legal ones.
pub fn Score.add(edit self, delivery: Delivery) {
  @runs += delivery.runs + delivery.extras
  @extras += delivery.extras
  if delivery.dismissed is not none { @wickets += 1 }
  if delivery.call.is_legal { @balls += 1 }
}

pub fn score_of(deliveries: [Delivery]) -> Score {
  claim is_score_of(result, deliveries)

  var score = Score {}
  for delivery in deliveries { score.add(delivery) }
  score
}

// A fall of wicket. `over` counts from 0, and `score` includes the delivery that took it.
pub data Fall { batter: Text, over: Int, score: Score }

// The delivery at `at` is the one that took this wicket.
pub spec fn fell_at(fall: Fall, deliveries: [Delivery], at: Int) -> Bool {
  deliveries[at].dismissed == fall.batter
    and fall.over == over_after(deliveries[..at])
    and is_score_of(fall.score, deliveries[..at + 1])
}

pub fn falls_of(deliveries: [Delivery]) -> List<Fall> {
  claim result.size == dismissals(deliveries)

  // Each dismissal has its own fall, in order of play, with its batter, its over and its score.
  claim every at, delivery in deliveries {
    if delivery.dismissed is not none {
      result.get(dismissals(deliveries[..at])) is some(fall) and fell_at(fall, deliveries, at)
    }
  }

  var falls = List<Fall>(), score = Score {}
  for delivery in deliveries {
    over = score.balls / balls_per_over
    score.add(delivery)
    if delivery.dismissed is some(batter) { falls.push(Fall { batter, over, score }) }
  }

  falls
}
