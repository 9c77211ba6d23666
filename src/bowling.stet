// Each bowler's figures for an innings.
import ./deliveries { Delivery, balls_per_over }

pub data Bowler { balls: Int = 0, maidens: Int = 0, runs: Int = 0, wickets: Int = 0 }

fn runs_charged(delivery: Delivery) -> Int {
  match delivery.call {
    :wide | :no_ball => delivery.runs + delivery.extras
    :fair | :bye | :leg_bye | :penalty => delivery.runs
  }
}

fn is_maiden(over: [Delivery], bowler: Str) -> Bool {
  over.all(delivery => delivery.bowling?.bowler == bowler and runs_charged(delivery) == 0)
}

// The bowlers are in the order that they first bowl. There are none if the log doesn't name them.
pub fn bowlers_of(deliveries: [Delivery]) -> Map<Text, Bowler> {
  var bowlers = Map<Text, Bowler>(), balls = 0, over_start = 0
  for at, delivery in deliveries {
    if delivery.call.is_legal { balls += 1 }
    ends_over = delivery.call.is_legal and balls % balls_per_over == 0
    if delivery.bowling is some(bowling) {
      edit bowler = bowlers.get_or_insert(bowling.bowler, Bowler {})
      bowler.runs += runs_charged(delivery)
      if delivery.call.is_legal { bowler.balls += 1 }
      if bowling.how is some(how) and how.is_bowlers_wicket() { bowler.wickets += 1 }
      if ends_over and is_maiden(deliveries[over_start..at + 1], bowling.bowler) {
        bowler.maidens += 1
      }
    }

    if ends_over { over_start = at + 1 }
  }

  bowlers
}
