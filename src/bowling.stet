// Each bowler's figures for an innings.
import ./deliveries {
  Delivery, balls_per_over, extras_called, has_call_for_extras, legal_balls, over_after, total_runs,
}
import ./overs { bowled_in }

pub data Bowler { balls: Int = 0, maidens: Int = 0, runs: Int = 0, wickets: Int = 0 }

fn runs_charged(delivery: Delivery) -> Int {
  match delivery.call {
    :wide | :no_ball => delivery.runs + delivery.extras
    :fair | :bye | :leg_bye | :penalty => delivery.runs
  }
}

fn is_maiden(over: [Delivery], bowler: Str) -> Bool {
  over.all(delivery => delivery.bowling?.bowler == bowler and runs_charged(delivery) == 0)
}

spec fn is_by(name: Str, delivery: Delivery) -> Bool {
  delivery.bowling is some(bowling) and bowling.bowler == name
}

spec fn conceded(delivery: Delivery) -> Int {
  delivery.runs + if delivery.call is :wide | :no_ball { delivery.extras } else { 0 }
}

spec fn takes_wicket(delivery: Delivery) -> Bool {
  delivery.bowling is some(bowling)
    and bowling.how is some(:bowled | :caught(_) | :lbw | :stumped(_) | :hit_wicket)
}

spec fn are_figures_of(bowler: Bowler, name: Str, deliveries: [Delivery]) -> Bool {
  bowler.balls == deliveries.count(
    delivery => is_by(name, delivery) and delivery.call is not :wide | :no_ball
  )
    and bowler.runs
      == deliveries.sum(delivery => if is_by(name, delivery) { conceded(delivery) } else { 0 })
    and bowler.wickets
      == deliveries.count(delivery => is_by(name, delivery) and takes_wicket(delivery))
}

// Counts a bowler's maidens, each at the ball that completes it.
spec fn maidens_by(name: Str, deliveries: [Delivery]) -> Int {
  if deliveries.is_empty() { return 0 }
  earlier = deliveries[..deliveries.size - 1]
  over = bowled_in(over_after(earlier), deliveries)
  completes_maiden = over_after(deliveries) > over_after(earlier)
    and every delivery in over { is_by(name, delivery) and conceded(delivery) == 0 }
  maidens_by(name, earlier) + if completes_maiden { 1 } else { 0 }
}

spec fn adds_up(bowlers: Map<Text, Bowler>, deliveries: [Delivery]) -> Bool {
  uncharged = extras_called(:bye, deliveries)
    + extras_called(:leg_bye, deliveries)
    + extras_called(:penalty, deliveries)
  bowlers.values().sum(bowler => bowler.runs) + uncharged == total_runs(deliveries)
    and bowlers.values().sum(bowler => bowler.balls) == legal_balls(deliveries)
}

// The bowlers are in the order that they first bowl. There are none if the log doesn't name them.
pub fn bowlers_of(deliveries: [Delivery]) -> Map<Text, Bowler> {
  // With the extras that nobody is charged, the bowlers' runs add up to the innings. So do their
  // balls.
  claim if every delivery in deliveries {
    delivery.bowling is not none and has_call_for_extras(delivery)
  } {
    adds_up(result, deliveries)
  }

  // Just those who bowled are listed, each with the figures of their own deliveries.
  claim every name: Text {
    result.has(name) == deliveries.any(delivery => is_by(name, delivery))
  }

  claim every name, bowler in result { are_figures_of(bowler, name, deliveries) }
  claim every name, bowler in result { bowler.maidens == maidens_by(name, deliveries) }

  var bowlers = Map<Text, Bowler>(), balls = 0, over_start = 0
  for at, delivery in deliveries {
    invariant balls == legal_balls(deliveries[..at])
    invariant if every earlier in deliveries {
      earlier.bowling is not none and has_call_for_extras(earlier)
    } {
      adds_up(bowlers, deliveries[..at])
    }

    invariant 0 <= over_start <= at
    invariant bowled_in(balls / 6, deliveries[..at]) == deliveries[over_start..at]
    invariant every over: Int {
      if over > balls / 6 { bowled_in(over, deliveries[..at]).is_empty() }
    }

    invariant every name: Text {
      bowlers.has(name) == deliveries[..at].any(earlier => is_by(name, earlier))
    }

    invariant every name: Text {
      are_figures_of(bowlers.get(name) else Bowler {}, name, deliveries[..at])
    }

    invariant every name: Text {
      (bowlers.get(name)?.maidens else 0) == maidens_by(name, deliveries[..at])
    }

    if delivery.call.is_legal { balls += 1 }
    ends_over = delivery.call.is_legal and balls % balls_per_over == 0
    if delivery.bowling is some(bowling) {
      edit bowler = bowlers.get_or_insert(bowling.bowler, Bowler {})
      bowler.runs += runs_charged(delivery)
      if delivery.call.is_legal { bowler.balls += 1 }
      if bowling.how is some(how) and how.is_bowlers_wicket() { bowler.wickets += 1 }
      if ends_over and is_maiden(deliveries[over_start..at + 1], bowling.bowler) {
        bowler.maidens += 1
      }
    }

    if ends_over { over_start = at + 1 }
  }

  bowlers
}
