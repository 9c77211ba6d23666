// Each batter's figures for an innings, and the runs that belong to no batter.
import ./deliveries {
  Bowling, Delivery, Fall, dismissals, extras_called, falls_of, fell_at, has_call_for_extras,
  total_runs,
}

// Whose line it is. A name that bats again after a dismissal gets a new one.
pub data Turn { name: Text, earlier_outs: Int }

pub type Status = not_out | retired | out(fall: Fall, bowling: Frozen<Bowling>?)

pub data Batter { status: Status, runs: Int = 0, faced: Int = 0, fours: Int = 0, sixes: Int = 0 }

fn Batter.face(edit self, delivery: Delivery) {
  @runs += delivery.runs
  if delivery.call is not :wide { @faced += 1 }  // As scorers do, this counts a no-ball.
  if delivery.runs == 4 { @fours += 1 }
  if delivery.runs == 6 { @sixes += 1 }
}

fn turn_of(name: Str, outs: Map<Text, Int>) -> Turn {
  Turn { name, earlier_outs: outs.get(name) else 0 }
}

// Returns a batter's line, and begins it if it's new. `last` is the innings' last delivery, which
// says how the line reads unless it ends in a dismissal.
fn line_for(edit lines: Map<Turn, Batter>, turn: Turn, last: Delivery) -> edit Batter {
  is_still_in = turn.name == last.striker or turn.name == last.non_striker
  lines.get_or_insert(turn, Batter { status: if is_still_in { :not_out } else { :retired } })
}

spec fn times_out(name: Str, deliveries: [Delivery]) -> Int {
  deliveries.count(delivery => delivery.dismissed == name)
}

// The deliveries on which this batter was the striker.
spec fn bowled_to(turn: Turn, deliveries: [Delivery]) -> [Delivery] {
  last = deliveries.last() else return []
  earlier = deliveries[..deliveries.size - 1]
  if last.striker == turn.name and times_out(turn.name, earlier) == turn.earlier_outs {
    bowled_to(turn, earlier) + [last]
  } else {
    bowled_to(turn, earlier)
  }
}

spec fn are_figures_of(batter: Batter, own: [Delivery]) -> Bool {
  batter.runs == own.sum(delivery => delivery.runs)
    and batter.faced == own.count(delivery => delivery.call is not :wide)
    and batter.fours == own.count(delivery => delivery.runs == 4)
    and batter.sixes == own.count(delivery => delivery.runs == 6)
}

// If the delivery at `at` dismissed a batter, that batter's line has its fall and its bowling.
spec fn shows_dismissal(lines: Map<Turn, Batter>, deliveries: [Delivery], at: Int) -> Bool {
  name = deliveries[at].dismissed else return true
  lines.get(Turn { name, earlier_outs: times_out(name, deliveries[..at]) }) is some(batter)
    and batter.status is :out(fall, bowling)
    and fell_at(fall, deliveries, at)
    and bowling == deliveries[at].bowling
}

// The batters are in the order that they first appear.
pub fn batters_of(deliveries: [Delivery]) -> Map<Turn, Batter> {
  // The batters' runs and the extras add up to the innings.
  claim result.values().sum(batter => batter.runs) + deliveries.sum(delivery => delivery.extras)
    == total_runs(deliveries)

  // Each line has the figures of just its own deliveries.
  claim every turn, batter in result { are_figures_of(batter, bowled_to(turn, deliveries)) }

  // Each dismissal is on its batter's line, and no other line is out.
  claim every at in 0..deliveries.size { shows_dismissal(result, deliveries, at) }
  claim result.values().count(batter => batter.status is :out(_, _)) == dismissals(deliveries)

  // Any other line reads not out just if its batter was in for the last delivery.
  claim every turn, batter in result {
    was_in = deliveries.last() is some(last)
      and (turn.name == last.striker or turn.name == last.non_striker)
    batter.status is :out(_, _) or (batter.status is :not_out) == was_in
  }

  var lines = Map<Turn, Batter>(), outs = Map<Text, Int>(), wickets = 0
  last = deliveries.last() else return lines
  falls = falls_of(deliveries)
  for at, delivery in deliveries {
    invariant wickets == dismissals(deliveries[..at])
    invariant lines.values().count(batter => batter.status is :out(_, _)) == wickets
    invariant lines.values().sum(batter => batter.runs)
        + deliveries[..at].sum(earlier => earlier.extras)
      == total_runs(deliveries[..at])
    invariant every name: Text { (outs.get(name) else 0) == times_out(name, deliveries[..at]) }
    invariant every turn, batter in lines {
      if batter.status is :out(_, _) { turn.earlier_outs < times_out(turn.name, deliveries[..at]) }
    }

    invariant every turn: Turn {
      match lines.get(turn) {
        some(batter) => are_figures_of(batter, bowled_to(turn, deliveries[..at]))
        none => bowled_to(turn, deliveries[..at]).is_empty()
      }
    }

    invariant every earlier in 0..at { shows_dismissal(lines, deliveries, earlier) }

    line_for(edit lines, turn_of(delivery.striker, outs), last).face(delivery)
    _ = line_for(edit lines, turn_of(delivery.non_striker, outs), last)
    if delivery.dismissed is some(name) {
      line_for(edit lines, turn_of(name, outs), last).status =
        :out(falls[wickets], delivery.bowling)
      outs.increment(name)
      wickets += 1
    }
  }

  lines
}

pub data Extras {
  byes: Int = 0,
  leg_byes: Int = 0,
  wides: Int = 0,
  no_balls: Int = 0,
  penalties: Int = 0,
}

pub fn extras_of(deliveries: [Delivery]) -> Extras {
  claim result.byes == extras_called(:bye, deliveries)
  claim result.leg_byes == extras_called(:leg_bye, deliveries)
  claim result.wides == extras_called(:wide, deliveries)
  claim result.no_balls == extras_called(:no_ball, deliveries)
  claim result.penalties == extras_called(:penalty, deliveries)

  // None is lost in the split.
  claim if every delivery in deliveries { has_call_for_extras(delivery) } {
    result.byes + result.leg_byes + result.wides + result.no_balls + result.penalties
      == deliveries.sum(delivery => delivery.extras)
  }

  var extras = Extras {}
  for delivery in deliveries {
    match delivery.call {
      :fair => {}
      :bye => extras.byes += delivery.extras
      :leg_bye => extras.leg_byes += delivery.extras
      :wide => extras.wides += delivery.extras
      :no_ball => extras.no_balls += delivery.extras
      :penalty => extras.penalties += delivery.extras
    }
  }

  extras
}
