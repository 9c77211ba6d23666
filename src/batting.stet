// Each batter's figures for an innings, and the runs that belong to no batter.
import ./deliveries { Bowling, Delivery, Fall, falls_of }

// Whose line it is. A name that bats again after a dismissal gets a new one.
pub data Turn { name: Text, earlier_outs: Int }

pub type Status = not_out | retired | out(fall: Fall, bowling: Frozen<Bowling>?)

pub data Batter { status: Status, runs: Int = 0, faced: Int = 0, fours: Int = 0, sixes: Int = 0 }

fn Batter.face(edit self, delivery: Delivery) {
  @runs += delivery.runs
  if delivery.call is not :wide { @faced += 1 }  // As scorers do, this counts a no-ball.
  if delivery.runs == 4 { @fours += 1 }
  if delivery.runs == 6 { @sixes += 1 }
}

fn turn_of(name: Str, outs: Map<Text, Int>) -> Turn {
  Turn { name, earlier_outs: outs.get(name) else 0 }
}

// Returns a batter's line, and begins it if it's new. `last` is the innings' last delivery, which
// says how the line reads unless it ends in a dismissal.
fn line_for(edit lines: Map<Turn, Batter>, turn: Turn, last: Delivery) -> edit Batter {
  is_still_in = turn.name == last.striker or turn.name == last.non_striker
  lines.get_or_insert(turn, Batter { status: if is_still_in { :not_out } else { :retired } })
}

// The batters are in the order that they first appear.
pub fn batters_of(deliveries: [Delivery]) -> Map<Turn, Batter> {
  var lines = Map<Turn, Batter>(), outs = Map<Text, Int>(), wickets = 0
  last = deliveries.last() else return lines
  falls = falls_of(deliveries)
  for delivery in deliveries {
    line_for(edit lines, turn_of(delivery.striker, outs), last).face(delivery)
    _ = line_for(edit lines, turn_of(delivery.non_striker, outs), last)
    if delivery.dismissed is some(name) {
      line_for(edit lines, turn_of(name, outs), last).status =
        :out(falls[wickets], delivery.bowling)
      outs.increment(name)
      wickets += 1
    }
  }

  lines
}

pub data Extras {
  byes: Int = 0,
  leg_byes: Int = 0,
  wides: Int = 0,
  no_balls: Int = 0,
  penalties: Int = 0,
}

pub fn extras_of(deliveries: [Delivery]) -> Extras {
  var extras = Extras {}
  for delivery in deliveries {
    match delivery.call {
      :fair => {}
      :bye => extras.byes += delivery.extras
      :leg_bye => extras.leg_byes += delivery.extras
      :wide => extras.wides += delivery.extras
      :no_ball => extras.no_balls += delivery.extras
      :penalty => extras.penalties += delivery.extras
    }
  }

  extras
}
