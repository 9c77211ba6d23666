// A limited-overs match: when an innings ends, and who has won.
import ./deliveries {
  Delivery, Score, balls_per_over, dismissals, legal_balls, score_of, total_runs,
}
import ./theme { Side }

// A thousand overs is as many bars as fit across the picture.
pub type Overs = Int where 1 <= it <= 1000
pub type Wickets = Int where 1 <= it <= 10

// How long an innings may last.
pub data Format { overs: Overs = 20, wickets: Wickets = 10 }

pub fn Format.balls(self) -> Int { @overs * balls_per_over }

pub type Ending = target_reached | all_out | out_of_overs

// Says why an innings is over, or returns none while it can go on. Only a chase has a target. A
// team is all out when it has lost its last wicket, or has nobody left to bat for another reason.
pub fn Format.ending(self, score: Score, target: Int?, is_nobody_left: Bool = false) -> Ending? {
  if target is some(runs) and score.runs >= runs { return :target_reached }
  if score.wickets >= @wickets or is_nobody_left { return :all_out }
  if score.balls >= @balls() { return :out_of_overs }
  none
}

pub data Innings { team: Text, deliveries: List<Delivery> = [] }

pub fn Innings.score(self) -> Score { score_of(@deliveries) }

// Another delivery can follow these. `earlier` has the first innings if this is the chase.
pub spec fn is_open(format: Format, earlier: [Innings], deliveries: [Delivery]) -> Bool {
  legal_balls(deliveries) < 6 * format.overs
    and dismissals(deliveries) < format.wickets
    and every first in earlier { total_runs(deliveries) <= total_runs(first.deliveries) }
}

pub data Game {
  format: Format,
  first: Innings,
  chase: Innings? = none,

  // Nobody was left to bat after the log's last delivery. The deliveries can't show that when a
  // batter has retired hurt.
  is_nobody_left: Bool = false,
}

pub fn Game.sides(self) -> List<(Innings, Side)> {
  var sides: List<(Innings, Side)> = [(@first, :first)]
  if @chase is some(chase) { sides.push((chase, :chase)) }
  sides
}

// The other team's name, which is blank until the chase begins.
pub fn Game.opponent_of(self, team: Str) -> Str {
  if team == @first.team { @chase?.team else "" } else { @first.team }
}

// A chase can follow an innings that was closed early.
pub fn Game.has_target(self) -> Bool {
  claim result
    == (@chase is not none or @is_nobody_left or not is_open(@format, [], @first.deliveries))

  @chase is not none or @format.ending(@first.score(), none, @is_nobody_left) is not none
}

pub fn Game.target(self) -> Int { @first.score().runs + 1 }

pub type Outcome =
  | no_chase
  | chasing(runs_needed: Int, balls_left: Int)
  | chased(wickets_left: Int)
  | defended(runs: Int)
  | tied

spec fn is_right(outcome: Outcome, game: Game, chase: [Delivery]) -> Bool {
  format = game.format
  lead = total_runs(game.first.deliveries) - total_runs(chase)
  balls = 6 * format.overs - legal_balls(chase)
  can_bat_on = balls > 0 and dismissals(chase) < format.wickets and not game.is_nobody_left
  match outcome {
    :no_chase => false
    :chasing(needed, left) => can_bat_on and lead >= 0 and needed == lead + 1 and left == balls
    :chased(wickets) => lead < 0 and wickets == format.wickets - dismissals(chase[..chase.size - 1])
    :defended(runs) => not can_bat_on and lead > 0 and runs == lead
    :tied => not can_bat_on and lead == 0
  }
}

pub fn Game.outcome(self) -> Outcome {
  claim match @chase {
    some(chase) => is_right(result, self, chase.deliveries)
    none => result is :no_chase
  }

  chase = @chase else return :no_chase
  score = chase.score()
  needed = @target() - score.runs
  match @format.ending(score, @target(), @is_nobody_left) {
    none => :chasing(needed, @format.balls() - score.balls)
    some(:target_reached) => :chased(@format.wickets - wickets_before_last_ball(chase))
    some(:all_out | :out_of_overs) => if needed == 1 { :tied } else { :defended(needed - 1) }
  }
}

// The match is over as the winning run is made, so a wicket on that delivery doesn't narrow the
// win.
fn wickets_before_last_ball(innings: Innings) -> Int {
  score_of(innings.deliveries[..innings.deliveries.size - 1]).wickets
}

// `shorten` fits a team's name to the room that there is for it.
pub fn Game.headline(self, shorten: fn(Str) -> Text) -> Text {
  // A win is announced under the name of the team that made more runs.
  claim if @chase is some(chase) and @outcome() is :chased(_) | :defended(_) {
    winner = if total_runs(chase.deliveries) > total_runs(@first.deliveries) {
      chase.team
    } else {
      @first.team
    }

    result.starts_with("{shorten(winner)} won by ")
  }

  setters = shorten(@first.team)
  chasers = shorten(@chase?.team else "")
  match @outcome() {
    :no_chase => if not @has_target() {
      "{setters} are batting first"
    } else {
      "{setters} set a target of {@target()}"
    }
    :chasing(runs, balls) => {
      "{chasers} need {runs.with_noun("run")} from {balls.with_noun("ball")}"
    }
    :chased(wickets) => "{chasers} won by {wickets.with_noun("wicket")}"
    :defended(runs) => "{setters} won by {runs.with_noun("run")}"
    :tied => "Match tied"
  }
}
