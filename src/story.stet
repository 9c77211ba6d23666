// The story of a chase: the rate that it needed after each ball, and the biggest swings in that
// rate.
import ./deliveries { Delivery, dismissals, legal_balls, total_runs }
import ./game { Game, is_open }
import ./required_rate { Rate, is_rate_for, required_rates, stages_of, up_to_ball }
import ./turning_points { Stretch, is_fairly_left, longest_stretch, turning_points }

// A turning point, with the rates at its two ends and the runs and wickets between them.
pub data Swing { stretch: Stretch, before: Rate, after: Rate, runs: Int, wickets: Int }

// `rates` has the required rate after each number of legal balls, and `swings` is in order of play.
pub data Story { rates: List<Rate?> = [], swings: List<Swing> = [] }

spec fn are_rates_of(rates: [Rate?], game: Game, chase: [Delivery]) -> Bool {
  target = total_runs(game.first.deliveries) + 1
  rates.size == legal_balls(chase) + 1 and every ball, rate in rates {
    so_far = up_to_ball(ball, chase)
    is_nobody_left = game.is_nobody_left and so_far.size == chase.size
    if dismissals(so_far) < game.format.wickets and not is_nobody_left {
      is_rate_for(rate, target - total_runs(so_far), 6 * game.format.overs - ball)
    } else {
      rate is none
    }
  }
}

spec fn is_true_of(swing: Swing, rates: [Rate?], chase: [Delivery]) -> Bool {
  before = up_to_ball(swing.stretch.from, chase)
  after = up_to_ball(swing.stretch.to, chase)
  0 <= swing.stretch.from < swing.stretch.to < rates.size
    and rates[swing.stretch.from] == swing.before
    and rates[swing.stretch.to] == swing.after
    and swing.before != swing.after
    and swing.runs == total_runs(after) - total_runs(before)
    and swing.wickets == dismissals(after) - dismissals(before)
}

pub fn story_of(game: Game) -> Story {
  // The rates are the ones that the log gives, at the start and after each legal ball.
  claim match game.chase {
    some(chase) => are_rates_of(result.rates, game, chase.deliveries)
    none => result.rates.is_empty() and result.swings.is_empty()
  }

  // No rate is shown, and so no swing is told, once the match is over.
  claim if game.chase is some(chase) {
    every ball, rate in result.rates {
      if rate is not none {
        is_open(game.format, [game.first], up_to_ball(ball, chase.deliveries))
      }
    }
  }

  // So a chase that has a result has no rate after its last delivery, however it came to an end.
  claim if game.chase is some(chase) and game.outcome() is not :chasing(_, _) {
    every ball, rate in result.rates {
      if rate is not none {
        up_to_ball(ball, chase.deliveries).size < chase.deliveries.size
      }
    }
  }

  // The swings that are told are the ones that were picked from those rates.
  spec longest = longest_stretch(game.format)
  claim if game.chase is not none {
    is_permutation(result.swings.map(swing => swing.stretch), turning_points(result.rates, longest))
  }

  // Each has the rates at its two ends, and the runs and wickets between them.
  claim if game.chase is some(chase) {
    every swing in result.swings { is_true_of(swing, result.rates, chase.deliveries) }
  }

  // Each ends before the next begins, so they're in order of play and share no ball.
  claim every i in 0..result.swings.size {
    every j in 0..i { result.swings[j].stretch.to <= result.swings[i].stretch.from }
  }

  // No bigger swing goes untold for the sake of a smaller one.
  claim every from: Int {
    every to: Int {
      is_fairly_left(result.rates, longest, result.swings.map(swing => swing.stretch), from, to)
    }
  }

  chase = game.chase else return Story {}
  stages = stages_of(chase.deliveries)
  rates = required_rates(game, stages)
  prove every ball in 0..rates.size {
    so_far = up_to_ball(ball, chase.deliveries)
    so_far.size < chase.deliveries.size or so_far == chase.deliveries
  }

  stretches = turning_points(rates, longest_stretch(game.format))

  // The picks don't overlap and none is empty, so sorting by their starts puts them end to end.
  prove every i in 0..stretches.size {
    every j in 0..i {
      stretches[j].to <= stretches[i].from or stretches[i].to <= stretches[j].from
    }
  }

  in_order = stretches.sorted_by(stretch => stretch.from)
  prove every stretch in in_order { stretch.from < stretch.to }

  swings = in_order.map(stretch => Swing {
    stretch,
    before: rates[stretch.from] else panic("a turning point begins with a rate"),
    after: rates[stretch.to] else panic("a turning point ends with a rate"),
    runs: stages[stretch.to].score.runs - stages[stretch.from].score.runs,
    wickets: stages[stretch.to].score.wickets - stages[stretch.from].score.wickets,
  })

  prove swings.map(swing => swing.stretch) == in_order
  Story { rates, swings }
}
