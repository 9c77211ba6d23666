// What the chase chart says about each turning point: a lettered band, and a caption below.
import markup
import ./deliveries { Delivery, Score, balls_per_over, dismissals, legal_balls, total_runs }
import ./game { Game, is_open }
import ./names
import ./required_rate { Rate, is_rate_for, rate_text, required_rates, stages_of, up_to_ball }
import ./svg { Block, Font, Point, Rect }
import ./theme { Side, chart_width }
import ./turning_points {
  Stretch, is_fairly_left, longest_stretch, max_turning_points, turning_points,
}

const letters: [Str; max_turning_points] = ["A", "B", "C"]
const badge_size = 22
const caption_gap = 14
const caption_width = (chart_width + caption_gap) / max_turning_points - caption_gap
const caption_height = 104

pub data Swing { stretch: Stretch, before: Rate, after: Rate, runs: Int, wickets: Int }

// A rising rate favors the team that batted first.
fn Swing.favors(self) -> Side {
  if @after > @before { :first } else { :chase }
}

// `rates` has the required rate after each number of legal balls, and `swings` is in order of play.
pub data Story { rates: List<Rate?> = [], swings: List<Swing> = [] }

spec fn are_rates_of(rates: [Rate?], game: Game, chase: [Delivery]) -> Bool {
  target = total_runs(game.first.deliveries) + 1
  rates.size == legal_balls(chase) + 1 and every ball, rate in rates {
    so_far = up_to_ball(ball, chase)
    is_nobody_left = game.is_nobody_left and so_far.size == chase.size
    if dismissals(so_far) < game.format.wickets and not is_nobody_left {
      is_rate_for(rate, target - total_runs(so_far), 6 * game.format.overs - ball)
    } else {
      rate is none
    }
  }
}

spec fn is_true_of(swing: Swing, rates: [Rate?], chase: [Delivery]) -> Bool {
  before = up_to_ball(swing.stretch.from, chase)
  after = up_to_ball(swing.stretch.to, chase)
  0 <= swing.stretch.from < swing.stretch.to < rates.size
    and rates[swing.stretch.from] == swing.before
    and rates[swing.stretch.to] == swing.after
    and swing.before != swing.after
    and swing.runs == total_runs(after) - total_runs(before)
    and swing.wickets == dismissals(after) - dismissals(before)
}

pub fn story_of(game: Game) -> Story {
  // The rates are the ones that the log gives, at the start and after each legal ball.
  claim match game.chase {
    some(chase) => are_rates_of(result.rates, game, chase.deliveries)
    none => result.rates.is_empty() and result.swings.is_empty()
  }

  // No rate is shown, and so no swing is told, once the match is over.
  claim if game.chase is some(chase) {
    every ball, rate in result.rates {
      if rate is not none {
        is_open(game.format, [game.first], up_to_ball(ball, chase.deliveries))
      }
    }
  }

  // So a chase that has a result has no rate after its last delivery, however it came to an end.
  claim if game.chase is some(chase) and game.outcome() is not :chasing(_, _) {
    every ball, rate in result.rates {
      if rate is not none {
        up_to_ball(ball, chase.deliveries).size < chase.deliveries.size
      }
    }
  }

  // The swings that are told are the ones that were picked from those rates.
  spec longest = longest_stretch(game.format)
  claim if game.chase is not none {
    is_permutation(result.swings.map(swing => swing.stretch), turning_points(result.rates, longest))
  }

  // Each has the rates at its two ends, and the runs and wickets between them.
  claim if game.chase is some(chase) {
    every swing in result.swings { is_true_of(swing, result.rates, chase.deliveries) }
  }

  // Each ends before the next begins, so they're in order of play and share no ball.
  claim every i in 0..result.swings.size {
    every j in 0..i { result.swings[j].stretch.to <= result.swings[i].stretch.from }
  }

  // No bigger swing goes untold for the sake of a smaller one.
  claim every from: Int {
    every to: Int {
      is_fairly_left(result.rates, longest, result.swings.map(swing => swing.stretch), from, to)
    }
  }

  chase = game.chase else return Story {}
  stages = stages_of(chase.deliveries)
  rates = required_rates(game, stages)
  prove every ball in 0..rates.size {
    so_far = up_to_ball(ball, chase.deliveries)
    so_far.size < chase.deliveries.size or so_far == chase.deliveries
  }

  stretches = turning_points(rates, longest_stretch(game.format))

  // The picks don't overlap and none is empty, so sorting by their starts puts them end to end.
  prove every i in 0..stretches.size {
    every j in 0..i {
      stretches[j].to <= stretches[i].from or stretches[i].to <= stretches[j].from
    }
  }

  in_order = stretches.sorted_by(stretch => stretch.from)
  prove every stretch in in_order { stretch.from < stretch.to }

  swings = in_order.map(stretch => Swing {
    stretch,
    before: rates[stretch.from] else panic("a turning point begins with a rate"),
    after: rates[stretch.to] else panic("a turning point ends with a rate"),
    runs: stages[stretch.to].score.runs - stages[stretch.from].score.runs,
    wickets: stages[stretch.to].score.wickets - stages[stretch.from].score.wickets,
  })

  prove swings.map(swing => swing.stretch) == in_order
  Story { rates, swings }
}

// Names a ball as commentary does, so that the first is 0.1 and the sixth is 0.6.
fn ball_name(number: Int) -> Text {
  "{(number - 1) / balls_per_over}.{(number - 1) % balls_per_over + 1}"
}

fn Swing.when(self) -> Text {
  (first, last) = (ball_name(@stretch.from + 1), ball_name(@stretch.to))
  if first == last { "Ball {last}" } else { "Overs {first} to {last}" }
}

fn Swing.rate_change(self) -> Text {
  verb = if @after > @before { "rose" } else { "fell" }
  "Required rate {verb} from {rate_text(@before)} to {rate_text(@after)}"
}

fn Swing.play(self) -> Text {
  balls = (@stretch.to - @stretch.from).with_noun("ball")
  wickets = if @wickets == 0 { "" } else { " and {@wickets.with_noun("wicket")}" }
  "{@runs.with_noun("run")}{wickets} from {balls}"
}

fn badge(center: Point, letter: Str, side: Side) -> Html {
  half = badge_size / 2
  area = Rect { x: center.x - half, y: center.y - half, width: badge_size, height: badge_size }
  font = Font { size: 14, color: theme.background, anchor: :middle, is_bold: true }
  Html.join([svg.rect(area, side.color, radius: 5), svg.text(center.x, center.y + 5, letter, font)])
}

// Shades each swing from `top` to `bottom`, with its letter below. `x_of` places a count of balls.
pub fn bands(swings: [Swing], top: Int, bottom: Int, x_of: fn(Int) -> Int) -> Html {
  var shapes = List<Html>(), leftmost = 0
  for at, swing in swings {
    (left, right) = (x_of(swing.stretch.from), x_of(swing.stretch.to))
    area = Rect { x: left, y: top, width: right - left, height: bottom - top }

    // Letters move aside when their bands are too narrow to keep them apart.
    rightmost = chart_width + badge_size / 2 - (swings.size - at) * (badge_size + 2)
    x = min(max((left + right) / 2, leftmost), rightmost)
    leftmost = x + badge_size + 2
    shapes.push(svg.group("turning-point", swing.when(), [
      svg.tint(area, swing.favors().color),
      badge(Point { x, y: bottom + badge_size / 2 + 2 }, letters[at], swing.favors()),
    ]))
  }

  Html.join(shapes)
}

fn caption(swing: Swing, letter: Str, team: Str) -> List<Html> {
  side = swing.favors()
  sign = if swing.after > swing.before { "+" } else { "−" }
  change = "{sign}{rate_text((swing.after - swing.before).abs())}"
  area = Rect { x: 0, y: 0, width: caption_width, height: caption_height }
  [
    svg.rect(area, theme.background, radius: 10),
    badge(Point { x: 25, y: 24 }, letter, side),
    svg.text(46, 29, swing.when(), Font { size: 15, color: theme.ink, is_bold: true }),
    svg.text(caption_width - 14, 32, change, Font {
      size: 22,
      color: side.color,
      anchor: :end,
      is_bold: true,
    }),
    svg.text(14, 55, swing.rate_change(), Font { size: 14, color: theme.ink }),
    svg.text(14, 73, swing.play()),
    svg.text(14, 91, "Swing to {team}", Font { color: side.color }),
  ]
}

pub fn captions(swings: [Swing], first_team: Str, chasing_team: Str) -> Block {
  if swings.is_empty() {
    note = svg.text(chart_width / 2, 12, "No turning points", Font { size: 14, anchor: :middle })
    return Block { height: 16, shapes: [note] }
  }

  var shapes = List<Html>()
  for at, swing in swings {
    (favored, other) = match swing.favors() {
      :first => (first_team, chasing_team)
      :chase => (chasing_team, first_team)
    }

    team = names.fitted(favored, other, 13, caption_width - 90)
    shapes.push(svg.moved(at * (caption_width + caption_gap), 0, caption(swing, letters[at], team)))
  }

  Block { height: caption_height, shapes }
}
