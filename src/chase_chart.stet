// The chase: both teams' scores as they rose, ball by ball, above the rate that was required.
import markup
import ./annotations
import ./chart { Key, Scale, gutter }
import ./deliveries { Score, balls_per_over, falls_of }
import ./direction { isolated }
import ./figures { runs_for_wickets }
import ./game { Game, Innings }
import ./markers { Pin }
import ./names
import ./required_rate { Rate }
import ./story { story_of }
import ./svg { Block, Font, Point }
import ./theme { Side, chart_width }

const plot_height = 320
const baseline = plot_height + 10
const rate_height = 84
const rate_baseline = baseline + 40 + rate_height

// This leaves room for a marker on the last ball.
const right = chart_width - markers.radius - 1

type Plot { balls: Scale, runs: Scale }

fn Plot.x(self, balls: Int) -> Int { gutter + @balls.pixels(balls) }

fn Plot.y(self, runs: Int) -> Int { baseline - @runs.pixels(runs) }

fn Plot.point(self, score: Score) -> Point { Point { x: @x(score.balls), y: @y(score.runs) } }

// A wide or a no-ball takes the line straight up.
fn Plot.score_line(self, innings: Innings, side: Side) -> Html {
  var score = Score {}
  var points: List<Point> = [@point(score)]
  for delivery in innings.deliveries {
    score.add(delivery)
    points.push(@point(score))
  }

  svg.group("score", "{isolated(innings.team)}: {runs_for_wickets(score)}", [
    svg.polyline(points, side.color, 3),
    svg.circle(@point(score), 3, side.color, side.color),
  ])
}

fn Plot.target_line(self, target: Int) -> Html {
  y = @y(target)
  Html.join([
    svg.dashed_line(Point { x: gutter, y }, Point { x: right, y }, theme.ink),
    svg.text(gutter + 8, y + 17, "Target {target}", Font { color: theme.ink, is_bold: true }),
  ])
}

fn Plot.over_numbers(self, y: Int) -> Html {
  var shapes: List<Html> = [svg.text(0, y, "Overs", Font { size: 12 })]
  for balls in 0..=@balls.top by @balls.step {
    shapes.push(svg.text(@x(balls), y, "{balls / balls_per_over}", Font {
      size: 12,
      anchor: :middle,
    }))
  }

  Html.join(shapes)
}

fn plot_for(game: Game) -> Plot {
  highest = max(game.target(), game.chase?.score().runs else 0)
  Plot {
    balls: Scale {
      top: game.format.balls(),
      step: chart.round_step(game.format.overs, 20) * balls_per_over,
      length: right - gutter,
    },
    runs: chart.scale_for(highest, 10, plot_height),
  }
}

// The line breaks wherever the chase is out of reach.
fn Plot.rate_line(self, rates: [Rate?]) -> Html {
  highest = rates.filter_map(rate => rate).max() else 0
  whole_runs = chart.scale_for(highest.ceil_div(100), 4, rate_height)
  hundredths = Scale { ..whole_runs, top: 100 * whole_runs.top }
  var shapes: List<Html> = [
    chart.grid(whole_runs, rate_baseline, right),
    svg.text(gutter + 8, baseline + 31, "Required runs per over (up to 36)", Font {
      color: theme.ink,
      is_bold: true,
    }),
  ]
  var points = List<Point>()
  for balls, known in rates {
    rate = known else continue
    points.push(Point { x: @x(balls), y: rate_baseline - hundredths.pixels(rate) })
    if balls + 1 == rates.size or rates[balls + 1] is none {
      shapes.push(svg.polyline(points, Side.chase.color, 2))
      points.clear()
    }
  }

  Html.join(shapes)
}

pub fn draw(game: Game) -> Block {
  plot = plot_for(game)
  story = story_of(game)
  has_rates = story.rates.any(rate => rate is not none)
  bottom = if has_rates { rate_baseline } else { baseline }
  var shapes: List<Html> = [
    annotations.bands(story.swings, baseline - plot_height, bottom + 30, balls => plot.x(balls)),
    chart.grid(plot.runs, baseline, right),
    plot.over_numbers(bottom + 23),
  ]
  if has_rates { shapes.push(plot.rate_line(story.rates)) }
  if game.has_target() { shapes.push(plot.target_line(game.target())) }

  // Both teams' markers are placed together, since their lines cross.
  var pins = List<Pin>(), legend = List<Key>()
  for (innings, side) in game.sides() {
    shapes.push(plot.score_line(innings, side))
    words = names.fitted(innings.team, game.opponent_of(innings.team), svg.usual_size, 300)
    legend.push(Key { words, color: side.color })
    for fall in falls_of(innings.deliveries) {
      pins.push(Pin { point: plot.point(fall.score), fall, side })
    }
  }

  height = bottom + if story.swings.is_empty() { 30 } else { 54 }
  var parts: List<Block> = [markers.pinned(Block { height, shapes }, pins, 0, :team)]
  if game.chase is some(chase) {
    parts.push(annotations.captions(story.swings, game.first.team, chase.team))
  }

  chart.titled("The chase", [Key { words: "Circles are wickets" }] + legend, svg.stacked(parts, 14))
}
