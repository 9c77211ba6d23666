// Runs per over: a bar for each over, with its extras on top and its wickets above it.
import markup
import ./chart { Scale, gutter }
import ./deliveries { Score, falls_of }
import ./game { Game, Innings }
import ./markers { Pin }
import ./overs { over_scores }
import ./svg { Block, Font, Point, Rect }
import ./theme { Side }

const plot_height = 160
const label_height = 16
const baseline = plot_height + label_height
const max_bar_width = 56

// In a longer game, the innings go one above the other, so that the bars stay wide.
const max_overs_side_by_side = 20

// `slots` is the number of overs that the plot has room for.
type Plot { width: Int, slots: Int, runs: Scale }

fn Plot.slot_width(self) -> Int { (@width - gutter) / @slots }

fn Plot.middle(self, over: Int) -> Int {
  gutter + (2 * over + 1) * (@width - gutter) / (2 * @slots)
}

fn Plot.y(self, runs: Int) -> Int { baseline - @runs.pixels(runs) }

fn Plot.has_room_for(self, runs: Int) -> Bool { svg.text_width("{runs}", 12) <= @slot_width() }

fn Plot.bar(self, over: Int, score: Score, side: Side) -> Html {
  width = (@slot_width() * 5 / 6).clamp(1, max_bar_width)
  x = @middle(over) - width / 2
  top = @y(score.runs)
  bat_top = @y(score.runs - score.extras)
  var shapes: List<Html> = [
    svg.rect(Rect { x, y: bat_top, width, height: baseline - bat_top }, side.color),
  ]
  if score.extras > 0 {
    shapes.push(svg.rect(Rect { x, y: top, width, height: bat_top - top }, theme.extras))
  }

  if @has_room_for(score.runs) {
    font = Font { size: 12, color: theme.ink, anchor: :middle }
    shapes.push(svg.text(@middle(over), top - 4, "{score.runs}", font))
  }

  svg.group("over", "Over {over + 1}: {score.runs.with_noun("run")}", shapes)
}

fn Plot.over_numbers(self) -> Html {
  step = chart.round_step(@slots, (@width - gutter) / if @slots < 100 { 24 } else { 40 })
  var shapes = List<Html>()
  for number in step..=@slots by step {
    font = Font { size: 12, anchor: :middle }
    shapes.push(svg.text(@middle(number - 1), baseline + 18, "{number}", font))
  }

  Html.join(shapes)
}

fn Plot.innings(self, innings: Innings, side: Side) -> Block {
  scores = over_scores(innings.deliveries)
  pins = falls_of(innings.deliveries).map(fall => {
    runs = scores[fall.over].runs
    y = @y(runs) - if @has_room_for(runs) { label_height } else { 0 }
    Pin { point: Point { x: @middle(fall.over), y }, fall, side }
  })

  var shapes: List<Html> = [chart.grid(@runs, baseline, @width), @over_numbers()]
  for over, score in scores { shapes.push(@bar(over, score, side)) }
  markers.pinned(Block { height: baseline + 22, shapes }, pins, markers.radius + 3)
}

pub fn draw(game: Game) -> Block {
  // Both innings share a scale, so that their bars can be compared.
  var largest = 0
  for (innings, _) in game.sides() {
    for score in over_scores(innings.deliveries) { largest = max(largest, score.runs) }
  }

  has_columns = game.format.overs <= max_overs_side_by_side and game.chase is not none
  plot = Plot {
    width: if has_columns { theme.column_width } else { theme.chart_width },
    slots: game.format.overs,
    runs: chart.scale_for(largest, 6, plot_height),
  }

  plots = game.sides().map(((innings, side)) => plot.innings(innings, side))

  // Markers can make one plot taller than the other, and baselines have to stay level.
  tallest = plots.map(block => block.height).max() else panic("a game has an innings")
  var parts = List<Block>()
  for at, (innings, side) in game.sides() {
    drop = if has_columns { tallest - plots[at].height } else { 0 }
    level = svg.lowered(plots[at], drop)
    parts.push(chart.under_team(innings.team, game.opponent_of(innings.team), side.color, level))
  }

  body = if has_columns { chart.side_by_side(parts) } else { svg.stacked(parts, 16) }
  chart.titled("Runs per over", [chart.extras_key, chart.wicket_key], body)
}
