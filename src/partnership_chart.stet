// Partnerships: a bar for each pair, made of each batter's runs and the extras.
import markup
import ./chart { Scale }
import ./deliveries { falls_of }
import ./direction { isolated }
import ./game { Game, Innings }
import ./markers
import ./names
import ./partnerships { Partnership, partnerships_of }
import ./svg { Block, Font, Point, Rect }
import ./theme { Side, column_width }

// A row has the wicket that ended the partnership on its left, and its total on its right.
const bar_left = 30
const bar_room = column_width - bar_left - 100
const row_height = 42
const name_room = 125

// One part of a bar. Its words are above the bar, in the same color.
data Part { words: Text, runs: Int, color: Text }

fn parts_of(pair: Partnership, side: Side) -> List<Part> {
  var parts = List<Part>()
  batters = [(pair.first, pair.second, side.color), (pair.second, pair.first, side.partner_color)]
  for (share, partner, color) in batters {
    words = "{names.fitted(share.name, partner.name, 13, name_room)} {share.runs}"
    parts.push(Part { words, runs: share.runs, color })
  }

  if pair.extras > 0 {
    words = pair.extras.with_noun("extra")
    parts.push(Part { words, runs: pair.extras, color: theme.extras })
  }

  parts
}

fn bar(pair: Partnership, side: Side, scale: Scale) -> Html {
  parts = parts_of(pair, side)
  var shapes: List<Html> = [
    svg.colored_text(bar_left, 12, parts.map(part => (part.words, part.color))),
    svg.line(Point { x: bar_left, y: 26 }, Point { x: bar_left + bar_room, y: 26 }, theme.grid),
  ]

  // Edges are rounded, and not widths, so that the parts fill the whole bar.
  var runs = 0
  for part in parts {
    left = scale.pixels(runs)
    runs += part.runs
    area = Rect { x: bar_left + left, y: 19, width: scale.pixels(runs) - left, height: 14 }
    shapes.push(svg.rect(area, part.color))
  }

  total = if pair.dismissed is none { "{runs}*" } else { "{runs}" }
  total_font = Font { size: 17, color: theme.ink, anchor: :end, is_bold: true }
  shapes.push(svg.text(column_width - 46, 32, total, total_font))
  shapes.push(svg.text(column_width - 40, 31, "({pair.balls})"))
  title = "{isolated(pair.first.name)} and {isolated(pair.second.name)}: {runs.with_noun("run")}"
  svg.group("partnership", title, shapes)
}

fn rows(game: Game, innings: Innings, side: Side, scale: Scale) -> Block {
  falls = falls_of(innings.deliveries)
  var blocks = List<Block>(), wickets = 0
  for pair in partnerships_of(innings.deliveries) {
    var shapes: List<Html> = [bar(pair, side, scale)]
    if pair.dismissed is not none {
      shapes.push(
        markers.marker(Point { x: markers.radius + 1, y: 26 }, falls[wickets], side, :red)
      )
      wickets += 1
    }

    blocks.push(Block { height: row_height, shapes })
  }

  chart.under_team(innings.team, game.opponent_of(innings.team), side.color, svg.stacked(blocks, 0))
}

pub fn draw(game: Game) -> Block {
  // Both innings share a scale, so that their bars can be compared.
  var top = 1
  for (innings, _) in game.sides() {
    for pair in partnerships_of(innings.deliveries) { top = max(top, pair.runs()) }
  }

  scale = Scale { top, step: top, length: bar_room }
  columns = game.sides().map(((innings, side)) => rows(game, innings, side, scale))
  legend = [chart.Key { words: "Runs (balls), * unbroken" }, chart.extras_key, chart.wicket_key]
  chart.titled("Partnerships", legend, chart.side_by_side(columns))
}
