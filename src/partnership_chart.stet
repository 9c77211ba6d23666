// Partnerships: a bar for each pair, made of each batter's runs and the extras. If only the best
// get one, the others share a last bar.
import markup
import ./best_stands { Limit, Others, Stands, stands_of }
import ./chart { Scale }
import ./deliveries { Delivery, Fall, falls_of }
import ./direction { isolated }
import ./game { Game }
import ./markers
import ./names
import ./partnerships { Partnership }
import ./svg { Block, Font, Point, Rect }
import ./theme { Side, column_width }

// Across a row are the wicket that ended the partnership, its bar, its total and then its balls.
// The words above the bar may run to the column's edge.
const marker_x = markers.radius + 1
const bar_left = 30
const figures_width = 100
const bar_room = column_width - bar_left - figures_width
const balls_x = column_width - 40
const total_right = balls_x - 6
const line_room = column_width - bar_left

// Down a row are the words and then the track, on which the bar, the wicket and the figures are
// centered.
const words_baseline = 12
const track_y = 26
const bar_height = 14
const total_baseline = track_y + 6
const balls_baseline = track_y + 5
const row_height = 42

// The others' markers are level with their words, and their bar is thinner, to stay clear of them.
// Their row is shorter, so that the chart shrinks even if there's just one other partnership.
const others_marker_y = words_baseline - 4
const others_bar_height = 10
const others_row_height = 36

// A partnership that has its own bar, and the wicket that ended it.
data Row { pair: Partnership, fall: Fall? }

// What's shown for one innings. `other_falls` has the wickets that ended the other partnerships.
data Column { rows: List<Row> = [], others: Others, other_falls: List<Fall> = [] }

fn column_of(deliveries: [Delivery], limit: Limit?) -> Column {
  Stands { pairs, is_chosen, others } = stands_of(deliveries, limit)
  var column = Column { others }, falls_to_come = falls_of(deliveries).reversed()
  for at, pair in take pairs {
    fall: Fall? = pair.dismissed.map(_ => {
      falls_to_come.pop() else panic("each dismissal ends a partnership of its own")
    })

    if is_chosen[at] {
      column.rows.push(Row { pair, fall })
    } else if fall is some(other_fall) {
      column.other_falls.push(other_fall)
    }
  }

  column
}

// The runs of the column's longest bar.
fn Column.most_runs(self) -> Int {
  var most = @others.runs
  for row in @rows { most = max(most, row.pair.runs()) }
  most
}

// One part of a bar. Its words are above the bar, in the same color.
data Part { words: Text, runs: Int, color: Text }

// `shorten` is given a batter's name and their partner's.
fn parts_of(pair: Partnership, side: Side, shorten: fn(Str, Str) -> Text) -> List<Part> {
  var parts = List<Part>()
  batters = [(pair.first, pair.second, side.color), (pair.second, pair.first, side.partner_color)]
  for (share, partner, color) in batters {
    words = "{shorten(share.name, partner.name)} {share.runs}"
    parts.push(Part { words, runs: share.runs, color })
  }

  if pair.extras > 0 {
    words = pair.extras.with_noun("extra")
    parts.push(Part { words, runs: pair.extras, color: theme.extras })
  }

  parts
}

fn width_of(words: Str) -> Int { svg.text_width(words, svg.usual_size) }

fn line_width(parts: [Part]) -> Int {
  width_of(parts.map(part => part.words).join(svg.phrase_separator))
}

// Names are cut only if the whole line wouldn't fit. They then share the room that the figures
// leave, and one that needs less than half gives the rest to the other.
fn fitted_parts(pair: Partnership, side: Side) -> List<Part> {
  whole = parts_of(pair, side, (name, _) => isolated(name))
  if line_width(whole) <= line_room { return whole }

  room = line_room - line_width(parts_of(pair, side, (_, _) => ""))
  shorter = min(width_of(pair.first.name), width_of(pair.second.name))
  name_room = max(room / 2, room - shorter)
  parts_of(pair, side, (name, partner) => names.fitted(name, partner, svg.usual_size, name_room))
}

// The line behind a bar.
fn track() -> Html {
  svg.line(
    Point { x: bar_left, y: track_y },
    Point { x: bar_left + bar_room, y: track_y },
    theme.grid,
  )
}

// The area of a bar, or of one part of it, from these runs to those. Edges are rounded, and not
// widths, so that the parts fill the whole bar.
fn on_track(from: Int, to: Int, height: Int, scale: Scale) -> Rect {
  (left, right) = (scale.pixels(from), scale.pixels(to))
  Rect { x: bar_left + left, y: track_y - height / 2, width: right - left, height }
}

fn figures(total: Str, balls: Int) -> List<Html> {
  total_font = Font { size: 17, color: theme.ink, anchor: :end, is_bold: true }
  [
    svg.text(total_right, total_baseline, total, total_font),
    svg.text(balls_x, balls_baseline, "({balls})"),
  ]
}

fn bar(pair: Partnership, side: Side, scale: Scale) -> Html {
  parts = fitted_parts(pair, side)
  var shapes: List<Html> = [
    svg.colored_text(bar_left, words_baseline, parts.map(part => (part.words, part.color))),
    track(),
  ]

  var runs = 0
  for part in parts {
    shapes.push(svg.rect(on_track(runs, runs + part.runs, bar_height, scale), part.color))
    runs += part.runs
  }

  total = if pair.dismissed is none { "{runs}*" } else { "{runs}" }
  shapes.append(figures(total, pair.balls))
  title = "{isolated(pair.first.name)} and {isolated(pair.second.name)}: {runs.with_noun("run")}"
  svg.group("partnership", title, shapes)
}

fn own_row(row: Row, side: Side, scale: Scale) -> Block {
  var shapes: List<Html> = [bar(row.pair, side, scale)]
  if row.fall is some(fall) {
    shapes.push(markers.marker(Point { x: marker_x, y: track_y }, fall, side, :red))
  }

  Block { height: row_height, shapes }
}

// The markers of the wickets that ended these partnerships are in a line, after the bar's words.
fn others_row(others: Others, falls: [Fall], side: Side, scale: Scale) -> Block {
  words = others.count.with_noun("other partnership")
  area = on_track(0, others.runs, others_bar_height, scale)
  var parts: List<Html> = [
    svg.text(bar_left, words_baseline, words),
    track(),
    svg.rect(area, theme.others),
  ]
  parts.append(figures("{others.runs}", others.balls))

  title = "{words}: {others.runs.with_noun("run")}"
  var shapes: List<Html> = [svg.group("others", title, parts)]
  words_end = bar_left + width_of(words)
  for at, fall in falls {
    center = Point { x: words_end + (at + 1) * markers.spacing, y: others_marker_y }
    shapes.push(markers.marker(center, fall, side, :red))
  }

  Block { height: others_row_height, shapes }
}

fn draw_column(column: Column, side: Side, scale: Scale) -> Block {
  var blocks = column.rows.map(row => own_row(row, side, scale))
  if column.others.count > 0 {
    blocks.push(others_row(column.others, column.other_falls, side, scale))
  }

  svg.stacked(blocks, 0)
}

// With a limit, only that many partnerships in each innings get a bar of their own.
pub fn draw(game: Game, limit: Limit? = none) -> Block {
  sides = game.sides()
  columns = sides.map(((innings, _)) => column_of(innings.deliveries, limit))

  // Both innings share a scale, so that their bars can be compared.
  var top = 1
  for column in columns { top = max(top, column.most_runs()) }
  scale = Scale { top, step: top, length: bar_room }

  var blocks = List<Block>()
  for at, (innings, side) in sides {
    bars = draw_column(columns[at], side, scale)
    blocks.push(chart.under_team(innings.team, game.opponent_of(innings.team), side.color, bars))
  }

  legend = [chart.Key { words: "Runs (balls), * unbroken" }, chart.extras_key, chart.wicket_key]
  chart.titled("Partnerships", legend, chart.side_by_side(blocks))
}
