// Draws the chase's turning points: a lettered band on the chart for each, and a caption below.
import markup
import ./figures { ball_name, rate_text }
import ./names
import ./story { Swing }
import ./svg { Block, Font, Point, Rect }
import ./theme { Side, chart_width }
import ./turning_points { max_turning_points }

const letters: [Str; max_turning_points] = ["A", "B", "C"]
const badge_size = 22
const caption_gap = 14
const caption_width = (chart_width + caption_gap) / max_turning_points - caption_gap
const caption_height = 104

// A rising rate favors the team that batted first.
fn side_favored(swing: Swing) -> Side {
  if swing.after > swing.before { :first } else { :chase }
}

fn when_played(swing: Swing) -> Text {
  (first, last) = (ball_name(swing.stretch.from + 1), ball_name(swing.stretch.to))
  if first == last { "Ball {last}" } else { "Overs {first} to {last}" }
}

fn rate_change(swing: Swing) -> Text {
  verb = if swing.after > swing.before { "rose" } else { "fell" }
  "Required rate {verb} from {rate_text(swing.before)} to {rate_text(swing.after)}"
}

fn play_summary(swing: Swing) -> Text {
  balls = (swing.stretch.to - swing.stretch.from).with_noun("ball")
  wickets = if swing.wickets == 0 { "" } else { " and {swing.wickets.with_noun("wicket")}" }
  "{swing.runs.with_noun("run")}{wickets} from {balls}"
}

fn badge(center: Point, letter: Str, side: Side) -> Html {
  half = badge_size / 2
  area = Rect { x: center.x - half, y: center.y - half, width: badge_size, height: badge_size }
  font = Font { size: 14, color: theme.background, anchor: :middle, is_bold: true }
  Html.join([svg.rect(area, side.color, radius: 5), svg.text(center.x, center.y + 5, letter, font)])
}

// Shades each swing from `top` to `bottom`, with its letter below. `x_of` places a count of balls.
pub fn bands(swings: [Swing], top: Int, bottom: Int, x_of: fn(Int) -> Int) -> Html {
  var shapes = List<Html>(), leftmost = 0
  for at, swing in swings {
    (left, right) = (x_of(swing.stretch.from), x_of(swing.stretch.to))
    area = Rect { x: left, y: top, width: right - left, height: bottom - top }

    // Letters move aside when their bands are too narrow to keep them apart.
    rightmost = chart_width + badge_size / 2 - (swings.size - at) * (badge_size + 2)
    x = min(max((left + right) / 2, leftmost), rightmost)
    leftmost = x + badge_size + 2
    shapes.push(svg.group("turning-point", when_played(swing), [
      svg.tint(area, side_favored(swing).color),
      badge(Point { x, y: bottom + badge_size / 2 + 2 }, letters[at], side_favored(swing)),
    ]))
  }

  Html.join(shapes)
}

fn caption(swing: Swing, letter: Str, team: Str) -> List<Html> {
  side = side_favored(swing)
  sign = if swing.after > swing.before { "+" } else { "−" }
  change = "{sign}{rate_text((swing.after - swing.before).abs())}"
  area = Rect { x: 0, y: 0, width: caption_width, height: caption_height }
  [
    svg.rect(area, theme.background, radius: 10),
    badge(Point { x: 25, y: 24 }, letter, side),
    svg.text(46, 29, when_played(swing), Font { size: 15, color: theme.ink, is_bold: true }),
    svg.text(caption_width - 14, 32, change, Font {
      size: 22,
      color: side.color,
      anchor: :end,
      is_bold: true,
    }),
    svg.text(14, 55, rate_change(swing), Font { size: 14, color: theme.ink }),
    svg.text(14, 73, play_summary(swing)),
    svg.text(14, 91, "Swing to {team}", Font { color: side.color }),
  ]
}

pub fn captions(swings: [Swing], first_team: Str, chasing_team: Str) -> Block {
  if swings.is_empty() {
    note = svg.text(chart_width / 2, 12, "No turning points", Font { size: 14, anchor: :middle })
    return Block { height: 16, shapes: [note] }
  }

  var shapes = List<Html>()
  for at, swing in swings {
    (favored, other) = match side_favored(swing) {
      :first => (first_team, chasing_team)
      :chase => (chasing_team, first_team)
    }

    team = names.fitted(favored, other, svg.usual_size, caption_width - 90)
    shapes.push(svg.moved(at * (caption_width + caption_gap), 0, caption(swing, letters[at], team)))
  }

  Block { height: caption_height, shapes }
}
