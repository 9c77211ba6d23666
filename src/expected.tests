// Whole pictures for tests to compare with, byte for byte. Each layout is written out here once, so
// a test gives only its own words and sizes. This shares nothing with the code that draws them.

// Each team's color, its second batter's color, and where its column begins.
const sides: List<(Text, Text, Int)> = [("#45b5f5", "#8f86ff", 0), ("#ffb627", "#f57a3d", 580)]

fn moved(x: Int, y: Int, shapes: Str) -> Text {
  "<g transform='translate({x} {y})'>\n{shapes}</g>\n"
}

// A screen with one card, whose chart is this high.
fn screen(title: Str, height: Int, chart: Str) -> Text {
  card = "<rect x='0' y='0' width='1168' height='{height + 48}' rx='14' fill='#142336'/>\n"
  """
    <svg xmlns='http://www.w3.org/2000/svg' width='1200' height='{height + 80}' viewBox='0 0 1200 {height + 80}' font-family='Helvetica, Arial, sans-serif'>
    <title>{title}</title>
    <rect x='0' y='0' width='1200' height='{height + 80}' rx='0' fill='#0b1624'/>
    {moved(16, 16, moved(0, 0, card + moved(24, 24, chart)))}</svg>

    """
}

// Each team has its name, its score, and the line about its overs and extras.
pub fn scoreboard(headline: Str, teams: [(Text, Text, Text)]) -> Text {
  var chart = "<text x='560' y='26' font-size='30' font-weight='700' fill='#f3f6fa' text-anchor='middle'>{headline}</text>\n"
  for at, (team, score, details) in teams {
    (color, _, left) = sides[at]
    shapes = """
      <rect x='0' y='0' width='6' height='54' rx='3' fill='{color}'/>
      <text x='20' y='24' font-size='24' font-weight='700' fill='#f3f6fa' text-anchor='start'>{team}</text>
      <text x='20' y='48' font-size='15' font-weight='400' fill='#9db0c6' text-anchor='start'>{details}</text>
      <text x='540' y='44' font-size='48' font-weight='700' fill='{color}' text-anchor='end'>{score}</text>

      """
    chart.add(moved(left, 54, shapes))
  }

  screen(headline, 108, chart)
}

pub data Bar {
  tooltip: Text,
  parts: List<(Text, Int)>,  // Each has its words, and its width in pixels.
  total: Text,
  balls: Int,
  wicket: Text? = none,  // This is the marker's tooltip, which ends with its number.
}

fn bar_row(bar: Bar, color: Str, partner_color: Str) -> Text {
  var phrases = List<Text>(), rects = "", left = 30
  for at, (words, width) in bar.parts {
    fill = [color, partner_color, "#dde5ee"][at]
    phrases.push("<tspan fill='{fill}'>{words}</tspan>")
    rects.add("<rect x='{left}' y='19' width='{width}' height='14' rx='0' fill='{fill}'/>\n")
    left += width
  }

  row = """
    <g class='partnership'><title>{bar.tooltip}</title>
    <text x='30' y='12' font-size='13' fill='#9db0c6'>{phrases.join(" · ")}</text>
    <line x1='30' y1='26' x2='440' y2='26' stroke='#273a52'/>
    {rects}<text x='494' y='32' font-size='17' font-weight='700' fill='#f3f6fa' text-anchor='end'>{bar.total}</text>
    <text x='500' y='31' font-size='13' font-weight='400' fill='#9db0c6' text-anchor='start'>({bar.balls})</text>
    </g>

    """
  wicket = bar.wicket else return row
  """
    {row}<g class='wicket'><title>{wicket}</title>
    <circle cx='10' cy='26' r='9' fill='#d92b45' stroke='{color}' stroke-width='2'/>
    <text x='10' y='30' font-size='11' font-weight='700' fill='#f3f6fa' text-anchor='middle'>{wicket.cut('/').1 else ""}</text>
    </g>

    """
}

const partnerships_heading = """
  <text x='0' y='16' font-size='20' font-weight='700' fill='#f3f6fa' text-anchor='start'>Partnerships</text>
  <rect x='1056' y='4' width='12' height='12' rx='6' fill='#d92b45'/>
  <text x='1074' y='15' font-size='13' font-weight='400' fill='#9db0c6' text-anchor='start'>Wicket</text>
  <rect x='981' y='4' width='12' height='12' rx='2' fill='#dde5ee'/>
  <text x='999' y='15' font-size='13' font-weight='400' fill='#9db0c6' text-anchor='start'>Extras</text>
  <text x='805' y='15' font-size='13' font-weight='400' fill='#9db0c6' text-anchor='start'>Runs (balls), * unbroken</text>

  """

// Each team has its name and its bars.
pub fn partnerships(title: Str, teams: [(Text, List<Bar>)]) -> Text {
  var columns = "", most_bars = 0
  for at, (team, bars) in teams {
    (color, partner_color, left) = sides[at]
    name = "<text x='0' y='13' font-size='15' font-weight='700' fill='{color}' text-anchor='start'>{team}</text>\n"
    var rows = ""
    for row, bar in bars {
      rows.add(moved(0, 42 * row, bar_row(bar, color, partner_color)))
    }

    columns.add(moved(left, 0, moved(0, 0, name) + moved(0, 24, rows)))
    most_bars = max(most_bars, bars.size)
  }

  screen(title, 60 + 42 * most_bars, moved(0, 0, partnerships_heading) + moved(0, 36, columns))
}
