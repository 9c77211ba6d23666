// What the charts have in common: scales, grids, headings and columns.
import markup
import ./names
import ./svg { Block, Font, Point, Rect }
import ./theme { chart_width, second_column }

// The room to the left of a plot, for the numbers on its axis.
pub const gutter = 44

// Maps the values from 0 to `top` onto `length` pixels, with a tick at each `step`.
pub data Scale { top: Int, step: Int, length: Int } where top >= 1, step >= 1

pub fn Scale.pixels(self, value: Int) -> Int { (2 * value * @length + @top) / (2 * @top) }

// Returns the smallest of 1, 2, 5, 10, 20, … that reaches `top` in this many ticks.
pub fn round_step(top: Int, max_ticks: Int) -> Int {
  var power = 1
  loop {
    for step in [power, 2 * power, 5 * power] {
      if step * max_ticks >= top { return step }
    }

    power *= 10
  }
}

// Returns a scale that ends at the first tick to hold `largest`.
pub fn scale_for(largest: Int, max_ticks: Int, length: Int) -> Scale {
  step = round_step(largest, max_ticks)
  Scale { top: max(largest, 1).round_up(step), step, length }
}

// Draws a numbered line at each tick, from the baseline up.
pub fn grid(scale: Scale, baseline: Int, right: Int) -> Html {
  var shapes = List<Html>()
  for value in 0..=scale.top by scale.step {
    y = baseline - scale.pixels(value)
    color = if value == 0 { theme.muted } else { theme.grid }
    shapes.push(svg.line(Point { x: gutter, y }, Point { x: right, y }, color))
    shapes.push(svg.text(gutter - 10, y + 4, "{value}", Font { size: 12, anchor: :end }))
  }

  Html.join(shapes)
}

// An entry in a legend. One with no color is only a note.
pub data Key { words: Text, color: Text? = none, is_round: Bool = false }

pub const extras_key = Key { words: "Extras", color: theme.extras }
pub const wicket_key = Key { words: "Wicket", color: theme.wicket, is_round: true }

// Puts a title and a legend above a chart.
pub fn titled(title: Str, legend: [Key], body: Block) -> Block {
  var shapes: List<Html> = [
    svg.text(0, 16, title, Font { size: 20, color: theme.ink, is_bold: true }),
  ]
  var x = chart_width
  for key in reverse legend {
    x -= svg.text_width(key.words, svg.usual_size) + 18
    if key.color is some(color) {
      swatch = Rect { x, y: 4, width: 12, height: 12 }
      shapes.push(svg.rect(swatch, color, radius: if key.is_round { 6 } else { 2 }))
    }

    shapes.push(svg.text(x + 18, 15, key.words))
    x -= 14
  }

  svg.stacked([Block { height: 20, shapes }, body], 16)
}

// Puts a team's name above its part of a chart.
pub fn under_team(team: Str, opponent: Str, color: Str, body: Block) -> Block {
  name = names.fitted(team, opponent, 15, theme.column_width - 40)
  label = svg.text(0, 13, name, Font { size: 15, color, is_bold: true })
  svg.stacked([Block { height: 16, shapes: [label] }, body], 8)
}

// Puts a block for each innings in a column of its own.
pub fn side_by_side(blocks: [Block]) -> Block {
  var shapes = List<Html>(), height = 0
  for at, block in blocks {
    shapes.push(svg.moved(at * second_column, 0, block.shapes))
    height = max(height, block.height)
  }

  Block { height, shapes }
}
