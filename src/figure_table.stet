// A table with words on the left and columns of figures on the right. Each column is as wide as its
// figures need, and the words get the room that's left.
import markup
import ./svg { Block, Font, Point, Rect }
import ./theme { chart_width }

pub const row_height = 30
pub const baseline = 20
pub const font_size = 15
pub const gap = 20

// Words begin here, which leaves room for a wicket's marker.
pub const indent = 30

const min_column_width = 60

// `edges` has the left edge of each column, and then the right edge of the last.
pub type Table { headings: List<Text>, main_heading: Text, edges: List<Int> }

// The figures under `main_heading` stand out from the others.
pub fn Table.new(headings: [Text], main_heading: Str, rows: [List<Text>]) -> Table {
  var edges: List<Int> = [chart_width]
  for at in reverse 0..headings.size {
    var width = min_column_width
    for row in rows { width = max(width, gap + svg.text_width(row[at], font_size)) }
    edges.insert(0, edges[0] - width)
  }

  Table { headings, main_heading, edges }
}

// The room for words, from `indent` on.
pub fn Table.room(self) -> Int { @edges[0] - indent }

// Paints over the rest of a row. Widths are only estimates, and some scripts run far wider, so this
// is what keeps a name from showing through whatever is drawn next.
pub fn cleared_from(x: Int) -> Html {
  svg.rect(Rect { x, y: 1, width: chart_width - x, height: row_height - 1 }, theme.card)
}

pub fn Table.header(self, title: Str) -> Block {
  var shapes: List<Html> = [svg.text(indent, baseline, title)]
  for at, heading in @headings {
    shapes.push(svg.text(@edges[at + 1], baseline, heading, Font { anchor: :end }))
  }

  Block { height: row_height, shapes: [svg.group("headings", title, shapes)] }
}

// A blank figure is left out.
pub fn Table.figures(self, row: [Text]) -> Html {
  var shapes = List<Html>()
  for at, figure in row {
    is_main = @headings[at] == @main_heading
    color = if is_main { theme.ink } else { theme.muted }
    font = Font { size: font_size, color, anchor: :end, is_bold: is_main }
    if not figure.is_empty() {
      shapes.push(svg.text(@edges[at + 1], baseline, figure, font))
    }
  }

  Html.join(shapes)
}

// The figures of a row that has names in it, which have to be drawn first.
pub fn Table.figures_over_names(self, row: [Text]) -> Html {
  Html.join([cleared_from(@edges[0]), @figures(row)])
}

pub fn label(words: Str) -> Html {
  svg.text(indent, baseline, words, Font { size: font_size, color: theme.ink })
}

// Puts a row under a rule. The title is shown as a tooltip.
pub fn row(class: Str, title: Str, shapes: [Html]) -> Block {
  rule = svg.line(Point { x: 0, y: 0 }, Point { x: chart_width, y: 0 }, theme.grid)
  Block { height: row_height, shapes: [rule, svg.group(class, title, shapes)] }
}
