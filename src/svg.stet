// Shapes and text, in whole pixels. They're styled by attributes and not by CSS, which the SVG
// renderers in game engines often lack.
import markup
import unicode
import ./theme

pub data Point { x: Int, y: Int }
pub data Rect { x: Int, y: Int, width: Int, height: Int }

// A drawing whose top is at y = 0.
pub data Block { height: Int, shapes: List<Html> }

pub type Anchor = start | middle | end

// The size of text that's given no other. Measure such text at this size.
pub const usual_size = 13

pub data Font {
  size: Int = usual_size,
  color: Str = theme.muted,
  anchor: Anchor = :start,
  is_bold: Bool = false,
}

pub fn text(x: Int, y: Int, words: Str, font: Font = Font {}) -> Html {
  weight = if font.is_bold { 700 } else { 400 }
  "<text x='{x}' y='{y}' font-size='{font.size}' font-weight='{weight}' fill='{font.color}' text-anchor='{font.anchor.name}'>{words}</text>\n"
}

pub const phrase_separator = " · "

// Sets phrases on one line at the usual size, each in its own color.
pub fn colored_text(x: Int, y: Int, phrases: [(Text, Text)]) -> Html {
  var spans = List<Html>()
  for at, (words, color) in phrases {
    if at > 0 { spans.push("{phrase_separator}") }
    spans.push("<tspan fill='{color}'>{words}</tspan>")
  }

  "<text x='{x}' y='{y}' font-size='{usual_size}' fill='{theme.muted}'>{spans}</text>\n"
}

pub fn rect(area: Rect, color: Str, radius: Int = 0) -> Html {
  "<rect x='{area.x}' y='{area.y}' width='{area.width}' height='{area.height}' rx='{radius}' fill='{color}'/>\n"
}

// A see-through rectangle. It's a polygon, whose edge shows even with no width, as a rect's
// doesn't.
pub fn tint(area: Rect, color: Str) -> Html {
  (right, bottom) = (area.x + area.width, area.y + area.height)
  corners = "{area.x},{area.y} {right},{area.y} {right},{bottom} {area.x},{bottom}"
  "<polygon points='{corners}' fill='{color}' fill-opacity='0.14' stroke='{color}' stroke-opacity='0.4'/>\n"
}

pub fn line(from: Point, to: Point, color: Str) -> Html {
  "<line x1='{from.x}' y1='{from.y}' x2='{to.x}' y2='{to.y}' stroke='{color}'/>\n"
}

pub fn dashed_line(from: Point, to: Point, color: Str) -> Html {
  "<line x1='{from.x}' y1='{from.y}' x2='{to.x}' y2='{to.y}' stroke='{color}' stroke-dasharray='6 5'/>\n"
}

// A single point is drawn as a dot, since a viewer paints no line for it.
pub fn polyline(points: [Point], color: Str, width: Int) -> Html {
  if points is [only] { return circle(only, width, color, color) }

  route = points.map(point => "{point.x},{point.y}").join(" ")
  "<polyline points='{route}' fill='none' stroke='{color}' stroke-width='{width}' stroke-linejoin='round' stroke-linecap='round'/>\n"
}

pub fn circle(center: Point, radius: Int, color: Str, outline: Str) -> Html {
  "<circle cx='{center.x}' cy='{center.y}' r='{radius}' fill='{color}' stroke='{outline}' stroke-width='2'/>\n"
}

// The title is shown as a tooltip.
pub fn group(class: Str, title: Str, shapes: [Html]) -> Html {
  "<g class='{class}'><title>{title}</title>\n{Html.join(shapes)}</g>\n"
}

pub fn moved(x: Int, y: Int, shapes: [Html]) -> Html {
  offset = "translate({x} {y})"
  "<g transform='{offset}'>\n{Html.join(shapes)}</g>\n"
}

pub fn lowered(block: Block, drop: Int) -> Block {
  Block { height: block.height + drop, shapes: [moved(0, drop, block.shapes)] }
}

// Puts each block below the one before it.
pub fn stacked(blocks: [Block], gap: Int) -> Block {
  var shapes = List<Html>(), height = 0
  for at, block in blocks {
    if at > 0 { height += gap }
    shapes.push(moved(0, height, block.shapes))
    height += block.height
  }

  Block { height, shapes }
}

pub fn document(title: Str, width: Int, content: Block) -> Text {
  view = "0 0 {width} {content.height}"
  background = rect(Rect { x: 0, y: 0, width, height: content.height }, theme.background)
  picture: Html = """
    <svg xmlns='http://www.w3.org/2000/svg' width='{width}' height='{content.height}' viewBox='{view}' font-family='Helvetica, Arial, sans-serif'>
    <title>{title}</title>
    {background}{content.shapes}</svg>
    """
  picture.xml() + "\n"
}

// Estimates a character's width, as a percentage of the font's size. It errs on the wide side,
// since the viewer chooses the font.
fn char_width(c: Char) -> Int {
  match c {
    'M' | 'W' | 'm' | 'w' | '@' | '%' | '…' => 100
    'A'..='Z' | '&' => 76
    ' ' | '.' | ',' | 'i' | 'j' | 'l' | 'f' | 'r' | 't' | '(' | ')' => 36
    '!'..='~' => 60
    else => 72 * unicode.char_width(c)
  }
}

pub fn text_width(words: Str, size: Int) -> Int {
  (words.char_list().sum(c => char_width(c)) * size).ceil_div(100)
}
