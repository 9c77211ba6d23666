// Wicket markers. Dismissals often share a spot, as in a hat-trick or when both teams lose a wicket
// at the same score, so a marker rises until it's clear of the others.
import markup
import ./deliveries { Fall }
import ./direction { isolated }
import ./figures { runs_for_wickets }
import ./svg { Block, Font, Point }
import ./theme { Side }

pub const radius = 9

// Centers are at least this far apart, across or down, which leaves room for the outlines.
pub const spacing = 2 * radius + 3

// A dismissal, and the point on a chart that it belongs to.
pub data Pin { point: Point, fall: Fall, side: Side }

spec fn are_apart(a: Point, b: Point) -> Bool {
  (a.x - b.x).abs() > 2 * radius + 2 or (a.y - b.y).abs() > 2 * radius + 2
}

// Returns the center of each pin's marker, which is at least `lift` above its point.
fn place(pins: [Pin], lift: Int) -> List<Point> {
  claim result.size == pins.size
  claim every at, center in result {
    center.x == pins[at].point.x and center.y <= pins[at].point.y - lift
  }

  claim every i in 0..result.size {
    every j in 0..i { are_apart(result[i], result[j]) }
  }

  var centers = List<Point>()
  for pin in pins {
    var center = Point { x: pin.point.x, y: pin.point.y - lift }
    while centers.first_where(other => touches(other, center)) is some(other) {
      center.y = other.y - spacing
    }

    centers.push(center)
  }

  centers
}

fn touches(a: Point, b: Point) -> Bool {
  (a.x - b.x).abs() < spacing and (a.y - b.y).abs() < spacing
}

// Returns how far a chart has to move down for all of its markers to be below y = 0.
fn headroom(centers: [Point]) -> Int {
  claim result >= 0 and every center in centers { center.y + result > radius }

  var room = 0
  for center in centers { room = max(room, radius + 1 - center.y) }
  room
}

// Red stands out best, but where both teams share a plot, a marker has to show whose it is.
pub type Fill = red | team

pub fn marker(center: Point, fall: Fall, side: Side, fill: Fill) -> Html {
  (color, outline, ink) = match fill {
    :red => (theme.wicket, side.color, theme.ink)
    :team => (side.color, theme.background, theme.background)
  }

  font = Font { size: 11, color: ink, anchor: :middle, is_bold: true }
  disc = svg.circle(center, radius, color, outline)
  number = svg.text(center.x, center.y + 4, "{fall.score.wickets}", font)
  title = "{isolated(fall.batter)} out, {runs_for_wickets(fall.score)}"
  svg.group("wicket", title, [disc, number])
}

// Draws the markers over a chart, which grows at the top if they need the room.
pub fn pinned(chart: Block, pins: [Pin], lift: Int, fill: Fill = :red) -> Block {
  centers = place(pins, lift)
  var shapes = copy chart.shapes
  for at, pin in pins {
    shapes.push(svg.line(pin.point, centers[at], pin.side.color))
  }

  // The markers come last, so that nothing covers one.
  for at, pin in pins { shapes.push(marker(centers[at], pin.fall, pin.side, fill)) }

  svg.lowered(Block { height: chart.height, shapes }, headroom(centers))
}
