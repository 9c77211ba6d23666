// Lays out the results screen, as a column of cards.
import ./best_stands { Limit }
import ./chase_chart
import ./direction { isolated }
import ./game { Game }
import ./over_chart
import ./partnership_chart
import ./scoreboard
import ./scorecard
import ./svg { Block, Rect }
import ./theme { chart_width }

const margin = 16
const padding = 24

fn card(content: Block) -> Block {
  area = Rect { x: 0, y: 0, width: chart_width + 2 * padding, height: content.height + 2 * padding }
  Block {
    height: area.height,
    shapes: [svg.rect(area, theme.card, radius: 14), svg.moved(padding, padding, content.shapes)],
  }
}

pub type Chart = score | chase | overs | partnerships | scorecard

// These are drawn when no chart is named.
pub const usual_charts: List<Chart> = [:score, :chase, :overs, :partnerships]

fn Chart.draw(self, game: Game, best_stands: Limit?) -> Block {
  match self {
    :score => scoreboard.draw(game)
    :chase => chase_chart.draw(game)
    :overs => over_chart.draw(game)
    :partnerships => partnership_chart.draw(game, best_stands)
    :scorecard => scorecard.draw(game)
  }
}

pub fn draw(game: Game, charts: [Chart], best_stands: Limit? = none) -> Text {
  // The scorecard goes below the others, which keep their order.
  in_order = charts.sorted_by(chart => chart is :scorecard)
  cards = svg.stacked(in_order.map(chart => card(chart.draw(game, best_stands))), margin)
  page = Block {
    height: cards.height + 2 * margin,
    shapes: [svg.moved(margin, margin, cards.shapes)],
  }

  title = game.headline(team => isolated(team))
  svg.document(title, chart_width + 2 * (padding + margin), page)
}
