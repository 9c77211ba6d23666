// The top of the screen, with the result and each team's score.
import markup
import ./figures { overs_without_point_zero, runs_for_wickets }
import ./game { Game, Innings }
import ./names
import ./svg { Block, Font, Rect }
import ./theme { Side, chart_width, column_width, second_column }

fn team_score(game: Game, innings: Innings, side: Side) -> List<Html> {
  score = innings.score()
  total = runs_for_wickets(score)
  total_font = Font { size: 48, color: side.color, anchor: :end, is_bold: true }
  room = column_width - 40 - svg.text_width(total, total_font.size)
  team = names.fitted(innings.team, game.opponent_of(innings.team), 24, room)
  overs = "{overs_without_point_zero(score.balls)} of {game.format.overs.with_noun("over")}"
  details = "{overs} · {score.extras.with_noun("extra")}"
  [
    svg.rect(Rect { x: 0, y: 0, width: 6, height: 54 }, side.color, radius: 3),
    svg.text(20, 24, team, Font { size: 24, color: theme.ink, is_bold: true }),
    svg.text(20, 48, details, Font { size: 15 }),
    svg.text(column_width, 44, total, total_font),
  ]
}

pub fn draw(game: Game) -> Block {
  font = Font { size: 30, color: theme.ink, anchor: :middle, is_bold: true }
  headline =
    game.headline(team => names.fitted(team, game.opponent_of(team), font.size, chart_width / 2))
  var shapes: List<Html> = [
    svg.text(chart_width / 2, 26, headline, font),
    svg.moved(0, 54, team_score(game, game.first, :first)),
  ]
  if game.chase is some(chase) {
    shapes.push(svg.moved(second_column, 54, team_score(game, chase, :chase)))
  }

  Block { height: 108, shapes }
}
