// The scorecard, with a batting card and a bowling card for each innings.
import markup
import ./batting { Batter, Status, batters_of, extras_of }
import ./bowling { Bowler, bowlers_of }
import ./chart
import ./deliveries { Bowling, balls_per_over }
import ./direction { isolated }
import ./figure_table { Table, baseline, font_size, gap, indent, label }
import ./figures { overs_with_point_zero, rate_in_hundredths, rate_text, runs_for_wickets }
import ./game { Game, Innings }
import ./markers
import ./names { Roster }
import ./svg { Block, Font, Point }
import ./theme { Side }

const way_out_font = Font {}

fn rate(runs: Int, balls: Int, per: Int) -> Text {
  hundredths = rate_in_hundredths(runs, balls, per) else return "–"
  rate_text(hundredths)
}

// `shorten` fits a name to the room that there is for it.
fn way_out(status: Status, shorten: fn(Str) -> Text) -> Text {
  match status {
    :not_out => "not out"
    :retired => "retired"
    :out(_, some(Bowling { bowler, how: some(how) })) => match how {
      :bowled => "b {shorten(bowler)}"
      :caught(fielder) if fielder == bowler => "c & b {shorten(bowler)}"
      :caught(fielder) => "c {shorten(fielder)} b {shorten(bowler)}"
      :lbw => "lbw b {shorten(bowler)}"
      :stumped(fielder) => "st {shorten(fielder)} b {shorten(bowler)}"
      :hit_wicket => "hit wicket b {shorten(bowler)}"
      :run_out(some(fielder)) => "run out ({shorten(fielder)})"
      :run_out(none) => "run out"
      :other => "out"
    }
    :out(_, _) => "out"
  }
}

const batting_headings: List<Text> = ["Fall", "R", "B", "4s", "6s", "SR"]

fn batting_figures(batter: Batter) -> List<Text> {
  [
    if batter.status is :out(fall, _) { runs_for_wickets(fall.score) } else { "" },
    "{batter.runs}",
    "{batter.faced}",
    "{batter.fours}",
    "{batter.sixes}",
    rate(batter.runs, batter.faced, per: 100),
  ]
}

fn batter_row(name: Str, batter: Batter, side: Side, grid: Table, roster: Roster) -> Block {
  name_room = grid.room() * 3 / 8
  way_out_x = indent + name_room + gap

  // The longest way out has two names.
  others_room = (grid.room() - name_room - gap - svg.text_width("st  b ", way_out_font.size)) / 2
  words = way_out(batter.status, other => roster.fitted(other, way_out_font.size, others_room))
  var shapes: List<Html> = [
    label(roster.fitted(name, font_size, name_room)),
    figure_table.cleared_from(way_out_x - gap / 2),
    svg.text(way_out_x, baseline, words, way_out_font),
    grid.figures_over_names(batting_figures(batter)),
  ]
  if batter.status is :out(fall, _) {
    center = Point { x: markers.radius + 1, y: figure_table.row_height / 2 }
    shapes.push(markers.marker(center, fall, side, :red))
  }

  title = "{isolated(name)} {way_out(batter.status, other => isolated(other))}"
  figure_table.row("batter", title, shapes)
}

fn in_runs_column(figure: Str) -> List<Text> {
  batting_headings.map(heading => if heading == "R" { "{figure}" } else { "" })
}

// A row below the batters, for the whole innings.
fn summary_row(title: Str, details: Str, figures: [Text], grid: Table) -> Block {
  shapes = [label(title), svg.text(indent + 70, baseline, details), grid.figures(figures)]
  figure_table.row(title.lower_ascii(), title, shapes)
}

fn extras_details(innings: Innings) -> Text {
  extras = extras_of(innings.deliveries)
  [
    extras.byes.with_noun("bye"),
    extras.leg_byes.with_noun("leg-bye"),
    extras.wides.with_noun("wide"),
    extras.no_balls.with_noun("no-ball"),
    extras.penalties.with_noun("penalty", "penalties"),
  ].join(" · ")
}

fn batting_card(innings: Innings, side: Side, roster: Roster) -> Block {
  batters = batters_of(innings.deliveries)
  score = innings.score()
  extras = in_runs_column("{score.extras}")
  total = in_runs_column(runs_for_wickets(score))
  figures = batters.map((_, batter) => batting_figures(batter))
  grid = Table(batting_headings, "R", figures + [extras, total])

  var rows: List<Block> = [grid.header("Batter")]
  for turn, batter in batters { rows.push(batter_row(turn.name, batter, side, grid, roster)) }
  rows.push(summary_row("Extras", extras_details(innings), extras, grid))
  rows.push(summary_row("Total", "{overs_with_point_zero(score.balls)} overs", total, grid))
  svg.stacked(rows, 0)
}

const bowling_headings: List<Text> = ["O", "M", "R", "W", "Econ"]

fn bowling_figures(bowler: Bowler) -> List<Text> {
  [
    overs_with_point_zero(bowler.balls),
    "{bowler.maidens}",
    "{bowler.runs}",
    "{bowler.wickets}",
    rate(bowler.runs, bowler.balls, per: balls_per_over),
  ]
}

fn bowling_card(bowlers: Map<Text, Bowler>, roster: Roster) -> Block {
  grid = Table(bowling_headings, "W", bowlers.map((_, bowler) => bowling_figures(bowler)))
  var rows: List<Block> = [grid.header("Bowler")]
  for name, bowler in bowlers {
    shapes = [
      label(roster.fitted(name, font_size, grid.room())),
      grid.figures_over_names(bowling_figures(bowler)),
    ]
    rows.push(figure_table.row("bowler", isolated(name), shapes))
  }

  svg.stacked(rows, 0)
}

fn roster_of(innings: Innings) -> Roster {
  var named = Set<Text>()
  for delivery in innings.deliveries {
    named.add(delivery.striker)
    named.add(delivery.non_striker)
    if delivery.bowling is some(bowling) {
      named.add(bowling.bowler)
      if bowling.how is some(:caught(fielder) | :stumped(fielder) | :run_out(some(fielder))) {
        named.add(fielder)
      }
    }
  }

  Roster(named)
}

fn cards_for(innings: Innings, side: Side) -> Block {
  roster = roster_of(innings)
  var cards: List<Block> = [batting_card(innings, side, roster)]
  bowlers = bowlers_of(innings.deliveries)
  if not bowlers.is_empty() { cards.push(bowling_card(bowlers, roster)) }
  svg.stacked(cards, 12)
}

pub fn draw(game: Game) -> Block {
  parts = game.sides().map(((innings, side)) => {
    cards = cards_for(innings, side)
    chart.under_team(innings.team, game.opponent_of(innings.team), side.color, cards)
  })

  chart.titled("Scorecard", [chart.wicket_key], svg.stacked(parts, 28))
}
