// Reads a match from CSV that has a row for each delivery.
import csv
import unicode
import ./deliveries {
  Bowling, Call, Delivery, How, Runs, Score, dismissals, has_call_for_extras, is_score_of,
  legal_balls, total_runs,
}
import ./game { Ending, Format, Game, Innings, is_open }

const columns: List<Text> = [
  "team", "striker", "non_striker", "runs", "extras", "call", "dismissed",
]

// A log has all of these or none. Unless they're wanted, they're ignored as any other column is.
const bowling_columns: List<Text> = ["bowler", "how", "fielder"]

pub type Problem =
  | bad_csv(csv.ErrorKind)
  | missing_column(Text)
  | no_deliveries
  | blank(column: Text)
  | bad_number(column: Text)
  | unknown_call
  | extras_without_call
  | call_without_extras
  | runs_without_bat
  | same_batter
  | not_batting
  | unknown_how
  | dismissal_without_how
  | how_without_dismissal
  | fielder_missing
  | fielder_unwanted
  | wicket_of_non_striker
  | wicket_with_runs
  | wicket_with_byes
  | wicket_off_no_ball
  | wicket_off_wide
  | third_innings
  | innings_ended(Ending)

pub fn Problem.message(self) -> Text {
  match self {
    :bad_csv(kind) => "{kind.message()}"
    :missing_column(name) => "the header has no {name} column"
    :no_deliveries => "the log has no deliveries"
    :blank(column) => "{column} is blank"
    :bad_number(column) => "{column} has to be a whole number from 0 to 999"
    :unknown_call => "call has to be wide, no-ball, bye, leg-bye, penalty or blank"
    :extras_without_call => "there are extras, but no call says what kind they are"
    :call_without_extras => "there's a call, so extras has to be at least 1"
    :runs_without_bat => "a wide, a bye or a leg-bye has no runs off the bat, so put them in extras"
    :same_batter => "the striker and the non-striker have the same name"
    :not_batting => "the dismissed batter is neither the striker nor the non-striker"
    :unknown_how =>
      "how has to be bowled, caught, lbw, stumped, hit-wicket, run-out, other or blank"
    :dismissal_without_how => "a batter is dismissed, but how is blank"
    :how_without_dismissal => "how is filled in, but no batter is dismissed"
    :fielder_missing => "caught and stumped need a fielder"
    :fielder_unwanted => "only a batter who's caught, stumped or run out has a fielder"
    :wicket_of_non_striker => "a bowler's wicket can't dismiss the non-striker"
    :wicket_with_runs => "a bowler's wicket can't have runs off the bat"
    :wicket_with_byes => "a bowler's wicket can't have byes or leg-byes"
    :wicket_off_no_ball => "a bowler's wicket can't come off a no-ball"
    :wicket_off_wide => "a bowler's wicket off a wide has to be stumped or hit-wicket"
    :third_innings => "this would begin a third innings"
    :innings_ended(:target_reached) => "the chase has already been won"
    :innings_ended(:all_out) => "the team is already all out (see --wickets)"
    :innings_ended(:out_of_overs) => "the team has already used all of its overs (see --overs)"
  }
}

pub data BadLog { line: Int, problem: Problem }

data Row { headings: [Text], cells: [Text] }

fn cell(row: Row, column: Str) -> Str {
  at = row.headings.find_where(name => name == column) else panic("the header has every column")
  unicode.trim(row.cells[at])
}

fn read_name(row: Row, column: Str) -> Text {
  name = cell(row, column)
  if name.is_empty() { fail Problem.blank(column) }
  name
}

fn read_optional_name(row: Row, column: Str) -> Text? {
  name = cell(row, column)
  if name.is_empty() { none } else { name }
}

fn read_runs(row: Row, column: Str) -> Runs {
  digits = cell(row, column)
  if digits.is_empty() { return 0 }
  number = digits.parse_digits(10) else fail Problem.bad_number(column)
  Runs.of(number) else fail Problem.bad_number(column)
}

// Returns why a delivery can't have happened as it's written.
fn contradiction(delivery: Delivery) -> Problem? {
  if delivery.call is :fair and delivery.extras > 0 { return :extras_without_call }
  if delivery.call is not :fair and delivery.extras == 0 { return :call_without_extras }
  if delivery.call is :wide | :bye | :leg_bye and delivery.runs > 0 { return :runs_without_bat }
  if delivery.striker == delivery.non_striker { return :same_batter }
  name = try delivery.dismissed
  if name == delivery.striker or name == delivery.non_striker { none } else { :not_batting }
}

fn read_how(row: Row) -> How? {
  fielder = read_optional_name(row, "fielder")
  how: How? = match cell(row, "how").lower_ascii() {
    "" => none
    "bowled" => :bowled
    "caught" => :caught(fielder else fail Problem.fielder_missing)
    "lbw" => :lbw
    "stumped" => :stumped(fielder else fail Problem.fielder_missing)
    "hit-wicket" => :hit_wicket
    "run-out" => :run_out(fielder)
    "other" => :other
    else => fail Problem.unknown_how
  }

  if fielder is not none and how is not some(:caught(_) | :stumped(_) | :run_out(_)) {
    fail Problem.fielder_unwanted
  }

  how
}

// Returns why `how` can't be what happened on this delivery.
fn contradiction_of_how(how: How?, delivery: Delivery) -> Problem? {
  if delivery.dismissed is none {
    return if how is none { none } else { :how_without_dismissal }
  }

  way = how else return :dismissal_without_how
  if not way.is_bowlers_wicket() { return none }
  if delivery.dismissed != delivery.striker { return :wicket_of_non_striker }
  if delivery.runs > 0 { return :wicket_with_runs }
  if delivery.call is :bye | :leg_bye { return :wicket_with_byes }
  if delivery.call is :no_ball { return :wicket_off_no_ball }
  if delivery.call is :wide and way is not :stumped(_) | :hit_wicket { return :wicket_off_wide }
  none
}

fn read_bowling(row: Row, delivery: Delivery) -> Bowling {
  bowling = Bowling { bowler: read_name(row, "bowler"), how: read_how(row) }
  if contradiction_of_how(bowling.how, delivery) is some(problem) { fail problem }
  bowling
}

fn read_delivery(row: Row, has_bowling: Bool) -> Delivery {
  // The scorecard's sums rely on this.
  claim if succeeds {
    has_call_for_extras(result) and (result.bowling is not none) == has_bowling
  }

  // No bowler can be credited without a dismissal, and no dismissal lacks its way out.
  claim if succeeds and result.bowling is some(bowling) {
    (bowling.how is none) == (result.dismissed is none)
  }

  // The ball is dead once a bowler has taken a wicket, so the only runs are ones that are awarded.
  claim if succeeds and result.bowling?.how is some(how) and how is not :run_out(_) | :other {
    result.dismissed == result.striker
      and result.runs == 0
      and (result.call is :fair | :penalty
        or (result.call is :wide and how is :stumped(_) | :hit_wicket))
  }

  word = cell(row, "call").lower_ascii()
  var delivery = Delivery {
    striker: read_name(row, "striker"),
    non_striker: read_name(row, "non_striker"),
    runs: read_runs(row, "runs"),
    extras: read_runs(row, "extras"),
    call: Call.all.first_where(call => call.word == word) else fail Problem.unknown_call,
    dismissed: read_optional_name(row, "dismissed"),
  }

  if contradiction(delivery) is some(problem) { fail problem }
  if has_bowling { delivery.bowling = Frozen.of(read_bowling(row, delivery)) }
  delivery
}

// The innings has begun, and was still open when its last delivery was bowled.
spec fn stops_in_time(format: Format, earlier: [Innings], innings: Innings) -> Bool {
  not innings.deliveries.is_empty()
    and is_open(format, earlier, innings.deliveries[..innings.deliveries.size - 1])
}

// The match so far. `score` and `target` are those of the latest innings.
type Scorebook {
  format: Format,
  innings: List<Innings> = [],
  score: Score = Score {},
  target: Int? = none,
}
  claim @innings.size <= 2
  claim if @innings.last() is some(latest) { is_score_of(@score, latest.deliveries) }
  claim match @target {
    some(runs) => @innings.size == 2 and runs == total_runs(@innings[0].deliveries) + 1
    none => @innings.size < 2
  }
  claim every at, innings in @innings { stops_in_time(@format, @innings[..at], innings) }

fn Scorebook.record(edit self, team: Str, take delivery: Delivery) {
  // A delivery is refused only if its innings has ended, or would be a third.
  spec before = old @innings
  claim if before.last() is some(latest) and latest.team == team {
    succeeds == is_open(@format, before[..before.size - 1], latest.deliveries)
  } else {
    succeeds == (before.size < 2)
  }

  // It's added to its team's innings, and no other is lost.
  claim if succeeds {
    @innings[@innings.size - 1].team == team
      and @innings.flat_map(innings => innings.deliveries)
        == before.flat_map(innings => innings.deliveries) + [old delivery]
  }

  if @innings.last()?.team != team {
    if @innings.size == 2 { fail Problem.third_innings }
    if @innings.size == 1 { @target = @score.runs + 1 }
    @innings.push(Innings { team })
    @score = Score {}
  }

  if @format.ending(@score, @target) is some(ending) { fail Problem.innings_ended(ending) }
  @score.add(delivery)
  @innings[@innings.size - 1].deliveries.push(delivery)
}

// Calls `read_on` with the headings, and a reader of the rows below them. Returns none if there's
// no header. csv.named_reader won't do, since it refuses a repeated name even among ignored
// columns.
fn with_header<T: Owned, E>(text: Str, read_on: fn([Text], edit csv.Reader) -> T fails E) -> T? {
  strict = csv.repair(text, ',', csv.Leniency { trim_around_quotes: true })
  var reader = csv.reader(strict, ',')
  if text.is_blank() or not reader.next() { return none }
  headings = reader.row.map(name => unicode.trim(name).lower_ascii())
  read_on(headings, edit reader)
}

// Returns a column that every log has, but these headings lack.
fn missing_column(headings: [Text]) -> Text? { columns.first_where(name => not headings.has(name)) }

// Whether this begins as a log does, even if it has mistakes.
pub fn has_header(text: Str) -> Bool {
  is_whole = with_header(text, (headings, edit _) => missing_column(headings) is none) catch _ {
    return false
  }

  is_whole == true
}

// Each column that's read has to be there just once. If one that every log has is missing, that's
// reported ahead of any other.
fn header_problem(headings: [Text], has_bowling: Bool) -> Problem? {
  wanted = if has_bowling { columns + bowling_columns } else { columns }
  column = try (missing_column(headings)
    else wanted.first_where(name => headings.count(heading => heading == name) != 1))
  if headings.has(column) { :bad_csv(:duplicate_column) } else { :missing_column(column) }
}

fn Scorebook.record_row(edit self, row: Row, has_bowling: Bool) {
  if row.cells.size != row.headings.size { fail Problem.bad_csv(:wrong_cell_count) }
  @record(read_name(row, "team"), read_delivery(row, has_bowling))
}

fn read_scorebook(text: Str, format: Format, wants_bowling: Bool) -> Scorebook {
  var book = Scorebook { format }
  _ = with_header(text, (headings, edit reader) => {
    has_bowling = wants_bowling and bowling_columns.any(column => headings.has(column))
    if header_problem(headings, has_bowling) is some(problem) {
      fail BadLog { line: reader.line, problem }
    }

    while reader.next() {
      book.record_row(Row { headings, cells: reader.row }, has_bowling) catch problem {
        fail BadLog { line: reader.line, problem }
      }
    }
  })

  book
}

pub fn read_game(text: Str, format: Format, wants_bowling: Bool = false) -> Game {
  // No innings goes on past its overs, its wickets or its target.
  claim if succeeds {
    result.format == format
      and stops_in_time(format, [], result.first)
      and if result.chase is some(chase) { stops_in_time(format, [result.first], chase) }
  }

  book = read_scorebook(text, format, wants_bowling) catch csv.ParseError(e) {
    fail BadLog { line: e.line, problem: :bad_csv(e.kind) }
  }

  first = book.innings.first() else fail BadLog { line: 1, problem: :no_deliveries }
  Game { format, first, chase: book.innings.get(1) }
}
