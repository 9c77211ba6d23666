// The command, which reads a log and prints or saves its picture. Only this module uses ports.
import cli
import file_details
import io
import system
import ./ball_log
import ./best_stands { Limit }
import ./game { Format, Game, Overs, Wickets }
import ./out_file
import ./screen { Chart }

// Draws a cricket match's results screen, as SVG, from a CSV log of its deliveries. The log's
// columns are team, striker, non_striker, runs, extras, call and dismissed. The scorecard, which is
// drawn only when it's named, also reads bowler, how and fielder if they're there.
data Options {
  log: cli.File?,         // the log, if it isn't on standard input
  out: cli.File?,         // save the picture here, and don't print it
  overs: Overs = 20,      // the most overs in an innings
  wickets: Wickets = 10,  // how many wickets end an innings
  // the last innings ended with its last delivery, because nobody was left to bat,
  // as when a batter has retired hurt. It gives no result for rain.
  all_out: Bool,
  charts: List<Chart>,  // draw only this chart, and any others that are named
  best_stands: Limit?,  // show each innings' N biggest partnerships, and the others as one bar
}

Options is cli.Cli { log as "LOG", out as "-o --out", charts as "--chart" }

type Failure = bad_out(Text) | bad_log(Text) | read_failed(Text) | write_failed(Text)

// The picture is saved only if nothing to keep was found there once the whole input had been read,
// since a pipeline may write a log until then. Nothing else changes a file.
claim before io.save_or_print(out, _) {
  if out is some(path) {
    read_log returned _ and after read_log(_) returned _ { reason_to_keep(path) returned none }
  }
}

claim never uses files except [files.read, io.save_or_print]

fn is_stream(path: Path) -> Bool {
  out_file.is_stream_name(path.display())
    or (file_details.metadata(path, follow: false)?.kind == :link
      and out_file.is_stream_name(file_details.link_target(path)))
}

// Returns why the picture can't be written here. Only a regular file has anything to lose.
fn reason_to_keep(path: Path) -> Text? {
  if io.stat(path)?.kind != :file { return none }
  out_file.refusal(io.read(path), () => is_stream(path))
}

fn check_out(options: Options) {
  out = options.out else return
  reason = reason_to_keep(out.path()) catch e { fail Failure.write_failed("{e}") }
  if reason is some(message) { fail Failure.bad_out(message) }
}

fn read_log(options: Options) -> Text {
  bytes = io.reader_or_stdin(options.log?.path()).read_all()
  bytes.into_text() else fail Failure.bad_log("the log isn't UTF-8")
}

fn picture_for(options: Options) -> Text {
  text = read_log(options) catch io.Error(e) { fail Failure.read_failed("{e}") }
  format = Format { overs: options.overs, wickets: options.wickets }
  charts = if options.charts.is_empty() { screen.usual_charts } else { options.charts }
  played = ball_log.read_game(text, format, wants_bowling: charts.has(:scorecard)) catch e {
    fail Failure.bad_log("line {e.line}: {e.problem.message()}")
  }

  screen.draw(Game { ..played, is_nobody_left: options.all_out }, charts, options.best_stands)
}

fn save(picture: Str, options: Options) {
  io.save_or_print(options.out?.path(), add => add(picture)) catch e {
    fail Failure.write_failed("{e}")
  }
}

type Attempt = drawn(picture: Text) | failed(Failure)

fn run(options: Options) {
  // A failure is held back, so that a bad --out is reported ahead of a bad log.
  attempt = Attempt.drawn(picture_for(options)) catch failure { Attempt.failed(failure) }
  check_out(options)
  match attempt {
    :drawn(picture) => save(picture, options)
    :failed(failure) => fail failure
  }
}

fn report_error(exit_code: u8, message: Str) -> u8 {
  io.report(exit_code, "innings: {system.unquoted_line(message)}")
}

fn main() -> u8 {
  options = cli.read<Options>("innings") catch e { return cli.report(e) }
  run(options) catch failure {
    return match failure {
      :bad_out(message) => report_error(2, message)
      :bad_log(message) => report_error(1, message)
      :read_failed(message) => report_error(2, message)
      :write_failed(message) => report_error(3, "the picture wasn't written: {message}")
    }
  }

  0
}
