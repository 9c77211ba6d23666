// The command, which reads a log and prints or saves its picture. Only this module uses ports.
import cli
import io
import system
import ./ball_log
import ./best_stands { Limit }
import ./game { Format, Overs, Wickets }
import ./screen { Chart }

// Draws a cricket match's results screen, as SVG, from a CSV log of its deliveries. The log's
// columns are team, striker, non_striker, runs, extras, call and dismissed. The scorecard, which is
// drawn only when it's named, also reads bowler, how and fielder if they're there.
data Options {
  log: cli.File?,         // the log, if it isn't on standard input
  out: cli.File?,         // save the picture here, and don't print it
  overs: Overs = 20,      // the most overs in an innings
  wickets: Wickets = 10,  // how many wickets end an innings
  charts: List<Chart>,    // draw only this chart, and any others that are named
  best_stands: Limit?,    // show each innings' N biggest partnerships, and the others as one bar
}

Options is cli.Cli { log as "LOG", out as "-o --out", charts as "--chart" }

type Failure = out_is_log | bad_log(Text) | read_failed(Text) | write_failed(Text)

// The picture is saved only where no log was found once the whole input had been read, since a
// pipeline may write one until then. Nothing else changes a file.
claim before io.save_or_print(out, _) {
  if out is some(path) {
    read_log returned _ and after read_log(_) returned _ { holds_log(path) returned false }
  }
}

claim never uses files except [files.read, io.save_or_print]

// A log is known by what it holds, since one that's piped in has no name to compare.
fn holds_log(path: Path) -> Bool {
  io.stat(path)?.kind == :file and ball_log.has_header(io.read(path).utf8_lossy())
}

fn read_log(options: Options) -> Text {
  bytes = io.reader_or_stdin(options.log?.path()).read_all()
  bytes.into_text() else fail Failure.bad_log("the log isn't UTF-8")
}

fn check_out(options: Options) {
  out = options.out else return
  is_log = holds_log(out.path()) catch e { fail Failure.write_failed("{e}") }
  if is_log { fail Failure.out_is_log }
}

fn picture_for(options: Options) -> Text {
  text = read_log(options) catch io.Error(e) { fail Failure.read_failed("{e}") }
  format = Format { overs: options.overs, wickets: options.wickets }
  charts = if options.charts.is_empty() { screen.usual_charts } else { options.charts }
  played = ball_log.read_game(text, format, wants_bowling: charts.has(:scorecard)) catch e {
    fail Failure.bad_log("line {e.line}: {e.problem.message()}")
  }

  screen.draw(played, charts, options.best_stands)
}

fn run(options: Options) {
  picture = picture_for(options) catch failure {
    check_out(options)  // A bad --out is reported ahead of a bad log.
    fail failure
  }

  check_out(options)
  io.save_or_print(options.out?.path(), add => add(picture)) catch e {
    fail Failure.write_failed("{e}")
  }
}

fn report_error(exit_code: u8, message: Str) -> u8 {
  io.report(exit_code, "innings: {system.unquoted_line(message)}")
}

fn main() -> u8 {
  options = cli.read<Options>("innings") catch e { return cli.report(e) }
  run(options) catch failure {
    return match failure {
      :out_is_log => report_error(2, "--out is a log")
      :bad_log(message) => report_error(1, message)
      :read_failed(message) => report_error(2, message)
      :write_failed(message) => report_error(3, "the picture wasn't written: {message}")
    }
  }

  0
}
