// The command, which reads a log and prints or saves its picture. Only this module uses ports.
import cli
import io
import system
import ./ball_log
import ./game { Format, Overs, Wickets }
import ./screen { Chart }

// Draws a cricket match's results screen, as SVG, from a CSV log of its deliveries. The log's
// columns are team, striker, non_striker, runs, extras, call and dismissed.
data Options {
  log: cli.File?,         // the log, if it isn't on standard input
  out: cli.File?,         // save the picture here, and don't print it
  overs: Overs = 20,      // the most overs in an innings
  wickets: Wickets = 10,  // how many wickets end an innings
  charts: List<Chart>,    // draw only this chart, and any others that are named
}

Options is cli.Cli { log as "LOG", out as "-o --out", charts as "--chart" }

type Failure = bad_log(Text) | read_failed(Text) | write_failed(Text)

// The log is a file if it's named, or if standard input is redirected from one.
fn open_log(options: Options) -> io.File? {
  if options.log is some(log) { io.open(log.path()) } else { io.open_stdin() }
}

fn is_saved_over(log: io.File, out: Path) -> Bool {
  target = io.stat(out) catch e { fail Failure.write_failed("{e}") }
  target is some(stat) and stat.is_same_file(log.stat())
}

fn read_log(options: Options) -> Text {
  file = open_log(options)
  if file is some(log) and options.out is some(out) and is_saved_over(log, out.path()) {
    fail Failure.read_failed("--out is the log")
  }

  bytes = if file is some(log) { log.read_all() } else { io.read_stdin() }
  bytes.into_text() else fail Failure.bad_log("the log isn't UTF-8")
}

fn run(options: Options) {
  text = read_log(options) catch io.Error(e) { fail Failure.read_failed("{e}") }
  format = Format { overs: options.overs, wickets: options.wickets }
  played = ball_log.read_game(text, format) catch e {
    fail Failure.bad_log("line {e.line}: {e.problem.message()}")
  }

  picture = screen.draw(played, if options.charts.is_empty() { Chart.all } else { options.charts })
  io.save_or_print(options.out?.path(), add => add(picture)) catch e {
    fail Failure.write_failed("{e}")
  }
}

fn report_error(exit_code: u8, message: Str) -> u8 {
  io.report(exit_code, "innings: {system.unquoted_line(message)}")
}

fn main() -> u8 {
  options = cli.read<Options>("innings") catch e { return cli.report(e) }
  run(options) catch failure {
    return match failure {
      :bad_log(message) => report_error(1, message)
      :read_failed(message) => report_error(2, message)
      :write_failed(message) => report_error(3, "the picture wasn't written: {message}")
    }
  }

  0
}
