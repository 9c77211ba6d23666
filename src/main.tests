// These tests run the real main on a simulated machine.
import server/scenarios { CommandResult, read_file, run_command, write_file }

const log = """
  team,striker,non_striker,runs,extras,call,dismissed
  Owls,Ann,Bea,4,0,,
  Owls,Ann,Bea,0,1,wide,Ann
  Owls,Cat,Bea,1,0,,
  Owls,Bea,Cat,0,2,leg-bye,
  Owls,Bea,Cat,6,1,no-ball,
  Owls,Bea,Cat,0,0,,Bea
  Owls,Dot,Cat,2,0,,
  Owls,Dot,Cat,0,0,,
  Foxes,Eve,Fay,0,0,,Eve
  Foxes,Gil,Fay,6,0,,
  Foxes,Gil,Fay,6,0,,
  Foxes,Gil,Fay,6,0,,
  """

fn with_tool(scene: fn()) {
  scenarios.run(main, autostart: false, files: [("log", log)], scene)
}

fn refused(exit_code: u8, message: Str) -> CommandResult {
  CommandResult { exit_code, stderr: "innings: {message}\n" }
}

test "the screen has the result and both scores" with scenarios {
  with_tool(() => {
    picture = run_command("log --overs 1").stdout
    for words in ["Foxes won by 9 wickets", "17/2", "1 of 1 over · 4 extras", "18/1"] {
      expect picture.contains(">{words}</text>")
    }

    expect run_command("log --wickets 3").stdout.contains(">Foxes won by 2 wickets<")
  })
}

test "--chart chooses the cards and their order" with scenarios {
  with_tool(() => {
    titles = ["The chase", "Runs per over", "Partnerships"]
    expect titles.all(title => run_command("log").stdout.contains(title))

    picture = run_command("log --chart partnerships --chart overs").stdout
    expect titles.filter(title => picture.contains(title)) == ["Runs per over", "Partnerships"]
    expect picture.cut_text("Runs per over").0.contains("Partnerships")
    expect run_command("log --chart pie").exit_code == 2
  })
}

test "files and streams give the same picture" with scenarios {
  with_tool(() => {
    printed = run_command("", input: log)
    expect printed.stdout.starts_with("<svg ")
    expect run_command("log") == printed
    expect run_command("log -o match.svg") == CommandResult {}
    expect read_file("match.svg") == printed.stdout
  })
}

test "each failure has its message and exit code, and leaves the files alone" with scenarios {
  with_tool(() => {
    expect run_command("log --wickets 2 -o match.svg")
      == refused(1, "line 8: the team is already all out (see --wickets)")
    expect run_command("", input: [0xff]) == refused(1, "the log isn't UTF-8")
    expect run_command("x") == refused(2, "\"x\": no such file or folder")
    expect run_command("log -o log") == refused(2, "--out is a log")
    expect run_command("log --overs 0").exit_code == 2
    expect run_command("log -o nowhere/match.svg").exit_code == 3
    expect read_file("log") == log
    expect read_file("match.svg") is none
  })
}

test "a log that comes through a pipe isn't saved over" with scenarios {
  with_tool(() => {
    expect run_command("-o log", input: log).exit_code == 2
    expect read_file("log") == log
  })
}

test "no log is saved over, whichever one is being drawn" with scenarios {
  kept = each(
    log,
    log + "\nFoxes,Gil,Fay,a mistake",
    "\u{feff}\r\nRuns, Team ,bowler,striker,non_striker,extras,call,dismissed\r\n",
  )
  first_over = log.cut_text("Foxes").0
  command = each("kept -o kept", "log -o kept", "-o kept")
  with_tool(() => {
    write_file("kept", kept)
    expect run_command(command, input: first_over).exit_code == 2
    expect read_file("kept") == kept
  })
}

test "any other file is replaced" with scenarios {
  before = each("", "<svg xmlns='http://www.w3.org/2000/svg'/>", "team,runs\n", "a \"quote")
  with_tool(() => {
    write_file("match.svg", before)
    expect run_command("log -o match.svg") == CommandResult {}
    expect read_file("match.svg") == run_command("log").stdout
  })
}

test "a refused log leaves an existing picture alone" with scenarios {
  with_tool(() => {
    expect run_command("log -o match.svg").exit_code == 0
    picture = read_file("match.svg")
    expect run_command("log --wickets 2 -o match.svg").exit_code == 1
    expect read_file("match.svg") == picture
  })
}

test "a damaged log is drawn or refused, and never panics" (position: u16, new_byte: u8?) {
  var input = copy log.bytes
  index = Int(position) % input.size
  if new_byte is some(byte) { input[index] = byte } else { input.truncate(index) }
  played = ball_log.read_game(input.utf8_lossy(), Format { overs: 1 }) catch _ { return }
  expect screen.draw(played, Chart.all).ends_with("</svg>\n")
}

const example: [u8] = embed "../examples/t20.csv"

test "the README's example is a whole match" with scenarios {
  with_tool(() => {
    expect run_command("", input: example).stdout.contains(">Valley Strikers won by 3 wickets<")
  })
}
