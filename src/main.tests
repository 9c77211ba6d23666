// The command as a whole. The tests of one option or one chart are beside the module that has it.
import server/scenarios { CommandResult, read_file, run_command }
import ./expected
import ./samples { rows }
import ./tool { log, log_with_bowlers, printed, refused, with_tool }

test "the screen has the result and both scores" with scenarios {
  with_tool(() => {
    picture = run_command("log --overs 1").stdout
    for words in ["Foxes won by 9 wickets", "17/2", "1 of 1 over · 4 extras", "18/1"] {
      expect picture.contains(">{words}</text>")
    }

    expect run_command("log --wickets 3").stdout.contains(">Foxes won by 2 wickets<")
  })
}

test "a chase can be won by a wide that takes its last wicket" with scenarios {
  text = """
    team,striker,non_striker,runs,extras,call,dismissed
    Owls,Ann,Bea,0,0,,Ann
    Foxes,Eve,Fay,0,1,wide,Eve
    """
  owls = ("Owls", "0/1", "0.1 of 20 overs · 0 extras")
  foxes = ("Foxes", "1/1", "0 of 20 overs · 1 extra")
  with_tool(() => {
    expect printed("--wickets 1 --chart score", text)
      == expected.scoreboard("Foxes won by 1 wicket", [owls, foxes])
  })
}

test "--chart chooses the cards and their order" with scenarios {
  with_tool(() => {
    titles = ["The chase", "Runs per over", "Partnerships"]
    expect titles.all(title => run_command("log").stdout.contains(title))

    picture = run_command("log --chart partnerships --chart overs").stdout
    expect titles.filter(title => picture.contains(title)) == ["Runs per over", "Partnerships"]
    expect picture.cut_text("Runs per over").0.contains("Partnerships")
    expect run_command("log --chart pie").exit_code == 2
  })
}

test "the scorecard is drawn only when it's named, and below any other charts" with scenarios {
  with_tool(() => {
    expect not run_command("log").stdout.contains("Scorecard")

    picture = run_command("log --chart partnerships --chart scorecard --chart overs").stdout
    expect picture.cut_text("Runs per over").0.contains("Partnerships")
    expect picture.cut_text("Scorecard").0.contains("Runs per over")
    expect picture.contains("Scorecard")
  })
}

test "files and streams give the same picture" with scenarios {
  with_tool(() => {
    picture = printed("", log)
    expect picture.starts_with("<svg ")
    expect run_command("log") == CommandResult { stdout: picture }
    expect run_command("log -o match.svg") == CommandResult {}
    expect read_file("match.svg") == picture
  })
}

test "each failure has its message and exit code, and leaves the files alone" with scenarios {
  with_tool(() => {
    expect run_command("log --wickets 2 -o match.svg")
      == refused(1, "line 8: the team is already all out (see --wickets)")
    expect run_command("", input: [0xff]) == refused(1, "the log isn't UTF-8")
    expect run_command("x") == refused(2, "\"x\": no such file or folder")
    expect run_command("log -o log") == refused(2, "--out is a log")
    expect run_command("log --overs 0").exit_code == 2
    expect run_command("log -o nowhere/match.svg").exit_code == 3
    expect read_file("log") == log
    expect read_file("match.svg") is none
  })
}

const example: [u8] = embed "../examples/t20.csv"

test "the README's example is a whole match" with scenarios {
  with_tool(() => {
    expect run_command("", input: example).stdout.contains(">Valley Strikers won by 3 wickets<")

    picture = run_command("--chart scorecard", input: example).stdout
    expect rows(picture, "total") == ["Total|20.0 overs|181/6", "Total|19.5 overs|187/7"]
    expect rows(picture, "bowler").size == 10
  })
}

test "a damaged log is drawn or refused, and never panics" (position: u16, new_byte: u8?) {
  (text, overs, wants_bowling) = each((log, 1, false), (log_with_bowlers, 20, true))
  var input = copy text.bytes
  index = Int(position) % input.size
  if new_byte is some(byte) { input[index] = byte } else { input.truncate(index) }
  played = ball_log.read_game(input.utf8_lossy(), Format { overs }, wants_bowling) catch _ {
    return
  }

  expect screen.draw(played, Chart.all).ends_with("</svg>\n")
}
