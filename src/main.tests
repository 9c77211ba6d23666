// These tests run the real main on a simulated machine.
import server/scenarios { CommandResult, read_file, run_command, write_file }
import ./expected { Bar }
import ./samples { rows }
import ./tool { log, printed, refused, with_tool }

test "the screen has the result and both scores" with scenarios {
  with_tool(() => {
    picture = run_command("log --overs 1").stdout
    for words in ["Foxes won by 9 wickets", "17/2", "1 of 1 over · 4 extras", "18/1"] {
      expect picture.contains(">{words}</text>")
    }

    expect run_command("log --wickets 3").stdout.contains(">Foxes won by 2 wickets<")
  })
}

test "--chart chooses the cards and their order" with scenarios {
  with_tool(() => {
    titles = ["The chase", "Runs per over", "Partnerships"]
    expect titles.all(title => run_command("log").stdout.contains(title))

    picture = run_command("log --chart partnerships --chart overs").stdout
    expect titles.filter(title => picture.contains(title)) == ["Runs per over", "Partnerships"]
    expect picture.cut_text("Runs per over").0.contains("Partnerships")
    expect run_command("log --chart pie").exit_code == 2
  })
}

test "files and streams give the same picture" with scenarios {
  with_tool(() => {
    picture = printed("", log)
    expect picture.starts_with("<svg ")
    expect run_command("log") == CommandResult { stdout: picture }
    expect run_command("log -o match.svg") == CommandResult {}
    expect read_file("match.svg") == picture
  })
}

test "each failure has its message and exit code, and leaves the files alone" with scenarios {
  with_tool(() => {
    expect run_command("log --wickets 2 -o match.svg")
      == refused(1, "line 8: the team is already all out (see --wickets)")
    expect run_command("", input: [0xff]) == refused(1, "the log isn't UTF-8")
    expect run_command("x") == refused(2, "\"x\": no such file or folder")
    expect run_command("log -o log") == refused(2, "--out is a log")
    expect run_command("log --overs 0").exit_code == 2
    expect run_command("log -o nowhere/match.svg").exit_code == 3
    expect read_file("log") == log
    expect read_file("match.svg") is none
  })
}

test "a damaged log is drawn or refused, and never panics" (position: u16, new_byte: u8?) {
  var input = copy log.bytes
  index = Int(position) % input.size
  if new_byte is some(byte) { input[index] = byte } else { input.truncate(index) }
  played = ball_log.read_game(input.utf8_lossy(), Format { overs: 1 }) catch _ { return }
  expect screen.draw(played, Chart.all).ends_with("</svg>\n")
}

const example: [u8] = embed "../examples/t20.csv"

test "the README's example is a whole match" with scenarios {
  with_tool(() => {
    expect run_command("", input: example).stdout.contains(">Valley Strikers won by 3 wickets<")

    picture = run_command("--chart scorecard", input: example).stdout
    expect rows(picture, "total") == ["Total|20.0 overs|181/6", "Total|19.5 overs|187/7"]
    expect rows(picture, "bowler").size == 10
  })
}

test "the scorecard is drawn only when it's named, and below any other charts" with scenarios {
  with_tool(() => {
    expect not run_command("log").stdout.contains("Scorecard")

    picture = run_command("log --chart partnerships --chart scorecard --chart overs").stdout
    expect picture.cut_text("Runs per over").0.contains("Partnerships")
    expect picture.cut_text("Scorecard").0.contains("Runs per over")
    expect picture.contains("Scorecard")
  })
}

const log_with_bowlers = """
  team,striker,non_striker,runs,extras,call,dismissed,bowler,how,fielder
  Owls,Ann,Bea,0,0,,,Kim,,
  Owls,Ann,Bea,0,2,leg-bye,,Kim,,
  Owls,Ann,Bea,0,0,,Ann,Kim,caught,Kim
  Owls,Cat,Bea,0,0,,,Kim,,
  Owls,Cat,Bea,0,0,,,Kim,,
  Owls,Cat,Bea,0,4,bye,,Kim,,
  Owls,Bea,Cat,6,1,no-ball,,Lee,,
  Owls,Bea,Cat,4,0,,,Lee,,
  Owls,Bea,Cat,0,1,wide,Bea,Lee,stumped,Joy
  Owls,Dee,Cat,1,0,,Cat,Lee,run-out,Kim
  """

fn saved_scorecard(text: Str) -> Text {
  write_file("log.csv", text)
  expect run_command("log.csv --chart scorecard -o card.svg") == CommandResult {}
  read_file("card.svg") else panic("the picture was saved")
}

test "the scorecard says who scored the runs and who took the wickets" with scenarios {
  with_tool(() => {
    picture = saved_scorecard(log_with_bowlers)
    expect rows(picture, "batter") == [
      "Ann|c & b Kim|2/1|0|3|0|0|0.00",
      "Bea|st Joy b Lee|18/2|10|2|1|1|500.00",
      "Cat|run out (Kim)|19/3|0|3|0|0|0.00",
      "Dee|not out|1|1|0|0|100.00",
    ]
    expect rows(picture, "extras")
      == ["Extras|4 byes · 2 leg-byes · 1 wide · 1 no-ball · 0 penalties|8"]
    expect rows(picture, "total") == ["Total|1.2 overs|19/3"]
    expect rows(picture, "headings") == ["Batter|Fall|R|B|4s|6s|SR", "Bowler|O|M|R|W|Econ"]
    expect rows(picture, "bowler") == ["Kim|1.0|1|0|1|0.00", "Lee|0.2|0|13|1|39.00"]
    expect samples.titles(picture, "wicket") == ["Ann out, 2/1", "Bea out, 18/2", "Cat out, 19/3"]
  })
}

test "a bowler's wicket may have penalty runs, and a run-out may have byes" with scenarios {
  text = """
    team,striker,non_striker,runs,extras,call,dismissed,bowler,how,fielder
    Owls,Ann,Bea,0,5,penalty,Ann,Kim,bowled,
    Owls,Cat,Bea,0,1,bye,Cat,Kim,run-out,Joy
    """
  with_tool(() => {
    picture = saved_scorecard(text)
    expect rows(picture, "batter") == [
      "Ann|b Kim|5/1|0|1|0|0|0.00",
      "Bea|not out|0|0|0|0|–",
      "Cat|run out (Joy)|6/2|0|1|0|0|0.00",
    ]
    expect rows(picture, "total") == ["Total|0.2 overs|6/2"]
  })
}

test "a log without bowlers has just a batting card" with scenarios {
  text = """
    team,striker,non_striker,runs,extras,call,dismissed
    Owls,Ann,Bea,1,0,,
    Owls,Bea,Cat,1,0,,Bea
    Owls,Cat,Ann,2,0,,
    Owls,Ann,Bea,6,0,,
    """
  with_tool(() => {
    picture = saved_scorecard(text)
    expect rows(picture, "headings") == ["Batter|Fall|R|B|4s|6s|SR"]
    expect rows(picture, "batter") == [
      "Ann|not out|7|2|0|1|350.00",
      "Bea|out|2/1|1|1|0|0|100.00",
      "Cat|retired|2|1|0|0|200.00",
      "Bea|not out|0|0|0|0|–",
    ]
  })
}

test "a damaged log with bowlers gives a scorecard or is refused" (position: u16, new_byte: u8?) {
  var input = copy log_with_bowlers.bytes
  index = Int(position) % input.size
  if new_byte is some(byte) { input[index] = byte } else { input.truncate(index) }
  played = ball_log.read_game(input.utf8_lossy(), Format {}, wants_bowling: true) catch _ { return }
  expect screen.draw(played, [:scorecard]).ends_with("</svg>\n")
}

const opening = "team,striker,non_striker,runs,extras,call,dismissed,bowler,how,fielder\n"
  + "Owls,Ann,Bea,4,0,,,Kim,,\n"

test "a mistake in the bowling columns is refused only for the scorecard" with scenarios {
  (text, message) = each(
    (
      opening + "Owls,Ann,Bea,0,1,no-ball,Ann,Kim,bowled,\n",
      "line 3: a bowler's wicket can't come off a no-ball",
    ),
    (
      opening + "Owls,Ann,Bea,0,4,leg-bye,Ann,Kim,bowled,\n",
      "line 3: a bowler's wicket can't have byes or leg-byes",
    ),
    (opening + "Owls,Ann,Bea,0,0,,Ann,Kim,caught,\n", "line 3: caught and stumped need a fielder"),
    (
      opening + "Owls,Ann,Bea,0,0,,Bea,Kim,lbw,\n",
      "line 3: a bowler's wicket can't dismiss the non-striker",
    ),
    (opening + "Owls,Ann,Bea,0,0,,Ann,Kim,,\n", "line 3: a batter is dismissed, but how is blank"),
    (
      opening.replace(",how,fielder", "").replace("Kim,,", "Kim"),
      "line 1: the header has no how column",
    ),
  )
  with_tool(() => {
    expect run_command("--chart scorecard", input: text) == refused(1, message)
    expect run_command("--chart scorecard --chart score", input: text) == refused(1, message)
    expect run_command("", input: text).exit_code == 0
  })
}

test "the scoreboard counts a wicket that the scorecard would refuse" with scenarios {
  text = opening + "Owls,Ann,Bea,0,1,no-ball,Ann,Kim,bowled,\n"
  owls = ("Owls", "5/1", "0.1 of 20 overs · 1 extra")
  with_tool(() => {
    expect printed("--chart score", text) == expected.scoreboard("Owls are batting first", [owls])
  })
}

const two_stands = """
  team,striker,non_striker,runs,extras,call,dismissed
  Owls,Ann,Bea,1,0,,
  Owls,Bea,Ann,0,1,wide,
  Owls,Bea,Ann,0,0,,Bea
  Owls,Cat,Ann,6,0,,
  """

const one_stand_each = """
  team,striker,non_striker,runs,extras,call,dismissed
  Owls,Ann,Bea,4,0,,
  Owls,Ann,Bea,0,2,bye,
  Foxes,Eve,Fay,1,0,,
  Foxes,Fay,Eve,2,1,no-ball,
  """

test "an innings with no more partnerships than --best-stands has a bar for each" with scenarios {
  broken = Bar {
    tooltip: "Ann and Bea: 2 runs",
    parts: [("Ann 1", 68), ("Bea 0", 0), ("1 extra", 69)],
    total: "2",
    balls: 2,
    wicket: "Bea out, 2/1",
  }

  unbroken = Bar {
    tooltip: "Cat and Ann: 6 runs",
    parts: [("Cat 6", 410), ("Ann 0", 0)],
    total: "6*",
    balls: 1,
  }

  with_tool(() => {
    expect printed("--chart partnerships --best-stands 2", two_stands)
      == expected.partnerships("Owls are batting first", [("Owls", [broken, unbroken])])
  })
}

test "--best-stands counts each innings by itself" with scenarios {
  owls = Bar {
    tooltip: "Ann and Bea: 6 runs",
    parts: [("Ann 4", 273), ("Bea 0", 0), ("2 extras", 137)],
    total: "6*",
    balls: 2,
  }

  foxes = Bar {
    tooltip: "Eve and Fay: 4 runs",
    parts: [("Eve 1", 68), ("Fay 2", 137), ("1 extra", 68)],
    total: "4*",
    balls: 1,
  }

  title = "Foxes need 3 runs from 119 balls"
  with_tool(() => {
    expect printed("--chart partnerships --best-stands 1", one_stand_each)
      == expected.partnerships(title, [("Owls", [owls]), ("Foxes", [foxes])])
  })
}

test "--best-stands does nothing when the partnerships aren't drawn" with scenarios {
  owls = ("Owls", "8/1", "0.3 of 20 overs · 1 extra")
  with_tool(() => {
    expect printed("--chart score --best-stands 1", two_stands)
      == expected.scoreboard("Owls are batting first", [owls])
  })
}

test "--best-stands names only the batters of the best" with scenarios {
  text = """
    team,striker,non_striker,runs,extras,call,dismissed
    Owls,Ann,Bea,4,0,,
    Owls,Bea,Ann,2,0,,
    Owls,Bea,Ann,0,0,,Bea
    Owls,Cat,Ann,0,0,,
    """
  with_tool(() => {
    write_file("log.csv", text)
    expect run_command("log.csv --chart partnerships --best-stands 1 -o best.svg")
      == CommandResult {}
    picture = read_file("best.svg") else panic("the picture was saved")
    expect samples.titles(picture, "partnership") == ["Ann and Bea: 6 runs"]
    for words in ["Ann 4", "Bea 2", "6", "(3)"] { expect picture.contains(">{words}<") }
    expect samples.titles(picture, "wicket") == ["Bea out, 6/1"]
    expect rows(picture, "others") == ["1 other partnership|0|(1)"]
    expect not picture.contains("Cat")
  })
}

test "--best-stands has to be from 1 to 10" with scenarios {
  (value, problem) =
    each(("0", "must be 1 to 10"), ("11", "must be 1 to 10"), ("two", "has to be an integer"))
  with_tool(() => {
    expect run_command("--best-stands {value}", input: one_stand_each)
      == refused(2, "--best-stands {problem} (see --help)")
  })
}

const owls_make_six = """
  team,striker,non_striker,runs,extras,call,dismissed
  Owls,Ann,Bea,6,0,,
  Owls,Ann,Bea,0,0,,Ann
  Owls,Cat,Bea,0,0,,Cat
  """

test "--all-out gives a result when a batter has retired hurt" with scenarios {
  (chase, headline, score) = each(
    ("Foxes,Eve,Fay,1,0,,\nFoxes,Gil,Fay,0,0,,Gil\n", "Owls won by 5 runs", "1/1"),
    ("Foxes,Eve,Fay,6,0,,\nFoxes,Gil,Fay,0,0,,Gil\n", "Match tied", "6/1"),
    ("Foxes,Eve,Fay,6,0,,\nFoxes,Gil,Fay,1,0,,\n", "Foxes won by 2 wickets", "7/0"),
  )
  owls = ("Owls", "6/2", "0.3 of 20 overs · 0 extras")
  foxes = ("Foxes", score, "0.2 of 20 overs · 0 extras")
  with_tool(() => {
    expect printed("--wickets 2 --chart score --all-out", "{owls_make_six}\n{chase}")
      == expected.scoreboard(headline, [owls, foxes])
  })
}

test "with --all-out, a lone first innings has set its target" with scenarios {
  with_tool(() => {
    expect run_command("", input: owls_make_six).stdout.contains(">Owls are batting first<")

    picture = run_command("--all-out", input: owls_make_six).stdout
    for words in ["Owls set a target of 7", "Target 7", "6/2"] {
      expect picture.contains(">{words}</text>")
    }
  })
}

test "partners' names are whole when their line has room" with scenarios {
  text = """
    team,striker,non_striker,runs,extras,call,dismissed
    Lions,Rahmanullah Gurbaz,Azmatullah Omarzai,4,0,,
    Lions,Rahmanullah Gurbaz,Azmatullah Omarzai,0,1,wide,
    """
  bar = Bar {
    tooltip: "Rahmanullah Gurbaz and Azmatullah Omarzai: 5 runs",
    parts: [("Rahmanullah Gurbaz 4", 328), ("Azmatullah Omarzai 0", 0), ("1 extra", 82)],
    total: "5*",
    balls: 1,
  }

  with_tool(() => {
    expect printed("--chart partnerships", text)
      == expected.partnerships("Lions are batting first", [("Lions", [bar])])
  })
}
