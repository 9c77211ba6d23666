import ./samples { extra, hit }

const header = "team,striker,non_striker,runs,extras,call,dismissed\n"

fn read_short_game(rows: Str) -> Game { read_game(header + rows, Format { overs: 1, wickets: 2 }) }

test "a change of team begins the chase" {
  game = read_short_game("Owls,Ann,Bea,4,0,,\nOwls,Ann,Bea,0,2,wide,\nFoxes,Cat,Di,1,0,,Di\n")
  expect game.first == Innings { team: "Owls", deliveries: [hit(4), extra(:wide, 2)] }
  expect game.chase == Innings {
    team: "Foxes",
    deliveries: [Delivery { striker: "Cat", non_striker: "Di", runs: 1, dismissed: "Di" }],
  }
}

test "columns come in any order, and spaces, case and other columns don't matter" {
  text = "\u{feff}Call,bowler, Runs ,extras,dismissed,team,striker,non_striker\r\n"
    + " No-Ball ,Zed,, 1,,\"Owls, the\", Ann ,Bea\r\n\r\n"
  expect read_game(text, Format {}).first
    == Innings { team: "Owls, the", deliveries: [extra(:no_ball)] }
}

test "spaces don't matter around quotes or in the header, and other columns may share a name" {
  text = each(
    header + "Owls, \"Ann\" ,Bea,4,0,,",
    header.replace("runs", "runs\u{a0}") + "Owls,Ann,Bea,4,0,,",
    "note,Note," + header + "dropped,wet,Owls,Ann,Bea,4,0,,",
  )
  expect read_game(text, Format {}).first == Innings { team: "Owls", deliveries: [hit(4)] }
}

// Sets a cell among spaces, and perhaps in quotes.
fn padded(words: Str, style: u8) -> Text {
  (inner, outer) = (["", " ", "\t", "\u{a0}"][style % 4], ["", " ", " \t"][style / 4 % 3])
  if style / 12 % 2 == 0 { "{inner}{words}{inner}" } else { "{outer}\"{inner}{words}\"{outer}" }
}

test "a log reads the same however it's laid out" (
  styles: [u8; 5],
  spares: List<u8>,
  swaps: List<(u8, u8)>,
) {
  rows = "Owls,Ann,Bea,4,1,no-ball,\nFoxes,Cat,Di,1,0,,Di\n"
  var text = ""
  for line in (header + rows).lines() {
    var cells = line.split(',').map(words => "{words}")
    for spare in spares { cells.push(["note", "Note", "", "bowler"][spare % 4]) }
    for (a, b) in swaps { cells.swap(a % cells.size, b % cells.size) }
    for at, edit words in cells { words = padded(words, styles[(text.size + at) % 5]) }
    text.add(cells.join(",") + "\n")
  }

  expect read_game(text, Format {}) == read_game(header + rows, Format {})
}

test "a column that matters can't be there twice" {
  twice = each(columns).upper_ascii()
  expect read_game("{twice},{header}", Format {}) fails BadLog {
    line: 1,
    problem: :bad_csv(:duplicate_column),
  }
}

test "each call is read as itself" {
  calls: List<(Text, Call)> = [
    ("wide", :wide),
    ("no-ball", :no_ball),
    ("bye", :bye),
    ("leg-bye", :leg_bye),
    ("penalty", :penalty),
  ]
  for (word, call) in calls {
    expect read_short_game("Owls,Ann,Bea,0,1,{word},").first.deliveries == [extra(call)]
  }
}

fn refusal(rows: Str) -> (Int, Problem)? {
  _ = read_short_game(rows) catch e { return (e.line, e.problem) }
  none
}

expect refusal("") == (1, :no_deliveries)
expect refusal("Owls,Ann,Bea,1") == (2, :bad_csv(:wrong_cell_count))
expect refusal("Owls,Ann,Bea,1,0,,,") == (2, :bad_csv(:wrong_cell_count))
expect refusal(",Ann,Bea,1,0,,") == (2, :blank("team"))
expect refusal("Owls,Ann, ,1,0,,") == (2, :blank("non_striker"))
expect refusal("Owls,Ann,Bea,-1,0,,") == (2, :bad_number("runs"))
expect refusal("Owls,Ann,Bea,0,1000,bye,") == (2, :bad_number("extras"))
expect refusal("Owls,Ann,Bea,99999999999999999999,0,,") == (2, :bad_number("runs"))
expect refusal("Owls,Ann,Bea,0,1,wid,") == (2, :unknown_call)
expect refusal("Owls,Ann,Bea,0,1,,") == (2, :extras_without_call)
expect refusal("Owls,Ann,Bea,0,0,wide,") == (2, :call_without_extras)
expect refusal("Owls,Ann,Bea,4,1,wide,") == (2, :runs_without_bat)
expect refusal("Owls,Ann,Ann,0,0,,") == (2, :same_batter)
expect refusal("Owls,Ann,Bea,0,0,,Cat") == (2, :not_batting)
expect refusal("Owls,A,B,1,0,,\nFoxes,C,D,0,0,,\nOwls,A,B,1,0,,") == (4, :third_innings)

test "only a no-ball or a penalty has both runs off the bat and extras" {
  expect refusal("Owls,Ann,Bea,1,1,{each("wide", "bye", "leg-bye")},") == (2, :runs_without_bat)
  expect refusal("Owls,Ann,Bea,999,999,{each("no-ball", "penalty")},") is none
}

test "every call needs extras" {
  call = each("wide", "no-ball", "bye", "leg-bye", "penalty")
  expect refusal("Owls,Ann,Bea,0,,{call},") == (2, :call_without_extras)
}

test "case matters in names" {
  expect refusal("Owls,Ann,ann,0,0,,") is none
  expect refusal("Owls,Ann,Bea,0,0,,ann") == (2, :not_batting)
  expect read_short_game("Owls,A,B,1,0,,\nowls,A,B,1,0,,").chase is not none
}

test "nothing can follow the end of an innings" {
  expect refusal("Owls,A,B,0,0,,\n".repeat(7)) == (8, :innings_ended(:out_of_overs))
  expect refusal("Owls,A,B,0,0,,A\n".repeat(3)) == (4, :innings_ended(:all_out))
  expect refusal("Owls,A,B,1,0,,\n" + "Foxes,C,D,1,0,,\n".repeat(3))
    == (5, :innings_ended(:target_reached))
}

test "wides and no-balls don't use up an innings" {
  expect refusal("Owls,A,B,0,1,wide,\nOwls,A,B,2,1,no-ball,\nOwls,A,B,0,0,,\n".repeat(6)) is none
}

test "a log needs its whole header" {
  empty = each("", " \t\n", "\u{feff}")
  expect read_game(empty, Format {}) fails BadLog { line: 1, problem: :no_deliveries }
  expect read_game("team,striker,runs\n", Format {}) fails BadLog {
    line: 1,
    problem: :missing_column("non_striker"),
  }
}

test "a missing column is reported ahead of a repeated one" {
  text = "team,team,striker,non_striker,runs,extras,call\nOwls,Owls,Ann,Bea,1,0,\n"
  expect read_game(text, Format {}) fails BadLog { line: 1, problem: :missing_column("dismissed") }
}

const full_header = "team,striker,non_striker,runs,extras,call,dismissed,bowler,how,fielder\n"

fn read_with_bowling(text: Str) -> Game { read_game(text, Format {}, wants_bowling: true) }

test "each way out is read as itself, with its fielder" {
  ways: List<(Text, How?)> = [
    (",Kim,,", none),
    ("Ann,Kim,bowled,", some(:bowled)),
    ("Ann, Kim , Caught , Joy ", some(:caught("Joy"))),
    ("Ann,Kim,LBW,", some(:lbw)),
    ("Ann,Kim,stumped,Joy", some(:stumped("Joy"))),
    ("Ann,Kim,hit-wicket,", some(:hit_wicket)),
    ("Ann,Kim,run-out,Joy", some(:run_out("Joy"))),
    ("Ann,Kim,run-out,", some(:run_out(none))),
    ("Ann,Kim,other,", some(:other)),
  ]
  for (cells, how) in ways {
    game = read_with_bowling("{full_header}Owls,Ann,Bea,0,0,,{cells}")
    expect game.first.deliveries[0].bowling == Frozen.of(Bowling { bowler: "Kim", how })
  }
}

test "a log has all of the bowling columns or none, and each just once" {
  expect read_with_bowling(header + "Owls,Ann,Bea,4,0,,").first.deliveries == [hit(4)]

  cases: List<(Text, Problem)> = [
    ("bowler", :missing_column("how")),
    ("how", :missing_column("bowler")),
    ("Fielder", :missing_column("bowler")),
    ("bowler,how", :missing_column("fielder")),
    ("bowler,fielder", :missing_column("how")),
    ("how,fielder", :missing_column("bowler")),
    ("bowler,how,fielder,How", :bad_csv(:duplicate_column)),
    ("bowler,bowler", :bad_csv(:duplicate_column)),
    ("how,how", :missing_column("bowler")),
  ]
  for (names, problem) in cases {
    expect read_with_bowling("{names},{header}") fails BadLog { line: 1, problem }
  }
}

// Returns what's wrong with a row for Ann and Bea, given its cells from `runs` on.
fn bowling_problem(cells: Str) -> Problem? {
  _ = read_with_bowling("{full_header}Owls,Ann,Bea,{cells}") catch e { return e.problem }
  none
}

expect bowling_problem("0,0,,, ,,") == :blank("bowler")
expect bowling_problem("0,0,,Ann,Kim,run out,") == :unknown_how
expect bowling_problem("0,0,,Ann,Kim,,") == :dismissal_without_how
expect bowling_problem("0,0,,,Kim,{each("bowled", "run-out", "other")},") == :how_without_dismissal
expect bowling_problem("0,0,,,Kim,,Joy") == :fielder_unwanted
expect bowling_problem("0,0,,Ann,Kim,{each("caught", "stumped")},") == :fielder_missing

expect bowling_problem("0,0,,Ann,Kim,{each("bowled", "lbw", "hit-wicket", "other")},Joy")
  == :fielder_unwanted

test "a bowler's wicket is the striker's, with no runs off the bat, no byes and no no-ball" {
  how = each("bowled,", "caught,Joy", "lbw,", "stumped,Joy", "hit-wicket,")
  expect bowling_problem("0,0,,Bea,Kim,{how}") == :wicket_of_non_striker
  expect bowling_problem("1,0,,Ann,Kim,{how}") == :wicket_with_runs
  expect bowling_problem("0,1,no-ball,Ann,Kim,{how}") == :wicket_off_no_ball
  expect bowling_problem("0,1,{each("bye", "leg-bye")},Ann,Kim,{how}") == :wicket_with_byes
  expect bowling_problem("0,1,penalty,Ann,Kim,{how}") is none
}

test "off a wide, a bowler's wicket is stumped or hit-wicket" {
  expect bowling_problem("0,1,wide,Ann,Kim,{each("stumped,Joy", "hit-wicket,")}") is none
  expect bowling_problem("0,3,wide,Ann,Kim,stumped,Joy") is none
  expect bowling_problem("0,1,wide,Ann,Kim,{each("bowled,", "caught,Joy", "lbw,")}")
    == :wicket_off_wide
}

test "any other wicket can be either batter's, off any delivery" {
  delivery = each("2,0,", "0,1,wide", "1,1,no-ball", "0,1,bye", "0,4,leg-bye", "0,5,penalty")
  how = each("run-out,", "run-out,Joy", "other,")
  expect bowling_problem("{delivery},{each("Ann", "Bea")},Kim,{how}") is none
}

test "unless they're wanted, the bowling columns change nothing" (spares: List<(u8, u8)>) {
  row = "Owls,Ann,Bea,4,1,no-ball,Bea"
  names = spares.map(((name, _)) => "{bowling_columns[name % 3]},").join("")
  cells = spares.map(((_, cell)) => "{["", "Kim", "bowled", "caught"][cell % 4]},").join("")
  expect read_game("{names}{header}{cells}{row}", Format {}) == read_game(header + row, Format {})
}
