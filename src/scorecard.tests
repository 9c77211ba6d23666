import server/scenarios { CommandResult, read_file, run_command, write_file }
import ./deliveries { Delivery, How }
import ./expected
import ./game { Format }
import ./samples { bowled_by, drawn, extra, hit, rows, titles, wicket }
import ./tool { log_with_bowlers, printed, refused, with_tool }

fn card_for(deliveries: [Delivery]) -> Text {
  drawn(draw(Game { format: Format {}, first: Innings { team: "Owls", deliveries } }))
}

test "a rate has two decimals, with halves rounded up, or is a dash" {
  expect [rate(1, 3, per: 100), rate(2, 3, per: 100), rate(1, 32, per: 100), rate(0, 1, per: 100)]
    == ["33.33", "66.67", "3.13", "0.00"]
  expect [rate(1, 48, per: 6), rate(67, 400, per: 6), rate(13, 2, per: 6)]
    == ["0.13", "1.01", "39.00"]
  expect rate(each(0, 5), 0, per: 6) == "–"
}

test "each way out reads as a scorer writes it" {
  ways: List<(How, Text)> = [
    (:bowled, "b Kim"),
    (:caught("Joy"), "c Joy b Kim"),
    (:caught("Kim"), "c & b Kim"),
    (:lbw, "lbw b Kim"),
    (:stumped("Joy"), "st Joy b Kim"),
    (:hit_wicket, "hit wicket b Kim"),
    (:run_out("Joy"), "run out (Joy)"),
    (:run_out(none), "run out"),
    (:other, "out"),
  ]
  for (how, words) in ways {
    expect rows(card_for([bowled_by("Kim", wicket(), how)]), "batter")[0]
      == "Ann|{words}|0/1|0|1|0|0|0.00"
  }
}

test "the extras are split, and the total has its wickets and overs" {
  calls = [extra(:bye), extra(:leg_bye, 2), extra(:wide, 3), extra(:no_ball, 4), extra(:penalty, 5)]
  picture = card_for(calls + [hit(6), hit(1), wicket()])
  expect rows(picture, "extras")
    == ["Extras|1 bye · 2 leg-byes · 3 wides · 4 no-balls · 5 penalties|15"]
  expect rows(picture, "total") == ["Total|1.0 overs|22/1"]
}

test "a bowler with no legal ball has no economy" {
  deliveries = [bowled_by("Kim", extra(:wide, 2))] + List.filled(22, bowled_by("Lee", hit(1)))
  expect rows(card_for(deliveries), "bowler") == ["Kim|0.0|0|2|0|–", "Lee|3.4|0|22|0|6.00"]
}

test "long names that begin alike are told apart, and the tooltip has them whole" {
  stem = "Warnakulasuriya Patabendige Ushantha Joseph Chaminda"
  caught = Delivery { striker: "{stem} Ann", non_striker: "{stem} Bea", dismissed: "{stem} Ann" }
  picture = card_for([bowled_by("{stem} Kim", caught, :caught("{stem} Joy"))])
  expect titles(picture, "batter") == ["{stem} Ann c {stem} Joy b {stem} Kim", "{stem} Bea not out"]

  shown = rows(picture, "batter").join("|")
  expect not shown.contains(stem) and not shown.contains("&")
  for ending in ["… Ann|c ", "… Joy b ", "… Kim|", "… Bea|"] { expect shown.contains(ending) }
}

fn saved_scorecard(text: Str) -> Text {
  write_file("log.csv", text)
  expect run_command("log.csv --chart scorecard -o card.svg") == CommandResult {}
  read_file("card.svg") else panic("the picture was saved")
}

test "the scorecard says who scored the runs and who took the wickets" with scenarios {
  with_tool(() => {
    picture = saved_scorecard(log_with_bowlers)
    expect rows(picture, "batter") == [
      "Ann|c & b Kim|2/1|0|3|0|0|0.00",
      "Bea|st Joy b Lee|18/2|10|2|1|1|500.00",
      "Cat|run out (Kim)|19/3|0|3|0|0|0.00",
      "Dee|not out|1|1|0|0|100.00",
    ]
    expect rows(picture, "extras")
      == ["Extras|4 byes · 2 leg-byes · 1 wide · 1 no-ball · 0 penalties|8"]
    expect rows(picture, "total") == ["Total|1.2 overs|19/3"]
    expect rows(picture, "headings") == ["Batter|Fall|R|B|4s|6s|SR", "Bowler|O|M|R|W|Econ"]
    expect rows(picture, "bowler") == ["Kim|1.0|1|0|1|0.00", "Lee|0.2|0|13|1|39.00"]
    expect titles(picture, "wicket") == ["Ann out, 2/1", "Bea out, 18/2", "Cat out, 19/3"]
  })
}

test "a bowler's wicket may have penalty runs, and a run-out may have byes" with scenarios {
  text = """
    team,striker,non_striker,runs,extras,call,dismissed,bowler,how,fielder
    Owls,Ann,Bea,0,5,penalty,Ann,Kim,bowled,
    Owls,Cat,Bea,0,1,bye,Cat,Kim,run-out,Joy
    """
  with_tool(() => {
    picture = saved_scorecard(text)
    expect rows(picture, "batter") == [
      "Ann|b Kim|5/1|0|1|0|0|0.00",
      "Bea|not out|0|0|0|0|–",
      "Cat|run out (Joy)|6/2|0|1|0|0|0.00",
    ]
    expect rows(picture, "total") == ["Total|0.2 overs|6/2"]
  })
}

test "a whole over is 1.0 on the scorecard, and 1 on the scoreboard" with scenarios {
  text = """
    team,striker,non_striker,runs,extras,call,dismissed,bowler,how,fielder
    Owls,Ann,Bea,2,0,,,Kim,,
    Owls,Ann,Bea,0,0,,,Kim,,
    Owls,Ann,Bea,0,1,leg-bye,,Kim,,
    Owls,Bea,Ann,0,1,wide,,Kim,,
    Owls,Bea,Ann,0,0,,,Kim,,
    Owls,Bea,Ann,0,0,,,Kim,,
    Owls,Bea,Ann,1,0,,Bea,Kim,run-out,Joy
    """
  with_tool(() => {
    picture = printed("--overs 1 --chart scorecard --chart score", text)
    expect picture.contains(">1 of 1 over · 2 extras<")
    expect rows(picture, "batter")
      == ["Ann|not out|2|3|0|0|66.67", "Bea|run out (Joy)|5/1|1|3|0|0|33.33"]
    expect rows(picture, "total") == ["Total|1.0 overs|5/1"]
    expect rows(picture, "bowler") == ["Kim|1.0|0|4|0|4.00"]
  })
}

test "a log without bowlers has just a batting card" with scenarios {
  text = """
    team,striker,non_striker,runs,extras,call,dismissed
    Owls,Ann,Bea,1,0,,
    Owls,Bea,Cat,1,0,,Bea
    Owls,Cat,Ann,2,0,,
    Owls,Ann,Bea,6,0,,
    """
  with_tool(() => {
    picture = saved_scorecard(text)
    expect rows(picture, "headings") == ["Batter|Fall|R|B|4s|6s|SR"]
    expect rows(picture, "batter") == [
      "Ann|not out|7|2|0|1|350.00",
      "Bea|out|2/1|1|1|0|0|100.00",
      "Cat|retired|2|1|0|0|200.00",
      "Bea|not out|0|0|0|0|–",
    ]
  })
}

const opening = "team,striker,non_striker,runs,extras,call,dismissed,bowler,how,fielder\n"
  + "Owls,Ann,Bea,4,0,,,Kim,,\n"

test "a mistake in the bowling columns is refused only for the scorecard" with scenarios {
  (text, message) = each(
    (
      opening + "Owls,Ann,Bea,0,1,no-ball,Ann,Kim,bowled,\n",
      "line 3: a bowler's wicket can't come off a no-ball",
    ),
    (
      opening + "Owls,Ann,Bea,0,4,leg-bye,Ann,Kim,bowled,\n",
      "line 3: a bowler's wicket can't have byes or leg-byes",
    ),
    (opening + "Owls,Ann,Bea,0,0,,Ann,Kim,caught,\n", "line 3: caught and stumped need a fielder"),
    (
      opening + "Owls,Ann,Bea,0,0,,Bea,Kim,lbw,\n",
      "line 3: a bowler's wicket can't dismiss the non-striker",
    ),
    (opening + "Owls,Ann,Bea,0,0,,Ann,Kim,,\n", "line 3: a batter is dismissed, but how is blank"),
    (
      opening.replace(",how,fielder", "").replace("Kim,,", "Kim"),
      "line 1: the header has no how column",
    ),
  )
  with_tool(() => {
    expect run_command("--chart scorecard", input: text) == refused(1, message)
    expect run_command("--chart scorecard --chart score", input: text) == refused(1, message)
    expect run_command("", input: text).exit_code == 0
  })
}

test "the scoreboard counts a wicket that the scorecard would refuse" with scenarios {
  text = opening + "Owls,Ann,Bea,0,1,no-ball,Ann,Kim,bowled,\n"
  owls = ("Owls", "5/1", "0.1 of 20 overs · 1 extra")
  with_tool(() => {
    expect printed("--chart score", text) == expected.scoreboard("Owls are batting first", [owls])
  })
}
