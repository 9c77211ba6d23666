import ./samples { extra, hit, wicket }

fn between(striker: Str, non_striker: Str, delivery: Delivery) -> Delivery {
  Delivery { ..delivery, striker, non_striker }
}

fn summaries(deliveries: [Delivery]) -> List<Text> {
  batters_of(deliveries).map((turn, batter) => {
    status = match batter.status {
      :not_out => "not out"
      :retired => "retired"
      :out(fall, _) => "out at {fall.score.runs}/{fall.score.wickets}"
    }

    "{turn.name} {status}, {batter.runs} ({batter.faced})"
  })
}

test "batters are listed as they first appear, striker first, even if they never face" {
  expect summaries([between("Bea", "Ann", hit(1)), between("Dee", "Cat", hit(2))])
    == ["Bea retired, 1 (1)", "Ann retired, 0 (0)", "Dee not out, 2 (1)", "Cat not out, 0 (0)"]
}

test "every delivery but a wide is faced, and no extra is the batter's" {
  expect summaries([extra(each(:no_ball, :bye, :leg_bye, :penalty))])[0] == "Ann not out, 0 (1)"
  expect summaries([extra(:wide)])[0] == "Ann not out, 0 (0)"
}

test "a four or a six is exactly that many off the bat" {
  off_no_balls = [3, 4, 5].map(runs => Delivery { ..extra(:no_ball), runs })
  deliveries = off_no_balls + [hit(4), hit(6), hit(7), extra(:bye, 4), extra(:wide, 6)]
  expect batters_of(deliveries).values()[0]
    == Batter { status: :not_out, runs: 29, faced: 7, fours: 2, sixes: 1 }
}

test "a retired batter resumes the same line, and a dismissed one begins another" {
  deliveries = [
    hit(1),
    Delivery { ..between("Bea", "Cat", hit(1)), dismissed: "Bea" },
    between("Cat", "Ann", hit(2)),
    hit(6),
  ]
  expect summaries(deliveries)
    == ["Ann not out, 7 (2)", "Bea out at 2/1, 1 (1)", "Cat retired, 2 (1)", "Bea not out, 0 (0)"]
}

test "each dismissal of one name has its own line, and none follows the last" {
  expect summaries([wicket(), hit(4), wicket()])
    == ["Ann out at 0/1, 0 (1)", "Bea not out, 0 (0)", "Ann out at 4/2, 4 (2)"]
}

test "the striker keeps the runs when the non-striker is run out" {
  expect summaries([Delivery { ..hit(2), dismissed: "Bea" }])
    == ["Ann not out, 2 (1)", "Bea out at 2/1, 0 (0)"]
}

test "extras are split by their calls" {
  six_off_no_ball = Delivery { ..extra(:no_ball, 4), runs: 6 }
  others = [extra(:bye), extra(:leg_bye, 2), extra(:wide, 2), extra(:wide), extra(:penalty, 5)]
  expect extras_of(others + [six_off_no_ball, hit(1)])
    == Extras { byes: 1, leg_byes: 2, wides: 3, no_balls: 4, penalties: 5 }
}
