import ./samples { extra, hit, wicket }

test "wides and no-balls add runs but no balls" {
  expect score_of([extra(each(:wide, :no_ball), 2)]) == Score { runs: 2, extras: 2 }
  expect score_of([Delivery { ..extra(:no_ball), runs: 6 }]) == Score { runs: 7, extras: 1 }
}

test "other extras count as a ball" {
  expect score_of([extra(each(:bye, :leg_bye, :penalty), 5)])
    == Score { runs: 5, extras: 5, balls: 1 }
}

test "a batter can be out on a wide" {
  stumped = Delivery { ..wicket(), call: :wide, extras: 1 }
  expect score_of([hit(4), stumped]) == Score { runs: 5, extras: 1, wickets: 1, balls: 1 }
}

test "a wicket on a sixth ball is in that over, and one on the next wide is in the next" {
  stumped = Delivery { ..extra(:wide), dismissed: "Bea" }
  falls = falls_of(List.filled(5, hit(1)) + [wicket(), stumped])
  expect falls.map(fall => fall.over) == [0, 1]
  expect falls.map(fall => (fall.batter, fall.score.runs, fall.score.wickets))
    == [("Ann", 5, 1), ("Bea", 6, 2)]
}
