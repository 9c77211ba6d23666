import ./samples { extra, hit, wicket }

test "runs go to the striker, and extras to the pair" {
  changed_ends = Delivery { ..hit(6), striker: "Bea", non_striker: "Ann" }
  expect partnerships_of([hit(1), changed_ends, extra(:wide, 5), extra(:leg_bye)]) == [
    Partnership {
      first: Share { name: "Ann", runs: 1 },
      second: Share { name: "Bea", runs: 6 },
      extras: 6,
      balls: 3,
    },
  ]
}

test "runs completed before a run-out stay with the pair that made them" {
  run_out = Delivery { ..hit(2), dismissed: "Bea" }
  pairs = partnerships_of([run_out, Delivery { ..hit(4), non_striker: "Cat" }])
  expect pairs.map(pair => (pair.runs(), pair.dismissed)) == [(2, some("Bea")), (4, none)]
}

test "a retirement begins a new partnership without a dismissal" {
  pairs = partnerships_of([hit(1), Delivery { ..hit(4), non_striker: "Cat" }])
  expect pairs.map(pair => pair.second.name) == ["Bea", "Cat"]
  expect pairs.all(pair => pair.dismissed is none)
}

test "a pair that makes nothing still has a partnership, and none follows the last wicket" {
  expect partnerships_of([wicket(), wicket()]).map(pair => pair.runs()) == [0, 0]
}
