import ./deliveries { How }
import ./samples { bowled_by, extra, hit, wicket }

fn dots(bowler: Str, count: Size) -> List<Delivery> {
  List.filled(count, bowled_by(bowler, hit(0)))
}

fn maidens(deliveries: [Delivery]) -> List<Int> {
  bowlers_of(deliveries).map((_, bowler) => bowler.maidens)
}

test "bowlers are listed once, as they first bowl, and only if the log names them" {
  deliveries = [bowled_by("Lee", extra(:wide))] + dots("Kim", 2) + dots("Lee", 1)
  expect bowlers_of(deliveries).map((name, bowler) => "{name} {bowler.balls}") == ["Lee 1", "Kim 2"]
  expect bowlers_of([hit(4), wicket()]).is_empty()
}

test "a bowler is charged runs off the bat, wides and no-balls, and no other extras" {
  cases: List<(Delivery, Bowler)> = [
    (hit(4), Bowler { balls: 1, runs: 4 }),
    (extra(:wide, 5), Bowler { runs: 5 }),
    (Delivery { ..extra(:no_ball, 3), runs: 6 }, Bowler { runs: 9 }),
    (extra(:bye, 4), Bowler { balls: 1 }),
    (extra(:leg_bye, 2), Bowler { balls: 1 }),
    (Delivery { ..extra(:penalty, 5), runs: 2 }, Bowler { balls: 1, runs: 2 }),
  ]
  for (delivery, figures) in cases {
    expect bowlers_of([bowled_by("Kim", delivery)]).values() == [figures]
  }
}

test "only a bowler's wicket is credited, and to that delivery's bowler" {
  credited: List<How> = [:bowled, :caught("Kim"), :lbw, :stumped("Kim"), :hit_wicket]
  others: List<How> = [:run_out("Lee"), :run_out(none), :other]
  for how in credited + others {
    bowlers = bowlers_of(dots("Kim", 1) + [bowled_by("Lee", wicket(), how)])
    expect bowlers.map((_, bowler) => bowler.wickets) == [0, if credited.has(how) { 1 } else { 0 }]
  }
}

test "a maiden can have byes, leg-byes and penalties, but nothing that's charged" {
  uncharged = bowled_by("Kim", extra(each(:bye, :leg_bye, :penalty), 4))
  expect maidens([uncharged] + dots("Kim", 11)) == [2]

  charged = bowled_by("Kim", each(hit(1), extra(:wide), extra(:no_ball)))
  expect maidens([charged] + dots("Kim", 6)) == [0]
}

test "an over that's unfinished or shared is no maiden" {
  expect maidens(dots("Kim", 5)) == [0]
  expect maidens(dots("Kim", 3) + dots("Lee", 6) + dots("Kim", 3)) == [0, 0]
  expect maidens(dots("Kim", 2) + dots("Lee", 1) + dots("Kim", 3)) == [0, 0]
  expect maidens([bowled_by("Lee", extra(:wide))] + dots("Kim", 6)) == [0, 0]
}

test "a wide after a sixth ball spoils the next over, and not that one" {
  maiden_and_wide = dots("Kim", 6) + [bowled_by("Kim", extra(:wide))]
  expect maidens(maiden_and_wide) == [1]
  expect maidens(maiden_and_wide + dots("Kim", 6)) == [1]
  expect maidens(maiden_and_wide + dots("Kim", 12)) == [2]
}
