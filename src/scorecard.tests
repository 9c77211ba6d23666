import ./deliveries { Delivery, How }
import ./game { Format }
import ./samples { bowled_by, drawn, extra, hit, rows, titles, wicket }

fn card_for(deliveries: [Delivery]) -> Text {
  drawn(draw(Game { format: Format {}, first: Innings { team: "Owls", deliveries } }))
}

test "a rate has two decimals, with halves rounded up, or is a dash" {
  expect [rate(1, 3, per: 100), rate(2, 3, per: 100), rate(1, 32, per: 100), rate(0, 1, per: 100)]
    == ["33.33", "66.67", "3.13", "0.00"]
  expect [rate(1, 48, per: 6), rate(67, 400, per: 6), rate(13, 2, per: 6)]
    == ["0.13", "1.01", "39.00"]
  expect rate(each(0, 5), 0, per: 6) == "–"
}

test "each way out reads as a scorer writes it" {
  ways: List<(How, Text)> = [
    (:bowled, "b Kim"),
    (:caught("Joy"), "c Joy b Kim"),
    (:caught("Kim"), "c & b Kim"),
    (:lbw, "lbw b Kim"),
    (:stumped("Joy"), "st Joy b Kim"),
    (:hit_wicket, "hit wicket b Kim"),
    (:run_out("Joy"), "run out (Joy)"),
    (:run_out(none), "run out"),
    (:other, "out"),
  ]
  for (how, words) in ways {
    expect rows(card_for([bowled_by("Kim", wicket(), how)]), "batter")[0]
      == "Ann|{words}|0/1|0|1|0|0|0.00"
  }
}

test "the extras are split, and the total has its wickets and overs" {
  calls = [extra(:bye), extra(:leg_bye, 2), extra(:wide, 3), extra(:no_ball, 4), extra(:penalty, 5)]
  picture = card_for(calls + [hit(6), hit(1), wicket()])
  expect rows(picture, "extras")
    == ["Extras|1 bye · 2 leg-byes · 3 wides · 4 no-balls · 5 penalties|15"]
  expect rows(picture, "total") == ["Total|1.0 overs|22/1"]
}

test "a bowler with no legal ball has no economy" {
  deliveries = [bowled_by("Kim", extra(:wide, 2))] + List.filled(22, bowled_by("Lee", hit(1)))
  expect rows(card_for(deliveries), "bowler") == ["Kim|0.0|0|2|0|–", "Lee|3.4|0|22|0|6.00"]
}

test "long names that begin alike are told apart, and the tooltip has them whole" {
  stem = "Warnakulasuriya Patabendige Ushantha Joseph Chaminda"
  caught = Delivery { striker: "{stem} Ann", non_striker: "{stem} Bea", dismissed: "{stem} Ann" }
  picture = card_for([bowled_by("{stem} Kim", caught, :caught("{stem} Joy"))])
  expect titles(picture, "batter") == ["{stem} Ann c {stem} Joy b {stem} Kim", "{stem} Bea not out"]

  shown = rows(picture, "batter").join("|")
  expect not shown.contains(stem) and not shown.contains("&")
  for ending in ["… Ann|c ", "… Joy b ", "… Kim|", "… Bea|"] { expect shown.contains(ending) }
}
