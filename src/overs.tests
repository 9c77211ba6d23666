import ./samples { extra, hit }

expect over_scores([]).is_empty()

test "a wide before the sixth ball is in the same over" {
  overs = over_scores(List.filled(5, hit(1)) + [extra(:wide), hit(4)])
  expect overs == [Score { runs: 10, extras: 1, balls: 6 }]
}

test "a wide after the sixth ball begins the next over" {
  overs = over_scores(List.filled(6, hit(1)) + [extra(:wide)])
  expect overs == [Score { runs: 6, balls: 6 }, Score { runs: 1, extras: 1 }]
}

test "each delivery is in the over that the legal balls before it have reached" (
  deliveries: List<Delivery>,
) {
  var expected = List<Int>()
  for at, delivery in deliveries {
    over = deliveries[..at].count(earlier => earlier.call is not :wide | :no_ball) / 6
    expected.grow_to(over + 1, 0)
    expected[over] += delivery.runs + delivery.extras
  }

  expect over_scores(deliveries).map(over => over.runs) == expected
}
