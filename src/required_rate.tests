import ./samples { extra, hit }

expect required_rate(182, 120) == 910
expect required_rate(1, 7) == 86
expect required_rate(6, 1) == 3600
expect required_rate(7, 1) is none
expect required_rate(1, 0) is none
expect required_rate(0, 6) is none
expect rate_text(905) == "9.05"

test "a wide lowers the rate without using a ball" {
  scores = scores_by_ball([hit(0), extra(:wide, 2), hit(2), extra(:wide)])
  expect required_rates(scores, 12, Format { overs: 1 }) == [some(1200), some(1440), some(1200)]
}
