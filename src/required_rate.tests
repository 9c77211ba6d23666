import ./game { Format, Innings }
import ./samples { extra, hit }

expect required_rate(182, 120) == 910
expect required_rate(1, 7) == 86
expect required_rate(6, 1) == 3600
expect required_rate(7, 1) is none
expect required_rate(1, 0) is none
expect required_rate(0, 6) is none

test "a wide lowers the rate without using a ball" {
  first = Innings { team: "Owls", deliveries: [hit(11)] }
  stages = stages_of([hit(0), extra(:wide, 2), hit(2), extra(:wide)])
  expect required_rates(Game { format: Format { overs: 1 }, first }, stages)
    == [some(1200), some(1440), some(1200)]
}

test "a stage isn't final if a wide follows it" {
  expect stages_of([hit(1), hit(1)]).map(stage => stage.is_final) == [false, false, true]
  expect stages_of([hit(1), extra(:wide)]).map(stage => stage.is_final) == [false, false]
}
