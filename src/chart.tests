expect scale_for(23, 5, 100) == Scale { top: 25, step: 5, length: 100 }
expect scale_for(0, 5, 100) == Scale { top: 1, step: 1, length: 100 }
expect [0, 1, 2, 3].map(n => Scale { top: 3, step: 1, length: 100 }.pixels(n)) == [0, 33, 67, 100]

test "a scale holds its largest value, in few ticks" (largest: u32) {
  scale = scale_for(largest, 5, 100)
  expect scale.top >= largest and scale.top / scale.step <= 5
}
