fn pin_at(x: Int, y: Int) -> Pin {
  Pin { point: Point { x, y }, number: 1, label: "", color: "" }
}

test "markers with room stay where they belong" {
  expect place([pin_at(0, 100), pin_at(21, 100)], 10)
    == [Point { x: 0, y: 90 }, Point { x: 21, y: 90 }]
}

test "markers at one spot form a column" {
  expect place(List.filled(3, pin_at(5, 100)), 0).map(center => center.y) == [100, 79, 58]
}

test "a column that passes the top of the chart gets room" {
  expect layer([pin_at(5, 100)], 0).headroom == 0
  expect layer(List.filled(3, pin_at(5, 0)), 0).headroom == 52
}

test "any crowd of markers is placed" (points: List<(u8, u8)>) {
  expect place(points.map(((x, y)) => pin_at(x / 4, y / 4)), 0).size == points.size
}
