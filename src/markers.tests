import ./deliveries { Score }

fn pin_at(x: Int, y: Int) -> Pin {
  fall = Fall { batter: "Ann", over: 0, score: Score {} }
  Pin { point: Point { x, y }, fall, side: :first }
}

test "markers with room stay where they belong" {
  expect place([pin_at(0, 100), pin_at(21, 100)], 10)
    == [Point { x: 0, y: 90 }, Point { x: 21, y: 90 }]
}

test "markers at one spot form a column" {
  expect place(List.filled(3, pin_at(5, 100)), 0).map(center => center.y) == [100, 79, 58]
}

test "a column that passes the top of the chart gets room" {
  chart = Block { height: 200, shapes: [] }
  expect pinned(chart, [pin_at(5, 100)], 0).height == 200
  expect pinned(chart, List.filled(3, pin_at(5, 0)), 0).height == 252
}

test "any crowd of markers is placed" (points: List<(u8, u8)>) {
  expect place(points.map(((x, y)) => pin_at(x / 4, y / 4)), 0).size == points.size
}

test "a marker on a shared plot has its team's color" {
  side = each(Side.all)
  shapes = marker(Point { x: 0, y: 0 }, pin_at(0, 0).fall, side, :team)
  expect shapes.text().contains("r='9' fill='{side.color}'")
}
