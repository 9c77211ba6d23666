test "a column grows for its widest figure, and the words get what's left" {
  narrow = Table(["R", "B"], "R", [["4", "1"]])
  expect narrow.edges == [1000, 1060, 1120] and narrow.room() == 970

  wide = Table(["R", "B"], "R", [["4", "1"], ["1234567890", ""]])
  expect wide.edges == [950, 1060, 1120] and wide.room() == 920
}

test "figures are drawn over whatever has run into their columns" {
  shapes = Table(["R", "B"], "R", []).figures_over_names(["4", ""]).text().lines()
  expect shapes.size == 2
  expect shapes[0].starts_with("<rect x='1000' y='1' width='120' height='29'")
  expect shapes[1].starts_with("<text x='1060'") and shapes[1].ends_with(">4</text>")
}
