import ./game { Format }
import ./samples { drawn, extra, hit, titles, wicket }

test "each over has a bar, and each wicket a marker" {
  first = Innings {
    team: "Owls",
    deliveries: List.filled(4, hit(1)) + [wicket(), wicket(), extra(:wide, 5)],
  }

  chase = Innings { team: "Foxes", deliveries: [hit(1)] }
  picture = drawn(draw(Game { format: Format { overs: each(2, 50, 1000) }, first, chase }))
  expect titles(picture, "over") == ["Over 1: 4 runs", "Over 2: 5 runs", "Over 1: 1 run"]
  expect titles(picture, "wicket") == ["Ann out, 4/1", "Ann out, 4/2"]
}

test "a bar's extras sit on its runs off the bat" {
  plot = Plot { width: 144, slots: 1, runs: Scale { top: 16, step: 4, length: 160 } }
  bar = plot.bar(0, Score { runs: 10, extras: 3 }, :first)
  expect bar.text().contains("y='106' width='56' height='70'")
  expect bar.text().contains("y='76' width='56' height='30'")
}
