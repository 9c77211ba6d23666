import ./deliveries { Delivery }
import ./game { Format }
import ./samples { drawn, extra, hit, titles, wicket }

test "a wide raises the line without moving it along" {
  plot = Plot {
    balls: Scale { top: 6, step: 6, length: 60 },
    runs: Scale { top: 10, step: 5, length: 100 },
  }

  innings = Innings { team: "Owls", deliveries: [hit(4), extra(:wide), hit(0)] }
  expect plot.score_line(innings, :first).text().contains("points='44,330 54,290 54,280 64,280'")
}

test "the target is drawn once the first innings is over" {
  first = Innings { team: "Owls", deliveries: List.filled(6, hit(1)) }
  expect drawn(draw(Game { format: Format { overs: 1 }, first })).contains(">Target 7<")
  expect not drawn(draw(Game { format: Format { overs: 2 }, first })).contains("Target")
}

test "twenty wickets at one spot have twenty markers" {
  run_out = Delivery { ..wicket(), call: :wide, extras: 1 }
  innings = Innings { team: "Owls", deliveries: List.filled(10, run_out) }
  picture = drawn(draw(Game { format: Format {}, first: innings, chase: innings }))
  expect titles(picture, "wicket").size == 20
}

test "the rate's line breaks while the chase is out of reach" {
  plot = Plot { balls: Scale { top: 6, step: 6, length: 60 }, runs: chart.scale_for(1, 1, 1) }
  shapes = plot.rate_line([2000, 3000, none, 3000, 1000])
  expect shapes.text().contains("points='44,398 54,370'")
  expect shapes.text().contains("points='74,370 84,426'")
}

test "a rate with no neighbor in reach is drawn as a dot" {
  plot = Plot { balls: Scale { top: 6, step: 6, length: 60 }, runs: chart.scale_for(1, 1, 1) }
  expect plot.rate_line([2000, 3000, none, 3000]).text().contains("<circle cx='74' cy='370'")
}
