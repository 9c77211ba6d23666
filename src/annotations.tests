import ./game { Format, Game, Innings }
import ./samples { drawn, extra, hit, wicket }
import ./story { story_of }
import ./turning_points { Stretch }

test "a collapse and a recovery are told in order of play" {
  // The chase needs 18 from 18 balls, then 18 from 12, and then 1 from 8.
  deliveries = List.filled(4, hit(0))
    + [wicket(), wicket()]
    + [hit(6), extra(:wide), hit(4), hit(4), hit(2), hit(1)]
  swings = story_of(Game {
    format: Format { overs: 3 },
    first: Innings { team: "Owls", deliveries: [hit(17)] },
    chase: Innings { team: "Foxes", deliveries },
  }).swings

  expect swings.map(swing => (when_played(swing), rate_change(swing), play_summary(swing))) == [
    (
      "Overs 0.1 to 0.6",
      "Required rate rose from 6.00 to 9.00",
      "0 runs and 2 wickets from 6 balls",
    ),
    ("Overs 1.1 to 1.4", "Required rate fell from 9.00 to 0.75", "17 runs from 4 balls"),
  ]

  picture = drawn(captions(swings, "Owls", "Foxes"))
  (collapse, some(recovery)) = picture.cut_text(">B<") else panic("there's a second caption")
  expect collapse.contains(">+3.00<") and collapse.contains(">Swing to Owls<")
  expect recovery.contains(">−8.25<") and recovery.contains(">Swing to Foxes<")
}

test "the letters of narrow bands at the edge stay apart and inside the chart" {
  swings = [0, 1, 2].map(from => {
    Swing { stretch: Stretch { from, to: from + 1 }, before: 1, after: 2, runs: 0, wickets: 0 }
  })

  shapes = bands(swings, 0, 100, balls => chart_width - 13 + balls)
  for x in [1059, 1083, 1107] { expect shapes.text().contains("<text x='{x}'") }
}

expect drawn(captions([], "Owls", "Foxes")).contains("No turning points")
