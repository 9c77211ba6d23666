import ./game { Format, Innings }
import ./samples { extra, hit, wicket }

test "the ball that leaves a chase all out is no swing to it" {
  // They need 3 from 2 balls, and the last batter is run out going for the third.
  run_out = Delivery { ..wicket(), runs: 2 }
  story = story_of(Game {
    format: Format { overs: 1, wickets: 1 },
    first: Innings { team: "Owls", deliveries: [hit(2)] },
    chase: Innings { team: "Foxes", deliveries: List.filled(4, hit(0)) + [run_out] },
  })

  expect story.swings.map(swing => (swing.before, swing.after)) == [(300, 900)]
  expect story.rates[5] is none
}

test "the delivery that leaves nobody to bat ends the rates as a last wicket does" {
  last = each(hit(2), extra(:bye), extra(:wide), extra(:no_ball))
  dots = List.filled(4, hit(0))
  retired = Game {
    format: Format { overs: 1, wickets: 1 },
    first: Innings { team: "Owls", deliveries: [hit(2)] },
    chase: Innings { team: "Foxes", deliveries: dots + [last] },
    is_nobody_left: true,
  }

  run_out = Innings { team: "Foxes", deliveries: dots + [Delivery { ..last, dismissed: "Ann" }] }
  story = story_of(retired)
  expect story == story_of(Game { ..retired, chase: run_out, is_nobody_left: false })
  expect story.swings.map(swing => (swing.before, swing.after)) == [(300, 900)]
}
