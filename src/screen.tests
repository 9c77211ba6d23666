import ./deliveries { Delivery }
import ./game { Format, Innings }

// The first team wins, and the chase has a swing each way. Each team's batters have the teams'
// names.
fn match_between(first: Str, second: Str) -> Game {
  bat = [6, 0, 0, 0, 0, 0].map(runs => Delivery { striker: first, non_striker: second, runs })
  Game {
    format: Format { overs: 1 },
    first: Innings { team: first, deliveries: List.filled(3, Delivery { ..bat[0], runs: 4 }) },
    chase: Innings { team: second, deliveries: bat },
  }
}

test "the headline says which of a club's two teams won" {
  club = "Melbourne University Cricket Club"
  picture = draw(match_between("{club} First XI", "{club} Second XI"), [:score])
  expect picture.contains("First XI won by 6 runs</text>")
}
