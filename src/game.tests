import ./samples { extra, hit, wicket }

// The Owls make 6 in a game of one over and two wickets, and the Foxes reply with these deliveries.
fn reply_to_six(deliveries: [Delivery]) -> Text {
  Game {
    format: Format { overs: 1, wickets: 2 },
    first: Innings { team: "Owls", deliveries: List.filled(6, hit(1)) },
    chase: Innings { team: "Foxes", deliveries },
  }.headline(team => team)
}

test "a chase is won by passing the other total" {
  expect reply_to_six([hit(6), extra(:wide)]) == "Foxes won by 2 wickets"
  expect reply_to_six([wicket(), hit(6), hit(4)]) == "Foxes won by 1 wicket"
}

test "a wicket on the winning delivery doesn't narrow the win" {
  stumped = Delivery { ..wicket(), call: :wide, extras: 1 }
  expect reply_to_six([wicket(), hit(6), stumped]) == "Foxes won by 1 wicket"
}

test "a chase is lost or tied only once its balls or wickets have run out" {
  expect reply_to_six(List.filled(6, hit(0))) == "Owls won by 6 runs"
  expect reply_to_six([hit(5), wicket(), wicket()]) == "Owls won by 1 run"
  expect reply_to_six(List.filled(6, hit(1))) == "Match tied"
  expect reply_to_six([hit(6), wicket(), wicket()]) == "Match tied"
  expect reply_to_six(List.filled(5, hit(1)) + [extra(:wide)]) == "Foxes need 1 run from 1 ball"
}

test "there's a target only once the first innings has ended" {
  first = Innings { team: "Owls", deliveries: List.filled(6, hit(1)) }
  expect Game { format: Format { overs: 1 }, first }.headline(team => team)
    == "Owls set a target of 7"
  expect Game { format: Format { overs: 2 }, first }.headline(team => team)
    == "Owls are batting first"
}
