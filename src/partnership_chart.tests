import ./deliveries { Delivery }
import ./game { Format }
import ./samples { drawn, extra, hit, titles, wicket }

test "each pair has a bar, and only a dismissal adds a marker" {
  deliveries: List<Delivery> = [
    hit(4),
    Delivery { ..extra(:wide), non_striker: "Cat" },
    Delivery { ..wicket(), non_striker: "Cat" },
    Delivery { ..hit(2), striker: "Dot", non_striker: "Cat" },
  ]
  picture = drawn(draw(Game { format: Format {}, first: Innings { team: "Owls", deliveries } }))
  expect titles(picture, "partnership")
    == ["Ann and Bea: 4 runs", "Ann and Cat: 1 run", "Dot and Cat: 2 runs"]
  expect titles(picture, "wicket") == ["Ann out, 5/1"]
  for total in ["4*", "1", "2*"] { expect picture.contains("text-anchor='end'>{total}<") }
}

test "a bar's parts meet, and fill it" {
  pair = Partnership {
    first: partnerships.Share { name: "Ann", runs: 1 },
    second: partnerships.Share { name: "Bea", runs: 1 },
    extras: 1,
  }

  shapes = bar(pair, :first, Scale { top: 3, step: 3, length: 100 })
  for (x, width) in [(30, 33), (63, 34), (97, 33)] {
    expect shapes.text().contains("<rect x='{x}' y='19' width='{width}'")
  }
}
