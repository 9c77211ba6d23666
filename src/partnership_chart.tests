import server/scenarios
import ./deliveries { Runs }
import ./expected { Bar }
import ./game { Format, Innings }
import ./samples { drawn, extra, hit, titles, wicket }
import ./tool { printed, with_tool }

test "each pair has a bar, and only a dismissal adds a marker" {
  deliveries: List<Delivery> = [
    hit(4),
    Delivery { ..extra(:wide), non_striker: "Cat" },
    Delivery { ..wicket(), non_striker: "Cat" },
    Delivery { ..hit(2), striker: "Dot", non_striker: "Cat" },
  ]
  picture = drawn(draw(Game { format: Format {}, first: Innings { team: "Owls", deliveries } }))
  expect titles(picture, "partnership")
    == ["Ann and Bea: 4 runs", "Ann and Cat: 1 run", "Dot and Cat: 2 runs"]
  expect titles(picture, "wicket") == ["Ann out, 5/1"]
  for total in ["4*", "1", "2*"] { expect picture.contains("text-anchor='end'>{total}<") }
}

test "a bar's parts meet, and fill it" {
  pair = Partnership {
    first: partnerships.Share { name: "Ann", runs: 1 },
    second: partnerships.Share { name: "Bea", runs: 1 },
    extras: 1,
  }

  shapes = bar(pair, :first, Scale { top: 3, step: 3, length: 100 })
  for (x, width) in [(30, 33), (63, 34), (97, 33)] {
    expect shapes.text().contains("<rect x='{x}' y='19' width='{width}'")
  }
}

test "partners' names are whole when their line has room" with scenarios {
  text = """
    team,striker,non_striker,runs,extras,call,dismissed
    Lions,Rahmanullah Gurbaz,Azmatullah Omarzai,4,0,,
    Lions,Rahmanullah Gurbaz,Azmatullah Omarzai,0,1,wide,
    """
  whole = Bar {
    tooltip: "Rahmanullah Gurbaz and Azmatullah Omarzai: 5 runs",
    parts: [("Rahmanullah Gurbaz 4", 328), ("Azmatullah Omarzai 0", 0), ("1 extra", 82)],
    total: "5*",
    balls: 1,
  }

  with_tool(() => {
    expect printed("--chart partnerships", text)
      == expected.partnerships("Lions are batting first", [("Lions", [whole])])
  })
}

// Returns the phrases above a pair's bar, as they're drawn.
fn phrases_of(pair: Partnership) -> List<Text> {
  shapes = bar(pair, :first, Scale { top: 1, step: 1, length: 1 }).text()
  pieces = shapes.split_text("</tspan>").list()
  pieces[..pieces.size - 1].map(piece => "{piece.cut_last('>').1 else ""}")
}

test "a name gets all the room that its partner's leaves, to the last pixel" {
  rizwan = partnerships.Share { name: "Mohammad Rizwan", runs: 4 }
  vaas = partnerships.Share { name: "Warnakulasuriya Patabendige Ushantha Joseph Chaminda Vaas" }
  expect phrases_of(Partnership { first: vaas, second: rizwan })
    == ["Warnakulasuriya Patabendige Ushantha Joseph… 0", "Mohammad Rizwan 4"]

  // With 71 of these letters, the line is 510 px wide.
  for count in [71, 72] {
    narrow = partnerships.Share { name: "i".repeat(count) }
    expect phrases_of(Partnership { first: rizwan, second: narrow })[1].contains("…")
      == (count > 71)
  }
}

const syllables: List<Text> = ["Mohammad ", "W", "i", "an", "東京", "e\u{301}"]

// Partners with the same syllable have names that begin alike.
fn long_name(syllable: u8, count: u8, surname: Str) -> Text {
  "{syllables[syllable % syllables.size].repeat(count % 40)}{surname}"
}

test "a name is cut only if the whole line wouldn't fit, and the line then fills its column" (
  picks: (u8, u8),
  counts: (u8, u8),
  runs: (u16, u16),
  extras: u16,
) {
  first = partnerships.Share { name: long_name(picks.0, counts.0, "Ali"), runs: runs.0 }
  second = partnerships.Share { name: long_name(picks.1, counts.1, "Omar"), runs: runs.1 }
  var whole: List<Text> = ["{first.name} {first.runs}", "{second.name} {second.runs}"]
  if extras > 0 { whole.push(Int(extras).with_noun("extra")) }

  // The line begins 30 px into a column of 540.
  shown = phrases_of(Partnership { first, second, extras })
  if svg.text_width(whole.join(" · "), 13) <= 510 {
    expect shown == whole
    return
  }

  // Each of two cuts may fall short by a letter and a space.
  expect 510 - 2 * 24 <= svg.text_width(shown.join(" · "), 13) <= 510
  expect shown[0].ends_with(" {first.runs}") and shown[1].ends_with(" {second.runs}")
  expect shown[2..] == whole[2..]
  expect shown[0].cut_last(' ').0 != shown[1].cut_last(' ').0
}

// An innings of partnerships that each end in a wicket, with these runs.
fn bowled_out(team: Str, totals: [Runs]) -> Innings {
  Innings { team, deliveries: totals.flat_map(runs => [hit(runs), wicket()]) }
}

test "the best keep their order and their markers, and the others share a bar and keep theirs" {
  game = Game { format: Format {}, first: bowled_out("Owls", [1, 4, 2, 6, 0]) }
  picture = drawn(draw(game, 2))
  expect titles(picture, "partnership") == ["Ann and Bea: 4 runs", "Ann and Bea: 6 runs"]
  expect titles(picture, "others") == ["3 other partnerships: 3 runs"]
  expect samples.rows(picture, "others") == ["3 other partnerships|3|(6)"]
  expect titles(picture, "wicket")
    == ["Ann out, 5/2", "Ann out, 13/4", "Ann out, 1/1", "Ann out, 7/3", "Ann out, 13/5"]
}

test "the scale that both innings share holds the others' bar, if that's the longest" {
  first = bowled_out("Owls", [4])
  picture = drawn(draw(Game { format: Format {}, first, chase: bowled_out("Foxes", [1; 6]) }, 1))
  for (y, width) in [(19, 328), (19, 82), (21, 410)] {
    expect picture.contains("<rect x='30' y='{y}' width='{width}'")
  }
}

test "ten partnerships are shorter with any lower limit, and the best three halve their rows" {
  game = Game { format: Format {}, first: bowled_out("Owls", [1; 10]) }
  for limit in 1..10 { expect draw(game, limit).height < draw(game).height }
  expect draw(game).height - draw(game, 3).height >= 420 / 2
  expect drawn(draw(game, 10)) == drawn(draw(game))
}
