import server/scenarios { CommandResult, read_file, run_command, write_file }
import ./expected { Bar }
import ./samples { extra, hit, rows, titles, wicket }
import ./tool { printed, refused, with_tool }

test "the biggest are chosen, extras included, and the others are added up" {
  deliveries = [hit(4), wicket(), hit(1), extra(:bye, 4), wicket(), hit(2), wicket(), hit(6)]
  stands = stands_of(deliveries, 2)
  expect stands.is_chosen == [false, true, false, true]
  expect stands.others == Others { count: 2, runs: 6, balls: 4 }
}

test "of equal runs, fewer legal balls win, and then the earlier partnership" {
  slow: List<Delivery> = [hit(1), hit(1), wicket()]
  wides: List<Delivery> = [extra(:wide), extra(:wide), wicket()]
  quick: List<Delivery> = [hit(2), wicket()]
  deliveries = slow + quick + wides + quick
  expect stands_of(deliveries, 1).is_chosen == [false, false, true, false]
  expect stands_of(deliveries, 2).is_chosen == [false, true, true, false]
  expect stands_of(deliveries, 3).is_chosen == [false, true, true, true]
}

test "all are chosen if there's no limit, or if they're within it" {
  limit: Limit? = each(none, some(3), some(10))
  stands = stands_of([wicket(), wicket(), hit(1)], limit)
  expect stands.is_chosen == [true, true, true]
  expect stands.others == Others {}
  expect stands_of([], limit).is_chosen.is_empty()
}

const two_stands = """
  team,striker,non_striker,runs,extras,call,dismissed
  Owls,Ann,Bea,1,0,,
  Owls,Bea,Ann,0,1,wide,
  Owls,Bea,Ann,0,0,,Bea
  Owls,Cat,Ann,6,0,,
  """

const one_stand_each = """
  team,striker,non_striker,runs,extras,call,dismissed
  Owls,Ann,Bea,4,0,,
  Owls,Ann,Bea,0,2,bye,
  Foxes,Eve,Fay,1,0,,
  Foxes,Fay,Eve,2,1,no-ball,
  """

test "an innings with no more partnerships than --best-stands has a bar for each" with scenarios {
  broken = Bar {
    tooltip: "Ann and Bea: 2 runs",
    parts: [("Ann 1", 68), ("Bea 0", 0), ("1 extra", 69)],
    total: "2",
    balls: 2,
    wicket: "Bea out, 2/1",
  }

  unbroken = Bar {
    tooltip: "Cat and Ann: 6 runs",
    parts: [("Cat 6", 410), ("Ann 0", 0)],
    total: "6*",
    balls: 1,
  }

  with_tool(() => {
    expect printed("--chart partnerships --best-stands 2", two_stands)
      == expected.partnerships("Owls are batting first", [("Owls", [broken, unbroken])])
  })
}

test "--best-stands counts each innings by itself" with scenarios {
  owls = Bar {
    tooltip: "Ann and Bea: 6 runs",
    parts: [("Ann 4", 273), ("Bea 0", 0), ("2 extras", 137)],
    total: "6*",
    balls: 2,
  }

  foxes = Bar {
    tooltip: "Eve and Fay: 4 runs",
    parts: [("Eve 1", 68), ("Fay 2", 137), ("1 extra", 68)],
    total: "4*",
    balls: 1,
  }

  title = "Foxes need 3 runs from 119 balls"
  with_tool(() => {
    expect printed("--chart partnerships --best-stands 1", one_stand_each)
      == expected.partnerships(title, [("Owls", [owls]), ("Foxes", [foxes])])
  })
}

test "--best-stands does nothing when the partnerships aren't drawn" with scenarios {
  owls = ("Owls", "8/1", "0.3 of 20 overs · 1 extra")
  with_tool(() => {
    expect printed("--chart score --best-stands 1", two_stands)
      == expected.scoreboard("Owls are batting first", [owls])
  })
}

test "--best-stands names only the batters of the best" with scenarios {
  text = """
    team,striker,non_striker,runs,extras,call,dismissed
    Owls,Ann,Bea,4,0,,
    Owls,Bea,Ann,2,0,,
    Owls,Bea,Ann,0,0,,Bea
    Owls,Cat,Ann,0,0,,
    """
  with_tool(() => {
    write_file("log.csv", text)
    expect run_command("log.csv --chart partnerships --best-stands 1 -o best.svg")
      == CommandResult {}
    picture = read_file("best.svg") else panic("the picture was saved")
    expect titles(picture, "partnership") == ["Ann and Bea: 6 runs"]
    for words in ["Ann 4", "Bea 2", "6", "(3)"] { expect picture.contains(">{words}<") }
    expect titles(picture, "wicket") == ["Bea out, 6/1"]
    expect rows(picture, "others") == ["1 other partnership|0|(1)"]
    expect not picture.contains("Cat")
  })
}

test "a retirement among the other partnerships adds no marker" with scenarios {
  text = """
    team,striker,non_striker,runs,extras,call,dismissed
    Owls,Ann,Bea,1,0,,
    Owls,Bea,Ann,0,0,,Bea
    Owls,Cat,Ann,4,0,,
    Owls,Cat,Dee,6,0,,
    Owls,Cat,Dee,0,0,,Cat
    Owls,Eve,Dee,2,0,,Dee
    """
  with_tool(() => {
    picture = printed("--chart partnerships --best-stands 1", text)
    expect titles(picture, "partnership") == ["Cat and Dee: 6 runs"]
    expect rows(picture, "others") == ["3 other partnerships|7|(4)"]
    expect titles(picture, "wicket") == ["Cat out, 11/2", "Bea out, 1/1", "Dee out, 13/3"]
  })
}

test "--best-stands has to be from 1 to 10" with scenarios {
  (value, problem) =
    each(("0", "must be 1 to 10"), ("11", "must be 1 to 10"), ("two", "has to be an integer"))
  with_tool(() => {
    expect run_command("--best-stands {value}", input: one_stand_each)
      == refused(2, "--best-stands {problem} (see --help)")
  })
}
