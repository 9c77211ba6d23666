// The tests of --all-out, which reaches the headline, the target and the chase chart.
import server/scenarios { run_command }
import ./expected
import ./samples { titles }
import ./tool { printed, refused, with_tool }

const owls_make_six = """
  team,striker,non_striker,runs,extras,call,dismissed
  Owls,Ann,Bea,6,0,,
  Owls,Ann,Bea,0,0,,Ann
  Owls,Cat,Bea,0,0,,Cat
  """

test "--all-out gives a result when a batter has retired hurt" with scenarios {
  (chase, headline, score) = each(
    ("Foxes,Eve,Fay,1,0,,\nFoxes,Gil,Fay,0,0,,Gil\n", "Owls won by 5 runs", "1/1"),
    ("Foxes,Eve,Fay,6,0,,\nFoxes,Gil,Fay,0,0,,Gil\n", "Match tied", "6/1"),
    ("Foxes,Eve,Fay,6,0,,\nFoxes,Gil,Fay,1,0,,\n", "Foxes won by 2 wickets", "7/0"),
  )
  owls = ("Owls", "6/2", "0.3 of 20 overs · 0 extras")
  foxes = ("Foxes", score, "0.2 of 20 overs · 0 extras")
  with_tool(() => {
    expect printed("--wickets 2 --chart score --all-out", "{owls_make_six}\n{chase}")
      == expected.scoreboard(headline, [owls, foxes])
  })
}

test "with --all-out, a lone first innings has set its target" with scenarios {
  with_tool(() => {
    expect run_command("", input: owls_make_six).stdout.contains(">Owls are batting first<")

    picture = run_command("--all-out", input: owls_make_six).stdout
    for words in ["Owls set a target of 7", "Target 7", "6/2"] {
      expect picture.contains(">{words}</text>")
    }
  })
}

test "a first innings that ends all out on a no-ball has it in the target" with scenarios {
  text = """
    team,striker,non_striker,runs,extras,call,dismissed
    Owls,Ann,Bea,4,0,,
    Owls,Ann,Bea,2,1,no-ball,
    """
  with_tool(() => {
    expect printed("--chart score --all-out", text)
      == expected.scoreboard("Owls set a target of 8", [
        ("Owls", "7/0", "0.1 of 20 overs · 1 extra"),
      ])
  })
}

test "a chase that ends all out on a wide keeps the rate after its last legal ball" with scenarios {
  text = """
    team,striker,non_striker,runs,extras,call,dismissed
    Owls,Ann,Bea,6,0,,
    Foxes,Eve,Fay,0,0,,
    Foxes,Eve,Fay,0,0,,
    Foxes,Eve,Fay,0,1,wide,
    """
  with_tool(() => {
    picture = printed("--overs 1 --chart chase --all-out", text)
    expect titles(picture, "turning-point") == ["Overs 0.1 to 0.2"]
    for words in ["Owls won by 5 runs", "Required rate rose from 7.00 to 10.50"] {
      expect picture.contains(">{words}<")
    }
  })
}

test "--all-out doesn't excuse a delivery after the winning run" with scenarios {
  text = """
    team,striker,non_striker,runs,extras,call,dismissed
    Owls,Ann,Bea,1,0,,
    Foxes,Eve,Fay,2,0,,
    Foxes,Eve,Fay,0,0,,
    """
  with_tool(() => {
    expect run_command("--all-out", input: text)
      == refused(1, "line 4: the chase has already been won")
  })
}
