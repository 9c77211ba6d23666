// The tests of --all-out, which reaches the headline, the target and the chase chart.
import server/scenarios { run_command }
import ./expected
import ./tool { printed, with_tool }

const owls_make_six = """
  team,striker,non_striker,runs,extras,call,dismissed
  Owls,Ann,Bea,6,0,,
  Owls,Ann,Bea,0,0,,Ann
  Owls,Cat,Bea,0,0,,Cat
  """

test "--all-out gives a result when a batter has retired hurt" with scenarios {
  (chase, headline, score) = each(
    ("Foxes,Eve,Fay,1,0,,\nFoxes,Gil,Fay,0,0,,Gil\n", "Owls won by 5 runs", "1/1"),
    ("Foxes,Eve,Fay,6,0,,\nFoxes,Gil,Fay,0,0,,Gil\n", "Match tied", "6/1"),
    ("Foxes,Eve,Fay,6,0,,\nFoxes,Gil,Fay,1,0,,\n", "Foxes won by 2 wickets", "7/0"),
  )
  owls = ("Owls", "6/2", "0.3 of 20 overs · 0 extras")
  foxes = ("Foxes", score, "0.2 of 20 overs · 0 extras")
  with_tool(() => {
    expect printed("--wickets 2 --chart score --all-out", "{owls_make_six}\n{chase}")
      == expected.scoreboard(headline, [owls, foxes])
  })
}

test "with --all-out, a lone first innings has set its target" with scenarios {
  with_tool(() => {
    expect run_command("", input: owls_make_six).stdout.contains(">Owls are batting first<")

    picture = run_command("--all-out", input: owls_make_six).stdout
    for words in ["Owls set a target of 7", "Target 7", "6/2"] {
      expect picture.contains(">{words}</text>")
    }
  })
}
