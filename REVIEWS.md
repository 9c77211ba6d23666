# Reviews

## 2027-01-07, at 977095d

No bug was found.

### What was tried

- 2,500 random matches against a model written for this review, with many ties, retirements and
  names that bat again. It compared the best stands (choice, order, figures, lengths and markers),
  the batters' and bowlers' figures, and the turning points' rates. All agreed.
- About 4,000 pairs of long, similar names, as teams and as partners. No pair was cut to the same
  words.
- Odd values of `--best-stands`, and odd logs: a byte-order mark, other line ends, stray quotes,
  markup and control characters in names, the same log twice, one cut short, and the picture piped
  back in.
- Saving over a log by a hard link, a symbolic link and a descriptor, and saving to a full disk.
- Large logs: two innings of 1,000 overs, 2,000 spare columns, names of 100,000 letters, and 100,000
  partnerships. The slowest took 2.5 seconds.
- The sample and a 0/10 tie with Urdu names, in Chromium. There were no fonts for Tamil or
  Malayalam, so how wide scripts fit wasn't seen.

### For the owner to decide

Each of these is as README.md or NOTES.md allows, but could mislead a user. Rows are under the
header `team,striker,non_striker,runs,extras,call,dismissed`.

1. **A misspelled team can win.** `Owls,Ann,Bea,1,0,,` and then `Owl,Ann,Bea,4,0,,` gives "Owl won
   by 10 wickets", though the same two batters are in. `Café` with its accent encoded in two ways
   does the same, and then both teams' names look identical. Should that be refused?
2. **Forgetting `--overs` changes the result,** and not just the required rate. A 10-over match that
   ends 60/0 to 0/0 reads "Foxes need 61 runs from 60 balls", and not "Owls won by 60 runs".
3. **A repeated row is a second wicket.** `Owls,Ann,Bea,0,0,,Ann` twice gives 0/2, with no warning.
4. **The gray bar shrinks the bars that `--best-stands` is meant to show off.** If Owls have four
   stands of 6 and Foxes have one, every bar is 410 px. With `--best-stands 1`, both named bars are
   137 px and the gray one is 410. The ticket says that an innings like Foxes' shows "just as it
   does today". On the sample with N = 1, gray is the longest bar in both innings. This is the
   second open question in NOTES.md.
5. **Two partners can have the same name on the scorecard.** Take three batters whose names begin
   `Warnakulasuriya Patabendige Ushantha`, and end `Perera`, `Dilshan Perera` and `Dilshan Mendis`.
   The first two both read "Warnakulasuriya Pataben… Perera". Only the tooltips differ, and a game's
   screen may have none.
6. **An impossible wicket can be credited.** With `bowler,how,fielder` added, the row
   `Owls,Ann,Bea,0,4,leg-bye,Ann,Kim,bowled,` is drawn as "b Kim", with 4 leg-byes. The list of
   refusals doesn't have byes or leg-byes on a bowler's wicket.
7. **A log that can't be read can be saved over.** `-o` replaces a copy of the sample that's in
   UTF-16, or whose lines end in a lone CR, as some spreadsheets save them. Its header isn't
   recognized, so it counts as any other file.
8. **Two stray quotes in a spare column hide deliveries.** With a `note` column, four rows of 4 runs
   whose notes are each a ditto mark (`"`) give 8/0, with no warning. That's valid CSV, in which the
   second and fourth rows are inside a note.

## 2027-01-07, at 997267f

One bug was found.

### Bug: `-o` saves over a log that's written while the command runs

A game's log is kept with `tee` on its way to the command, and `-o` is given the log's name by
mistake. There's no match.csv beforehand.

    (sleep 1; printf 'team,striker,non_striker,runs,extras,call,dismissed\nOwls,Ann,Bea,4,0,,\n') |
      tee match.csv | tmp/main -o match.csv

- **The right answer** is exit 2 with "--out is a log", and match.csv still holding the log. It's a
  whole, valid log by the time the picture is saved. README.md says that `-o` "won't replace a log",
  and rule 8 in NOTES.md is "A picture is never saved over a log". The same slip is refused in
  `cat match.csv | tmp/main -o match.csv`.
- **The program** exits with 0 and says nothing. match.csv holds the SVG, and the only copy of the
  log is gone.

It needs no pause: `cat examples/t20.csv | tee match.csv | tmp/main -o match.csv` lost the log in 97
of 100 runs. It needs no `tee` either. The log is also lost in
`(sleep 0.5; cp examples/t20.csv match.csv; cat match.csv) | tmp/main -o match.csv`.

### What else was tried

- Saving to a folder, a named pipe, a dangling link and a file of 300 MB, 40 saves of one file at
  once, closed standard streams, and repeated options.
- The sample in about 20 layouts that other tools export, and 4,000 logs with random damage. Each
  damaged log gave well-formed XML, or exit 1 with a one-line message.
- 300 random matches of 1 to 300 overs, with Latin, Cyrillic, Urdu and emoji names, measured in
  Chromium. No words overlapped others or ran off a card. From 60 overs up, a marker sometimes
  touched the target's label or the next bar's number.
- Cricket's odd events: a retirement, a run-out before the ball, penalty runs, rain, and a win or a
  wicket off a wide or a no-ball.

### For the owner to decide

These follow the eight above. Each is as README.md or NOTES.md allows.

9. **A chase that ends with a batter retired hurt has no winner.** Owls make 6/10. Foxes have one
   batter retire and lose nine wickets for 1 run, so they have nobody left. The headline is "Foxes
   need 6 runs from 110 balls", and not "Owls won by 5 runs". `--wickets 9` doesn't help, since it
   refuses Owls' tenth wicket. A match cut short by rain also reads as still being played. Should a
   log or an option be able to say that the match is over?
10. **An event between deliveries costs a ball.** A non-striker who's run out before the ball is
    bowled, `Owls,Ann,Bea,0,0,,Bea`, counts as a legal ball. So do penalty runs on a row of their
    own, `Owls,Ann,Bea,0,5,penalty,`. Every later over is then a ball out, with no warning, and if
    the innings runs its course, its last real ball is refused. Only NOTES.md says that penalty runs
    go on a delivery.
11. **The rate's line can disagree with the headline.** With `--overs 1`, Owls make 6. Foxes play
    four dots and then `Foxes,Eve,Fay,4,1,no-ball,`. The headline is "Foxes need 2 runs from 2
    balls", which is 6 an over. The line ends at 21.00, and the only turning point is a swing to
    Owls, since the no-ball waits for the next legal ball.
12. **More logs can be saved over than case 7 says.** `-o` also replaces a copy of the sample that
    has semicolons or tabs between its cells, or a first line of `sep=,`, a comment or a space. So
    it does if the lines end in CR CR LF, as Python's `csv` module can write them on Windows.
