# Cricket Innings Charts

`innings` is a command for the developer of a cricket game who needs graphics for its results
screen. It reads a ball-by-ball log of a limited-overs match, and draws one SVG picture. That has
the score, the chase with its turning points, the runs in each over and the partnerships. It can
draw a full scorecard too.

## Drawing a match

From the top of this project, build the command and draw the sample match:

    stet build -o tmp/innings
    tmp/innings examples/t20.csv -o tmp/match.svg

Open tmp/match.svg in a browser. Its headline is "Valley Strikers won by 3 wickets".

If you name no log, the command reads standard input, and without `-o` it prints the picture. These
draw just the score and the chase, the score and the scorecard, and a screen with only the three
best partnerships of each innings:

    tmp/innings --chart score --chart chase < examples/t20.csv > tmp/chase.svg
    tmp/innings examples/t20.csv --chart score --chart scorecard -o tmp/card.svg
    tmp/innings examples/t20.csv --best-stands 3 -o tmp/short.svg

## The log

The log is a CSV file with a row for each delivery, in order of play. The chase begins where the
team changes.

    team,striker,non_striker,runs,extras,call,dismissed
    Owls,Ann,Bea,4,0,,
    Owls,Ann,Bea,0,1,wide,
    Owls,Ann,Bea,6,1,no-ball,
    Owls,Ann,Bea,1,0,,Bea
    Foxes,Eve,Fay,0,2,leg-bye,

- `runs` are off the bat, and `extras` are all the others, including the one for a wide or a
  no-ball. Each is from 0 to 999, and a blank is 0.
- `call` says what the extras are: `wide`, `no-ball`, `bye`, `leg-bye` or `penalty`.
- `dismissed` names the striker or the non-striker, or is blank.

Every row counts as a delivery. So penalty runs between balls, or a run-out before the ball, have to
go on a real delivery's row.

## Options

| Option | What it does |
|-|-|
| `-o FILE` | It saves the picture, and doesn't print it. |
| `--overs N` | It sets the most overs in an innings, up to 1,000. **That's 20 unless you say**, and the required rate and the result depend on it. |
| `--wickets N` | It sets how many wickets end an innings, up to the default of 10. |
| `--all-out` | It says that the log's last innings ended because nobody was left to bat. |
| `--chart NAME` | It draws only `score`, `chase`, `overs`, `partnerships` or `scorecard`. Repeat it for several. The scorecard is drawn only when it's named, below the others. |
| `--best-stands N` | It gives only each innings' N biggest partnerships a bar of their own. N is from 1 to 10. It changes no other chart. |

The command exits with 1 for a mistake in the log, with 2 for a bad option or a log that can't be
read, and with 3 if the picture can't be written.

So that no log is lost, whatever its format, `-o` replaces an existing file only if it's empty or
begins with `<svg`. Any other file is left alone, and the command exits with 2. The rule isn't for
streams, such as `/dev/stdout` or a named pipe. The file is checked just before the save, once the
whole input has been read, so the check can't see what another program writes in between.

## When nobody is left to bat

The log can't say whether a batter who retired hurt will return, so an innings with wickets and
balls in hand reads as still being played. `--all-out` says that the log's last innings ended with
its last delivery, because nobody was left to bat.

- A chase that's short of its target then loses by runs, or ties. A lone first innings has set its
  target.
- As after a last wicket, no rate is required after that delivery, and it's in no turning point.
- No wicket or marker is added, and the scorecard is unchanged.
- If the innings is already over, the option changes nothing.

It gives no result for rain. The target is never revised, so don't use it for a match that was cut
short.

## The scorecard

Each innings has a batting card and a bowling card. The log has three more columns for them, which
no other chart reads. It has all three or none. With none, there's no bowling card, and each
dismissal reads `out`.

    team,striker,non_striker,runs,extras,call,dismissed,bowler,how,fielder
    Owls,Ann,Bea,4,0,,,Kim,,
    Owls,Ann,Bea,0,0,,Ann,Kim,caught,Joy

Every row has a `bowler`, and every dismissal has a `how`:

| `how` | `fielder` | Reads | The bowler's wicket |
|-|-|-|-|
| `bowled` | | b Kim | yes |
| `caught` | needed | c Joy b Kim, or c & b Kim | yes |
| `lbw` | | lbw b Kim | yes |
| `stumped` | needed | st Joy b Kim | yes |
| `hit-wicket` | | hit wicket b Kim | yes |
| `run-out` | optional | run out (Joy), or run out | no |
| `other` | | out | no |

A bowler's wicket has to be the striker's, with no runs off the bat, byes or leg-byes, though it may
have penalty runs. It can't come off a no-ball, or off a wide unless it's `stumped` or `hit-wicket`.

The log can't tell an all-run four from a boundary, so any four or six off the bat counts as one.
Nor can it tell byes within a no-ball, so they count as no-balls and are charged to the bowler.

## The best partnerships

`--best-stands N` shortens the partnership chart. In each innings, the N biggest partnerships keep
their bars, in order of play. The biggest has the most runs, extras included. Of two with equal
runs, it's the one with fewer balls, and then the earlier. An unbroken one ranks like any other.

The rest share one gray bar below them, such as `7 other partnerships`, with their runs, their balls
and their wickets' markers. So the bars still add up to the total, and every dismissal is shown.
Both innings share one scale, which fits the longest bar, gray or not.

## Turning points

A turning point is a stretch of the chase over which the required rate rose or fell. It lasts up to
a tenth of the innings, rounded up to whole overs. The biggest swing is picked first, then the
biggest that doesn't overlap it, and then a third. Rates above 36 an over are left out.

## What's proved

The proofs cover the numbers and positions that the charts are drawn from, for any deliveries. They
take `--overs`, `--wickets` and `--all-out` as given, so a wrong one can give a wrong rate or
result.

- **Each over** has the runs, extras and wickets of just its own deliveries, and the overs add up to
  the innings' total. Every over but the last has six legal balls.
- **A partnership** ends at a dismissal or a change of pair, and nowhere else. Each has its own
  batters, runs, extras, balls and wicket, and they add up to the innings' total.
- **The best partnerships** each rank above every one that isn't chosen, ties included. N are chosen
  in an innings, or all if it has no more. With the gray bar's, their runs and balls add up to the
  innings' runs and legal balls.
- **Wides and no-balls** never count as balls in a score, an over, a partnership, a fall of wicket
  or the required rate. A batter does face a no-ball, though not a wide.
- **Each dismissal** has its own fall of wicket, in order, with the right batter, over and score.
- **The required rate** is right to the nearest hundredth, at the start and after each legal ball.
  There's none above 36 an over, or once the match is over, with or without `--all-out`.
- **Each turning point** is the biggest swing that overlaps none picked before it, so no ball is in
  two. They're in order of play, with the right rates, runs and wickets.
- **Markers** on the chase, or on one innings' over bars, each get a place that touches no other.
- **Each batter's line** has that batter's own runs, balls faced, fours and sixes. Their runs and
  the five kinds of extras add up to the innings' total. Every dismissal is on its batter's line and
  no other, with the score and the way out. An undismissed batter's line reads not out if they were
  in for the last delivery, and otherwise retired.
- **Each bowler** has the balls, runs and maidens of their own deliveries, and only the wickets that
  count for a bowler. If the log names bowlers, their balls add up to the innings' legal balls.
  Their runs, with the byes, leg-byes and penalties, add up to its total.
- **A bowler's wicket** is read only if it's the striker's, has no runs off the bat, and comes off a
  delivery that could give one, so never with byes or leg-byes.
- **Strike rate and economy** are rounded to the nearest hundredth, with halves up.
- **The result** has the right winner or tie, and the right margin in runs or in wickets, with or
  without `--all-out`. Whether a lone first innings has set its target is right too. A winning
  headline begins with the winner's name.
- **No innings** goes on past its overs, its wickets or its target, and a delivery that could still
  have been bowled is never refused as too late.
- **Nothing is saved** until the whole input has been read, and `--out` has then passed its check.

## What's only tested

- Reading the options and the log's rows is only tested. That includes accepting every possible
  wicket, and ignoring the three bowling columns for the other charts.
- Which files pass the check of `--out` is only tested.
- Drawing the SVG is only tested, with its words, its scales and the order of its rows. That
  includes the rest of the headline, such as the margin that it prints.
- Tests check that every dismissal has a marker at the right spot, and that the markers on the
  partnerships and the scorecard keep apart.
- Tests check which of two equal swings is picked, and which team a swing favors.
- Tests check that a batter who neither scored nor was out has a line, and that strike rate and
  economy divide the right figures.
- Tests check that names are cut only where it's needed on the partnership chart, that cut names can
  be told apart, and that names stay off the scorecard's figures.

Arithmetic is checked for overflow as the program runs.

The widest test, test/pictures.py, draws 410 random matches and a few odd ones, and compares what it
reads back with a plain model of the rules. It reads the words and figures of every chart, and
measures the bars, lines, bands and markers to the nearest pixel. It checks that nothing covers a
marker, and that `--best-stands` and `--all-out` change only what they should. It reads the SVG and
doesn't render it, so it can't see how a viewer's fonts fit.

## Working on it

`stet prove` checks the proofs, and `stet test --scripts` runs all the tests. NOTES.md has the rules
that must always hold, and the finer ones that this page leaves out.

- src/main.stet is the command, and the only module that touches files. ball_log.stet reads a log
  into a game, and screen.stet lays out the charts, each of which has its own module.
- A module's tests are in the .tests file beside it. tool.tests runs the whole command for them, and
  expected.tests has the layouts of the pictures that they compare byte for byte.
- In test/, matches.py makes the matches, model.py says what's true of them, and each chart has a
  file of checks.

The spec functions in src/, and test/model.py, restate the rules on purpose. Don't merge them with
the code that they check, or one slip would change both.
