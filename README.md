# Cricket Innings Charts

`innings` turns a ball-by-ball log into an SVG results screen for a limited-overs match. It draws
the score, the chase with its turning points, runs per over and partnerships, and a scorecard if you
ask for one.

    stet build -o tmp/innings
    tmp/innings examples/t20.csv -o tmp/match.svg
    tmp/innings --chart score --chart chase < examples/t20.csv > tmp/chase.svg
    tmp/innings examples/t20.csv --chart score --chart scorecard -o tmp/card.svg
    tmp/innings examples/t20.csv --best-stands 3 -o tmp/short.svg

| Option | Meaning |
|-|-|
| `-o FILE` | Save the picture, and don't print it. It replaces only an empty file or a picture, as below. |
| `--overs N` | The most overs in an innings, up to 1,000. **It's 20 unless you say**, and the required rate and the result depend on it. |
| `--wickets N` | How many wickets end an innings, up to the default of 10. |
| `--all-out` | The log's last innings ended with its last delivery, because nobody was left to bat. It gives no result for rain. |
| `--chart NAME` | Draw only `score`, `chase`, `overs`, `partnerships` or `scorecard`. Repeat it for several. The scorecard is drawn only when it's named, below the others. |
| `--best-stands N` | Give only each innings' N biggest partnerships a bar of their own, from 1 to 10. It changes no other chart. |

It exits with 1 for a mistake in the log, 2 for a bad option or a file that can't be read, and 3 if
the picture can't be written.

So that no log is lost, whatever its format, `-o` replaces an existing file only if it's empty or
begins with `<svg`. Any other is left alone, with exit 2. What counts is what the file holds once
the whole input has been read. The rule isn't for streams, such as `/dev/stdout` or a named pipe.

## The log

It's CSV, with a row for each delivery, in order of play. The chase begins where the team changes.

    team,striker,non_striker,runs,extras,call,dismissed
    Owls,Ann,Bea,4,0,,
    Owls,Ann,Bea,0,1,wide,
    Owls,Ann,Bea,6,1,no-ball,
    Owls,Ann,Bea,1,0,,Bea
    Foxes,Eve,Fay,0,2,leg-bye,

- `runs` are off the bat, and `extras` are all the others, including the one for a wide or a
  no-ball. Each is from 0 to 999, and a blank is 0.
- `call` says what the extras are: `wide`, `no-ball`, `bye`, `leg-bye` or `penalty`.
- `dismissed` names the striker or the non-striker, or is blank.

There's one limit: every row is a delivery. So penalty runs between balls, or a run-out before the
ball, go on a real delivery's row.

## When nobody is left to bat

The log can't say whether a batter who retired hurt will return, so an innings with wickets and
balls in hand reads as still being played. `--all-out` says that the log's last innings ended with
its last delivery, because nobody was left to bat.

- A chase that's short of its target then loses by runs, or ties. A lone first innings has set its
  target.
- As after a last wicket, no rate is required after that delivery, and it's in no turning point.
- No wicket or marker is added, and the scorecard is unchanged.
- If the innings is already over, the option changes nothing.

It gives no result for rain. The target is never revised, so don't use it for a match that was cut
short.

## The scorecard

Each innings has a batting card and a bowling card. The log has three more columns for them, which
no other chart reads. It has all three or none. With none, there's no bowling card, and each
dismissal reads `out`.

    team,striker,non_striker,runs,extras,call,dismissed,bowler,how,fielder
    Owls,Ann,Bea,4,0,,,Kim,,
    Owls,Ann,Bea,0,0,,Ann,Kim,caught,Joy

Every row has a `bowler`, and every dismissal has a `how`:

| `how` | `fielder` | Reads | The bowler's wicket |
|-|-|-|-|
| `bowled` | | b Kim | yes |
| `caught` | needed | c Joy b Kim, or c & b Kim | yes |
| `lbw` | | lbw b Kim | yes |
| `stumped` | needed | st Joy b Kim | yes |
| `hit-wicket` | | hit wicket b Kim | yes |
| `run-out` | optional | run out (Joy), or run out | no |
| `other` | | out | no |

A bowler's wicket has to be the striker's, with no runs off the bat, byes or leg-byes, though it may
have penalty runs. It can't come off a no-ball, or off a wide unless it's `stumped` or `hit-wicket`.

The log can't tell an all-run four from a boundary, so any four or six off the bat counts as one.
Nor can it tell byes within a no-ball, so they count as no-balls and are charged to the bowler.

## The best partnerships

`--best-stands N` shortens the partnership chart. In each innings, the N biggest partnerships keep
their bars, in order of play. The biggest has the most runs, extras included. Of two with equal
runs, it's the one with fewer balls, and then the earlier. An unbroken one ranks like any other.

The rest share one gray bar below them, such as `7 other partnerships`, with their runs, their balls
and their wickets' markers. So the bars still add up to the total, and every dismissal is shown.
Both innings share one scale, which fits the longest bar, gray or not.

## Turning points

A turning point is a stretch of the chase over which the required rate rose or fell. It lasts up to
a tenth of the innings, rounded up to whole overs. The biggest swing is picked first, then the
biggest that doesn't overlap it, and then a third. Rates above 36 an over are left out.

## What's proved and what's tested

The proofs cover the numbers and positions that the charts are drawn from. Reading the log's rows
and the options is only tested, and so is drawing the SVG, with its words, its scales and the order
of its rows. The proofs take `--overs`, `--wickets` and `--all-out` as given, so a wrong one can
give a wrong rate or result.

For any deliveries, these are proved:

- **Overs.** Each has the runs, extras and wickets of just its own deliveries, and they add up to
  the innings' total. Every over but the last has six legal balls.
- **Partnerships.** One ends at a dismissal or a change of pair, and nowhere else. Each has its own
  batters, runs, extras, balls and wicket, and they add up to the innings' total.
- **The best partnerships.** N are chosen in an innings, or all if it has no more, and each ranks
  above every one that isn't, ties included. With the gray bar's, their runs and balls add up to
  the innings' runs and legal balls.
- **Wides and no-balls** never count as balls in a score, an over, a partnership, a fall of wicket
  or the required rate. A batter does face a no-ball, though not a wide.
- **Falls of wicket.** Each dismissal has its own, in order, with the right batter, over and score.
- **The required rate** is right to the nearest hundredth, at the start and after each legal ball.
  There's none above 36 an over, or once the match is over, with or without `--all-out`.
- **Turning points.** Each is the biggest swing that overlaps none picked before it, so no ball is
  in two. They're in order of play, with the right rates, runs and wickets. Which of two equal
  swings is picked, and which team a swing favors, are only tested.
- **Markers** on the chase, or on one innings' over bars, each get a place that touches no other.
  That every dismissal has a marker, at the right spot, is only tested. So are the markers on the
  partnerships and the scorecard.
- **Batters.** Each line has that batter's own runs, balls faced, fours and sixes. Their runs and
  the five kinds of extras add up to the innings' total. Every dismissal is on its batter's line and
  no other, with the score and the way out. An undismissed batter is not out if they were in for the
  last delivery, and otherwise retired. That one who neither scored nor was out has a line is only
  tested.
- **Bowlers.** Each has the balls, runs and maidens of their own deliveries, and only the wickets
  that count for a bowler. If the log names bowlers, their balls add up to the innings' legal balls.
  Their runs, with the byes, leg-byes and penalties, add up to its total.
- **A bowler's wicket** is read only if it's the striker's, has no runs off the bat, and comes off a
  delivery that could give one, so never with byes or leg-byes. That every possible wicket is
  accepted is only tested.
- **Strike rate and economy** are rounded to the nearest hundredth, with halves up. Dividing the
  right figures for each is only tested.
- **The result.** The winner, a tie and the margin, in runs or in wickets, are worked out right,
  with or without `--all-out`, and so is whether a lone first innings has set its target. A winning
  headline begins with the winner's name. The rest of the headline, including the margin that it
  prints, is only tested.
- **The end of an innings.** No innings goes on past its overs, its wickets or its target, and a
  delivery that could still have been bowled is never refused as too late.

It's also proved that nothing is saved until the whole input has been read, and `--out` has then
passed its check. Which files pass is only tested. The check comes just before the save, so it can't
see what another program writes in between.

These are only tested too: cutting names only where it's needed on the partnership chart, cutting
them so that they can be told apart, keeping names off the scorecard's figures, and that the other
charts ignore the three bowling columns. Arithmetic is checked for overflow at run time.

test/pictures.py draws 410 random matches and a few odd ones, and compares what it reads back with
the plain model in test/model.py. It measures the bars, both score lines, the target, the rate's
line, the shaded bands and the markers to the nearest pixel, against the picture's own axes where
it has them. It also reads the scoreboard, the captions and every line of the scorecard, with and
without bowlers. It reads the partnerships again with `--best-stands`, and checks that the option
changes no other chart. Some matches have `--all-out`, which has to change only the headline and the
chase chart, and nothing once the innings is over. It checks that no later shape covers a marker,
and that each line and band is one that a viewer would paint. It reads the SVG and doesn't render
it, so it can't see how a viewer's fonts fit.
