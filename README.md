# Cricket Innings Charts

`innings` turns a ball-by-ball log into an SVG results screen for a limited-overs match. It draws
the score, the chase with its turning points, runs per over and partnerships.

    stet build -o tmp/innings
    tmp/innings examples/t20.csv -o tmp/match.svg
    tmp/innings --chart score --chart chase < examples/t20.csv > tmp/chase.svg

| Option | Meaning |
|-|-|
| `-o FILE` | Save the picture, and don't print it. It won't replace a log. |
| `--overs N` | The most overs in an innings, up to 1,000. **It's 20 unless you say**, and the required rate depends on it. |
| `--wickets N` | How many wickets end an innings, up to the default of 10. |
| `--chart NAME` | Draw only `score`, `chase`, `overs` or `partnerships`. Repeat it for several. |

It exits with 1 for a mistake in the log, 2 for a bad option or a file that can't be read, and 3 if
the picture can't be written.

## The log

It's CSV, with a row for each delivery, in order of play. The chase begins where the team changes.

    team,striker,non_striker,runs,extras,call,dismissed
    Owls,Ann,Bea,4,0,,
    Owls,Ann,Bea,0,1,wide,
    Owls,Ann,Bea,6,1,no-ball,
    Owls,Ann,Bea,1,0,,Bea
    Foxes,Eve,Fay,0,2,leg-bye,

- `runs` are off the bat, and `extras` are all the others, including the one for a wide or a
  no-ball. Each is from 0 to 999, and a blank is 0.
- `call` says what the extras are: `wide`, `no-ball`, `bye`, `leg-bye` or `penalty`.
- `dismissed` names the striker or the non-striker, or is blank.

## Turning points

A turning point is a stretch of the chase over which the required rate rose or fell. It lasts up to
a tenth of the innings, rounded up to whole overs. The biggest swing is picked first, then the
biggest that doesn't overlap it, and then a third. Rates above 36 an over are left out.

## What's proved and what's tested

These are proved of the numbers and positions that the charts are drawn from, for any deliveries:

- **Overs.** Each has the runs, extras and wickets of just its own deliveries, and they add up to
  the innings' total. Every over but the last has six legal balls.
- **Partnerships.** One ends just at a dismissal or a change of pair. Each has its own batters,
  their runs, its extras, its balls and its wicket, and they add up to the innings' total.
- **Wides and no-balls** never count as balls in a score, an over, a partnership, a fall of wicket
  or the required rate.
- **Falls of wicket.** Each dismissal has its own, in order, with the right batter, over and score.
- **The required rate,** at the start and after each legal ball, is the one that the deliveries
  give, to the nearest hundredth. There's none above 36 an over, or once the match is over.
- **Turning points.** The swings that go to be annotated are the ones that were picked from those
  rates, in order of play, with the right rates, runs and wickets. No ball is in two, and each is
  the biggest that the earlier picks leave. Which of two equal swings is picked is only tested.
- **Markers** that are placed together, on the chase or on an innings' over bars, never touch, and
  none is lost. Giving each fall its marker, at the right spot, is only tested.
- **The result.** The winner, a tie and the margin, in runs or in wickets, are right, and a winning
  headline begins with the winner's name. Its other words are only tested, and so is cutting a long
  name so that it can't be taken for the other team's.
- **The end of an innings.** No game that's read goes on past its overs, its wickets or its target,
  and a delivery that could still have been bowled is never refused as too late.

The proofs stop at both ends: turning the log's rows into deliveries, and turning the numbers into
SVG, are only tested. So is refusing to save over a log. Arithmetic is checked for overflow at run
time.

test/pictures.py draws 300 random matches and a few odd ones, and compares what it reads back with
the plain model in test/model.py. It measures the bars, both score lines, the target, the rate's
line, the shaded bands and the markers to the nearest pixel, against the picture's own axes where
it has them. It also reads the scoreboard and the captions, and checks that no later shape covers a
marker, and that each line and band is one that a viewer would paint. It reads the SVG and doesn't
render it, so it can't see how a viewer's fonts fit.
