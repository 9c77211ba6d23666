# Cricket Innings Charts

`innings` turns a ball-by-ball log into an SVG results screen for a limited-overs match. It draws
the score, the chase with its turning points, runs per over and partnerships.

    stet build -o tmp/innings
    tmp/innings examples/t20.csv -o tmp/match.svg
    tmp/innings --chart score --chart chase < examples/t20.csv > tmp/chase.svg

| Option | Meaning |
|-|-|
| `-o FILE` | Save the picture, and don't print it. |
| `--overs N` | The most overs in an innings, up to 1,000. **It's 20 unless you say**, and the required rate depends on it. |
| `--wickets N` | How many wickets end an innings, up to the default of 10. |
| `--chart NAME` | Draw only `score`, `chase`, `overs` or `partnerships`. Repeat it for several. |

It exits with 1 for a mistake in the log, 2 for a bad option or a file that can't be read, and 3 if
the picture can't be written.

## The log

It's CSV, with a row for each delivery, in order of play. The chase begins where the team changes.

    team,striker,non_striker,runs,extras,call,dismissed
    Owls,Ann,Bea,4,0,,
    Owls,Ann,Bea,0,1,wide,
    Owls,Ann,Bea,6,1,no-ball,
    Owls,Ann,Bea,1,0,,Bea
    Foxes,Eve,Fay,0,2,leg-bye,

- `runs` are off the bat, and `extras` are all the others, including the one for a wide or a
  no-ball. Each is from 0 to 999, and a blank is 0.
- `call` says what the extras are: `wide`, `no-ball`, `bye`, `leg-bye` or `penalty`.
- `dismissed` names the striker or the non-striker, or is blank.

## Turning points

A turning point is a stretch of the chase over which the required rate rose or fell. It lasts up to
a tenth of the innings, rounded up to whole overs. The biggest swing is picked first, then the
biggest that doesn't overlap it, and then a third. Rates above 36 an over are left out.

## What's proved and what's tested

These are proved of the numbers and positions that the charts are drawn from:

- An innings' overs add up to its total, extras included, and so do its partnerships.
- Wides and no-balls never count as balls, and every over but the last has six legal ones.
- Each batter's shares of the partnerships add up to the runs that they hit.
- No ball is in two turning points, and each is the biggest swing that the earlier picks leave.
- The required rate for a number of runs and balls is right to the nearest hundredth. Finding the
  runs that were needed at each ball is only tested.
- There are as many falls of wicket as dismissals. The markers that are placed together on the chase
  or on an innings' over bars never touch, and none is lost. Giving each fall its marker is only
  tested.
- The winner, a tie, and a margin in runs are right. A margin in wickets is only tested.

Reading the log and writing the SVG, with its words, are only tested. test/pictures.py reads back
the pictures of 300 random matches, and compares their bars, markers and turning points with a
plain model. Arithmetic is checked for overflow at run time.
