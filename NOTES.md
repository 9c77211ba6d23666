# Notes

## Open questions about the spec

None.

## Rules that must always hold

1. An innings' over bars add up to its total, extras included.
2. An innings' partnership bars add up to its total, extras included. With `--best-stands`, the bar
   that the others share is one of them.
3. A wide or a no-ball adds runs but never counts as a ball, so an over is six legal balls. The one
   exception is a batter's balls faced, and so the strike rate, which count a no-ball.
4. No ball is in two turning points.
5. No bigger swing is passed over for a smaller one, unless it overlaps one that's already chosen.
6. Every dismissal has its own marker, and nothing hides it.
7. The screen never names the wrong winner, with or without `--all-out`, and never cuts both teams'
   names to the same words.
8. A picture is never saved over a log, in any format.
9. Batters' runs and the extras add up to the innings' total. So do bowlers' runs, byes, leg-byes
   and penalties, and bowlers' balls add up to its legal balls.
10. Every dismissal is on exactly one batter's line. Only a bowler's wicket is credited, and to that
    delivery's bowler.
11. Without the scorecard, `bowler`, `how` and `fielder` change no picture and cause no refusal.
12. No name covers a figure on the scorecard.
13. No partnership is passed over for a smaller one in the same innings.
14. `--best-stands` changes only the partnership chart, and only when it's given.

## Other rules

- A log has one or two innings. The target is always one more than the first total, so there are no
  revised targets for rain.
- Without `--all-out`, an unfinished match is drawn as it stands. A first innings may stop early and
  still be chased.
- `--all-out` is taken on trust, however few wickets have fallen. The last partnership is still
  unbroken, and the picture's title has the result even when only the scorecard is drawn.
- A log that only looks mistaken is drawn with no warning. A misspelled team begins a chase, and a
  dismissal whose row is there twice counts as two wickets.
- A delivery is refused once its innings is out of overs or wickets, or has reached its target.
- A row is refused if it has extras without a call, a call without extras, runs off the bat from a
  wide, a bye or a leg-bye, or the same name for both batters.
- For the scorecard, a log is also refused if it has:
  - only some of `bowler`, `how` and `fielder`, a blank bowler, or an unknown `how`
  - a dismissal without `how`, or `how` or a fielder without a dismissal
  - caught or stumped without a fielder, or a fielder with any other `how` but run-out
  - a bowler's wicket that dismisses the non-striker, has runs off the bat, byes or leg-byes, or
    comes off a no-ball, or off a wide unless it's stumped or hit-wicket
- The log's columns can be in any order, and others are ignored. One that's read can't be there
  twice. Case matters only in names, and spaces around a cell are dropped.
- A delivery has one call and at most one dismissal. A no-ball with byes is a `no-ball`.
- A wide or a no-ball belongs with the next legal ball, so one after a sixth ball begins a new over.
- A partnership ends at a dismissal, or when the pair changes without one. It's then shown as
  unbroken. A dismissed batter's name may appear again.
- A partnership's balls are its legal balls, also when they break a tie for `--best-stands`.
- The bar that the other partnerships share is drawn even for one of them, or for no runs. It's one
  color, extras included, and has no `*`. Their markers stand above it, in order of play.
- A wicket on the winning delivery is drawn, but doesn't narrow the margin.
- A swing begins and ends with the chase alive: a wicket in hand, runs still needed, and no more
  than six for each ball left. Late swings count the same as early ones.
- Swings are compared by the rates as they're shown, to two decimal places. Of equal swings, the one
  that ends first is picked, and then the shortest.
- The ball that ends the match is in no turning point, since no rate is required after it. That goes
  for a last wicket as well as for the winning run.
- The rate's line breaks while the chase is out of reach, and a rate that's left alone is a dot.
- Turning points are lettered in order of play.
- A marker that would touch another rises on a stem, and the chart grows if it needs the room.
- A long name is cut short with an ellipsis. If what's left could be the other team, or the batter's
  partner, it's cut in the middle, and keeps the word that differs. Two batters who aren't in the
  same partnership may still look alike, and a bar's tooltip has their whole names.
- On the partnership chart, a name is cut only if its whole line wouldn't fit the innings' column.
  The partners then share the room equally, unless one needs less. Widths are estimated, on the wide
  side, since the viewer chooses the font.
- On the scorecard, a long name is told apart in that way from the one in its innings that's most
  like it. It may still look like another, and a line's tooltip has its whole names.
- A right-to-left name is wrapped in Unicode's isolate marks, so that the figures beside it stay in
  place. The renderer has to know those marks.
- A bar that's too narrow for its number has none.
- The scorecard is drawn only when it's named, below any other charts.
- Batters are listed as they first appear, striker first. A dismissed batter's line has the wicket's
  marker and the score at its fall, and a name that bats again gets a new line.
- A batter who leaves undismissed reads `retired`, and resumes the same line on returning. Those
  still in after the last delivery read `not out`.
- A four or a six is exactly that many off the bat.
- Bowlers are listed as they first bowl. They're charged runs off the bat and all the extras of
  wides and no-balls, but no byes, leg-byes or penalties.
- The bowler may change within an over. A maiden is a completed over, with every delivery by one
  bowler and nothing charged.
- Strike rate is runs per hundred faced, and economy is runs per six legal balls. Each has two
  decimals, with halves rounded up, or is a dash when there's no ball to divide by.
- The scorecard's overs always show their balls, as in `4.0`.
- `--out` is refused with exit 3 if it's a file that can't be read, and a bad `--out` is reported
  ahead of a bad log.
- A file that begins with a log's header is never written to, even through a stream such as
  `/dev/stdout`, or if its first column's name begins with `<svg`.
- A stream that the shell has sent to a file is known by its name, or by one link to that name. By
  any other name, it counts as that file.
- A refused log leaves an existing picture alone.
