# Notes

## Open questions about the spec

None.

## Rules that must always hold

1. An innings' over bars add up to its total, extras included. So do its partnership bars, with the
   one that the others share under `--best-stands`.
2. A wide or a no-ball adds runs but never counts as a ball, so an over is six legal balls. The one
   exception is a batter's balls faced, and so the strike rate, which count a no-ball.
3. No ball is in two turning points, and no bigger swing is passed over for a smaller one unless it
   overlaps one that's already chosen.
4. Every dismissal has its own marker, and nothing hides it.
5. The screen never names the wrong winner, with or without `--all-out`, and never cuts both teams'
   names to the same words.
6. A picture is never saved over a log, in any format.
7. Batters' runs and the extras add up to the innings' total. So do bowlers' runs, byes, leg-byes
   and penalties, and bowlers' balls add up to its legal balls.
8. Every dismissal is on exactly one batter's line. Only a bowler's wicket is credited, and to that
   delivery's bowler.
9. Without the scorecard, `bowler`, `how` and `fielder` change no picture and cause no refusal.
10. No name covers a figure on the scorecard.
11. `--best-stands` passes over no partnership for a smaller one in the same innings, and changes no
    other chart.

## Other rules

### Reading the log

- The columns can be in any order, and others are ignored. One that's read can't be there twice.
  Case matters only in names, and spaces around a cell are dropped.
- A row is refused if it has extras without a call, a call without extras, runs off the bat from a
  wide, a bye or a leg-bye, or the same name for both batters. For the scorecard, it's also refused
  if it has a `how` or a fielder without a dismissal, or a fielder that its `how` has no use for.
- A delivery has one call and at most one dismissal. All of a wide's extras count as wides, so a
  stumping off a wide is accepted however many it has.
- A log that only looks mistaken is drawn with no warning. A misspelled team begins a chase, and a
  dismissal whose row is there twice counts as two wickets.

### The match

- A log has one or two innings, and the target is one more than the first total. A first innings may
  stop early and still be chased.
- A wide or a no-ball belongs with the next legal ball, so one after a sixth ball begins a new over.
- A wicket on the winning delivery is drawn, but doesn't narrow the margin.
- `--all-out` is taken on trust, however few wickets have fallen. The last partnership is still
  unbroken, and the picture's title has the result even when only the scorecard is drawn.

### The charts

- A swing begins and ends where a rate is required, so the ball that ends the match is in none.
- Swings are compared by the rates as they're shown, to two decimal places, and late ones count the
  same as early ones. Of equal swings, the one that ends first is picked, and then the shortest.
  They're lettered in order of play.
- The rate's line breaks while the chase is out of reach, and a rate that's left alone is a dot.
- A marker that would touch another rises on a stem, and the chart grows if it needs the room.
- An over's bar that's too narrow for its number has none.
- A partnership that ends without a dismissal is shown as unbroken.
- The bar that the other partnerships share is drawn even for one of them, or for no runs. It has no
  part for extras and no `*`. Their markers stand above it, in order of play.

### The scorecard

- Batters are listed as they first appear, striker first. A dismissed batter's line has the wicket's
  marker, and a name that bats again gets a new line. One who retires and returns keeps their line.
- Bowlers are listed as they first bowl. They're charged runs off the bat and all the extras of
  wides and no-balls.
- The bowler may change within an over. A maiden is a completed over, with every delivery by one
  bowler and nothing charged.
- Strike rate is runs per hundred balls faced, and economy is runs per six legal balls. Each is a
  dash when there's no ball to divide by.
- Overs always show their balls, as in `4.0`.

### Names

- A name that's too wide is cut short with an ellipsis. Widths are estimated, on the wide side, as
  the viewer chooses the font. Partners' names are cut only if their whole line wouldn't fit the
  innings' column, and they then share the room equally, unless one needs less.
- If what's left could be taken for a rival, the name is cut in the middle, and keeps the word that
  differs. The rival is the other team, a batter's partner, or on the scorecard the name in that
  innings that's most like it. Other names may still look alike, and tooltips have them whole.
- A right-to-left name is wrapped in Unicode's isolate marks, so that the figures beside it stay in
  place. The renderer has to know those marks.

### Saving

- `--out` never writes to a file that begins with a log's header, even through a stream, or if its
  first column's name begins with `<svg`. A stream that the shell has sent to a file is known by its
  name, or by one link to that name. By any other name, it counts as that file.
- A bad `--out` is reported ahead of a bad log, with exit 3 if it's a file that can't be read. A
  refused log leaves an existing picture alone.
