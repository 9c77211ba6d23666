# Notes

## Open questions about the spec

- **What does the game's log look like?** The spec gives no format, so it's CSV. Each row has to
  name its team and both batters, since a pair's contribution can't be labeled without them.
- **How long is an innings?** The required rate depends on it, and a log can't show it when a side
  is bowled out. It's an option, with 20 overs as the default. If that's forgotten for a 10-over
  match, a lost chase is drawn as "need 11 runs from 60 balls", with no warning. Should the
  option be required?
- **Should a log that looks mistaken be refused?** These are drawn with no warning. A team that's
  misspelled on the last row of an unfinished first innings begins a chase, and may even win it. A
  dismissal whose row is there twice counts as two wickets. Refusing them would rule out a first
  innings that's closed early, and a game in which a batter can bat again.
- **What counts as a swing?** Taken literally, the biggest swing in any lost chase is on its last
  balls, as the rate runs off to 100 or more. So a stretch has to begin and end with the chase
  alive: a wicket in hand, runs still needed, and no more than six for each ball left. A chase that
  never comes that close has no turning points.
- **Is the last wicket a turning point?** It's left out, as the winning run is, since a team that's
  all out has no required rate. It could have a note of its own.
- **Should late swings count for less?** The rate moves most when few balls are left, so in a close
  finish all three turning points can be in the last overs, ahead of an earlier collapse. The spec
  asks for the biggest swings, so they aren't weighted.

## Rules that must always hold

1. An innings' over bars add up to its total, extras included.
2. An innings' partnership bars add up to its total, extras included.
3. A wide or a no-ball adds runs but never counts as a ball, so an over is six legal balls.
4. No ball is in two turning points.
5. No bigger swing is passed over for a smaller one, unless it overlaps one that's already chosen.
6. Every dismissal has its own marker, and nothing hides it.
7. The screen never names the wrong winner, and never cuts both teams' names to the same words.
8. A picture is never saved over a log.

## Other rules

- A log has one or two innings. The target is always one more than the first total, so there are no
  revised targets for rain.
- An unfinished match is drawn as it stands. A first innings may stop early and still be chased.
- A delivery is refused once its innings is out of overs or wickets, or has reached its target.
- A row is refused if it has extras without a call, a call without extras, runs off the bat from a
  wide, a bye or a leg-bye, or the same name for both batters.
- The log's columns can be in any order, and others are ignored. One of its own can't be there
  twice. Case matters only in names, and spaces around a cell are dropped.
- A delivery has one call and at most one dismissal. A no-ball with byes is a `no-ball`, and penalty
  runs are written on a delivery.
- A wide or a no-ball belongs with the next legal ball, so one after a sixth ball begins a new over.
- A partnership ends at a dismissal, or when the pair changes without one. It's then shown as
  unbroken. A dismissed batter's name may appear again.
- A partnership's balls are its legal balls.
- A wicket on the winning delivery is drawn, but doesn't narrow the margin.
- Swings are compared by the rates as they're shown, to two decimal places. Of equal swings, the one
  that ends first is picked, and then the shortest.
- The ball that ends the match is in no turning point, since no rate is required after it. That goes
  for a last wicket as well as for the winning run.
- The rate's line breaks while the chase is out of reach, and a rate that's left alone is a dot.
- Turning points are lettered in order of play.
- A marker that would touch another rises on a stem, and the chart grows if it needs the room.
- A long name is cut short with an ellipsis. If what's left could be the other team, or the batter's
  partner, it's cut in the middle, and keeps the word that differs. Two batters who aren't in the
  same partnership may still look alike, and a bar's tooltip has their whole names.
- A right-to-left name is wrapped in Unicode's isolate marks, so that the figures beside it stay in
  place. The renderer has to know those marks.
- A bar that's too narrow for its number has none.
- `--out` can't be a log, which is any file that begins with a log's header, or a file that can't be
  read to find out. Any other file is replaced.
- A refused log leaves an existing picture alone.
