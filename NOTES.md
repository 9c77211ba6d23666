# Notes

## Open questions about the spec

- **What does the game's log look like?** The spec gives no format, so it's CSV. Each row has to
  name its team and both batters, since a pair's contribution can't be labeled without them.
- **How long is an innings?** The required rate depends on it, and a log can't show it when a side
  is bowled out. It's an option, with 20 overs as the default.
- **What counts as a swing?** Taken literally, the biggest swing in any lost chase is on its last
  balls, as the rate runs off to 100 or more. So a stretch has to begin and end with the chase
  alive: runs still needed, and no more than six for each ball left. A chase that never comes that
  close has no turning points.

## Rules that must always hold

1. An innings' over bars add up to its total, extras included.
2. An innings' partnership bars add up to its total, extras included.
3. A wide or a no-ball adds runs but never counts as a ball, so an over is six legal balls.
4. No ball is in two turning points.
5. No bigger swing is passed over for a smaller one, unless it overlaps one that's already chosen.
6. Every dismissal has its own marker, and nothing hides it.
7. The screen never names the wrong winner.
