// Picks the stretches of a chase over which the required rate moved most.
import ./deliveries { balls_per_over }
import ./game { Format }
import ./required_rate { Rate }

pub const max_turning_points = 3

// The legal balls after the first `from`, up to and including ball number `to`.
pub data Stretch { from: Int, to: Int }

// A stretch lasts up to a tenth of the innings, rounded up to whole overs. With no limit, the
// biggest swing would often be the whole chase.
pub fn longest_stretch(format: Format) -> Int {
  claim result == 6 * ((format.overs + 9) / 10)

  format.overs.ceil_div(10) * balls_per_over
}

// How far the rate moved, or 0 if these balls can't be a turning point.
pub spec fn swing(rates: [Rate?], longest: Int, from: Int, to: Int) -> Int {
  if 0 <= from < to < rates.size
      and to - from <= longest
      and rates[from] is some(before)
      and rates[to] is some(after) {
    (after - before).abs()
  } else {
    0
  }
}

spec fn is_clear_of(chosen: [Stretch], from: Int, to: Int) -> Bool {
  every other in chosen { other.to <= from or to <= other.from }
}

spec fn has_ball(stretch: Stretch, ball: Int) -> Bool { stretch.from < ball <= stretch.to }

// No stretch that ends at `to` and is clear of `chosen` swings by more than `limit`.
spec fn none_beats_at(
  rates: [Rate?],
  longest: Int,
  chosen: [Stretch],
  limit: Int,
  to: Int,
) -> Bool {
  every from in 0..to {
    if is_clear_of(chosen, from, to) { swing(rates, longest, from, to) <= limit }
  }
}

spec fn none_beats(rates: [Rate?], longest: Int, chosen: [Stretch], limit: Int) -> Bool {
  every to in 0..rates.size { none_beats_at(rates, longest, chosen, limit, to) }
}

// Of equal swings, this takes the one that ends first, and then the shortest.
fn biggest_swing(rates: [Rate?], longest: Int, chosen: [Stretch]) -> Stretch? {
  claim match result {
    some(best) => swing(rates, longest, best.from, best.to) > 0
      and is_clear_of(chosen, best.from, best.to)
      and none_beats(rates, longest, chosen, swing(rates, longest, best.from, best.to))
    none => none_beats(rates, longest, chosen, 0)
  }

  var best = Stretch { from: 0, to: 0 }, biggest = 0
  for to in 0..rates.size {
    invariant biggest == swing(rates, longest, best.from, best.to)

    after = rates[to] else continue
    for from in reverse max(to - longest, 0)..to {
      invariant every end in 0..to { none_beats_at(rates, longest, chosen, biggest, end) }
      invariant every start in from..to {
        if is_clear_of(chosen, start, to) { swing(rates, longest, start, to) <= biggest }
      }

      before = rates[from] else continue
      size = (after - before).abs()
      if size > biggest and chosen.all(other => other.to <= from or to <= other.from) {
        best = Stretch { from, to }
        biggest = size
      }
    }
  }

  if biggest > 0 { best } else { none }
}

// A stretch that isn't picked has an excuse: it shares a ball with a pick that's at least as big,
// or there are three picks that are.
pub spec fn is_fairly_left(
  rates: [Rate?],
  longest: Int,
  picks: [Stretch],
  from: Int,
  to: Int,
) -> Bool {
  size = swing(rates, longest, from, to)
  size == 0
    or (any pick in picks {
      pick.from < to and from < pick.to and swing(rates, longest, pick.from, pick.to) >= size
    })
    or (picks.size == 3
      and every pick in picks { swing(rates, longest, pick.from, pick.to) >= size })
}

// `rates` has the required rate after each number of legal balls. The biggest swing comes first.
pub fn turning_points(rates: [Rate?], longest: Int) -> List<Stretch> {
  claim result.size <= 3

  // No ball is in two turning points.
  claim every ball: Int {
    every i in 0..result.size {
      every j in 0..i {
        not (has_ball(result[i], ball) and has_ball(result[j], ball))
      }
    }
  }

  // The same, in terms of their ends, for a caller that puts them in order.
  claim every i in 0..result.size { is_clear_of(result[..i], result[i].from, result[i].to) }

  // Each is the biggest swing that the ones before it leave, and the list is short only if they
  // leave none.
  claim every at, pick in result {
    swing(rates, longest, pick.from, pick.to) > 0
      and none_beats(rates, longest, result[..at], swing(rates, longest, pick.from, pick.to))
  }

  claim result.size == 3 or none_beats(rates, longest, result, 0)

  // So no bigger swing is passed over for a smaller one.
  claim every from: Int {
    every to: Int { is_fairly_left(rates, longest, result, from, to) }
  }

  var chosen = List<Stretch>()
  while chosen.size < max_turning_points {
    next = biggest_swing(rates, longest, chosen) else break
    chosen.push(next)
  }

  chosen
}
