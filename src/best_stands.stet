// Picks the partnerships of an innings that get a bar of their own, and adds up the others.
import ./deliveries { Delivery }
import ./partnerships { Partnership, partnerships_of }

pub type Limit = Int where 1 <= it <= 10

// The partnerships that share one bar, so that the bars still add up to the innings.
pub data Others { count: Int = 0, runs: Int = 0, balls: Int = 0 }

// `pairs` has every partnership, in order of play, and `is_chosen` has an item for each.
pub data Stands { pairs: List<Partnership>, is_chosen: List<Bool>, others: Others }

// Of two with equal runs and balls, this takes the earlier.
fn biggest_left(pairs: [Partnership], is_chosen: [Bool]) -> Int? {
  var best: Int? = none
  for at, pair in pairs {
    if is_chosen[at] { continue }
    if best is some(leader) and not is_bigger(pair, pairs[leader]) { continue }
    best = at
  }

  best
}

fn is_bigger(pair: Partnership, other: Partnership) -> Bool {
  pair.runs() > other.runs() or (pair.runs() == other.runs() and pair.balls < other.balls)
}

fn choose(pairs: [Partnership], limit: Limit) -> List<Bool> {
  var is_chosen = List.filled(pairs.size, false)
  for _ in 0..limit {
    next = biggest_left(pairs, is_chosen) else break
    is_chosen[next] = true
  }

  is_chosen
}

// With no limit, every partnership is chosen.
pub fn stands_of(deliveries: [Delivery], limit: Limit?) -> Stands {
  pairs = partnerships_of(deliveries)
  is_chosen = if limit is some(most) { choose(pairs, most) } else { List.filled(pairs.size, true) }
  var others = Others {}
  for at, pair in pairs {
    if is_chosen[at] { continue }
    others.count += 1
    others.runs += pair.runs()
    others.balls += pair.balls
  }

  Stands { pairs, is_chosen, others }
}
